# Reviews

## 2027-01-09, of 700d029

Dials are given as leg angle / spring stiffness / shove. Each case starts on Lather Lane with nothing saved.

### Bugs

**1. A mark that has the keyboard's focus takes the clicks on the marks next to it, and sets the wrong dials.**

- **Input.** In a window of 1280 × 800, play 18.0 / 12.0 / 1.2 and then 18.5 / 12.0 / 1.2. Click the chart's mark for
  18.0°, and press G to let go. Then point at the middle of the mark for 18.5°, and click it.
- **Right answer.** The tip gives 18.5 / 12.0 / 1.2 and 7.532 s, and the dials turn to that setting. README.md says
  that choosing a mark is the same as turning the dials to it.
- **What it did.** The tip gave 18.0 / 12.0 / 1.2 and 7.480 s, and the dials stayed at 18.0°. So did a second click, and
  a click on a mark for 18.0 / 12.5 / 1.2. Reaching the first mark by Tab does it too: with the dials at
  20.0 / 10.0 / 2.0, a click on the 18.5° mark turned them to 18.0 / 12.0 / 1.2. It works again after a click on
  another control, and with the mouse alone.

### For the owner to decide

Each of these was seen. README.md allows or names the first four.

1. **A walk that was let go before Forget brings its entry back.** Play 22.5 / 12.0 / 1.4, press "Go again", and forget
   it during that walk. It's listed again at the ending. So it is if the walk was left paused in another tab and is
   resumed later. The ticket says "when that setting is next let go", and that another tab doesn't bring it back.
2. **A killed browser loses a new stamp, but keeps its entry.** Chromium was killed just after 18.0 / 12.0 / 2.9 won
   the gallop. It reopened with that arrival and "best 5.990 s", but no gallop stamp. Playing it again is the way back.
3. **If the browser refuses to read the logbook, the page doesn't say so.** With four entries saved and that refusal
   forced, it said "No entries yet." and "Not tried yet.", and showed no best time.
4. **With storage full, forgetting a best time's entry is undone by a reload,** along with all that was forgotten with
   it. The page does warn that it couldn't save.
5. **The rewind slider tells assistive software how long a walk lasts, before it has ended.** Just after Let go, its
   maximum in Chromium's accessibility tree was 4120 for 10.0 / 6.0 / 0.5, which falls, and 10460 for
   18.0 / 12.0 / 1.3, which arrives. It's disabled then, and nothing shows on the screen. No screen reader was tried.

### What was tried, and held

The built site was driven in Chromium, in real time.

- **Forgetting:** 200 entries with the list scrolled to its end, a narrowed list, stamps' walks and best times, an
  immediate reload, a repeat behind the question, and a touch screen 360 px wide.
- **Two tabs:** both asking at once, one frozen, and one in the back/forward cache. None brought an entry back.
- **The logbook is true:** 4,800 entries on the six streets, with each street's longest walks among them, read the same
  in the page as in native code. So did the best times, before and after forgetting, and the top of each list.
  A full logbook opened in under two seconds.
- **All 214,830 walks, in native code:** none needs the energy check or sits down, every stamp can be won, and each
  failure that ends in the water says that sliding doesn't count.
- **The rest:** links with huge, repeated or unreadable values, a knob let go outside the picture, the shortcuts behind
  the help, and windows from 320 to 1920 px wide.
