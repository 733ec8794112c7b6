# Reviews

## 2027-01-09, of 700d029

Dials are given as leg angle / spring stiffness / shove. Each case starts on Lather Lane with nothing saved.

### Bugs

**1. A mark that has the keyboard's focus takes the clicks on the marks next to it, and sets the wrong dials.**

- **Input.** In a window of 1280 × 800, play 18.0 / 12.0 / 1.2 and then 18.5 / 12.0 / 1.2. Click the chart's mark for
  18.0°, and press G to let go. Then point at the middle of the mark for 18.5°, and click it.
- **Right answer.** The tip gives 18.5 / 12.0 / 1.2 and 7.532 s, and the dials turn to that setting. README.md says
  that choosing a mark is the same as turning the dials to it.
- **What it did.** The tip gave 18.0 / 12.0 / 1.2 and 7.480 s, and the dials stayed at 18.0°. So did a second click, and
  a click on a mark for 18.0 / 12.5 / 1.2. Reaching the first mark by Tab does it too: with the dials at
  20.0 / 10.0 / 2.0, a click on the 18.5° mark turned them to 18.0 / 12.0 / 1.2. It works again after a click on
  another control, and with the mouse alone.

### For the owner to decide

Each of these was seen. README.md allows or names the first four.

1. **A walk that was let go before Forget brings its entry back.** Play 22.5 / 12.0 / 1.4, press "Go again", and forget
   it during that walk. It's listed again at the ending. So it is if the walk was left paused in another tab and is
   resumed later. The ticket says "when that setting is next let go", and that another tab doesn't bring it back.
2. **A killed browser loses a new stamp, but keeps its entry.** Chromium was killed just after 18.0 / 12.0 / 2.9 won
   the gallop. It reopened with that arrival and "best 5.990 s", but no gallop stamp. Playing it again is the way back.
3. **If the browser refuses to read the logbook, the page doesn't say so.** With four entries saved and that refusal
   forced, it said "No entries yet." and "Not tried yet.", and showed no best time.
4. **With storage full, forgetting a best time's entry is undone by a reload,** along with all that was forgotten with
   it. The page does warn that it couldn't save.
5. **The rewind slider tells assistive software how long a walk lasts, before it has ended.** Just after Let go, its
   maximum in Chromium's accessibility tree was 4120 for 10.0 / 6.0 / 0.5, which falls, and 10460 for
   18.0 / 12.0 / 1.3, which arrives. It's disabled then, and nothing shows on the screen. No screen reader was tried.

### What was tried, and held

The built site was driven in Chromium, in real time.

- **Forgetting:** 200 entries with the list scrolled to its end, a narrowed list, stamps' walks and best times, an
  immediate reload, a repeat behind the question, and a touch screen 360 px wide.
- **Two tabs:** both asking at once, one frozen, and one in the back/forward cache. None brought an entry back.
- **The logbook is true:** 4,800 entries on the six streets, with each street's longest walks among them, read the same
  in the page as in native code. So did the best times, before and after forgetting, and the top of each list.
  A full logbook opened in under two seconds.
- **All 214,830 walks, in native code:** none needs the energy check or sits down, every stamp can be won, and each
  failure that ends in the water says that sliding doesn't count.
- **The rest:** links with huge, repeated or unreadable values, a knob let go outside the picture, the shortcuts behind
  the help, and windows from 320 to 1920 px wide.

## 2027-01-09, a second review, of 86e9c2c

The code is the same as above, so that bug still stands. This review looked where that one didn't. Touch and high
contrast were Chromium's emulations of them.

### Bugs

**1. In a high-contrast theme, the map has no footprints, and the chosen street's name can't be read.**

- **Input.** Turn on forced colors (`forced-colors: active`), as a contrast theme in Windows does. In a window of
  1280 × 800, play 18.0 / 12.0 / 1.2, which arrives, and then 22.5 / 12.0 / 1.4, which goes down the drain.
- **Right answer.** The map shows the drain, and the footprints "beside those of the try before", as README.md says.
  The logbook's chart has a dot and a cross, as the help says. All the text can be read.
- **What it did.** The map had only the mishap's × and the tub's line, with no footprints of either try and no drain.
  The contacts chart and the energy bars were blank, and the keys had lost nearly all their marks. The arrival and the
  failure were the same empty ring. "Lather Lane" was white on white, and the chosen row's dials were black on navy.
  A dark theme had the same blanks, with the street's name black on dark gray. The picture itself was fine.

### For the owner to decide

Each of these was seen, and breaks no written rule.

1. **The card can say that no leg got out in front in time, when one did.** On Steam Hill, 26.5 / 6.0 / 0.3 lands its
   left boot at 1.71 m, 45 cm ahead of the hip, and that counts as a step. The tub sinks on that spring for 170 ms, and
   has fallen at 1.44 m. In all, 10,454 walks get those words with a boot planted ahead of the hip, though in some it has
   only just landed.
2. **A touch screen shows no tips.** Tapping a missing stamp or a footprint gave none, and nor did holding the footprint.
   Only its tip says whether a hollow footprint is a jump or a hop.
3. **On a phone, a scroll that starts on a slider turns it, and ends the walk.** At 390 × 844, an upward swipe during a
   walk turned the stiffness from 12.0 to 20.0. A plain slider does that in Chromium too, but these stay on the screen as
   the page scrolls.
4. **A failure can be given the street's whole length.** On Loofah Crossing, which is 14 m long, 11.5 / 13.0 / 2.3 falls
   2 mm short, and the score and the logbook say 14.0 m. There are 15 such walks.
5. **Going back to the page can lose the dials that were set since the last walk.** Play 18.0 / 12.0 / 1.9, turn to
   27.0 / 12.0 / 0.2, leave the page, and go back with the back/forward cache off. The dials are at the first setting.

### What was tried, and held

- **Long random play, against a model written apart in Python.** Two runs of 276 walks each, in the built page, filled a
  logbook by playing. They then mixed new walks, repeats, stamps, abandoned walks, rewinds, reloads and forgetting, and
  pushed out 69 entries. The list, the best times, the cards, "New stamp" and "New best" always agreed with the model.
- **Steps and gaits of all 214,830 walks,** worked out again in Python from the native code's contacts. None differed.
- **Doing it twice:** a double click or double tap on "Forget these" forgets nothing, even where "Forget" opens under the
  finger. Two tabs that won different stamps at about the same moment kept both.
- **Touch:** dragging both knobs on a phone and on tablets, and tapping each of 16 marks that touch, with three sizes of
  finger. No panel covered a knob in 17 sizes of window.
- **Keys:** the shortcuts from a dial, a row, a street's tab and a button that has just been disabled, rewinding by the
  arrows, and Tab through a list of 44 rows.
- **The rest:** dark mode, a default font of 24 px, short windows, and copying a link to dials that haven't been played.
