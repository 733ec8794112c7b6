# The Bathtub Takes a Walk

This is a toy for a web browser. You give a bathtub on bedspring legs one shove, and gravity walks it down a
street to the sea, with no motor and no steering. You choose only its leg angle, its spring stiffness and the shove.
Middling strides stroll, long ones limp, and short ones on stiff springs gallop. There's a stamp for reaching the sea
in each of those gaits on each of six streets, past their curbs and drains, and a logbook keeps your tries and
best times. A walk can be paused, slowed, rewound, or sent to a friend as a link.

It's written in Stet, whose pages are experimental, and it has been tried only in Chromium.

## Run it

You need Stet, and Node 22.15 or later. Run this in the project's folder:

    stet run --watch

Open <http://127.0.0.1:8080/?street=lather&angle=225&stiffness=120&shove=8>. The address gives the dials in tenths,
so they read 22.5°, 12.0 kN/m and 0.8 m/s. Press **Let go**. After about nine seconds, on a first visit, the card says:

    It limped to the sea!
    That took 15 steps and 8.4 seconds.
    New stamp! That's 1 of 18.
    Can you make it stroll? Try middling strides on softer springs.

Then turn the dials, with the sliders or the knobs in the picture, and go again. These commands check and build it:

    stet prove                                # proves the claims
    stet test                                 # runs the tests, most of the page's in Chromium
    stet test --scripts                       # also looks at the page in high contrast, with Python 3.10 or later
    stet run --release slow/every_walk.stet   # tries every walk, after a change to the physics or the streets
    stet release                              # writes the site to site/dist

## The rules that must always hold

1. **Steps are counted only when the feet land alternately.** A step is a landing by one boot alone, which isn't caught,
   after one by the other boot alone. So when both land together, which is a jump, neither is a step, and nor is the
   next landing. Landings 2 ms apart are separate.
2. **The gait is named from the recorded contacts,** which are all the landings and lifts until the walk ends, but for
   a caught boot's. It's read from the last four landings, from the fifth on. If all four are steps, it's a *gallop*
   when at least two came after a flight. With no flight, it's a *limp* when each step by one foot takes over 15%
   longer than each by the other, and otherwise a *stroll* when no step takes over half as long again as another.
   Anything else is a *stagger*. A whole walk has the name of more than half of its named landings, or is a stagger.
3. **The tub never gains energy** beyond its first shove and the height it has lost.
4. **There's no motor and no steering.** A leg learns of the street only by touching it.
5. **The legs are alike.** Swapping left for right changes neither the motion, the steps nor the gait.
6. **Every walk ends,** as soon as a boot is caught, or the tub crosses the line, falls or sits down. A boot is caught
   if the point under its ankle lands in a drain or on a curbstone. The tub has fallen once its hip is within half a
   meter of the street. A tub that fails and then slides into the sea hasn't arrived.
7. **The score, the card, any new stamp and the logbook agree.** From the moment of arrival they all give the whole
   walk's gait. An entry has its walk's ending, the score at that ending, and an arrival's time.
8. **A stamp is won once, and stays.** The first arrival in a stroll, a limp or a gallop on each street wins one.
9. **A best time is the quickest arrival ever entered** in one of those gaits, even if its entry has been forgotten.
10. **A street keeps at most 200 entries,** with one for each setting of the dials. One more pushes out the oldest that's
    neither a stamp's walk nor the first listed arrival in one of those gaits, and that setting is then untried.
11. **Nothing is forgotten unless the player agreed to it,** and it stays gone, in every tab, until it's played again.
12. **Nothing gives away how a walk ends** before play reaches the ending: not the picture, the sounds, the score, the
    charts, the rewind slider or the logbook.

## What's proved, and what's only tested

Rules 1 to 10 are proved for the answers that the code in `site/src/rules` works out, apart from the parts below. It's
only tested that the page gives that code the right street and dials, and that it shows and saves the answers. A logbook
is rebuilt from what's saved after every change, so a slip in saving could lose an entry with every proof still true.

| Rule | What's only tested |
|-|-|
| 1, 2 | It's only tested that the order in which a jump's two boots are recorded doesn't matter. |
| 3 | The rule is checked on every tick, and a move that would break it stops the tub dead. It's proved that nothing gets past that check, and only tested that the physics never needs it. `slow/every_walk.stet` tries all 214,830 walks, as native code. |
| 4 | The proof is that there's no steering. That only gravity and the springs move the tub is tested, as is how a leg swings. |
| 5 | The proofs are for one tick, and for reading a record. A whole walk that starts on the other boot is tested. |
| 6 | It's proved that a fallen tub is that low, and that one which sat down had stopped or run out of time. That it falls or sits just when it should is only tested. |
| 7 | The distance, and the words of an entry, are only tested. |
| 10 | Finding the stamps' walks, and that there's always an entry to push out, are only tested. |

Two parts of rule 11 are proved: the page forgets only after a yes, and a logbook loses just the entries that it's told
to. One part of rule 12 is proved: the steps, the gait and the map's footprints and mishap come only from the walk so
far. The rest of rule 11 is only tested, and so is that the card, the slider and the logbook wait for the ending.

A few of the rules below are proved too, and say so in brackets. The others are only tested. Touch and high contrast
are tested in Chromium's emulations, and only a few pixels of the picture are. How the noises sound isn't tested, and nor
is a browser that refuses to read the logbook.

## The other rules

### Walking

The tub is a single mass of 80 kg on two weightless, damped springs. When one boot lands, the other leg swings out to
the player's angle, and falls back like a pendulum until it meets the street. Nothing chooses a gait. The whole walk is
worked out in ticks of 2 ms as the tub is let go, and then played back. The tub's tilt, the water, the duck and the
sprawl of the legs after a fall are only drawn.

- After a jump, the leg whose boot is further from the sea swings next. If they're level, the one that was due does.
- A caught boot leaves no footprint or bar in the contacts chart. If the other lands clear at the same time, that's a
  jump, and if both are caught, the card names the left. A boot in mid-swing catches on nothing.
- Every other landing leaves both. After the first, a footprint is hollow just when it isn't a step, and its reason is
  a jump, the landing after one, or else a hop (proved). Its tip gives that reason.
- The score gives the gait of the last four landings whenever the tub hasn't arrived, also after a rewind (proved). The
  caption of the contacts chart always does.
- The tub sits down once it has gone three seconds without a landing, and has been slower than 1 cm/s for the last of
  them, or else after a minute. No setting does so on today's streets.
- A fallen tub that skids into a curb stops at its foot. One that slides into the sea makes no splash.
- The card says that sliding doesn't count just when a failure ends afloat (proved, but for where the water is).
- The card blames the front leg for a fall on the nose just when a boot is down ahead of the hip, and otherwise says that
  no leg got out in front in time (proved). It blames it for every backward fall, even if that boot has lifted again.

### Playing

- Turning a dial during a walk carries the tub back to the top. Choosing a row or a mark in the logbook is the same as
  turning the dials to it, so if they're there already, a walk goes on.
- The map shows a try's footprints beside those of the try before. Starting a walk again before it has been carried back
  is no new try. The last try's footprints stay, and this one will leave those that it has made since its latest start.
- A swipe that scrolls the page turns no slider or knob. So a finger turns one only once it has gone 16 px sideways, or
  when it lifts without having scrolled.
- The chart's marks are one stop for the Tab key, and the left and right arrows move among them. Neither the focus nor
  a tip keeps the pointer from a mark, in the chart or on the map.
- The logbook is beside the picture in a window 1280 px wide or more, and otherwise at the bottom. On a phone the dials
  stay in sight above it, and the picture tilts up at the slipway, so that the tub floats below the card.
- In a high-contrast theme, the text and the controls take the theme's colors. The picture, the map, the charts, their
  keys and the pips under the streets keep their own.

### The logbook

- A walk is entered when play reaches its ending. Entering a listed setting changes nothing, not even its age (proved).
- The list has the arrivals, quickest first, and then the failures, furthest first by the distance shown, with ties going
  to the older. The chart has a mark for the first listed entry at each leg angle and stiffness (both proved).
- The list can be narrowed to one of the four gaits, and stays so from street to street. A walk that was too short to
  have a gait is only under "All".
- A new entry is a new best just if it beats a best time, so not a gait's first arrival or a tie (proved). Its card says
  so until the walk is started again. The entry that it has beaten can be the one that's pushed out.
- **Forget these** forgets all that the list has, in sight or not, and is disabled while that's empty or opening. It asks
  first, with the number of entries and the street, and says that stamps and best times stay. The focus starts on Cancel,
  and goes to the logbook's heading after Forget. Cancel and Escape change nothing.
- A walk goes on behind the question. An entry that's made meanwhile stays, even if another tab has forgotten that
  setting and played it again.
- A forgotten setting comes back, as the newest entry, when a walk of it next reaches its ending. A walk that's still
  under way counts, and so does watching a stamp again. Rewinding or replaying one that has ended doesn't.

### Saving

- A stamp stays in the album even if its walk wouldn't win it today. If that walk is missing from the logbook, it's
  entered as the page opens, in the order won, unless it was forgotten or the browser refuses to read the logbook.
- Only an entry's street, dials and age are saved. The rest is worked out again when its street is first shown, so it
  stays true if the physics changes. A full logbook takes about half a second, while the page can be used. The list, the
  best times and the line by the dials, which says how their setting ended, wait until it's whole.
- The dials of a street's forgotten stamps' walks, and of its quickest forgotten stroll, limp and gallop, are still saved,
  outside its 200 entries. If storage is too full for those, the page says so, and the entries are back after a reload.
- A saved stamp or entry that can't be read costs only itself, and any best time that it held. A stagger's stamp counts
  as unreadable, and so does a second for the same street and gait. An undamaged album is read back whole (proved).
- If two tabs enter walks at the same moment, both are kept, and either may count as the older.

## Known limits

- A touch screen shows no tips. Only its tip says whether a hollow footprint is a jump or a hop.
- A failure just short of the line can show the street's whole length. On Loofah Crossing, which is 14 m long,
  11.5 / 13.0 / 2.3 falls 2 mm short, and the score and the logbook say 14.0 m.
- A reload loses dials that weren't played. The address holds only those of the latest walk or copied link.
- The album is in the browser's local storage, so a browser that's killed can lose the stamps of its last minute.

## The code

All of the page is in `site/src`, and each file's tests are beside it.

| Where | What's there |
|-|-|
| `rules/` | The physics, the streets, steps, gaits, stamps and logbooks, with their claims, and no vars or views. Start at `walk.stet`. |
| `game.stet` | What the player has chosen, the playback and the card's news |
| `logbooks.stet` | Entering and forgetting. `saved_tries.stet` saves the tries, and `entry_cache.stet` works out their entries. |
| `scene/` | The canvas and its knobs |
| `panels/` | The dials, the charts and the card around it |
| `sound.stet`, `link.stet`, `commands.stet`, `swipes.stet` | The noises, the address, the keys and touch |

It uses Stet's look, icons, tabs, dialog, toasts, tooltips, shortcuts, list_keys and extra/data_table. It
leaves out extra/zoomable, since the camera follows the tub and a drag in the picture turns a dial, and the
logbook's chart has room for every mark without it. It leaves out the table's own sorting and filters, since the
order is fixed and the chart is narrowed with the list. It leaves out widgets/range_slider, which is for two thumbs.
