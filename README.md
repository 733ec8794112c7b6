# The Bathtub Takes a Walk

Give a bathtub on bedspring legs one shove, and watch gravity walk it down a street to the sea. It has
no motor and no steering.

Set the **leg angle**, the **spring stiffness** and the **shove**, with the sliders or the knobs in
the picture, and press **Let go**. Middling strides stroll, long ones limp, and short ones on stiff
springs gallop. A boot that lands in a drain or on a curb ends the walk, and the footprints show
where, beside those of the try before. There's a stamp for reaching the sea in each of the three
gaits on each of six streets. A walk can be paused, slowed, rewound, or sent to a friend as a link.
Each street has a logbook of your tries, with a best time for each gait, and you can forget the entries
that you're done with.

It's written in Stet, whose pages are experimental. It has been tried only in Chromium.

    stet run --watch       # serves it at http://127.0.0.1:8080, and needs Node 22.15 or later
    stet prove             # proves the claims
    stet test              # runs the tests, some of them in Chromium
    stet test --scripts    # also looks at the page in high contrast, and needs Python 3.10 or later
    stet release           # writes the site to site/dist

After a change to the physics or the streets, also try every walk, which `stet test` doesn't:

    stet run --release slow/every_walk.stet

## How it walks

The tub is a single mass of 80 kg on two weightless, damped springs. When one boot lands, the other
leg swings out to the player's angle, and then falls back like a pendulum until it meets the street.
The legs are alike. Nothing chooses a gait: the limp appears by itself. The whole walk is worked out as
the tub is let go, in ticks of 2 ms, and then played back. The tub's tilt, the water, the duck and the
sprawl of the legs after a fall are only drawn, and have no part in the physics.

The rules that the brief doesn't give:

- The first leg angle is also how far every later swing goes.
- After a jump on both boots, the leg whose boot is further from the sea swings next. If they're exactly
  level, the leg that was due to swing before the jump keeps its turn. No setting lands them level.
- A landing is a step only if it's by one boot alone, and the landing before it was by the other boot
  alone. So when both land together, neither is a step, and nor is the next landing. Together means
  at the same recorded time: landings 2 ms apart are separate.
- Boots that land together each leave a footprint and a bar in the contacts chart, and are two of the
  landings that gaits are read from.
- A footprint that isn't a step is drawn hollow, but for the starting one. Its tip calls it "a jump" if the
  other boot landed at the same time, even if that one was caught, or else "after a jump" if the landing
  before it was part of one, or else "a hop".
- A boot is caught if the point under its ankle lands in a drain or on a curbstone. That landing isn't
  a step, leaves no footprint or bar, and has no part in the gait. If the other boot lands clear at
  the same time, it's a landing like any other, but not a step. If both are caught, the card names the
  left. A boot in mid-swing catches on nothing.
- The gait is read from the last four landings, from the fifth landing on. If all four are steps, it's
  a **gallop** when at least two came after a flight. With no flight, it's a **limp** when each step by
  one foot takes over 15% longer than each by the other, and otherwise a **stroll** when no step takes
  over half as long again as another. Anything else is a **stagger**, which wins no stamp.
- A whole walk takes the name that more than half of its named landings have.
- From the moment that the tub reaches the sea, the score gives the whole walk's gait, as the card does.
  Before that moment, also after a rewind, and on a walk that fails, it gives the gait of the last four
  landings. The caption of the contacts chart always speaks of the last four.
- The tub has fallen once its hip is within half a meter of the street. It sits down once it has gone
  three seconds without a landing, and has been slower than 1 cm/s for the last of them. No setting
  sits down on today's streets, but many would on a flatter one.
- The card of a fall on the nose says that the front leg couldn't hold it up if, at that moment, a boot is on the
  street and further along than the hip, however lately it landed. Otherwise no leg got out in front in time.
- A tub that has fallen and skids into a curb stops at its foot.
- A tub that fails and then skids into the sea hasn't arrived, and gets no stamp or splash. If it ends
  afloat, its card says that sliding doesn't count.
- A stamp stays in the album, even if the walk that won it wouldn't win it today.
- A saved stamp that can't be read costs only itself. A stagger's stamp counts as unreadable, and so does a
  second for the same street and gait. If nothing can be read, the album starts empty.
- The album is kept in the browser's local storage, so a browser that's killed can lose the stamps that
  were won in its last minute.
- Turning a dial during a walk carries the tub back to the top.
- A swipe that scrolls the page turns no slider or knob. So a finger turns one only once it has gone 16 px
  sideways, or when it lifts without having scrolled.
- Starting the same walk again before it has been carried back, by a button, a key or its stamp, is no new
  try. It plays from the top, and the last try's footprints and mishap stay. When it's then carried back,
  it leaves the footprints that it has made since that start.
- In a high-contrast theme, the text and the controls take the theme's colors. The picture, the map, the charts,
  their keys and the pips under the streets keep their own.

## The logbook

Each street has a logbook, with a list, a chart and a line by the dials that says how their setting ended.

- A walk is entered when play reaches its ending, and not if it's carried back sooner. There's one entry for
  each setting of the three dials, so walking it again changes nothing, not even its age.
- An entry gives the dials, how the walk ended, the score at that ending, and an arrival's time. Sliding into
  the sea is a failure.
- The list has the arrivals, quickest first, and then the failures, furthest first by the distance shown. Ties
  go to the older entry.
- The list can be narrowed to any one of the four gaits, and stays so from street to street. A walk that was
  too short to have a gait is only under "All".
- The chart has a mark for each leg angle and stiffness in the list, which stands for its first listed entry.
- Choosing a mark or a row is the same as turning the dials to it. So if they're there already, a walk goes on.
- A best time is the quickest arrival in a stroll, a limp or a gallop, even if its entry has been forgotten. A new
  entry that beats one says so on its card, until the walk is started again. A gait's first arrival doesn't, and
  nor does a tie.
- A street keeps 200 entries. One more pushes out the oldest that's neither a stamp's walk nor the first listed
  arrival in one of those gaits, and that setting is then untried. A best time that the new entry has just beaten
  can be the one to go.
- Only an entry's street, dials and age are saved, each entry by itself. The rest is worked out by walking it
  again, unseen, when its street is first shown. So it stays true if the physics or a street changes.
- A saved entry that can't be read costs only itself. If two tabs enter walks at the same moment, both are
  kept, and either may count as the older.
- A stamp's walk that's missing from the logbook is entered when the page opens, in the order won, unless it was
  forgotten. None is entered if the browser refuses to read the logbook, since it may have been.
- Working out a full logbook takes about half a second on a laptop. The page can be used meanwhile, and the
  list, the best times and the line by the dials wait until it's whole.
- The marks are one stop for the Tab key, and the left and right arrows move among them. Neither the focus nor a
  tip keeps the pointer from a mark, in the chart or on the map.
- In a window 1280 px wide or more, the logbook is beside the picture and the deck, which make room for it.
  Otherwise it's at the bottom, and on a phone the dials stay in sight above it.
- On a phone, the picture tilts up as the tub goes down the slipway, so that it floats below the card.

### Forgetting

- **Forget these** forgets all that the list has, in sight or not. It's disabled while the list is empty or opening.
- It asks first, with the number of entries and the street. Cancel and Escape change nothing, and a walk goes on
  behind the question.
- Only the entries that it asked about go. One that's entered while the question is up stays, even if another tab
  has forgotten that setting and played it again. Walking a listed setting again enters nothing, so that one goes.
- A forgotten setting is untried, in every tab, until a walk of it next reaches its ending. It's then the newest
  entry. A walk that's still under way counts, and so does watching a stamp again. Rewinding or replaying one that
  has already ended doesn't.
- Stamps and best times stay, and the question says so. For that, the dials of a street's forgotten stamps' walks,
  and of its quickest forgotten stroll, limp and gallop, are still saved. They aren't among its 200 entries.
- If the browser's storage is too full to save those, the page says so, and the entries are back after a reload.
- The question opens with the focus on Cancel. After Forget, the focus is on the logbook's heading.

## The rules, and how they're kept

The proofs cover the answers that the code in `rules/` works out, and that forgetting waits for a yes. It's only
tested that the page gives that code the right street and dials, and that it shows and saves the answers.

Saving matters even without a reload, since the page rebuilds a logbook from what's saved after every change. So a
slip in saving could lose an entry or a best time, or bring a forgotten entry back, with every proof still true.

**The record is true to the legs.** Steps and gaits are both read from a record of contacts. It's
proved, for any street and dials, that the record has each landing and lift that the simulated legs
made until the walk ended, in time order, with its boot, time and place, and nothing else. It has both
landings of a jump, and leaves out a caught boot's (`rules/walk.stet`, `rules/watcher.stet`). How a leg
swings, and when it lifts or is ready to land, is only tested.

**Steps are counted only when the feet land alternately.** It's proved that the count is the number
of recorded landings by one boot alone that follow one by the other boot alone. It's never more than
twice either foot's contacts, so hopping can't run it up, and a tub that only jumps on both boots scores
nothing (`rules/contacts.stet`). Playing on never changes whether a landing is a step. Each footprint
after the first is hollow just when it isn't counted, and then has the right reason: a jump, the landing
after one, or a hop (`rules/trail.stet`). The words for those are only tested.

**The gait is named from the recorded contacts.** The code that names it is given nothing else. It's
proved to give the names defined above for any record, from the fifth landing on, never to call a hop or
a jump anything but a stagger, and never to find a gallop without a flight (`rules/gait.stet`). It's
proved that a whole walk has the name of more than half of its named landings, or else is a stagger, and
that the score's gait is the latest landing's until the tub is at the sea (`rules/walk.stet`). It's also
proved that swapping left for right in a record changes neither its count nor the gait at any landing.
It's only tested that neither depends on which boot of a jump is listed first.

**The tub never gains energy beyond its first shove and the height it has lost.** This is checked on
every tick: a move that would gain any energy is refused, and the tub stops dead instead. It's proved
that a walk keeps the player's dials and starts at the speed of the player's shove, and that nothing gets
past that check. So in every tick, on its legs or tumbling, the energy of motion and of the springs, less
what the drop has given, is at most that shove's, and at most what it was a tick before
(`rules/energy.stet`, `rules/walk.stet`). The proof goes by the textbook's formulas, written out apart
from the code's, and worked in floating point.

A tub that never moved would keep that rule too. That the physics never needs the check, on its legs or
in the tumble, is only tested: on a sample of setups by `stet test`, and on all 214,830 settings of street
and dials by `slow/every_walk.stet`. Those run as native code, and not as the page's JavaScript.

**No motor and no steering,** round curbs or drains. It's proved that a tick of walking comes out the same
on any two streets that are as high under the two boots, and that a boot which can land does so as soon
as it meets the ground, whatever is there (`rules/motion.stet`). The ground is proved to be a plain slope,
but for its crossings and the slipway (`rules/street.stet`). It's proved that until its ending a walk is
made of those ticks, but for one that the energy check refuses (`rules/walk.stet`). It's only tested that
on its legs nothing moves the tub but gravity and its springs. The energy rule alone would allow a weak
motor.

**The legs are alike.** It's proved that swapping left for right before a tick of walking comes to the
same as swapping them after it (`rules/motion.stet`). It's only tested that a whole walk which starts on
the right boot moves and ends the same, and that it's the rear leg that swings after a jump.

**Endings.** It's proved that working out a walk always ends and never panics, unless memory runs out. A
walk ends at the first tick in which a boot lands in a drain or on a curbstone, or the tub crosses the
finish line, if it hasn't fallen or stopped before. It has arrived only if it's over the line with no
boot caught, and a caught boot's foot, place and hazard are those of a landing in that tick
(`rules/watcher.stet`, `rules/street.stet`). It has fallen only if its hip is within half a meter of the
street. It has sat down only if it has been at rest for a second, or a minute has passed, or its hip
didn't move at all in the last tick, as when the energy check stops it. That it does fall or sit as soon
as it should is only tested.

**What the card says of a fall is true.** It's proved that the card of a fall on the nose blames the front leg just
when a boot is planted ahead of the hip at that moment, and otherwise says that no leg got out in front
(`rules/verdict.stet`). The words for the other endings are only tested.

**Stamps.** It's proved that a walk wins one just when it arrives in a stroll, a limp or a gallop that the
album lacks for that street, and that winning one never loses or repeats another (`rules/album.stet`). It's
proved that an undamaged album is read back whole, and that of the stamps which are found in a damaged one,
the first for each of those gaits on each street is kept. Finding them among the damage is only tested.

**At the sea, the score, the card and any new stamp name the same gait.** It's proved that from the
moment of arrival, the gait worked out for the score is the one in the card's headline and on any new
stamp, and that a walk which fails never gets such a headline (`rules/verdict.stet`, `rules/album.stet`).
It's also proved that a card speaks of sliding just when a failed walk ends afloat. That afloat means in
the water is only tested.

**The logbook is true.** It's proved that an entry has the ending and the time of the walk that its dials make, and
the same steps, gait and distance as the score at that ending (`rules/entry.stet`). That the distance is how far the
tub had got is only tested, and so are the entry's words.

**A best time is the quickest arrival ever entered.** It's proved that it's the quickest arrival in that gait among
the entries that a logbook holds, listed or forgotten. It's also proved that forgetting never changes it, that entering
a walk never makes it slower, and that a quicker arrival replaces it. A "New best" is found just when a new entry beats
it, by the difference between the two times (`rules/logbook.stet`). A best time is lost if its own saved entry is
damaged.

**A street keeps 200 entries.** It's proved that a logbook has at most 200, with one for each setting, and that a
repeat changes nothing. The one pushed out is the oldest that's neither a stamp's walk nor the first listed arrival
in a stroll, a limp or a gallop (`rules/logbook.stet`). Finding the stamps' walks, and that there's always an entry
to push out, are only tested.

**Nothing is forgotten that the player didn't agree to forget, and what's forgotten stays gone until it's played
again.** It's proved that a logbook loses just the entries that it's told to forget, with the rest left in order, and
that it keeps note of any stamp's walk among them (`rules/logbook.stet`). It's also proved that the page runs its code
for forgetting only after a yes to a question (`app.stet`). The rest is only tested: that the entries which go are the
ones that it asked about, that nothing else removes one unless the logbook is full, and that they stay gone. A browser
that refuses to read the logbook isn't tested.

**Nothing gives away how a walk ends before it has been played.** That goes for the picture, the sounds, the score,
the charts, the rewind slider and the logbook, with its button and its question. It's proved that the steps, the gait
and the map's footprints come only from the landings made so far, and that the map marks no mishap before the ending
(`rules/walk.stet`, `rules/trail.stet`). Nothing else in that list is proved. It's tested that the card, the slider
and the logbook wait for the ending, and that until then the slider tells assistive software only the time played.

**The list and the chart.** It's proved that the list has just the entries of the chosen gait, best first with
ties to the older, and that each angle and stiffness in it has one mark, for its first listed entry
(`rules/listing.stet`). Where a mark is drawn, and which one a click chooses, are only tested.

Everything else is only tested too: the rest of the motion, that all 18 stamps can be won, the charts and
the map's stretches of gait, what counts as a new try, a few pixels of the picture, links and saving. The
moments that make a noise are tested, but how they sound isn't. Swipes and high contrast are tested in Chromium's
emulations of them, and not on real devices. A page test can't force colors, so `test/high_contrast.py` drives the
built site for that.

## Known limits

- A touch screen shows no tips. Only its tip says whether a hollow footprint is a jump or a hop.
- A failure just short of the line can show the street's whole length. On Loofah Crossing, which is 14 m long,
  11.5 / 13.0 / 2.3 falls 2 mm short, and the score and the logbook say 14.0 m.
- A reload loses dials that weren't played. The address holds only those of the latest walk or copied link.

## The code

All of the page is in `site/src`.

| | |
|-|-|
| `rules/` | The physics, the streets, steps, gaits, stamps, the logbook and telling a drag from a scroll, with no vars or views |
| `game.stet` | What the player has chosen, and the playback |
| `logbooks.stet` | The saved tries, the logbooks that are worked out from them, and forgetting |
| `scene/` | The canvas |
| `panels/` | The dials, the charts and the cards around it |
| `sound.stet`, `link.stet`, `commands.stet` | The noises, the address and the keys |

It uses Stet's look, icons, tabs, dialog, toasts, tooltips, shortcuts, list_keys and extra/data_table. It
leaves out extra/zoomable, since the camera follows the tub and a drag in the picture turns a dial, and the
logbook's chart has room for every mark without it. It leaves out the table's own sorting and filters, since the
order is fixed and the chart is narrowed with the list. It leaves out widgets/range_slider, which is for two thumbs.
