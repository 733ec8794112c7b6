// How the toy works, for anyone who asks.
import widgets/dialog
import widgets/shortcuts
import ../commands
import ../rules/gait { Gait }
import ./colors { gait_class }

pub view Help(on.close) {
  <dialog.Dialog aria-label="How it walks" class="help" on.close={on.close()}>
    // Otherwise the focus would go to the button, and scroll a small window to the end.
    <h2 tabindex="-1" autofocus>"How it walks"</h2>
    <p>
      "Each landing squeezes a bedspring and swings the other leg out, as far as the angle that you set for the first. "
      "The springs lose a little with every step, and the hill pays it back. Once you let go, it's out of your hands."
    </p>
    <p>
      "A landing counts as a step only if it's by one boot alone, and the landing before it was by the other boot alone. "
      "So when both land together, neither is a step, and nor is the next landing."
    </p>
    <p>
      "The gait is named from the last four landings, and is a stagger if any of them isn't a step:"
    </p>
    <ul>
      for gait in Gait.all {
        <li><strong class={gait_class(gait)}>"{gait.title}. "</strong>{gait.meaning}</li>
      }
    </ul>
    <p>
      "Keep one gait for most of a street and reach the sea, and you win its stamp. "
      "The walk is over if the middle of a boot lands in a drain or on a yellow curb."
    </p>
    <h3>"The logbook"</h3>
    <p>
      "Play a walk to its end, and it's entered in that street's logbook, once for each setting of the dials. "
      "The list has arrivals first, from the quickest, and then failures, from the furthest. You can narrow it to one gait."
    </p>
    <p>
      "The chart has a mark for the best listed entry at each leg angle and stiffness: a dot if it reached the sea, and a cross if it didn't. "
      "Choose a mark or a row to set the dials to it. On the chart, the left and right arrow keys move from mark to mark."
    </p>
    <p>
      "Your best time in each gait is beside its stamp. A street keeps 200 entries, and then drops the oldest that's neither a best time nor a stamp's walk."
    </p>
    <p>
      "“Forget these” takes out every entry in the list, after asking: all of this street's, or just those of the gait that you've narrowed it to. "
      "Their settings are then untried, until you play them again. Your stamps and best times stay."
    </p>
    <shortcuts.Sheet commands={commands.all}/>
    <footer><button class="primary" on.click={on.close()}>"Got it"</button></footer>
  </dialog.Dialog>
}
