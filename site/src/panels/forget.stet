// The button that forgets the entries in the logbook's list.
import ../logbooks
import ../rules/entry { Entry }

pub view Forget(listed: List<Entry>, on.forget) {
  action ask() {
    skip if running

    if await logbooks.ask_to_forget(listed) { await on.forget() }
  }

  <button class="small forget" disabled={listed.is_empty()} on.click={ask()}>"Forget these"</button>
}
