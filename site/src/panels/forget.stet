// The button that forgets the entries in the logbook's list.
import ../logbooks
import ../rules/entry { Entry }

pub view Forget(listed: List<Entry>) {
  action ask() {
    skip if running

    await logbooks.ask_to_forget(listed)
  }

  <button class="small forget" disabled={listed.is_empty()} on.click={ask()}>"Forget these"</button>
}
