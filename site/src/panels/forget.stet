// The button that forgets the entries in the logbook's list, and the question that it asks first.
import widgets/dialog
import ../game
import ../logbooks
import ../rules/entry { Entry }
import ../rules/tries
import ../saved_tries

// `listed` are entries of the chosen street.
pub view Forget(listed: List<Entry>, on.forget) {
  action ask() {
    skip if running

    place = game.place
    asked = tries.behind(listed, saved_tries.entered(place))
    has_agreed = await dialog.confirm(
      "Forget {asked.size.with_noun("entry", "entries")} on {place.title}?",
      detail: "Your stamps and best times stay.",
      accept: "Forget",
      is_destructive: true,
    )
    if not has_agreed { return }
    await logbooks.forget(place, asked)
    await on.forget()
  }

  <button class="small forget" disabled={listed.is_empty()} on.click={ask()}>"Forget these"</button>
}
