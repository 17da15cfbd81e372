// What's typed in a form isn't in the plan until it's sent, so Undo can't bring it back.
//
// The editors and her count leave it in their forms, and ask `form_state` whether there is any. Do
// that unless it has to behave otherwise, as these two do:
// - A typed switch date gives way to one that another tab sets, where a typed count stays. So its
//   field is tied to a var, which follows the saved date and is compared with it.
// - A typed budget outlasts its form, which goes when another screen is shown. So its text is in a
//   var at the top of picker.stet.
import widgets/dialog
import ../leaving

// Asks before the typing in a form is lost, to `close` or to leaving the page.
pub helper typing_guard(has_typing: Bool, on.close) {
  live _question = leaving.ask_while(has_typing)

  pub action close() {
    skip if running

    if has_typing and not await agrees_to_discard() { return }
    await on.close()
  }
}

fn agrees_to_discard() -> Bool {
  await dialog.confirm(
    "Discard what you've entered?",
    accept: "Discard",
    decline: "Keep editing",
    is_destructive: true,
  )
}
