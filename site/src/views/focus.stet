// Keeping the focus on a screen's heading, where a stray key presses nothing.

const open_dialog = "dialog[open]"

// A screen can change behind a dialog, which keeps the focus and then hands it back to its opener.
pub fn focus_after_dialogs(id: Str) {
  while not Window.find(open_dialog, "open").is_empty() {
    await Window.wait_for_match(open_dialog)
    Window.focus(id)
  }
}
