// What an example and a file have in common, as each takes the place of the work.
import widgets/dialog
import ../state

// Asks, unless there's only an example to lose.
pub fn may_replace_with(name: Str) -> Bool {
  if not state.has_own_work() { return true }
  await dialog.confirm(
    "Replace your work with “{name}”?",
    detail: "Your present work can't be brought back after a reload.",
    accept: "Replace",
    decline: "Cancel",
    is_destructive: true,
  )
}
