// What an example and a file have in common, as each takes the place of the work.
import widgets/dialog
import widgets/toasts
import ../drag
import ../rules/opening { Replaced }
import ../state

// Asks, unless there's only an example to lose, and gives none if the answer is no. Nothing is
// saved during a pinch, so it waits for one to end.
pub fn clear_way_for(name: Str) -> Replaced? {
  await until not drag.is_pinching
  if not state.has_own_work() { return :example }
  is_agreed = await dialog.confirm(
    "Replace your work with “{name}”?",
    detail: "Your present work can't be brought back after a reload.",
    accept: "Replace",
    decline: "Cancel",
    is_destructive: true,
  )

  await until not drag.is_pinching
  if is_agreed { :work } else { none }
}

// Says what was opened, and takes down a lasting message, since that usage has gone.
pub action announce(message: Text, kind: toasts.Kind = :info, is_lasting: Bool = false) {
  restart if running

  if is_lasting {
    // Only a toast with a button goes when its action is restarted.
    _ = await toasts.show_with_button(message, "OK", kind: kind, duration: 0s)
  } else {
    toasts.show(message, kind: kind)
  }
}
