// Keeps a name or a field of the contract in step with the scenario. The browser has an undo of its
// own for fields, which knows nothing of the page's, and would put old text in any of them.
import browser
import page
import widgets/shortcuts
import ../state

// A figure, and the text that an input shows it as, such as 1200 or 1,200.
type Spelling { figure: Int, text: Text }

// `children` has one input, which shows a part of the scenario and saves it at `on.change`.
//
// The browser sends no change if the text ends as it began. To hear of that too, pass the `figure`
// that the input shows. `on.retype` gives it back when it's been typed again and entered.
pub view Entry(children: view(), figure: Int? = none, on.retype: Int) {
  var id = page.uuid()

  // What was last typed, until it's entered.
  var typed: Text? = none

  // What was showing when the typing began. The scenario's figure may have changed since.
  var typed_over: Spelling? = none

  // A new key draws the input afresh, from the scenario.
  var times_dropped = 0

  live selector = "#entry-{@id} input"

  fn input() -> HTMLInputElement {
    document.query_selector(@selector)?.as<HTMLInputElement>() else panic("an entry has an input")
  }

  // A drag may have written over the typing, and a mistyped number stays there after Enter.
  fn has_typing() -> Bool { @typed == input().value or input().matches(":invalid") }

  fn drop_typing() {
    if input().matches(":focus") { Window.focus_match(@selector, 0) }
    @typed = none
    @times_dropped += 1
  }

  fn note_spelling(event: TextEvent) {
    // Enter sends this event too, before the input has taken or refused its text.
    if has_typing() or event.input_type == "insertLineBreak" { return }

    // Retyped text stays until the input is left, even if another tab changes the figure.
    text = input().value
    if text != @typed_over?.text {
      @typed_over = figure.map(it => Spelling { figure: it, text })
    }
  }

  fn note_typing(event: TextEvent) {
    // The browser's menus still offer its own undo and redo.
    if event.input_type.starts_with("history") { drop_typing() } else { @typed = input().value }
  }

  fn finish() {
    text = @typed.take() else return
    shown = @typed_over else return
    if text == input().value and text == shown.text { on.retype(shown.figure) }
  }

  fn press(event: KeyEvent) {
    match shortcuts.keys_of(event) else "" {
      "mod+z" => if has_typing() { drop_typing() } else { state.undo_change() }
      "mod+shift+z" => if not has_typing() { state.redo_change() }
      "enter" | "shift+enter" => return finish()
      else => return
    }

    event.prevent_default()
  }

  <span
    id="entry-{@id}"
    key={@times_dropped}
    role="presentation"
    style.display="contents"
    on.beforeinput={note_spelling(event)}
    on.input={note_typing(event)}
    on.keydown={press(event)}
    on.change={@typed = none}
    on.focusout={finish()}
  >
    children()
  </span>
}
