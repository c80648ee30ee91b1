// How a drag begins, is kept and is dropped. While one is under way, the page shows its draft of
// the scenario, and nothing is saved.
//
// - It begins when a finger or the main button goes down on an `Area`, or when a slider is moved.
// - It's kept, as one step to undo, when that's let go.
// - It's dropped if the browser takes the pointer away, as it does to scroll, or a pinch begins.
//   Escape drops it too, and so does any change to the saved scenario, in this tab or another.
//   An `Area` then does nothing until it's pressed again.
import ./fingers
import ./rules/groups { Position }
import ./rules/scenario { Scenario }
import ./state

// What can be dragged. A sketch has its division's id.
pub type Handle = sketch(Position) | triangle | line | slider

// A mouse and a finger can each hold something at once.
type Drag { held: Set<Handle>, draft: Scenario }

var under_way: Drag? = none

pub live draft = @under_way?.draft
pub live is_under_way = @under_way is not none

live hand = fingers.watch(on.pinch: drop())
pub live is_pinching = @hand.is_pinching

tested claim if @is_pinching { @draft is none }

pub fn begin(handle: Handle) {
  if @is_pinching { return }
  var held = @under_way?.held else Set<Handle>()
  held.add(handle)
  @under_way = Drag { held, draft: state.current }
}

fn is_held(handle: Handle) -> Bool { @under_way?.held.has(handle) else false }

// Changes the draft, if the handle is being dragged.
pub fn move(handle: Handle, make_change: fn(edit Scenario)) {
  if is_held(handle) and edit @under_way is some(drag) { make_change(edit drag.draft) }
}

pub fn keep() { state.save(state.current) }

pub fn drop() { @under_way = none }

// A movement of the pointer. The press that begins a drag has both ends in one place.
pub data Movement { from: PointerEvent, to: PointerEvent }

// Lets the pointer drag its children, and tells of each movement until the drag ends.
pub view Area(handle: Handle, children: view(), on.drag: Movement, ...div) {
  var last = PointerEvent {}

  fn press(event: PointerEvent) {
    if event.button != 0 { return }
    begin(handle)
    @last = event
    follow(event)
  }

  fn follow(event: PointerEvent) {
    if is_held(handle) {
      on.drag(Movement { from: replace(edit @last, event), to: event })
    }
  }

  // An element that hears both presses and moves keeps the pointer, even outside its edges.
  <div
    on.pointerdown={press(event)}
    on.pointermove={follow(event)}
    on.pointerup={keep()}
    on.pointercancel={drop()}
    ...
  >
    children()
  </div>
}
