// A pinch lasts from when a second finger lands, anywhere on the page, until every one has lifted.
import browser

// This goes by touch events, since the browser cancels a finger's pointer once it scrolls or zooms.
pub helper watch(on.pinch) {
  // What the fingers of a pinch have landed on.
  var touched: List<Element> = []

  pub live is_pinching = not @touched.is_empty()

  task hear_landings {
    window.on_touchstart(event => land(event), capture: true, passive: true)
    await until false
  }

  // The window wouldn't hear a finger lift from an element that has since been removed.
  task hear_lifts {
    restart on @touched

    for element in @touched {
      element.on_touchend(event => lift(event))
      element.on_touchcancel(event => lift(event))
    }

    await until false
  }

  fn land(event: TouchEvent) {
    if event.touches.size < 2 { return }
    @touched = event.touches.filter_map(touch => touch.target.as<Element>())
    on.pinch()
  }

  fn lift(event: TouchEvent) {
    if event.touches.is_empty() { @touched = [] }
  }
}
