// The controls that set the blend.
import ../drag
import ../rules/blend { Blend, Method, Percent }
import ../state

pub view BlendSliders() {
  // The blend from before the slider with the focus was first moved.
  var origin: Blend? = none

  // A thumb stays with the finger that holds it, whatever its value. So the sliders are drawn
  // afresh as a pinch begins, and whenever one is moved during it.
  var refused_slides = 0

  // Each step starts from that blend, so the other two methods keep their ratio however many keys
  // are pressed, and even if the slider touches 100% on its way.
  fn slide(method: Method, percent: Percent) {
    if drag.is_pinching {
      @refused_slides += 1
      return
    }

    saved = state.saved.blend
    var start = @origin else saved

    // Something else, such as Undo or another tab, may have changed the blend since.
    if start.adjusted(method, saved.percent(method)) != saved { start = saved }
    @origin = start
    adjusted = start.adjusted(method, percent)
    drag.begin(:slider)
    drag.move(:slider, it => it.blend = adjusted)
  }

  for method in Method.all {
    percent = state.current.blend.percent(method)
    <div class="method">
      <p><strong>{method.label}</strong> " " <span class="muted">{method.meaning}</span></p>
      <b>"{percent}%"</b>
      <input
        key={(drag.is_pinching, @refused_slides)}
        type="range"
        min="0"
        max="100"
        aria-label="Weight of {method.label}"
        value={percent}
        on.input={slide(method, value)}
        on.change={drag.keep()}
        on.pointercancel={drag.drop()}
        on.blur={@origin = none}
      />
    </div>
  }
}
