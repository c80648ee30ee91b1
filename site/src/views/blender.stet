// The controls that set the blend.
import ../rules/blend { Method, Percent }
import ../state

pub view BlendSliders() {
  // Each step of a drag starts from the saved blend, so the other two methods keep their ratio even
  // if the slider touches 100% on its way.
  fn slide(method: Method, percent: Percent) {
    adjusted = state.saved.blend.adjusted(method, percent)
    state.preview(it => it.blend = adjusted)
  }

  for method in Method.all {
    percent = state.current.blend.percent(method)
    <div class="method">
      <p><strong>{method.label}</strong> " " <span class="muted">{method.meaning}</span></p>
      <b>"{percent}%"</b>
      <input
        type="range"
        min="0"
        max="100"
        aria-label="Weight of {method.label}"
        value={percent}
        on.input={slide(method, value)}
        on.change={state.keep()}
        on.pointercancel={state.cancel()}
      />
    </div>
  }
}
