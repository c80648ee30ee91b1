// The switch that moves the blend's bills toward hourly prices, and how far they've moved.
import ../state

pub view Adjuster() {
  fn turn(is_on: Bool) { state.change(it => it.is_adjusted = is_on) }

  <div class="adjuster">
    <label>
      <input
        type="checkbox"
        role="switch"
        checked={state.current.is_adjusted}
        on.change={turn(checked)}
      />
      "Adjust toward hourly prices"
    </label>
    if state.settled.adjustment is some(adjusted) {
      <b>"{adjusted.percent}%"</b>
      <p class="muted">
        "Each bill has moved {adjusted.percent}% of the way from the blend to hourly prices. The dots show unadjusted blends."
      </p>
    } else {
      <p class="muted">
        "Price each hour, and move the bills toward those prices just as far as needed."
      </p>
    }
  </div>
}
