// A triangle with a method at each corner and a dot for each blend between them, which shows the
// blends that nobody would leave.
import ../drag
import ../rules/blend { Blend, Method }
import ../rules/survey { Sample }
import ../state

const width = 340.0
const height = 316.0

data Point { x: F64, y: F64 }

table corner(method: Method) -> Point {
  :total_use => Point { x: 30.0, y: 278.0 }
  :peak_use  => Point { x: 310.0, y: 278.0 }
  :shapley   => Point { x: 170.0, y: 36.0 }
}

fn place(blend: Blend) -> Point {
  Point {
    x: Method.all.sum(method => corner(method).x * F64(blend.percent(method))) / 100.0,
    y: Method.all.sum(method => corner(method).y * F64(blend.percent(method))) / 100.0,
  }
}

live samples = survey.samples(state.priced, state.commitment)

// Moves the blend to the dot that's nearest the pointer.
fn follow(event: PointerEvent) {
  (x, y) = (event.x * width / event.width, event.y * height / event.height)
  nearest = @samples.min_by(sample => {
    dot = place(sample.blend)
    (dot.x - x).hypot(dot.y - y)
  }) else return

  drag.move(:triangle, it => it.blend = nearest.blend)
}

pub view BlendMap() {
  live marker = place(state.current.blend)

  <figure class="blend-map">
    <drag.Area handle={:triangle} on.drag={follow(value.to)}>
      <svg
        viewBox="0 0 {width} {height}"
        role="img"
        aria-label="A map of the blends. {@samples.count(sample => sample.temptation == 0)} of {@samples.size} keep every group."
      >
        <Dots/>
        for method in Method.all {
          <text
            x={corner(method).x}
            y={corner(method).y + if method == :shapley { -20.0 } else { 30.0 }}
          >
            {method.label}
          </text>
        }
        <circle class="marker" cx={@marker.x} cy={@marker.y} r="10"/>
      </svg>
    </drag.Area>
    <figcaption>
      <span><i class="swatch stable"></i>"Everyone stays"</span>
      <span><i class="swatch"></i>"A group would leave"</span>
      <small>"The bigger the red dot, the more it would save."</small>
    </figcaption>
  </figure>
}

view Dots() {
  live worst = @samples.map(sample => sample.temptation).max() else 0

  for sample in @samples {
    dot = place(sample.blend)
    if sample.temptation == 0 {
      <circle class="stable" cx={dot.x} cy={dot.y} r="6.5"/>
    } else {
      <circle cx={dot.x} cy={dot.y} r={1.5 + 3.5 * F64(sample.temptation) / F64(@worst)}/>
    }
  }
}

// Offers a blend that keeps every group, or says why there's none and what would help.
pub view Remedy() {
  <div class="remedy">
    if survey.nearest_stable(@samples, state.current.blend) is some(stable) {
      <button class="primary" on.click={state.change(it => it.blend = stable)}>
        "Keep everyone"
      </button>
    } else if state.excess > 0 {
      if state.current.is_adjusted {
        <small>"No bills can keep everyone until the commitment is resized."</small>
      }
      <button class="primary" on.click={state.change(it => it.commitment = none)}>
        "Resize the commitment"
      </button>
    } else {
      <small>"No blend on the map keeps everyone."</small>
      <button class="primary" on.click={state.change(it => it.is_adjusted = true)}>
        "Adjust the bills"
      </button>
    }
  </div>
}
