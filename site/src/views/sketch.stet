// One division's usage, which can be redrawn with the pointer.
import ../drag
import ../rules/scenario { Division, Reading }
import ../rules/tariff
import ../state
import ./plot

// The sketches share a scale. It goes by the saved usage, so that it doesn't move under a stroke.
live largest = state.saved.divisions.filter_map(division => division.usage.max()).max() else 0
live top = if @largest == 0 { 100 } else { min(plot.axis_top(@largest), tariff.max_servers) }

pub view Sketch(division: Division) {
  live handle = drag.Handle.sketch(division.id)

  fn reading_at(pointer: PointerEvent) -> Reading {
    Reading {
      hour: plot.hour_at(pointer, division.usage.size),
      servers: plot.servers_at(pointer, @top),
    }
  }

  fn draw(stroke: drag.Movement) {
    (from, to) = (reading_at(stroke.from), reading_at(stroke.to))
    drag.move(@handle, it => it.draw(division.id, from, to))
  }

  <drag.Area handle={@handle} on.drag={draw(value)}>
    <svg
      class="sketch"
      viewBox="0 {-@top} {division.usage.size} {@top}"
      preserveAspectRatio="none"
      role="img"
      aria-label="Hourly usage of {division.name}"
    >
      <polygon points={plot.outline(division.usage)}/>
    </svg>
  </drag.Area>
}
