// One division's usage, which can be redrawn with the pointer.
import ../rules/scenario { Division, Reading }
import ../rules/tariff
import ../state
import ./plot

// The sketches share a scale. It goes by the saved usage, so that it doesn't move under a stroke.
live largest = state.saved.divisions.filter_map(division => division.usage.max()).max() else 0
live top = if @largest == 0 { 100 } else { min(plot.axis_top(@largest), tariff.max_servers) }

pub view Sketch(division: Division) {
  var last_drawn: Reading? = none

  fn draw_to(event: PointerEvent) {
    to = Reading {
      hour: plot.hour_at(event, division.usage.size),
      servers: plot.servers_at(event, @top),
    }

    from = @last_drawn else to
    state.preview(it => it.draw(division.id, from, to))
    @last_drawn = to
  }

  <svg
    class="sketch"
    viewBox="0 {-@top} {division.usage.size} {@top}"
    preserveAspectRatio="none"
    role="img"
    aria-label="Hourly usage of {division.name}"
    on.pointerdown={
      @last_drawn = none
      if event.button == 0 { draw_to(event) }
    }
    on.pointermove={if @last_drawn is not none and state.is_previewing { draw_to(event) }}
    on.pointerup={
      @last_drawn = none
      state.keep()
    }
    on.pointercancel={
      @last_drawn = none
      state.cancel()
    }
  >
    <polygon points={plot.outline(division.usage)}/>
  </svg>
}
