// The company's usage against its commitment, which can be dragged.
import icons { Icon }
import ../drag
import ../rules/tariff
import ../rules/words
import ../state
import ./contract { Contract, Receipt }
import ./load_chart { LoadChart, OrderSwitch }
import ./plot

pub view CommitmentSection() {
  <section class="panel" id="commitment">
    <hgroup>
      <h2>"One promise, one bill"</h2>
      <p>
        "The company pays for everything under the line, used or not. Anything above it costs full price."
      </p>
    </hgroup>
    <div class="promise">
      <DraggableChart/>
      <Receipt/>
    </div>
    <Contract/>
  </section>
}

view DraggableChart() {
  // This counts from the chart's left, so it's only the hour itself if they're in the order of
  // time.
  var pointed_place: Int? = none

  live hours = load_chart.hours_in_order(state.load)

  // The axis goes by the saved commitment, so that it doesn't move under a drag.
  live top = plot.axis_top(max(state.load.max() else 0, state.saved.commitment else 0))

  fn point(event: PointerEvent) {
    @pointed_place = plot.hour_at(event, state.load.size)
    servers = min(plot.servers_at(event, @top), tariff.max_commitment)
    drag.move(:line, it => it.commitment = servers)
  }

  fn step(event: KeyEvent) {
    if event.ctrl or event.alt or event.meta { return }

    // Until an hour is chosen, the right arrow goes to the first.
    from = @pointed_place else -1
    to = match event.key {
      "ArrowLeft" => from - 1
      "ArrowRight" => from + 1
      "PageUp" => from - 24
      "PageDown" => from + 24
      "Home" => 0
      "End" => state.load.size - 1
      else => return
    }

    event.prevent_default()
    @pointed_place = to.clamp(0, state.load.size - 1)
  }

  <div>
    <div class="order"><OrderSwitch/></div>
    <LoadChart
      group={state.everyone}
      commitment={state.commitment}
      top={@top}
      label="The company's usage in each hour, against its commitment"
      tabindex="0"
      role="group"
      aria-label="The company's hours, to read with the arrow keys"
      on.keydown={step(event)}
      on.blur={@pointed_place = none}
      on.pointermove={point(event)}
      on.pointerleave={@pointed_place = none}
    >
      // The grip moves with the line, so it's the chart that measures where the pointer is.
      <drag.Area handle={:line} class="grip">
        <span><Icon name={icons.chevrons_up_down}/>{words.servers(state.commitment)}</span>
      </drag.Area>
    </LoadChart>
    <p class="readout" aria-live="polite">
      if @pointed_place is some(place) and @hours.get(place) is some(hour) {
        "{words.hour_name(hour, state.load.size)} UTC: {describe_hour(state.load[hour], state.commitment)}"
        if state.current.is_adjusted {
          " This hour's price is {words.dollars(state.hourly_prices[hour])}."
        }
      } else {
        order = if load_chart.is_busiest_first { "busiest first" } else { "UTC" }
        "Servers in each hour, {order}. Drag the line, or read the hours with ← and →."
      }
    </p>
  </div>
}

fn describe_hour(running: Int, committed: Int) -> Text {
  gap = (running - committed).abs().with_commas()
  if running > committed {
    "{words.servers(running)} running, {gap} of them on demand."
  } else {
    "{words.servers(running)} running, {gap} paid for and unused."
  }
}
