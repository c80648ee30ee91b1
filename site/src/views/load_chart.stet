// A group's usage, stacked hour by hour against a commitment.
import ../rules/groups { Group, Position }
import ../rules/ranking
import ../state
import ./plot

// This is only a way of looking, so it isn't part of the scenario.
pub var is_busiest_first = false

pub view OrderSwitch() {
  <label>
    <input type="checkbox" role="switch" checked={edit @is_busiest_first}/>
    "Busiest first"
  </label>
}

// The hours of a load, from the left of its chart to the right.
pub fn hours_in_order(load: [Int]) -> List<Int> {
  if @is_busiest_first {
    ranking.busiest_first(load)
  } else {
    List.filled_by(load.size, hour => Int(hour))
  }
}

// A division's band is drawn from the axis up, and is then partly covered by those below it.
data Layer { key id: Position, points: Text }

fn layers(group: Group) -> List<Layer> {
  order = hours_in_order(state.priced.usage.load(group))
  groups.members(group).reversed().map(member => {
    load = state.priced.usage.load(group & groups.everyone(member + 1))
    Layer { id: state.divisions[member].id, points: plot.outline(order.map(hour => load[hour])) }
  })
}

// `children` is drawn on the commitment's line.
pub view LoadChart(group: Group, commitment: Int, top: Int, label: Str, children: view(), ...div) {
  live hours = state.priced.usage.hours
  live stacked = layers(group)
  live ticks = if @is_busiest_first { plot.count_ticks(@hours) } else { plot.time_ticks(@hours) }
  live level = plot.along(commitment, top)

  <div class="load-chart">
    <div class="plot" ...>
      <div class="promised" style.height="{@level}%"></div>
      <svg
        viewBox="0 {-top} {@hours} {top}"
        preserveAspectRatio="none"
        role="img"
        aria-label={label}
      >
        for layer in @stacked { <polygon class="ink-{layer.id}" points={layer.points}/> }
      </svg>
      <div class="above" style.bottom="{@level}%"></div>
      for line in 0..=plot.gridlines {
        <div class="gridline" style.bottom="{plot.along(line, plot.gridlines)}%">
          <span>{(top * line / plot.gridlines).with_commas()}</span>
        </div>
      }
      for tick in @ticks {
        <span class="tick" style.left="{plot.along(tick.hour, @hours)}%">{tick.label}</span>
      }
      <div class="level" style.bottom="{@level}%">children()</div>
    </div>
  </div>
}
