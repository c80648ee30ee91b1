// A group's usage, stacked hour by hour against a commitment.
import ../rules/groups { Group, Position }
import ../state
import ./plot

// A division's band is drawn from the axis up, and is then partly covered by those below it.
data Layer { key id: Position, points: Text }

fn layers(group: Group) -> List<Layer> {
  groups.members(group).reversed().map(member => {
    load = state.priced.usage.load(group & groups.everyone(member + 1))
    Layer { id: state.divisions[member].id, points: plot.outline(load) }
  })
}

// `children` is drawn on the commitment's line.
pub view LoadChart(group: Group, commitment: Int, top: Int, label: Str, children: view(), ...div) {
  live hours = state.priced.usage.hours
  live stacked = layers(group)
  live level = plot.along(commitment, top)

  <div class="load-chart">
    <div class="plot" ...>
      <div class="promised" style.height="{@level}%"></div>
      <svg
        viewBox="0 {-top} {@hours} {top}"
        preserveAspectRatio="none"
        role="img"
        aria-label={label}
      >
        for layer in @stacked { <polygon class="ink-{layer.id}" points={layer.points}/> }
      </svg>
      <div class="above" style.bottom="{@level}%"></div>
      for line in 0..=plot.gridlines {
        <div class="gridline" style.bottom="{plot.along(line, plot.gridlines)}%">
          <span>{(top * line / plot.gridlines).with_commas()}</span>
        </div>
      }
      for tick in plot.time_ticks(@hours) {
        <span class="tick" style.left="{plot.along(tick.hour, @hours)}%">{tick.label}</span>
      }
      <div class="level" style.bottom="{@level}%">children()</div>
    </div>
  </div>
}
