// The switch that moves the blend's bills toward hourly prices, and how far they've moved.
import extra/data_table
import ../rules/statement { Line }
import ../rules/words { dollars }
import ../state
import ./names { Name }

pub view Adjuster() {
  fn turn(is_on: Bool) { state.change(it => it.is_adjusted = is_on) }

  <div class="adjuster">
    <label>
      <input
        type="checkbox"
        role="switch"
        checked={state.current.is_adjusted}
        on.change={turn(checked)}
      />
      "Adjust toward hourly prices"
    </label>
    if state.settled.adjustment is some(adjusted) {
      <b>"{adjusted.percent}%"</b>
      <p class="muted">
        "Each bill has moved {adjusted.percent}% of the way from the blend to hourly prices. The dots show unadjusted blends."
      </p>
    } else {
      <p class="muted">
        "Price each hour, and move the bills toward those prices just as far as needed."
      </p>
    }
  </div>
}

pub view AdjustmentTable() {
  live columns = [
    data_table.column("name", "Division"),
    data_table.column("by_blend", "By the blend"),
    data_table.column("bill", "Adjusted"),
    data_table.column("by_hourly_prices", "By hourly prices"),
  ]
  live table = data_table.table(state.lines, line => "{line.id}", @columns)

  <div id="adjustment">
    <h3>"From the blend toward hourly prices"</h3>
    <data_table.Table table={@table} label="How the bills were adjusted" cell={AdjustmentCell}/>
  </div>
}

view AdjustmentCell(line: Line, field: Text) {
  match field {
    "by_blend" => if line.by_blend is some(amount) { "{dollars(amount)}" }
    "bill" => <strong>{dollars(line.bill)}</strong>
    "by_hourly_prices" => if line.by_hourly_prices is some(amount) { "{dollars(amount)}" }
    else => <Name id={line.id} name={line.name}/>
  }
}
