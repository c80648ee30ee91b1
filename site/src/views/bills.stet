// The blend, and the bills that it gives.
import extra/data_table
import ../rules/statement { Line }
import ../rules/words { dollars }
import ../state
import ./adjuster { Adjuster, AdjustmentTable }
import ./blend_map { BlendMap }
import ./blender { BlendSliders }
import ./names { Name }
import ./taxes { TaxTable }
import ./verdict { Verdict }

pub view BillsSection() {
  <section class="panel" id="bills">
    <hgroup>
      <h2>"Who pays what"</h2>
      <p>"Blend three ways of sharing the provider's bill."</p>
    </hgroup>
    <div class="blender">
      <BlendMap/>
      <div class="stack">
        <BlendSliders/>
        <Adjuster/>
        <Verdict/>
      </div>
    </div>
    <BillsTable/>
    if state.current.is_adjusted { <AdjustmentTable/> }
    if state.settled.tax is not none { <TaxTable/> }
  </section>
}

view BillsTable() {
  live columns = [
    data_table.column("name", "Division"),
    data_table.column("full_price", "At full price"),
    data_table.column("alone", "On its own"),
    data_table.column("bill", "Its bill"),
    data_table.column("unused", "Of which waste"),
    data_table.column("discount", "Its discount"),
  ]
  live table = data_table.table(state.lines, line => "{line.id}", @columns)
  live total = state.lines.sum(line => line.bill)
  live unused = state.lines.sum(line => line.unused)

  <data_table.Table table={@table} label="The divisions' bills" cell={BillCell}/>
  <p class="sum">
    "These bills add up to " <strong>{dollars(@total)}</strong>
    ", including {dollars(@unused)} of unused commitment."
  </p>
  if state.lines.any(line => line.bill > line.alone) {
    <p class="key loss">"A bill in red is more than that division would pay on its own."</p>
  }
}

view BillCell(line: Line, field: Text) {
  match field {
    "full_price" => "{dollars(line.full_price)}"
    "alone" => "{dollars(line.alone)}"
    "bill" => <strong class="bill" class.loss={line.bill > line.alone}>{dollars(line.bill)}</strong>
    "unused" => "{dollars(line.unused)}"
    "discount" => "{dollars(line.discount)}"
    else => <Name id={line.id} name={line.name}/>
  }
}
