// Each division's sales tax, and what it pays with that.
import extra/data_table
import ../rules/statement { Line }
import ../rules/words { dollars }
import ../state
import ./names { Name }

pub view TaxTable() {
  live columns = [
    data_table.column("name", "Division"),
    data_table.column("bill", "Before tax"),
    data_table.column("tax", "Tax"),
    data_table.column("pays", "With tax"),
  ]
  live table = data_table.table(state.lines, line => "{line.id}", @columns)

  <div id="taxes">
    <h3>"Sales tax"</h3>
    <data_table.Table table={@table} label="The divisions' taxes" cell={TaxCell}/>
    <p class="muted">
      "Apart from Tax, With tax and what each card says that it Pays, every figure is before tax, including the waste, discounts, hourly prices, adjustment and groups."
    </p>
  </div>
}

view TaxCell(line: Line, field: Text) {
  match field {
    "bill" => "{dollars(line.bill)}"
    "tax" => if line.tax is some(amount) { "{dollars(amount)}" }
    "pays" => <strong>{dollars(line.pays)}</strong>
    else => <Name id={line.id} name={line.name}/>
  }
}
