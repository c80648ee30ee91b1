// The terms of the contract, and the provider's bill.
import widgets/toasts
import ../rules/sales_tax
import ../rules/words { dollars }
import ../state
import ./commitment_field { CommitmentField }
import ./entry { Entry }

pub view Contract() {
  // A field of numbers would refuse an entry without giving the limits, so this one holds text.
  fn set_tax_rate(typed: Str) {
    rate = sales_tax.read_rate(typed) else return toasts.show(sales_tax.rate_limits, kind: :warning)
    state.change(it => it.tax_rate = rate)
  }

  <div class="contract">
    <Term label="On-demand price" unit="$ a server-hour, to the cent">
      <input
        inputmode="decimal"
        value={state.tariff.on_demand}
        on.change={state.change(it => it.tariff.on_demand = value)}
      />
    </Term>
    <Term label="Committed price" unit="$ a server-hour, to the cent">
      <input
        inputmode="decimal"
        value={state.tariff.committed}
        on.change={state.change(it => it.tariff.committed = value)}
      />
    </Term>
    <Term label="Tax rate" unit="% of the bill">
      <input
        inputmode="decimal"
        value={sales_tax.write_rate(state.current.tax_rate)}
        on.change={set_tax_rate(value)}
      />
    </Term>
    <Term
      label="Repeats per bill"
      unit="× {state.current.hours().with_noun("hour", "hours")} of usage"
    >
      <input
        inputmode="decimal"
        value={state.tariff.repeats}
        on.change={state.change(it => it.tariff.repeats = value)}
      />
    </Term>
    <CommitmentField/>
  </div>
  if state.tariff.committed >= state.tariff.on_demand {
    <p class="alert warning">
      "The committed price isn't below the on-demand price, so there's no discount to earn."
    </p>
  }
}

view Term(label: Str, unit: Str, children: view()) {
  <div class="term">
    <Entry>
      <label>{label} children()</label>
      <small class="muted">{unit}</small>
    </Entry>
  </div>
}

pub view Receipt() {
  live invoice = state.settled.invoice
  live list_price = state.tariff.list_price(state.load)
  live discount = @list_price - @invoice.total

  <div class="receipt">
    <dl>
      <div>
        <dt><i class="swatch used"></i>"Commitment used"</dt><dd>{dollars(@invoice.used)}</dd>
      </div>
      <div>
        <dt><i class="swatch unused"></i>"Commitment unused"</dt><dd>{dollars(@invoice.unused)}</dd>
      </div>
      <div>
        <dt><i class="swatch on-demand"></i>"On demand"</dt><dd>{dollars(@invoice.on_demand)}</dd>
      </div>
      <div class="total"><dt>"Provider's bill"</dt><dd>{dollars(@invoice.total)}</dd></div>
      if state.settled.tax is some(tax) {
        <div><dt>"Tax"</dt><dd>{dollars(tax.total)}</dd></div>
        <div class="with-tax">
          <dt>"With tax"</dt><dd>{dollars(@invoice.total + tax.total)}</dd>
        </div>
      }
      <div><dt>"At full price"</dt><dd>{dollars(@list_price)}</dd></div>
      <div class="discount" class.loss={@discount < 0}>
        <dt>"Discount, {words.percent(@discount, @list_price)}"</dt><dd>{dollars(@discount)}</dd>
      </div>
    </dl>
    if state.excess > 0 {
      <p class="loss">
        "Committing to {words.servers(state.cheapest.commitment)} would cost {dollars(state.excess)} less."
      </p>
    }
  </div>
}
