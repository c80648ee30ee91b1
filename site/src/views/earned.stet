// Compares each division's real contribution with what the simple methods would charge it.
import extra/data_table
import ../rules/contribution { Contribution }
import ../rules/scenario { Division }
import ../rules/statement { Line }
import ../rules/words { dollars, percent }
import ../state
import ./names { Name }
import ./plot

const ordinals = ["1st", "2nd", "3rd", "4th", "5th", "6th", "7th", "8th"]

// These two are the scales that all the divisions' bars share.
live deepest_discount = state.contributions
    .flat_map(it => it.by_turn.map(earned => plot.along(earned, it.full_price)))
    .max()
  else 0.0

live widest_gap = state.lines.map(line => line.overpayment.abs()).max() else 0

pub view EarnedSection() {
  <section class="panel" id="earned">
    <hgroup>
      <h2>"So who earned it?"</h2>
      <p>
        "A division that fills others' gaps adds far less than its full price when it joins. The bars show the discount that it brings by joining first, second, and so on. The Shapley value credits it with their average, which is the dashed line."
      </p>
    </hgroup>
    <ul class="contributions">
      for position, division in state.divisions {
        <Joining division={division} brought={state.contributions[position]}/>
      }
    </ul>
    <MethodsTable/>
    if state.excess > 0 {
      <p class="muted">
        "The discounts are earned on the cheapest commitment. This one costs {dollars(state.excess)} more, which each method spreads in proportion to its shares."
      </p>
    }
  </section>
}

view Joining(division: Division, brought: Contribution) {
  fn height(earned: Int) -> F64 {
    plot.along(earned, brought.full_price) * 100.0 / max(@deepest_discount, 1.0)
  }

  live turns = List.filled_by(
    brought.by_turn.size,
    turn => "{ordinals[turn]}: {percent(brought.by_turn[turn], brought.full_price)} off",
  )

  <li class="ink-{division.id}">
    <Name id={division.id} name={division.name}/>
    <p>
      <b>{percent(brought.earned, brought.full_price)}</b>
      <small>"off, or {dollars(brought.earned)}"</small>
    </p>
    // The bars share one stop for the keyboard, since there can be 64 of them. Its figures aren't a
    // tooltip, which would be hidden whenever Tab scrolled the page.
    <div
      class="turns"
      tabindex="0"
      role="group"
      aria-label="What {division.name} brings at each turn"
    >
      for turn, earned in brought.by_turn key turn {
        description = "Joining {@turns[turn]}"
        <div role="img" aria-label={description} data-tip={description}>
          <i style.height="{height(earned)}%"></i>
          <small>{turn + 1}</small>
        </div>
      }
      <span class="mean" style.bottom="{height(brought.earned)}%"></span>
      <span class="figures" aria-hidden="true">
        for turn in @turns { <span>{turn}</span> }
      </span>
    </div>
  </li>
}

view MethodsTable() {
  live compared = if state.current.is_adjusted { "Adjusted bill" } else { "Your blend" }
  live columns = [
    data_table.column("name", "Division"),
    data_table.column("by_total_use", "By total use"),
    data_table.column("by_peak_use", "By peak use"),
    data_table.column("by_shapley", "By Shapley value"),
    data_table.column("overpayment", "{@compared}, against Shapley"),
  ]
  live table = data_table.table(state.lines, line => "{line.id}", @columns)

  <data_table.Table table={@table} label="The bills that each method would give" cell={MethodCell}/>
}

view MethodCell(line: Line, field: Text) {
  match field {
    "by_total_use" => "{dollars(line.by_total_use)}"
    "by_peak_use" => "{dollars(line.by_peak_use)}"
    "by_shapley" => "{dollars(line.by_shapley)}"
    "overpayment" => <Gap amount={line.overpayment}/>
    else => <Name id={line.id} name={line.name}/>
  }
}

view Gap(amount: Int) {
  <span class="gap" class.loss={amount > 0} class.gain={amount < 0}>
    <span class="track"><i style.width="{plot.along(amount.abs(), @widest_gap) / 2.0}%"></i></span>
    <span>
      if amount > 0 {
        "{dollars(amount)} more"
      } else if amount < 0 {
        "{dollars(-amount)} less"
      } else {
        "The same"
      }
    </span>
  </span>
}
