// Every group that would pay less on its own, and a closer look at any group.
import fields
import icons { Icon }
import extra/data_table { Query }
import ../rules/groups { Group }
import ../rules/settlement { Breakaway }
import ../rules/tariff { Cents }
import ../rules/words { dollars }
import ../state
import ./group_trial { GroupTrial }
import ./names { Members }

const rows_in_a_page = 10

data Row { group: Group, members: Text, billed: Cents, alone: Cents, saving: Cents }
Row is fields.Fields

fn row_for(found: Breakaway) -> Row {
  Row {
    group: found.group,
    members: names.of(found.group),
    billed: found.billed,
    alone: found.alone.cost,
    saving: found.saving(),
  }
}

pub view BreakawaysSection() {
  <section class="panel" id="breakaways">
    <hgroup>
      <h2>"Who would do better alone"</h2>
      <p>
        "Every possible group is checked against the cheapest contract that it could sign by itself, at the same prices."
      </p>
    </hgroup>
    if state.settled.breakaways.is_empty() {
      <p class="all-clear">
        <Icon name={icons.handshake}/>"Nobody. Every group pays no more than it would alone."
      </p>
    } else {
      <BreakawayTable/>
    }
    <GroupTrial/>
  </section>
}

view BreakawayTable() {
  var query = Query { page_size: rows_in_a_page }

  live rows = state.settled.breakaways.map(found => row_for(found))
  live columns = [
    data_table.column("members", "Group", cell_class: "wrap"),
    data_table.column("billed", "Billed now"),
    data_table.column("alone", "On its own"),
    data_table.column("saving", "Would save"),
  ]
  live table =
    data_table.table(@rows, row => "{row.group}", @columns, @query, on.query: @query = value)

  <data_table.Table table={@table} label="Groups that would pay less alone" cell={BreakawayCell}/>
  if @rows.size > min(rows_in_a_page, @query.page_size) { <data_table.Footer table={@table}/> }
}

view BreakawayCell(row: Row, field: Text) {
  match field {
    "billed" => "{dollars(row.billed)}"
    "alone" => "{dollars(row.alone)}"
    "saving" => <strong class="loss">{dollars(row.saving)}</strong>
    else => {
      <button
        class="plain row-link"
        aria-label="Look at {row.members}"
        aria-current={if row.group == group_trial.group { some("true") } else { none }}
        on.click={group_trial.show(row.group)}
      >
        <Members group={row.group}/>
      </button>
    }
  }
}
