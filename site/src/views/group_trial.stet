// Shows how any one group would fare with a contract of its own.
import ../rules/groups { Group, Position }
import ../rules/words { dollars }
import ../state
import ./load_chart { LoadChart }
import ./names { Name }
import ./plot

// The choice is kept as ids, since positions shift when a division is removed.
var chosen_ids: List<Position>? = none

// Until someone chooses, this is the group with most to gain, or else the first division.
pub live group: Group = match @chosen_ids {
  some(ids) => state.current.group_of(ids)
  none => state.settled.breakaways.first()?.group else groups.only(0)
}

fn choose(chosen: Group) {
  @chosen_ids = groups.members(chosen).map(member => state.divisions[member].id)
}

pub fn show(chosen: Group) {
  choose(chosen)
  Window.scroll_into_view("trial")
}

pub view GroupTrial() {
  live deal = state.priced.deals[@group]
  live peak = state.priced.usage.load(@group).max() else 0
  live billed = groups.total(@group, state.settled.bills)

  <div id="trial">
    <div class="stack">
      <h3>"Try any group on its own"</h3>
      <div class="choices" role="group" aria-label="Members of the group">
        for position, division in state.divisions {
          <button
            class="small"
            aria-label="Include {division.name}"
            aria-pressed={groups.has(@group, position)}
            on.click={choose(groups.toggled(@group, position))}
          >
            <Name id={division.id} name={division.name}/>
          </button>
        }
      </div>
      <p>
        if @group == 0 {
          "Pick at least one division."
        } else {
          "Alone, it would commit to {words.servers(@deal.commitment)} and pay {dollars(@deal.cost)}. It's billed {dollars(@billed)}, "
          <Outcome saving={@billed - @deal.cost}/>
        }
      </p>
    </div>
    <LoadChart
      group={@group}
      commitment={@deal.commitment}
      top={plot.axis_top(@peak)}
      label="The group's usage in each hour, against its own commitment"
    />
  </div>
}

view Outcome(saving: Int) {
  if saving > 0 {
    <strong class="loss">"so leaving would save {dollars(saving)}."</strong>
  } else if saving < 0 {
    <strong class="gain">"so staying saves {dollars(-saving)}."</strong>
  } else {
    <strong>"so it makes no difference."</strong>
  }
}
