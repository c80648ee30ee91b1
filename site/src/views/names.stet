// Divisions' names, each with its color.
import ../rules/groups { Group, Position }
import ../state

pub view Name(id: Position, name: Str) {
  <span class="name ink-{id}"><i class="swatch"></i>{name}</span>
}

fn is_whole_company(group: Group) -> Bool { group == state.everyone and groups.size(group) > 1 }

pub fn of(group: Group) -> Text {
  if is_whole_company(group) { return "The whole company" }
  groups.members(group).map(member => state.divisions[member].name).join(" + ")
}

pub view Members(group: Group) {
  <span class="members">
    if is_whole_company(group) {
      {of(group)}
    } else {
      for position, division in state.divisions {
        if groups.has(group, position) { <Name id={division.id} name={division.name}/> }
      }
    }
  </span>
}
