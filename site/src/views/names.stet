// Divisions' names, each with its color.
import ../rules/groups { Group, Position }
import ../state

pub view Name(id: Position, name: Str) {
  <span class="name ink-{id}"><i class="swatch"></i>{name}</span>
}

fn is_whole_company(group: Group) -> Bool { group == state.everyone and groups.size(group) > 1 }

fn outsiders(group: Group) -> Group { group ^ state.everyone }

// A large group is easier to recognize by who isn't in it.
fn is_nearly_everyone(group: Group) -> Bool {
  groups.size(group) >= 4 and groups.size(outsiders(group)) <= 2
}

fn listed(group: Group, separator: Str) -> Text {
  groups.members(group).map(member => state.divisions[member].name).join(separator)
}

pub fn of(group: Group) -> Text {
  if is_whole_company(group) { return "The whole company" }
  if is_nearly_everyone(group) { return "All but {listed(outsiders(group), " and ")}" }
  listed(group, " + ")
}

pub view Members(group: Group) {
  <span class="members">
    if is_whole_company(group) {
      {of(group)}
    } else if is_nearly_everyone(group) {
      <strong>"All but"</strong>
      <Names group={outsiders(group)}/>
    } else {
      <Names group={group}/>
    }
  </span>
}

view Names(group: Group) {
  for position, division in state.divisions {
    if groups.has(group, position) { <Name id={division.id} name={division.name}/> }
  }
}
