// Divisions' names, each with its color.
import ../rules/groups { Position }

pub view Name(id: Position, name: Str) {
  <span class="name ink-{id}"><i class="swatch"></i>{name}</span>
}
