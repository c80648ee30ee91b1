// A card for each division, where it's named and its usage is drawn.
import icons { Icon }
import widgets/menus
import widgets/toasts
import ../rules/groups
import ../rules/scenario { Division }
import ../rules/words
import ../state
import ./entry { Entry }
import ./sketch { Sketch }

pub view Divisions() {
  <aside class="divisions" aria-label="Divisions">
    <hgroup>
      <h2>"Divisions"</h2>
      <p>"Draw on a chart to change its hours."</p>
    </hgroup>
    <ul tabindex="-1">
      for position, division in state.divisions {
        <Card division={division} pays={state.lines[position].pays}/>
      }
    </ul>
    <button disabled={state.current.is_full()} on.click={state.change(it => it.add_division())}>
      if state.current.is_full() {
        "{groups.max_divisions} divisions is the most"
      } else {
        <Icon name={icons.plus}/>"Add a division"
      }
    </button>
  </aside>
}

view Card(division: Division, pays: Int) {
  fn rename(name: Str) {
    var renamed = copy state.current
    renamed.rename(division.id, name) catch problem { toasts.show(problem.message, kind: :warning) }
    state.save(renamed)
  }

  <li class="division ink-{division.id}">
    <div>
      <Entry>
        <input
          aria-label="Name of {division.name}"
          autocomplete="off"
          value={division.name}
          on.change={rename(value)}
        />
      </Entry>
      <menus.Menu class="ghost icon small" aria-label="More for {division.name}">
        view label() { <Icon name={icons.ellipsis}/> }
        <menus.MenuItem
          disabled={state.current.is_full()}
          on.click={state.change(it => it.duplicate(division.id))}
        >
          "Duplicate"
        </menus.MenuItem>
        <menus.MenuItem
          disabled={state.divisions.size == 1}
          on.click={state.change(it => it.remove(division.id))}
        >
          "Remove"
        </menus.MenuItem>
      </menus.Menu>
    </div>
    <Sketch division={division}/>
    <p>
      <span class="muted">"Peak {(division.usage.max() else 0).with_commas()}"</span>
      <span>"Pays " <strong>{words.dollars(pays)}</strong></span>
    </p>
  </li>
}
