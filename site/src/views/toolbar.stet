// The commands that act on the whole scenario.
import icons { Icon }
import widgets/menus
import widgets/shortcuts { Command }
import ../drag
import ../rules/examples { Example }
import ../state
import ./downloads { DownloadMenu }
import ./file_opener { FileOpener }
import ./replacing
import ./usage_sheet { UsageSheet }

type Shortcut = undo | redo | cancel_drag

const editing_commands: List<Command<Shortcut>> = [
  Command { id: :undo, label: "Undo", keys: "mod+z" },
  Command { id: :redo, label: "Redo", keys: "mod+shift+z" },
]

const dragging_commands: List<Command<Shortcut>> = [
  Command { id: :cancel_drag, label: "Cancel the drag", keys: "escape" },
]

var listener = shortcuts.Listener()

live commands = if drag.is_under_way {
  dragging_commands + editing_commands
} else {
  editing_commands
}

pub fn run_shortcut(event: KeyEvent) {
  shortcut = @listener.press(event, @commands) else return
  match shortcut {
    :undo => state.undo_change()
    :redo => state.redo_change()
    :cancel_drag => drag.drop()
  }
}

action open_example(example: Example) {
  skip if running

  if await replacing.clear_way_for(example.title) is none { return }
  state.save(example.scenario())
  replacing.announce(
    "Opened “{example.title}”. Undo brings back what you had, but only until you reload or close this page."
  )
}

pub view Toolbar() {
  var is_editing = false

  // The sheet starts over if its rows or columns change, so a half-typed cell can't land in
  // another.
  live shape = (state.divisions.map(division => division.id), state.current.hours())

  if @is_editing {
    <UsageSheet key={@shape} on.close={@is_editing = false}/>
  }
  <div class="row toolbar">
    <button class="ghost" on.click={@is_editing = true}>
      <Icon name={icons.sheet}/>"Enter usage"
    </button>
    <FileOpener/>
    <DownloadMenu/>
    <menus.Menu class="ghost">
      view label() { "Examples" <Icon name={icons.chevron_down}/> }
      for example in Example.all {
        <menus.MenuItem on.click={open_example(example)}>{example.title}</menus.MenuItem>
      }
    </menus.Menu>
    <UndoButtons/>
  </div>
}

pub view UndoButtons() {
  <button
    class="ghost icon"
    aria-label="Undo"
    data-tip="Undo"
    disabled={not state.can_undo}
    on.click={state.undo_change()}
  >
    <Icon name={icons.undo_2}/>
  </button>
  <button
    class="ghost icon"
    aria-label="Redo"
    data-tip="Redo"
    disabled={not state.can_redo}
    on.click={state.redo_change()}
  >
    <Icon name={icons.redo_2}/>
  </button>
}
