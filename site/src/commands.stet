// The keyboard shortcuts, and the help that lists them.
import widgets/dialog { Dialog }
import widgets/shortcuts { Command }
import ./painter
import ./person { Mark }
import ./state

type Action = brush(Mark) | everyone | undo | redo | help

const commands: List<Command<Action>> = [
  Command { id: :brush(:free), label: "Brush as free", keys: "1" },
  Command { id: :brush(:if_needed), label: "Brush as possible if needed", keys: "2" },
  Command { id: :brush(:busy), label: "Brush as busy", keys: "3" },
  Command { id: :everyone, label: "Show everyone’s week", keys: "e" },
  Command { id: :undo, label: "Undo", keys: "mod+z" },
  Command { id: :redo, label: "Redo", keys: "mod+shift+z" },
  Command { id: :help, label: "Show this help", keys: "?" },
]

var listener = shortcuts.Listener()
var is_help_open = false

pub fn open_help() { @is_help_open = true }

pub fn press(key: KeyEvent) {
  chosen = @listener.press(key, commands) else return
  match chosen {
    :brush(mark) => painter.choose_brush(mark)
    :everyone => state.select(none)
    :undo => state.undo_step()
    :redo => state.redo_step()
    :help => open_help()
  }
}

pub view Help() {
  if not @is_help_open { return }
  <Dialog aria-label="How it works" on.close={@is_help_open = false}>
    <div class="stack">
      <h2>"How it works"</h2>
      <p>
        "A person counts for a time only if they’re free, or could be, for the whole meeting. "
        "Times that include every required person are ranked by how many can come, then by how "
        "few would rather not, and then by how close they are to office hours. A time that "
        "you pin comes first, as long as every required person can come to it."
      </p>
      <p>
        "Pick a week to get dates, and to follow each listed city’s real clock. Without one, the "
        "week repeats, and a city keeps the offset that it had on the day that it was chosen."
      </p>
      <p>
        "On a grid, the arrow keys move, and Space brushes or picks. Hold Shift as you move to "
        "brush a larger area."
      </p>
      <shortcuts.Sheet commands={commands}/>
      <button on.click={@is_help_open = false}>"Close"</button>
    </div>
  </Dialog>
}
