import widgets/shortcuts { Command }
import widgets/tooltips { Tooltips }
import ./state/sketch
import ./views/dock { Dock }
import ./views/stage { Stage }
import ./views/tent { Tent }

type Shortcut = undo | redo

const commands = [
  Command { id: Shortcut.undo, label: "Undo", keys: "mod+z" },
  Command { id: Shortcut.redo, label: "Redo", keys: "mod+shift+z" },
]

fn run(shortcut: Shortcut) {
  match shortcut {
    :undo => sketch.take_back()
    :redo => sketch.redo()
  }
}

view Page() {
  var keys = shortcuts.Listener()

  <main class="night dark" on.keydown={run(@keys.press(event, commands) else return)}>
    <Stage/>
    <Tent/>
    <header><h1>"Find It " <span>"in the Stars"</span></h1></header>
    <Dock/>
    <Tooltips/>
  </main>
}
