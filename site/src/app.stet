import widgets/shortcuts { Command }
import widgets/toasts { ToastList }
import widgets/tooltips { Tooltips }
import ./state/hunt
import ./state/sketch
import ./views/dock { Dock }
import ./views/stage { Stage }
import ./views/tent { Tent }

type Shortcut = undo | redo | back

live commands: List<Command<Shortcut>> = if hunt.is_drawing {
  [
    Command { id: :undo, label: "Undo", keys: "mod+z" },
    Command { id: :redo, label: "Redo", keys: "mod+shift+z" },
  ]
} else {
  [Command { id: :back, label: "Back to my drawing", keys: "escape" }]
}

fn run(shortcut: Shortcut) {
  match shortcut {
    :undo => sketch.take_back()
    :redo => sketch.redo()
    :back => hunt.back_to_drawing()
  }
}

view Page() {
  var keys = shortcuts.Listener()

  <main class="night dark" on.keydown={run(@keys.press(event, @commands) else return)}>
    <Stage/>
    <Tent/>
    <header><h1>"Find It " <span>"in the Stars"</span></h1></header>
    <Dock/>
    <Tooltips/>
    <ToastList/>
  </main>
}
