// The screen on which things are drawn and found.
import icons { Icon }
import widgets/shortcuts { Command }
import ../state/hunt
import ../state/library
import ../state/sketch
import ./dock { Dock }
import ./stage { Stage }
import ./tent { Tent }

type Shortcut = undo | redo | back

live commands: List<Command<Shortcut>> = if hunt.is_drawing {
  [
    Command { id: :undo, label: "Undo", keys: "mod+z" },
    Command { id: :redo, label: "Redo", keys: "mod+shift+z" },
  ]
} else {
  [Command { id: :back, label: "Back to my drawing", keys: "escape" }]
}

fn run(shortcut: Shortcut) {
  match shortcut {
    :undo => sketch.take_back()
    :redo => sketch.redo()
    :back => hunt.back_to_drawing()
  }
}

pub view NightScreen() {
  var keys = shortcuts.Listener()

  <main class="night dark" on.keydown={run(@keys.press(event, @commands) else return)}>
    <Stage/>
    <Tent/>
    <header>
      <h1>"Find It " <span>"in the Stars"</span></h1>
      <a class="button" href="?view=chart">
        <Icon name={icons.map}/>
        "Star chart"
        if library.count > 0 { " " <span class="count">"{library.count}"</span> }
      </a>
    </header>
    <Dock/>
  </main>
}
