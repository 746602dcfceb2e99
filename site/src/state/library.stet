// The atlas, which is kept in the browser and is the same in every tab.
import storage
import widgets/toasts
import ../rules/artwork { Artwork }
import ../rules/atlas { Atlas, Constellation, Name }
import ../rules/merging { Merge }
import ../rules/rescue

const saved_key = "atlas"

live saved = storage.slot(saved_key, Atlas(), shows_notice: false)

// The slot reads all of the saved text or none. This is the text, when it reads none.
var damaged_text = read_damaged_text()

// What's sound in that text stands in for the slot's value, until the next change.
var rescued = rescue_from(@damaged_text)

live other_tabs = storage.watch(saved_key, on.outside_change: check_for_damage())

fn read_damaged_text() -> Text? {
  if @saved.is_unreadable { Storage.get(:local, saved_key) } else { none }
}

fn rescue_from(text: Text?) -> Merge? { rescue.from_text(try text) }

fn check_for_damage() {
  @saved.read_again()
  text = read_damaged_text()
  if text != @damaged_text { (@rescued, @damaged_text) = (rescue_from(text), text) }
}

pub live current = @rescued?.atlas else @saved.value
pub live count = @current.constellations.size

// The next save replaces what couldn't be read, so the warning stays until it's dismissed.
task warn_of_damage {
  run while @damaged_text is not none
  restart on @damaged_text

  toasts.show(damage_notice(@rescued?.left_out.size), kind: :warning, duration: 0s)
}

fn damage_notice(left_out: Int?) -> Text {
  match left_out {
    none => "The chart that was saved in this browser couldn't be read, so this is a new one."
    some(1) => "1 saved constellation couldn't be read, so the chart is without it."
    some(n) => "{n} saved constellations couldn't be read, so the chart is without them."
  }
}

pub data Entry { constellation: Constellation, artwork: Artwork }

pub live entries = @current.constellations.map(constellation => Entry {
  constellation,
  artwork: Artwork(constellation.figure, constellation.stars),
})

// A change starts from what was rescued. The slot puts the damaged text aside as it's replaced.
// This says nothing if the save fails, so its caller has to.
fn try_change<R: Owned>(make_change: pure fn(edit Atlas) -> R) -> R {
  check_for_damage()
  if @rescued.take() is some(rescued) {
    @saved.set(rescued.atlas)
    check_for_damage()
  }

  @saved.change(make_change)
}

// A change that the browser can't keep holds until a reload, and the child is told each time.
fn change<R: Owned>(make_change: pure fn(edit Atlas) -> R) -> R {
  (outcome, is_changed) = try_change(it => {
    before = copy it
    (make_change(edit it), it != before)
  })

  if is_changed and @saved.has_failed { warn_of_unsaved() }
  outcome
}

// Only a notice that has a button goes when its action is stopped, and so can be replaced.
action warn_of_unsaved() {
  restart if running

  remedy = if @count > 0 {
    "Save a copy, on the Star chart, will keep it."
  } else {
    "Save a copy can't keep an empty chart."
  }

  warning = "A change to your chart couldn't be saved on this device, so a reload may lose it."
  _ = await toasts.show_with_button("{warning} {remedy}", "OK", kind: :error, duration: 0s)
}

// Returns false if one of its stars has been taken since it was found.
pub fn add(constellation: Constellation) -> Bool { change(it => it.add(constellation)) }

// Adds those that it can, and gives the reason for each of the rest. A damaged one is none. If the
// browser can't keep them, this adds nothing and gives none.
pub fn add_all(newcomers: [Constellation?]) -> Merge? {
  // With nothing to add, even a damaged chart stays as it's saved.
  check_for_damage()
  trial = merging.onto(@current, newcomers)
  if trial.added == 0 { return trial }

  (added, outcome) = try_change(it => {
    own = it.constellations.size
    joined = merging.onto(it, newcomers)
    it = joined.atlas
    (it.constellations[own..].list(), joined)
  })

  if not @saved.has_failed { return outcome }

  // The slot holds on to what it couldn't save, which would make every later save fail too.
  try_change(it => {
    for constellation in added { it.remove(constellation.stars) }
  })

  none
}

pub fn rename(constellation: Constellation, name: Name) {
  change(it => it.rename(constellation.stars, name))
}

pub action let_go(constellation: Constellation) {
  overlap if running

  change(it => it.remove(constellation.stars))
  name = atlas.mention(constellation.name)
  wants_it_back = await toasts.show_with_button("{name} has gone, and its stars are free.", "Undo")
  if not wants_it_back or add(constellation) { return }
  if @current.constellations.has(constellation) {
    toasts.show("{name} is on your star chart already.")
  } else {
    toasts.show("{name} can't come back, since some of its stars have been taken.", kind: :warning)
  }
}
