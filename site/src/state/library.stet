// What the child can do to the chart's constellations: add, rename and let go.
import widgets/toasts
import ../rules/atlas { Atlas, Constellation, Name }
import ../rules/merging { Merge }
import ./saving

pub live count = saving.chart.constellations.size

// A change that the browser can't keep holds until a reload, and the child is told each time.
fn change<R: Owned>(make_change: pure fn(edit Atlas) -> R) -> R {
  (outcome, is_changed) = saving.change(it => {
    before = copy it
    (make_change(edit it), it != before)
  })

  if is_changed and saving.has_failed { warn_of_unsaved() }
  outcome
}

// Only a notice that has a button goes when its action is stopped, and so can be replaced.
action warn_of_unsaved() {
  restart if running

  remedy = if @count > 0 {
    "Save a copy, on the Star chart, will keep it."
  } else {
    "Save a copy can't keep an empty chart."
  }

  warning = "A change to your chart couldn't be saved on this device, so a reload may lose it."
  _ = await toasts.show_with_button("{warning} {remedy}", "OK", kind: :error, duration: 0s)
}

// Returns false if one of its stars has been taken since it was found.
pub fn add(constellation: Constellation) -> Bool { change(it => it.add(constellation)) }

// Adds those that it can, and gives the reason for each of the rest. A damaged one is none. If the
// browser can't keep them, this adds nothing and gives none.
pub fn add_all(newcomers: [Constellation?]) -> Merge? {
  saving.catch_up()
  merge = merging.onto(saving.chart, newcomers)

  // With nothing to add, even a damaged chart stays as it's saved.
  if merge.added == 0 or saving.try_replace(merge.atlas) { merge } else { none }
}

pub fn rename(constellation: Constellation, name: Name) {
  change(it => it.rename(constellation.stars, name))
}

pub action let_go(constellation: Constellation) {
  overlap if running

  change(it => it.remove(constellation.stars))
  name = atlas.mention(constellation.name)
  wants_it_back = await toasts.show_with_button("{name} has gone, and its stars are free.", "Undo")
  if not wants_it_back or add(constellation) { return }
  if saving.chart.constellations.has(constellation) {
    toasts.show("{name} is on your star chart already.")
  } else {
    toasts.show("{name} can't come back, since some of its stars have been taken.", kind: :warning)
  }
}
