// The atlas, which is kept in the browser and is the same in every tab.
import storage
import widgets/toasts
import ../rules/artwork { Artwork }
import ../rules/atlas { Atlas, Constellation, Name }

live saved = storage.slot("atlas", Atlas())

pub live current = @saved.value
pub live count = @current.constellations.size

// The next save replaces what couldn't be read, so the warning stays until it's dismissed.
task warn_of_damage {
  run while @saved.is_unreadable

  toasts.show(
    "The chart that was saved in this browser couldn't be read, so this is a new one.",
    kind: :warning,
    duration: 0s,
  )
}

pub data Entry { constellation: Constellation, artwork: Artwork }

pub live entries = @current.constellations.map(constellation => Entry {
  constellation,
  artwork: Artwork(constellation.figure, constellation.stars),
})

// Returns false if one of its stars has been taken since it was found.
pub fn add(constellation: Constellation) -> Bool { @saved.change(it => it.add(constellation)) }

pub fn rename(constellation: Constellation, name: Name) {
  @saved.change(it => it.rename(constellation.stars, name))
}

pub action let_go(constellation: Constellation) {
  overlap if running

  @saved.change(it => it.remove(constellation.stars))
  wants_it_back =
    await toasts.show_with_button("{constellation.name} has gone, and its stars are free.", "Undo")
  if wants_it_back and not add(constellation) {
    toasts.show(
      "{constellation.name} can't come back, since some of its stars have been taken.",
      kind: :warning,
    )
  }
}
