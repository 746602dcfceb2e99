// The atlas, which is kept in the browser and is the same in every tab.
import storage
import ../rules/artwork { Artwork }
import ../rules/atlas { Atlas, Constellation, Name }

live saved = storage.slot("atlas", Atlas())

pub live current = @saved.value
pub live count = @current.constellations.size
pub live is_unreadable = @saved.is_unreadable

pub data Entry { constellation: Constellation, artwork: Artwork }

pub live entries = @current.constellations.map(constellation => Entry {
  constellation,
  artwork: Artwork(constellation.figure, constellation.stars),
})

// Returns false if one of its stars has been taken since it was found.
pub fn add(constellation: Constellation) -> Bool { @saved.change(it => it.add(constellation)) }
