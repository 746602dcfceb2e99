// Saves what it can of an atlas whose saved text can't be read whole.
import ./atlas { Atlas }
import ./merging { Merge }

// It's none if the text isn't even a list of constellations.
pub fn from_text(saved: Str) -> Merge? { merging.onto(Atlas(), try merging.entries_in(saved)) }
