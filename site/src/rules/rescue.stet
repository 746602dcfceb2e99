// Saves what it can of an atlas that can't be read whole.
import json { Json, RawJson }
import ./atlas { Atlas, Constellation }

pub data Rescue { atlas: Atlas, left_out: Int }

// A saved atlas, with each constellation still as text.
data Listed { constellations: List<RawJson> }
Listed is Json

// It's none if the text isn't even a list of constellations.
pub fn from_text(saved: Str) -> Rescue? {
  listed = try json.try_decode<Listed>(saved)
  from_entries(listed.constellations.map(it => json.try_decode<Constellation>(it.text())))
}

// What's kept of the first `count` entries: each sound one, in its order, unless it shares a star
// with an earlier one that was kept.
spec fn kept_of(entries: [Constellation?], count: Int) -> [Constellation] {
  require 0 <= count <= entries.size
  claim result.size <= count

  if count == 0 { return [] }
  spec earlier = kept_of(entries, count - 1)
  if entries[count - 1] is some(sound) and every other in earlier { are_apart(other, sound) } {
    earlier + [sound]
  } else {
    earlier
  }
}

spec fn are_apart(a: Constellation, b: Constellation) -> Bool {
  every star in a.stars { not b.stars.has(star) }
}

// This entry shares no star with any other that's sound.
spec fn stands_alone(at: Int, entries: [Constellation?]) -> Bool {
  require 0 <= at < entries.size

  every i, entry in entries {
    if i != at and entry is some(other) and entries[at] is some(own) { are_apart(other, own) }
  }
}

// A damaged entry is none.
fn from_entries(entries: [Constellation?]) -> Rescue {
  claim result.atlas.constellations == kept_of(entries, entries.size)
  claim result.left_out == entries.size - result.atlas.constellations.size

  // Damage to others never loses a constellation that shares no star.
  claim every i, entry in entries {
    if entry is some(sound) and stands_alone(i, entries) { result.atlas.constellations.has(sound) }
  }

  var kept = Atlas()
  var left_out = 0
  for done, entry in entries {
    invariant kept.constellations == kept_of(entries, done)
    invariant left_out == done - kept.constellations.size
    invariant every it in kept.constellations {
      any j in 0..done { identical(entries[j], some(it)) }
    }

    invariant every i in 0..done {
      if entries[i] is some(it) and stands_alone(i, entries) { kept.constellations.has(it) }
    }

    if entry is some(sound) and kept.add(sound) { continue }
    left_out += 1
  }

  Rescue { atlas: kept, left_out }
}
