// Puts a list of constellations onto an atlas, as far as their stars allow. The list may be a copy,
// or a saved atlas that can't be read whole.
import json { Json, RawJson }
import ./atlas { Atlas, Constellation }

part proofs/merging

// An entry that was left out, and why.
pub type Omission = damaged | already_there | stars_taken(Constellation)

// The omissions are in the entries' order.
pub data Merge { atlas: Atlas, added: Int, left_out: List<Omission> }

// A saved atlas, with each constellation still as text.
data Listed { constellations: List<RawJson> }
Listed is Json

// It's none if the text isn't even a list of constellations. A damaged entry is none.
pub fn entries_in(saved: Str) -> List<Constellation?>? {
  listed = try json.try_decode<Listed>(saved)
  listed.constellations.map(it => json.try_decode<Constellation>(it.text()))
}

// What's kept after the first `count` entries: those that were there to `start` with, and then each
// sound entry, in its order, unless it shares a star with an earlier one that was kept.
spec fn kept_of(start: [Constellation], entries: [Constellation?], count: Int) -> [Constellation] {
  require 0 <= count <= entries.size
  claim result.size <= start.size + count

  if count == 0 { return start }
  spec earlier = kept_of(start, entries, count - 1)
  if entries[count - 1] is some(sound) and every other in earlier { are_apart(other, sound) } {
    earlier + [sound]
  } else {
    earlier
  }
}

// Each of the first `count` entries that isn't kept, with its reason.
spec fn left_out_of(start: [Constellation], entries: [Constellation?], count: Int) -> [Omission] {
  require 0 <= count <= entries.size

  if count == 0 { return [] }
  spec earlier = left_out_of(start, entries, count - 1)
  spec kept = kept_of(start, entries, count - 1)
  match entries[count - 1] {
    none => earlier + [Omission.damaged]
    some(sound) if every other in kept { are_apart(other, sound) } => earlier
    some(sound) if kept.has(sound) => earlier + [Omission.already_there]
    some(sound) => earlier + [Omission.stars_taken(sound)]
  }
}

spec fn are_apart(a: Constellation, b: Constellation) -> Bool {
  every star in a.stars { not b.stars.has(star) }
}

// Puts the entries after the atlas's own constellations.
pub fn onto(start: Atlas, entries: [Constellation?]) -> Merge {
  // This is the whole rule. What follows from it is in proofs/merging.stet.
  spec own = start.constellations
  claim identical(result.atlas.constellations, kept_of(own, entries, entries.size))
  claim identical(result.left_out, left_out_of(own, entries, entries.size))
  claim result.added == result.atlas.constellations.size - own.size

  var merge = Merge { atlas: start, added: 0, left_out: [] }
  for done, entry in entries {
    invariant identical(merge.atlas.constellations, kept_of(own, entries, done))
    invariant identical(merge.left_out, left_out_of(own, entries, done))
    invariant merge.added == merge.atlas.constellations.size - own.size

    if entry is not some(sound) {
      merge.left_out.push(:damaged)
    } else if merge.atlas.add(sound) {
      merge.added += 1
    } else if merge.atlas.constellations.has(sound) {
      merge.left_out.push(:already_there)
    } else {
      merge.left_out.push(:stars_taken(sound))
    }
  }

  merge
}
