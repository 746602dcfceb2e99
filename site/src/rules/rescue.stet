// Saves what it can of an atlas that can't be taken whole, from storage or from a copy.
import json { Json, RawJson }
import ./atlas { Atlas, Constellation }

// Why a constellation was left out.
pub type Omission = damaged | already_there | stars_taken

// `blocked` has those that were left out for a taken star, in their order.
pub data Rescue { atlas: Atlas, left_out: List<Omission>, blocked: List<Constellation> }

// A saved atlas, with each constellation still as text.
data Listed { constellations: List<RawJson> }
Listed is Json

// It's none if the text isn't even a list of constellations. A damaged entry is none.
pub fn entries_in(saved: Str) -> List<Constellation?>? {
  listed = try json.try_decode<Listed>(saved)
  listed.constellations.map(it => json.try_decode<Constellation>(it.text()))
}

pub fn from_text(saved: Str) -> Rescue? { onto(Atlas(), try entries_in(saved)) }

// What's kept after the first `count` entries: those that were there to `start` with, and then each
// sound entry, in its order, unless it shares a star with an earlier one that was kept.
spec fn kept_of(start: [Constellation], entries: [Constellation?], count: Int) -> [Constellation] {
  require 0 <= count <= entries.size
  claim result.size <= start.size + count

  if count == 0 { return start }
  spec earlier = kept_of(start, entries, count - 1)
  if entries[count - 1] is some(sound) and every other in earlier { are_apart(other, sound) } {
    earlier + [sound]
  } else {
    earlier
  }
}

spec fn are_apart(a: Constellation, b: Constellation) -> Bool {
  every star in a.stars { not b.stars.has(star) }
}

// It isn't on the chart, and another that is has one of its stars.
spec fn is_blocked(newcomer: Constellation, chart: [Constellation]) -> Bool {
  not chart.has(newcomer) and any other in chart { not are_apart(other, newcomer) }
}

// This entry shares no star with any other that's sound, nor with one that was there to `start`
// with.
spec fn stands_alone(at: Int, start: [Constellation], entries: [Constellation?]) -> Bool {
  require 0 <= at < entries.size

  if entries[at] is some(own) {
    (every other in start { are_apart(other, own) }) and every i, entry in entries {
      if i != at and entry is some(other) { are_apart(other, own) }
    }
  }
}

// After its first `count`, the list is exactly these entries.
spec fn follow(list: [Constellation], count: Size, entries: [Constellation?]) -> Bool {
  list.size == count + entries.size and every i, entry in entries { entry == list[count + i] }
}

// Puts the entries after the atlas's own constellations.
pub fn onto(start: Atlas, entries: [Constellation?]) -> Rescue {
  spec own = start.constellations
  claim result.atlas.constellations == kept_of(own, entries, entries.size)
  claim result.left_out.size == own.size + entries.size - result.atlas.constellations.size

  // Damage to others never loses a constellation that shares no star.
  claim every i, entry in entries {
    if entry is some(sound) and stands_alone(i, own, entries) {
      result.atlas.constellations.has(sound)
    }
  }

  // The atlas's own stay as they were, and come first.
  claim result.atlas.constellations.size >= own.size
  claim identical(result.atlas.constellations[..own.size], own)

  // Unless something is said to be left out, every entry arrives, in its order.
  claim if result.left_out.is_empty() { follow(result.atlas.constellations, own.size, entries) }
  claim result.left_out.count(it => it == :damaged) == entries.count(it => it is none)

  // Nothing is left out without cause.
  claim if every i in 0..entries.size { entries[i] is not none and stands_alone(i, own, entries) } {
    result.left_out.is_empty()
  }

  // Each sound entry is on the atlas or is listed as blocked, and one that's listed really is.
  claim result.blocked.size == result.left_out.count(it => it == :stars_taken)
  claim every entry in entries {
    if entry is some(sound) {
      result.atlas.constellations.has(sound) or result.blocked.has(sound)
    }
  }

  claim every it in result.blocked {
    entries.has(it) and is_blocked(it, result.atlas.constellations)
  }

  var kept = start
  var left_out = List<Omission>()
  var blocked = List<Constellation>()
  for done, entry in entries {
    invariant kept.constellations == kept_of(own, entries, done)
    invariant every it in kept.constellations {
      own.has(it) or any j in 0..done { identical(entries[j], some(it)) }
    }

    invariant every i in 0..done {
      if entries[i] is some(it) and stands_alone(i, own, entries) { kept.constellations.has(it) }
    }

    invariant if left_out.is_empty() { follow(kept.constellations, own.size, entries[..done]) }
    invariant left_out.is_empty()
      or any i in 0..done { entries[i] is none or not stands_alone(i, own, entries) }

    invariant every i in 0..done {
      if entries[i] is some(it) { kept.constellations.has(it) or blocked.has(it) }
    }

    invariant every it in blocked { entries.has(it) and is_blocked(it, kept.constellations) }

    if entry is some(sound) {
      if kept.add(sound) { continue }
      is_there = kept.constellations.has(sound)
      left_out.push(if is_there { :already_there } else { :stars_taken })
      if not is_there { blocked.push(sound) }
    } else {
      left_out.push(:damaged)
    }
  }

  Rescue { atlas: kept, left_out, blocked }
}

// An atlas's constellations, put onto an empty one, give that atlas.
pub proof fn gives_back(saved: Atlas, empty: Atlas, entries: [Constellation?]) {
  require empty.constellations.is_empty(), entries.size == saved.constellations.size
  require every i, entry in entries { identical(entry, some(saved.constellations[i])) }
  claim onto(empty, entries).left_out.is_empty()
  claim onto(empty, entries).atlas.constellations == saved.constellations
}
