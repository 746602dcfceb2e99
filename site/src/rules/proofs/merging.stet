// What follows from the rule of `onto`. The public lemmas are the promises that users rely on.
part of merging

// The atlas's own stay as they were, and come first.
pub proof fn own_stay_first(start: Atlas, entries: [Constellation?]) {
  spec own = start.constellations
  spec merged = onto(start, entries).atlas.constellations
  claim merged.size >= own.size and identical(merged[..own.size], own)

  counts_so_far(own, entries, entries.size)
}

// Every entry is counted as added or left out, and the damaged ones have a count of their own.
pub proof fn each_is_counted(start: Atlas, entries: [Constellation?]) {
  spec merge = onto(start, entries)
  claim merge.added + merge.left_out.size == entries.size
  claim merge.left_out.count(it => it is :damaged) == entries.count(it => it is none)

  counts_so_far(start.constellations, entries, entries.size)
}

// Unless something is said to be left out, every entry arrives, in its order.
pub proof fn none_is_lost_unsaid(start: Atlas, entries: [Constellation?]) {
  spec merge = onto(start, entries)
  claim if merge.left_out.is_empty() {
    follow(merge.atlas.constellations, start.constellations.size, entries)
  }

  arrivals_so_far(start.constellations, entries, entries.size)
}

// Damage to others never loses a constellation that shares no star, and nothing is left out without
// cause.
pub proof fn none_is_lost_without_cause(start: Atlas, entries: [Constellation?]) {
  spec own = start.constellations
  spec merge = onto(start, entries)
  claim every i, entry in entries {
    if entry is some(sound) and stands_alone(i, own, entries) {
      merge.atlas.constellations.has(sound)
    }
  }

  claim if every i in 0..entries.size { entries[i] is not none and stands_alone(i, own, entries) } {
    merge.left_out.is_empty()
  }

  causes_so_far(own, entries, entries.size)
}

// Each sound entry is on the atlas or is listed for a taken star, and one that's listed really is
// blocked.
pub proof fn each_blocked_is_listed(start: Atlas, entries: [Constellation?]) {
  spec merge = onto(start, entries)
  claim every entry in entries {
    if entry is some(sound) {
      merge.atlas.constellations.has(sound) or merge.left_out.has(:stars_taken(sound))
    }
  }

  claim every omission in merge.left_out {
    if omission is :stars_taken(it) {
      entries.has(it) and is_blocked(it, merge.atlas.constellations)
    }
  }

  blocked_so_far(start.constellations, entries, entries.size)
}

// An atlas's constellations, put onto an empty one, give that atlas.
pub proof fn gives_back(saved: Atlas, empty: Atlas, entries: [Constellation?]) {
  require empty.constellations.is_empty(), entries.size == saved.constellations.size
  require every i, entry in entries { identical(entry, some(saved.constellations[i])) }
  claim onto(empty, entries).left_out.is_empty()
  claim onto(empty, entries).atlas.constellations == saved.constellations

  none_is_lost_without_cause(empty, entries)
  none_is_lost_unsaid(empty, entries)
}

// It isn't on the chart, and another that is has one of its stars.
spec fn is_blocked(newcomer: Constellation, chart: [Constellation]) -> Bool {
  not chart.has(newcomer) and any other in chart { not are_apart(other, newcomer) }
}

// This entry shares no star with any other that's sound, nor with one that was there to `start`
// with.
spec fn stands_alone(at: Int, start: [Constellation], entries: [Constellation?]) -> Bool {
  require 0 <= at < entries.size

  if entries[at] is some(own) {
    (every other in start { are_apart(other, own) }) and every i, entry in entries {
      if i != at and entry is some(other) { are_apart(other, own) }
    }
  }
}

// After its first `count`, the list is exactly these entries.
spec fn follow(list: [Constellation], count: Size, entries: [Constellation?]) -> Bool {
  list.size == count + entries.size and every i, entry in entries { entry == list[count + i] }
}

// The rest are the inductions behind those promises, over the first `done` entries.

proof fn counts_so_far(own: [Constellation], entries: [Constellation?], done: Int) {
  require 0 <= done <= entries.size

  spec kept = kept_of(own, entries, done)
  spec left_out = left_out_of(own, entries, done)
  claim kept.size >= own.size and identical(kept[..own.size], own)
  claim kept.size + left_out.size == own.size + done
  claim left_out.count(it => it is :damaged) == entries[..done].count(it => it is none)

  if done > 0 { counts_so_far(own, entries, done - 1) }
}

proof fn arrivals_so_far(own: [Constellation], entries: [Constellation?], done: Int) {
  require 0 <= done <= entries.size
  claim if left_out_of(own, entries, done).is_empty() {
    follow(kept_of(own, entries, done), own.size, entries[..done])
  }

  if done > 0 { arrivals_so_far(own, entries, done - 1) }
}

proof fn causes_so_far(own: [Constellation], entries: [Constellation?], done: Int) {
  require 0 <= done <= entries.size

  spec kept = kept_of(own, entries, done)
  claim every it in kept {
    own.has(it) or any j in 0..done { identical(entries[j], some(it)) }
  }

  claim every i in 0..done {
    if entries[i] is some(it) and stands_alone(i, own, entries) { kept.has(it) }
  }

  claim left_out_of(own, entries, done).is_empty()
    or any i in 0..done { entries[i] is none or not stands_alone(i, own, entries) }

  if done > 0 { causes_so_far(own, entries, done - 1) }
}

proof fn blocked_so_far(own: [Constellation], entries: [Constellation?], done: Int) {
  require 0 <= done <= entries.size

  spec kept = kept_of(own, entries, done)
  spec left_out = left_out_of(own, entries, done)
  claim every i in 0..done {
    if entries[i] is some(it) { kept.has(it) or left_out.has(:stars_taken(it)) }
  }

  claim every omission in left_out {
    if omission is :stars_taken(it) { entries.has(it) and is_blocked(it, kept) }
  }

  if done > 0 { blocked_so_far(own, entries, done - 1) }
}
