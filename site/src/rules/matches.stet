// A match gives each corner of a figure a star, and a contest decides between matches.
import ./fit { Fit, Likeness }
import ./geometry { Point }
import ./sky { StarId }

pub fn are_different(stars: [StarId]) -> Bool {
  claim result == every j in 0..stars.size {
    every i in 0..j { stars[i] != stars[j] }
  }

  for j in 0..stars.size {
    if stars[..j].has(stars[j]) { return false }
  }

  true
}

// How alike these stars are to these corners, when each is paired with its own.
pub spec fn likeness_of(corners: [Point], stars: [StarId]) -> Int {
  require stars.size == corners.size

  Fit.of(corners, stars.map(sky.position)).likeness()
}

// The stars are in the order of their corners.
pub type Match {
  pub readonly stars: List<StarId>,
  pub readonly likeness: Likeness,
  pub readonly brightness: Int,
}
  claim are_different(@stars)
  claim @brightness == @stars.sum(star => sky.stars[star].brightness)

pub fn Match.new(corners: [Point], stars: [StarId]) -> Match {
  proved require stars.size == corners.size and are_different(stars)
  claim result.stars == stars and result.likeness == likeness_of(corners, stars)

  likeness = Fit.of(corners, stars.map(sky.position)).likeness()
  Match { stars: stars.list(), likeness, brightness: stars.sum(sky.brightness) }
}

pub fn Match.description(self) -> Text {
  brightest = @stars.max_by(sky.brightness) else panic("a match has stars")
  "{@stars.size} stars, {@likeness}% alike. The brightest is {sky.name(brightest)}."
}

pub fn Match.beats(self, other: Match) -> Bool {
  (@likeness, @brightness) > (other.likeness, other.brightness)
}

// Only the leader is kept. `entries` is there for the claims, and is never built.
pub type Contest {
  pub readonly leader: Match? = none,
  pub readonly entries: ProofOnly<List<Match>> = proof_only([]),
}
  claim (@leader is none) == @entries.is_empty()
  claim if @leader is some(leader) { @entries.has(leader) }
  // No closer fit ever loses.
  claim if @leader is some(leader) {
    every entry in @entries { entry.likeness <= leader.likeness }
  }
  // Between equally close fits, the one with brighter stars wins.
  claim if @leader is some(leader) {
    every entry in @entries {
      if entry.likeness == leader.likeness { entry.brightness <= leader.brightness }
    }
  }

pub fn Contest.new() -> Contest {
  claim result.entries.is_empty()

  Contest {}
}

pub fn Contest.enter(edit self, entry: Match) {
  claim @entries == old @entries + [entry]

  @entries = proof_only(@entries + [entry])
  if @leader is some(leader) and not entry.beats(leader) { return }
  @leader = entry
}
