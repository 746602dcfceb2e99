// The constellations that have been named.
import json { Json }
import unicode
import ./figure { Figure }
import ./geometry { Circle, Point }
import ./matches { Match, are_different, likeness_of }
import ./sky { StarId }

pub const longest_name = 40

pub type Name = Text where not it.is_blank() and it.char_count() <= longest_name

pub fn read_name(typed: Str) -> Name? { Name.of(unicode.trim(typed)) }

// A name as it goes in a sentence. A control of direction would turn round the words after it.
pub fn mention(name: Name) -> Text {
  var shown = ""
  for it in name.chars {
    if it is not ('\u{202a}'..='\u{202e}' | '\u{2066}'..='\u{2069}') { shown.push_char(it) }
  }

  shown
}

// The stars are in the order of the figure's corners.
pub type Constellation {
  pub readonly name: Name,
  pub readonly figure: Figure,
  pub readonly stars: List<StarId>,
}
  // Each corner has a star, and no two have the same one.
  claim @stars.size == @figure.corners.size
  claim are_different(@stars)

pub Constellation is Json

pub fn Constellation.new(name: Name, figure: Figure, found: Match) -> Constellation {
  require found.stars.size == figure.corners.size
  claim result.stars == found.stars and identical(result.figure, figure) and result.name == name

  Constellation { name, figure, stars: found.stars }
}

pub fn Constellation.positions(self) -> List<Point> { @stars.map(sky.position) }
pub fn Constellation.circle(self) -> Circle { Circle.around(@positions()) }

pub fn Constellation.as_match(self) -> Match {
  claim result.stars == @stars and result.likeness == likeness_of(@figure.corners, @stars)

  Match(@figure.corners, @stars)
}

pub type Atlas { pub readonly constellations: List<Constellation> = [] }
  // No star belongs to two constellations.
  // allow(slow-guard): the sky only has room for a few hundred.
  claim every i, a in @constellations {
    every j, b in @constellations { i == j or a.stars.all(star => not b.stars.has(star)) }
  }

pub Atlas is Json

pub fn Atlas.new() -> Atlas { Atlas {} }

pub fn Atlas.taken(self) -> Set<StarId> {
  claim every star: StarId {
    result.has(star) == @constellations.any(it => it.stars.has(star))
  }

  Set.of(@constellations.flat_map(it => it.stars))
}

// The constellations that have any of these stars, in the atlas's order.
pub fn Atlas.holders_of(self, stars: [StarId]) -> List<Constellation> {
  claim every it in @constellations {
    result.has(it) == any star in stars { it.stars.has(star) }
  }

  claim every it in result { @constellations.has(it) }

  @constellations.filter(it => stars.any(star => it.stars.has(star)))
}

// Returns false if one of its stars is taken, as it may have been in another tab.
pub fn Atlas.add(edit self, newcomer: Constellation) -> Bool {
  claim result == every other in old @constellations {
    every star in other.stars { not newcomer.stars.has(star) }
  }

  claim if result { @constellations == old @constellations + [newcomer] }
  claim if not result { identical(self, old self) }

  if @constellations.any(other => other.stars.any(star => newcomer.stars.has(star))) {
    return false
  }

  @constellations.push(newcomer)
  true
}

// Since none are shared, a constellation is known by its stars.
pub fn Atlas.rename(edit self, stars: [StarId], name: Name) {
  claim @constellations.size == old @constellations.size
  claim every i, before in old @constellations {
    identical(
      @constellations[i],
      if before.stars == stars { Constellation { ..before, name } } else { before },
    )
  }

  at = @constellations.find_where(it => it.stars == stars) else return
  @constellations[at].name = name
}

pub fn Atlas.remove(edit self, stars: [StarId]) {
  claim identical(@constellations, (old @constellations).filter(it => it.stars != stars))

  @constellations.retain(it => it.stars != stars)
}
