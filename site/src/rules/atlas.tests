import ./helpers { triangle }

fn kite_and_sail() -> Atlas {
  var atlas = Atlas()
  expect atlas.add(triangle("Kite", [11, 12, 13])) and atlas.add(triangle("Sail", [14, 15, 16]))
  atlas
}

fn names(atlas: Atlas) -> List<Text> { atlas.constellations.map(it => Text(it.name)) }

test "a constellation that shares a star is refused until the other has been removed" {
  var atlas = kite_and_sail()
  expect not atlas.add(triangle("Hat", [17, 18, 12]))
  atlas.remove([11, 12, 13])
  expect atlas.taken() == Set.of<StarId>([14, 15, 16])
  expect atlas.add(triangle("Hat", [17, 18, 12]))
  expect names(atlas) == ["Sail", "Hat"]
}

test "renaming changes only the one name" {
  var atlas = kite_and_sail()
  atlas.rename([14, 15, 16], "Fin")
  atlas.rename([1, 2, 3], "Nobody")
  expect names(atlas) == ["Kite", "Fin"]
}

test "a saved atlas reads back, unless it has been edited to break a rule" {
  saved = json.encode(kite_and_sail())
  expect json.try_decode<Atlas>(saved) == kite_and_sail()
  stars = each("[14,15,11]", "[14,15,15]", "[14,15]", "[14,15,2600]")
  expect json.try_decode<Atlas>(saved.replace("[14,15,16]", stars)) is none
}

expect read_name("  The Teapot\u{a0}") == "The Teapot"
expect read_name(" \u{a0}") is none
expect read_name("é".repeat(40)) is not none
expect read_name("é".repeat(41)) is none
