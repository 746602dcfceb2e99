test "the sky is the one that saved constellations were found in" {
  var digest = 0
  for star in stars {
    for part in [
      star.position.x.to_int_clamped(),
      star.position.y.to_int_clamped(),
      star.brightness,
    ] {
      digest = (digest * 31 + part).floor_mod(1_000_000_007)
    }
  }

  expect digest == 164_984_043
}

test "every star is inside the rim, and far enough from the others to be told apart" {
  for i, star in stars {
    expect star.position.length() < radius
    expect stars[..i].all(other => other.position.distance(star.position) >= 9.0)
  }
}

test "no two stars have the same name" {
  expect Set.of(List.filled_by(star_count, star => name(star))).size == star_count
}

test "each magnitude has more stars than the one before" {
  counts = [1, 2, 3, 4, 5, 6].map(class => stars.count(star => magnitude(star.brightness) == class))
  expect counts == [29, 70, 160, 300, 800, 1241]
}

// Of two stars that are equally near a corner, the search takes the one with the lower number.
test "the stars are numbered from the brightest down" {
  for star in 1..star_count { expect brightness(star - 1) >= brightness(star) }
}
