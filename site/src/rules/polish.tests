import ./helpers { atlas_of, figure_of, find_of, finished, path, winner_of }
import ./samples { Sample }
import ./search { Search }

// Each star of the winner that gives way, with the one that it gives way to.
data Outcome { changes: List<(Int, Int)>, likeness: (Int, Int), brightness: (Int, Int) }

fn in_empty_sky(drawing: [List<Point>]) -> Outcome {
  search = finished(Search(figure_of(drawing), Set(), []))
  (winner, find) = (winner_of(search), find_of(search))
  pairs = List.filled_by(find.stars.size, i => (Int(winner.stars[i]), Int(find.stars[i])))
  Outcome {
    changes: pairs.filter(((before, after)) => before != after).sorted(),
    likeness: (winner.likeness, find.likeness),
    brightness: (winner.brightness, find.brightness),
  }
}

// One stroke from left to right, through these heights.
fn zigzag(heights: [Int]) -> List<List<Point>> {
  [path(List.filled_by(heights.size, i => (400 + 50 * i, heights[i])))]
}

test "of the five ideas in an empty sky, only the Rocket changes a star" {
  expect in_empty_sky(Sample.rocket.strokes())
    == Outcome { changes: [(2589, 1674)], likeness: (95, 95), brightness: (56, 57) }
  for (idea, total) in [(Sample.teapot, 101), (:cat, 149), (:boat, 80), (:whale, 197)] {
    outcome = in_empty_sky(idea.strokes())
    expect outcome.changes == [] and outcome.brightness == (total, total)
  }
}

test "it goes on changing stars until none is better" {
  expect in_empty_sky(zigzag([420, 180, 380, 140, 420, 180, 420, 180, 460, 220, 420]))
    == Outcome { changes: [(412, 294), (1894, 260)], likeness: (96, 96), brightness: (123, 137) }
}

test "one of the two farthest corners may change" {
  expect in_empty_sky(zigzag([420, 140, 460, 260, 420, 140, 420, 220, 500, 140, 460]))
    == Outcome { changes: [(2441, 678)], likeness: (95, 95), brightness: (119, 123) }
}

test "as the sky fills, a brighter star is passed over if it would make a figure too wide" {
  atlas = atlas_of(["Teapot", "Cat", "Boat", "Whale", "Rocket"])
  finds = atlas.constellations.map(it => it.as_match())
  expect finds.map(it => Int(it.stars[0])) == [341, 2133, 42, 2333, 351]
  expect finds.map(it => Int(it.likeness)) == [95, 94, 97, 95, 94]
  expect finds.map(it => it.brightness) == [101, 132, 78, 67, 113]

  rocket = atlas.constellations[4]
  expect rocket.stars[..2].has(867)
  wider = Match(rocket.figure.corners, rocket.stars.map(it => if it == 867 { 744 } else { it }))
  expect wider.beats(finds[4])
  expect sky.position(wider.stars[0]).distance(sky.position(wider.stars[1])).round() == 351.0
}

// Any two stars make a perfect line. Either end could take either of the two that are a little
// brighter, but those are too close together for both to be used.
test "a tie goes to the earlier corner, and then to the star with the lower number" {
  line = figure_of([path([(0, 0), (9, 0)])])
  free: List<StarId> = [1514, 1625, 2100, 2145]
  expect free.map(sky.brightness) == [2, 2, 1, 1]
  taken = Set.of(List.filled_by(sky.star_count, i => StarId(i)).filter(it => not free.has(it)))
  expect polished(Match(line.corners, [2100, 2145]), line, taken, []).stars == [1514, 2145]
  expect polished(Match(line.corners, [2145, 2100]), line, taken, []).stars == [1514, 2100]
}
