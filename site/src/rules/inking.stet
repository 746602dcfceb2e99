// What's engraved of a drawing, once it has been bent over its stars.
import ./candidates { is_in_sky }
import ./figure { Figure }
import ./geometry { Circle, Point }
import ./sky { StarId }
import ./warp { Warp }

// A mark that reaches no further than this from its middle is a tap, in a figure that's 1000
// across. That allows for a finger that slips.
const tap_radius = 12.5

// A tap that has no star would all but vanish, so it's kept apart from the paths, to be engraved
// larger.
pub data Inking { paths: List<List<Point>>, starless_taps: List<Point> }

pub fn Inking.new(figure: Figure, warp: Warp, bend: F64 = 1.0) -> Inking {
  var inking = Inking { paths: [], starless_taps: [] }
  for stroke in figure.strokes {
    mark = Circle.around(stroke)
    has_star = figure.corners.any(corner => corner.distance(mark.center) <= tap_radius)
    if mark.radius <= tap_radius and not has_star {
      inking.starless_taps.push(warp.place(mark.center, bend: bend))
    } else {
      inking.paths.extend(warp.place_paths([stroke], bend: bend))
    }
  }

  inking
}

pub fn Inking.over(figure: Figure, stars: [StarId]) -> Inking {
  Inking(figure, Warp(figure.corners, stars.map(sky.position)))
}

// Every stroke, with each starless tap as the single point that was tapped.
pub fn Inking.strokes(self) -> List<List<Point>> {
  @paths + @starless_taps.map(tap => [tap].list())
}

// Corners may be all on one side of a drawing, so its stars don't say where the rest of it goes.
// This bends the whole drawing, which is slow, so it's for a match that would otherwise be taken.
pub fn stays_in_sky(figure: Figure, stars: [StarId]) -> Bool {
  claim result == is_in_sky(stars, figure)

  Inking.over(figure, stars).strokes().all(path => path.all(point => point.length() <= sky.radius))
}
