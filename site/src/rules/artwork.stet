// A constellation's picture, laid out in the sky and ready to paint.
import ./camera { Camera }
import ./figure { Figure }
import ./geometry { Circle, Point, Pose }
import ./hatching { Hatching }
import ./inking { Inking }
import ./sky { StarId }
import ./warp { Warp }

// Seen close up, a figure fills this much of the pane, and is the way up that it was drawn.
pub const close_up_pose = Pose { axis: Point { x: 0.74 } }

pub data Artwork {
  stars: List<StarId>,
  lines: List<(StarId, StarId)>,
  // The stars that have no line, such as an eye's.
  lone_stars: List<StarId>,
  outline: Inking,
  hatching: Hatching,
  circle: Circle,
  close_up: Camera,
}

pub fn Artwork.new(figure: Figure, stars: [StarId]) -> Artwork {
  // It shows the constellation's stars, and no line leads to any other.
  claim result.stars == stars
  claim every line in result.lines { stars.has(line.0) and stars.has(line.1) }
  claim every star: StarId {
    result.lone_stars.has(star)
      == (stars.has(star) and not any line in result.lines { line.0 == star or line.1 == star })
  }

  // Its outline is the one that a search keeps in the sky.
  claim identical(result.outline, Inking.over(figure, stars))

  warp = Warp(figure.corners, stars.map(sky.position))
  flat = hatching.hatch(figure)
  outline = Inking(figure, warp)
  lines = figure.lines.map(((from, to)) => (stars[from], stars[to]))
  Artwork {
    stars: stars.list(),
    lone_stars: stars.filter(star => lines.all(line => line.0 != star and line.1 != star)),
    lines,
    circle: Circle.around(outline.strokes().flat_map(path => path)),
    outline,
    hatching: Hatching { tone: warp.place_paths(flat.tone), shade: warp.place_paths(flat.shade) },
    close_up: Camera.with_pose(warp.pose.inverse().then(close_up_pose)),
  }
}

// The close-up from further back, which shows the constellation among its neighbors.
pub fn Artwork.wide_view(self) -> Camera { Camera { ..@close_up, span: @close_up.span * 2.0 } }

pub fn Artwork.points_at(self, to_screen: Pose) -> List<Point> {
  @outline.strokes().flat_map(path => path.map(point => to_screen.place(point)))
}
