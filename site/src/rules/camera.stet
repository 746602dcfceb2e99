// What part of the sky is in view. Between the sky and the screen's pixels is the pane, which is
// like a sheet of glass held up to the night. Its origin is its middle, and it's 1000 across
// however large the window is.
import math { pi, tau }
import ./geometry { Point, Pose }
import ./sky

pub const pane_size = 1000.0

const least_span = 160.0
const greatest_span = 2300.0

// While a find is shown, the controls take this many pixels however short the window is.
const controls_height = 130.0

// `span` is how much of the sky fits across the pane.
pub data Camera { center: Point = Point {}, span: F64, turn: F64 = 0.0 }

pub fn Camera.whole_sky(turn: F64) -> Camera { Camera { span: 2.05 * sky.radius, turn } }

// From the sky to the pane.
pub fn Camera.pose(self) -> Pose {
  Pose.pinning(@center, Point {}, geometry.polar(pane_size / @span, @turn))
}

pub fn Camera.with_pose(pose: Pose) -> Camera {
  Camera { center: pose.inverse().origin, span: pane_size / pose.scale(), turn: pose.turn() }
}

// A camera on the way to `goal`, which turns the shorter way round.
pub fn Camera.toward(self, goal: Camera, share: F64) -> Camera {
  turn = (goal.turn - @turn + pi).floor_mod(tau) - pi
  Camera {
    center: @center.toward(goal.center, share),
    span: @span + (goal.span - @span) * share,
    turn: @turn + turn * share,
  }
}

// Drags the sky from one point of the pane to another, and magnifies it about that point. The
// middle of the view never leaves the sky, so nobody can get lost.
pub fn Camera.dragged(self, from: Point, to: Point, magnification: F64) -> Camera {
  held = @pose().inverse().place(from)
  span = (@span / magnification).clamp(least_span, greatest_span)
  center = held - Camera { span, turn: @turn }.pose().inverse().place(to)
  Camera { center: center * min(sky.radius / center.length(), 1.0), span, turn: @turn }
}

// From the pane to the pixels of a window, leaving room for the controls along the bottom.
pub fn pane_in(width: F64, height: F64) -> Pose {
  clear_height = height - (height / 4.0).clamp(controls_height, 150.0)
  Pose {
    axis: Point { x: max(min(width, clear_height), 1.0) / pane_size },
    origin: Point { x: width / 2.0, y: clear_height / 2.0 },
  }
}
