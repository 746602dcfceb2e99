// Paints one frame of whatever is going on.
import browser
import ../paint/chalk
import ../paint/night
import ../paint/pen { Pen }
import ../rules/geometry { Point, Pose }
import ../rules/samples { Sample }
import ../state/lookout
import ../state/sketch

const hint = Sample.teapot.strokes()

pub fn paint(ink: Pen, dome: HTMLCanvasElement, size: Point, seconds: F64) {
  night.paint(ink, dome, lookout.aim.pose().then(lookout.pane), size, seconds)
  if sketch.is_blank { paint_hint(ink, seconds) }
  paint_sketch(ink)
}

// A faint teapot draws itself over and over, to show a newcomer what to do.
fn paint_hint(ink: Pen, seconds: F64) {
  age = seconds.floor_mod(7.0)
  to_screen = Pose { axis: Point { x: 6.0 } }.then(lookout.pane)
  chalk.paint_strokes(ink, hint, to_screen, min(age / 3.5, 1.0), 0.3 * min(7.0 - age, 1.0))
}

fn paint_sketch(ink: Pen) {
  chalk.paint_strokes(ink, sketch.strokes + [sketch.wet], lookout.pane, sketch.shown, 1.0)
  if sketch.shown == 1.0 and sketch.tracing is some(tracing) {
    chalk.paint_corners(ink, tracing.figure.corners, tracing.pose.then(lookout.pane), 1.0)
  }
}
