// Paints a drawing as it was drawn, in a glowing chalk.
import browser
import ../rules/corners { Line }
import ../rules/geometry { Point, Pose }
import ./pen { Pen, add_circle, add_path }

// `shown` is the share of the strokes' points to paint, from the start.
pub fn paint_strokes(ink: Pen, strokes: [List<Point>], to_screen: Pose, shown: F64, opacity: F64) {
  var left = (F64(strokes.sum(stroke => stroke.size)) * shown).ceil().to_int_clamped(0)
  ink.begin_path()
  for stroke in strokes {
    count = min(left, stroke.size)
    add_path(ink, stroke[..count].map(point => to_screen.place(point)))
    left -= count
  }

  for (width, strength) in [(13.0, 0.08), (7.0, 0.14), (3.0, 1.0)] {
    ink.line_width = width
    ink.stroke_style = "rgb(190 240 255 / {strength * opacity})"
    ink.stroke()
  }
}

pub fn paint_corners(ink: Pen, points: [Point], to_screen: Pose, opacity: F64) {
  ink.begin_path()
  for corner in points { add_circle(ink, to_screen.place(corner), 9.0) }
  ink.line_width = 2
  ink.stroke_style = "rgb(255 214 120 / {opacity})"
  ink.stroke()
}

// The bare lines of a figure, with its corners at these points of the screen.
pub fn paint_skeleton(ink: Pen, lines: [Line], points: [Point], color: Str, width: F64) {
  ink.begin_path()
  for (from, to) in lines { add_path(ink, [points[from], points[to]]) }
  for point in points { add_circle(ink, point, width) }
  ink.line_width = width
  ink.stroke_style = color
  ink.stroke()
}
