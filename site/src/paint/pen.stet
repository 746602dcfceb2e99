// Small additions to the canvas's own ways of drawing.
import browser
import math { tau }
import ../rules/geometry { Point, Pose }

pub type Pen = CanvasRenderingContext2D

// This is the same as the page's, in style.css.
pub const typeface =
  `"Iowan Old Style", "Palatino Linotype", Palatino, Georgia, "Liberation Serif", serif`

// Gives the canvas `sharpness` pixels for each one that it's drawn in, and returns a pen for it.
pub fn prepare(canvas: HTMLCanvasElement, width: F64, height: F64, sharpness: F64) -> Pen? {
  (across, down) = ((width * sharpness).to_int_clamped(1), (height * sharpness).to_int_clamped(1))
  if canvas.width != across { canvas.width = across }
  if canvas.height != down { canvas.height = down }
  pen = try canvas.get_context("2d")
  pen.set_transform(sharpness, 0, 0, sharpness, 0, 0)
  pen.line_cap = :round
  pen.line_join = :round
  pen
}

// Whatever `draw` draws is moved, turned and resized by the pose.
pub fn posed(pen: Pen, pose: Pose, draw: fn()) {
  pen.save()
  pen.transform(pose.axis.x, pose.axis.y, -pose.axis.y, pose.axis.x, pose.origin.x, pose.origin.y)
  draw()
  pen.restore()
}

pub fn add_circle(pen: Pen, center: Point, radius: F64) {
  pen.move_to(center.x + radius, center.y)
  pen.arc(center.x, center.y, radius, 0, tau)
}

// A path of one point is drawn as a dot.
pub fn add_path(pen: Pen, points: [Point]) {
  first = points.first() else return
  pen.move_to(first.x - 0.01, first.y)
  for point in points { pen.line_to(point.x, point.y) }
}

// Here and below, `color` is red, green and blue, as in "255 220 160".
pub fn stroke(ink: Pen, color: Str, opacity: F64, width: F64) {
  ink.stroke_style = "rgb({color} / {opacity})"
  ink.line_width = width
  ink.stroke()
}

// A soft spot of light.
pub fn glow(pen: Pen, center: Point, radius: F64, color: Str, strength: F64) {
  light = pen.create_radial_gradient(center.x, center.y, 0, center.x, center.y, radius)
  light.add_color_stop(0, "rgb({color} / {strength})")
  light.add_color_stop(0.4, "rgb({color} / {strength * 0.35})")
  light.add_color_stop(1, "rgb({color} / 0)")
  pen.fill_style = light
  pen.fill_rect(center.x - radius, center.y - radius, 2.0 * radius, 2.0 * radius)
}
