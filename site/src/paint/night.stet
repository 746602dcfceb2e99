// Paints the night. Every point of light in it is one of the sky's stars, and none is for show.
import browser
import math { tau }
import random
import ../rules/geometry { Point, Pose, polar }
import ../rules/sky
import ./pen { Pen, add_circle, add_path, glow, posed }

const ground_radius = 1120.0
const backdrop_size = 700.0

// The colors of the sky and the haze of the Milky Way never change, so they're painted once.
pub fn backdrop() -> HTMLCanvasElement {
  canvas = document.create_element("canvas")
  ink = pen.prepare(canvas, backdrop_size, backdrop_size, 1.0) else return canvas
  middle = Point { x: backdrop_size, y: backdrop_size } / 2.0
  posed(ink, Pose { axis: Point { x: middle.x / ground_radius }, origin: middle }, () => {
    paint_dome(ink)
    paint_milky_way(ink, ["120 140 230", "170 130 220", "110 180 220"], 0.06)
  })

  // Browsers dither a gradient, and hundreds of them add up to a visible weave.
  ink.filter = "blur(2px)"
  ink.draw_image(canvas, 0, 0)
  canvas
}

fn paint_dome(ink: Pen) {
  dome = ink.create_radial_gradient(0, 0, 0, 0, 0, ground_radius)
  dome.add_color_stop(0, "#080d26")
  dome.add_color_stop(0.7, "#0b1433")
  dome.add_color_stop(0.9, "#142650")
  dome.add_color_stop(1, "#2c4a70")
  ink.fill_style = dome
  ink.fill_rect(-ground_radius, -ground_radius, 2.0 * ground_radius, 2.0 * ground_radius)
}

pub fn paint_milky_way(ink: Pen, colors: [Str], strength: F64) {
  var rng = random.new(5)
  for i in 0..420 {
    // The clouds lie in two lanes, with a dark rift between them.
    lane = if i % 3 == 0 { -75.0 } else { 45.0 }
    center = sky.milky_way(rng.float() * 2100.0 - 1050.0) + Point { y: lane + 42.0 * rng.normal() }
    glow(ink, center, 35.0 + 130.0 * rng.float(), colors[rng.below(colors.size)], strength)
  }
}

// `to_screen` takes the sky to the pixels of the window.
pub fn paint(ink: Pen, dome: HTMLCanvasElement, to_screen: Pose, size: Point, seconds: F64) {
  ink.fill_style = ground_color
  ink.fill_rect(0, 0, size.x, size.y)
  posed(ink, to_screen, () => {
    ink.draw_image(dome, -ground_radius, -ground_radius, 2.0 * ground_radius, 2.0 * ground_radius)
    paint_horizon(ink)
  })

  paint_stars(ink, to_screen, size, seconds)
}

table Tint | color: Str {
  white    | "244 246 255"
  blue     | "190 212 255"
  amber    | "255 222 176"
}

// Stars grow more slowly than the sky does, so they stay points of light.
pub fn star_radius(brightness: Int, scale: F64) -> F64 {
  (0.55 + 0.3 * F64(brightness).sqrt()) * scale.pow(0.4)
}

fn paint_stars(ink: Pen, to_screen: Pose, size: Point, seconds: F64) {
  scale = to_screen.scale()
  for i, star in sky.stars {
    at = to_screen.place(star.position)
    if not (-30.0 < at.x < size.x + 30.0 and -30.0 < at.y < size.y + 30.0) { continue }
    twinkle = 1.0 + 0.1 * (seconds * (1.1 + F64(i % 7) * 0.35) + F64(i)).sin()
    radius = star_radius(star.brightness, scale) * twinkle
    color = Tint.all[i % Tint.all.size].color
    if sky.magnitude(star.brightness) <= 3 { glow(ink, at, radius * 5.0, color, 0.4) }
    ink.fill_style = "rgb({color})"
    ink.global_alpha = min(0.55 + F64(star.brightness) * 0.06, 1.0)
    ink.begin_path()
    add_circle(ink, at, radius)
    ink.fill()
    ink.global_alpha = 1
  }
}

const ground_color = "#04070f"

// To someone who's lying down, the horizon is a ring, and its pines all point at the zenith.
const treeline = pines()

fn pines() -> List<Point> {
  var rng = random.new(9)
  var outline = List<Point>()
  var angle = 0.0
  while angle < tau {
    height = 45.0 + 62.0 * rng.float()
    half_width = height / 4600.0
    for (across, up) in pine_outline {
      outline.push(polar(ground_radius - 12.0 - height * up, angle + half_width * across))
    }

    angle += half_width * 2.0
  }

  outline
}

const pine_outline = [
  (-1.0, 0.2), (-0.45, 0.45), (-0.75, 0.42), (-0.25, 0.7), (-0.45, 0.68), (0.0, 1.0),
  (0.45, 0.68), (0.25, 0.7), (0.75, 0.42), (0.45, 0.45), (1.0, 0.2),
]

fn paint_horizon(ink: Pen) {
  ink.begin_path()
  ink.rect(-2.0 * ground_radius, -2.0 * ground_radius, 4.0 * ground_radius, 4.0 * ground_radius)
  add_path(ink, treeline)
  ink.fill_style = ground_color
  ink.fill(:evenodd)
}
