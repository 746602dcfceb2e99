// Paints a constellation as an old atlas would, either in light on the night or in ink on paper.
import browser
import ../rules/artwork { Artwork }
import ../rules/geometry { Point, Pose }
import ../rules/inking { Inking }
import ../rules/sky { StarId }
import ./night
import ./pen { Pen, add_circle, add_path, stroke }

pub table Palette | figure: Str   | line: Str     | star: Str     | ground: Str {
  starlight       | "236 190 110" | "214 234 255" | "255 252 240" | "8 13 38"
  print           | "150 74 38"   | "30 48 92"    | "24 30 52"    | "251 245 230"
}

// How a constellation is seen.
pub data Style { palette: Palette, to_screen: Pose, opacity: F64 = 1.0 }

// Lines are thinner from far off.
pub fn Style.weight(self) -> F64 { @to_screen.scale().sqrt().clamp(0.55, 1.5) }

pub fn paint(ink: Pen, artwork: Artwork, style: Style) {
  paint_hatching(ink, artwork, style)
  paint_outline(ink, artwork.outline, style)
  paint_lines(ink, artwork, style, 1.0)
  paint_stars(ink, artwork, style)
  paint_circles(ink, artwork, style)
}

fn add_paths(ink: Pen, paths: [List<Point>], to_screen: Pose) {
  for path in paths { add_path(ink, path.map(point => to_screen.place(point))) }
}

pub fn paint_hatching(ink: Pen, artwork: Artwork, style: Style) {
  width = (style.to_screen.scale() * 0.7).clamp(0.4, 1.0)
  for (paths, strength) in [(artwork.hatching.tone, 0.24), (artwork.hatching.shade, 0.5)] {
    ink.begin_path()
    add_paths(ink, paths, style.to_screen)
    stroke(ink, style.palette.figure, strength * style.opacity, width)
  }
}

// Going over it again a little to one side makes the line swell and thin, as a broad nib's does.
pub fn paint_outline(ink: Pen, outline: Inking, style: Style) {
  nib = Point { x: 0.45, y: 0.45 } * style.weight()
  ink.begin_path()
  for shift in [nib, nib * -1.0] {
    add_paths(ink, outline.paths, style.to_screen.then(Pose { origin: shift }))
  }

  stroke(ink, style.palette.figure, 0.95 * style.opacity, 1.1 * style.weight())
  paint_taps(ink, outline.starless_taps, style)
}

// A tap's ring is sized by its line and not by the figure, so it's plain and hollow from any
// distance.
fn paint_taps(ink: Pen, centers: [Point], style: Style) {
  ink.begin_path()
  for center in centers {
    add_circle(ink, style.to_screen.place(center), 5.0 * style.weight())
  }

  stroke(ink, style.palette.figure, 0.95 * style.opacity, 2.2 * style.weight())
}

// The lines are drawn one after another as `joined` goes from 0 to 1. Each stops short of its
// stars.
pub fn paint_lines(ink: Pen, artwork: Artwork, style: Style, joined: F64) {
  ink.begin_path()
  for i, (a, b) in artwork.lines {
    share = min(joined * F64(artwork.lines.size) - F64(i), 1.0)
    if share <= 0.0 { break }
    (from, to) = (style.to_screen.place(sky.position(a)), style.to_screen.place(sky.position(b)))
    gap = min(6.5 * style.weight() / from.distance(to), 0.3)
    add_path(ink, [from.toward(to, gap), from.toward(to, gap + (1.0 - 2.0 * gap) * share)])
  }

  stroke(ink, style.palette.line, 0.9 * style.opacity, 1.2 * style.weight())
}

fn star_radius(star: StarId, style: Style) -> F64 {
  night.star_radius(sky.brightness(star), style.to_screen.scale()) + 1.2 * style.weight()
}

pub fn paint_stars(ink: Pen, artwork: Artwork, style: Style) {
  for star in artwork.stars {
    at = style.to_screen.place(sky.position(star))
    radius = star_radius(star, style)
    if style.palette == :starlight {
      pen.glow(ink, at, radius * 5.5, "255 226 160", 0.6 * style.opacity)
    }

    ink.begin_path()
    add_circle(ink, at, radius)
    ink.fill_style = "rgb({style.palette.star} / {style.opacity})"
    ink.fill()
  }
}

// A star that has no line would be lost among the others. Any star that's under its circle shows
// through.
pub fn paint_circles(ink: Pen, artwork: Artwork, style: Style) {
  if artwork.lone_stars.is_empty() { return }
  ink.begin_path()
  for star in artwork.lone_stars {
    at = style.to_screen.place(sky.position(star))
    add_circle(ink, at, star_radius(star, style) + 5.0 * style.weight())
  }

  ink.save()
  ink.global_composite_operation = if style.palette == :print { :darken } else { :lighten }
  stroke(ink, style.palette.figure, 0.95 * style.opacity, 2.2 * style.weight())
  ink.restore()
}

fn name_font(size: F64) -> Text { "italic {size}px {pen.typeface}" }

pub fn name_width(ink: Pen, name: Str, size: F64) -> F64 {
  ink.font = name_font(size)
  ink.measure_text(name).width
}

// It has a margin in the color of the ground, so that it can be read over stars and lines.
pub fn paint_name(ink: Pen, name: Str, middle: Point, size: F64, style: Style) {
  ink.font = name_font(size)
  ink.text_align = :center
  ink.text_baseline = :middle
  ink.line_width = size / 4.0
  ink.stroke_style = "rgb({style.palette.ground} / {0.7 * style.opacity})"
  ink.fill_style = "rgb({style.palette.star} / {style.opacity})"
  ink.stroke_text(name, middle.x, middle.y)
  ink.fill_text(name, middle.x, middle.y)
}
