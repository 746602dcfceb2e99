// Paints the star chart and its plates, in ink on paper.
import browser
import math { pi, tau }
import ../rules/artwork { Artwork }
import ../rules/camera
import ../rules/geometry { Circle, Point, Pose, polar }
import ../rules/labels { Tie }
import ../rules/sky
import ./engraving { Palette, Style }
import ./night
import ./pen { Pen, add_circle, add_path, posed }

pub const size = 800.0
pub const plate_size = 260.0

// There are enough pixels to print the chart at 300 to the inch.
const sharpness = 3.0

const middle = Point { x: size / 2.0, y: size / 2.0 }
const rim = 356.0
const name_size = 14.0
const to_chart = Pose { axis: Point { x: 0.35 }, origin: middle }

const paper = "rgb({Palette.print.ground})"
const dark = "rgb({Palette.print.star})"
const rust = "rgb({Palette.print.figure})"

pub fn paint(canvas: HTMLCanvasElement, named: [(Str, Artwork)]) {
  ink = pen.prepare(canvas, size, size, sharpness) else return
  ink.fill_style = paper
  ink.fill_rect(0, 0, size, size)
  paint_grid(ink)
  paint_field(ink, to_chart, size)
  paint_dial(ink)
  style = Style { palette: :print, to_screen: to_chart }
  for (_, picture) in named { engraving.paint(ink, picture, style) }
  paint_names(ink, named, style)
  paint_margins(ink, named.size)
}

fn paint_names(ink: Pen, named: [(Str, Artwork)], style: Style) {
  wanted = named.map(((name, picture)) => labels.Wanted {
    size: Point { x: engraving.name_width(ink, name, name_size), y: name_size },
    figure: picture.points_at(to_chart),
  })

  middles = labels.place(wanted, Circle { center: middle, radius: rim })
  stars =
    named.flat_map(((_, picture)) => picture.stars.map(star => to_chart.place(sky.position(star))))
  paint_ties(ink, labels.ties(wanted, middles, stars))
  for i, at in middles { engraving.paint_name(ink, named[i].0, at, name_size, style) }
}

// A tie is a dashed arrow in the names' ink, so that it's like neither a drawing nor a line between
// stars.
fn paint_ties(ink: Pen, ties: [Tie]) {
  ink.save()
  ink.begin_path()
  for Tie { from, to } in ties {
    add_path(ink, [from, to])
    for turn in [-0.45, 0.45] {
      add_path(ink, [to, to + polar(4.5, (from - to).angle() + turn)])
    }
  }

  ink.set_line_dash([4.5, 2.5])
  pen.stroke(ink, Palette.print.star, 1.0, 0.9)
  ink.restore()
}

// One constellation, close up and upright, among the stars that are round it.
pub fn paint_plate(canvas: HTMLCanvasElement, picture: Artwork) {
  ink = pen.prepare(canvas, plate_size, plate_size, sharpness) else return
  to_plate = picture.close_up.pose().then(Pose {
    axis: Point { x: 1.1 * plate_size / camera.pane_size },
    origin: Point { x: plate_size, y: plate_size } / 2.0,
  })

  ink.fill_style = paper
  ink.fill_rect(0, 0, plate_size, plate_size)
  paint_field(ink, to_plate, plate_size)
  engraving.paint(ink, picture, Style { palette: :print, to_screen: to_plate })
}

fn paint_field(ink: Pen, to_paper: Pose, side: F64) {
  ink.begin_path()
  for star in sky.stars {
    at = to_paper.place(star.position)
    if 0.0 < at.x < side and 0.0 < at.y < side {
      add_star(ink, at, star.brightness, to_paper.scale())
    }
  }

  ink.fill_style = "rgb({Palette.print.star} / 0.7)"
  ink.fill()
}

// The brighter stars get points, as they do in old atlases.
fn add_star(ink: Pen, at: Point, brightness: Int, scale: F64) {
  radius = night.star_radius(brightness, scale)
  if sky.magnitude(brightness) > 3 { return add_circle(ink, at, 0.85 * radius) }
  corners = 2 * (7 - sky.magnitude(brightness))
  add_path(
    ink,
    List.filled_by(
      corners,
      i => at + polar(
        radius * (if i % 2 == 0 { 2.2 } else { 0.85 }),
        tau * F64(i) / F64(corners) - pi / 2.0,
      ),
    ),
  )
}

fn paint_grid(ink: Pen) {
  ink.save()
  ink.begin_path()
  add_circle(ink, middle, rim)
  ink.clip()
  posed(ink, to_chart, () => night.paint_milky_way(ink, ["110 140 180"], 0.04))
  ink.restore()

  ink.begin_path()
  for ring in 1..6 { add_circle(ink, middle, rim * F64(ring) / 6.0) }
  for spoke in 0..12 {
    angle = tau * F64(spoke) / 12.0
    add_path(ink, [middle + polar(rim / 6.0, angle), middle + polar(rim, angle)])
  }

  pen.stroke(ink, Palette.print.line, 0.22, 0.5)
}

const hours = ["XII", "I", "II", "III", "IV", "V", "VI", "VII", "VIII", "IX", "X", "XI"]

// The rim is marked like a clock's face, so that one person can tell another where to look.
fn paint_dial(ink: Pen) {
  ink.begin_path()
  for radius in [rim, rim + 5.0, rim + 23.0] { add_circle(ink, middle, radius) }
  pen.stroke(ink, Palette.print.star, 1.0, 0.8)

  ink.line_cap = :butt
  for block in 0..120 by 2 {
    ink.begin_path()
    ink.arc(middle.x, middle.y, rim + 2.5, tau * F64(block) / 120.0, tau * F64(block + 1) / 120.0)
    pen.stroke(ink, Palette.print.star, 1.0, 5.0)
  }

  ink.line_cap = :round
  for hour, numeral in hours {
    posed(ink, Pose { axis: polar(1.0, tau * F64(hour) / 12.0), origin: middle }, () => {
      write(ink, numeral, Point { y: -rim - 10.0 }, "11px", rust, :center)
    })
  }
}

fn paint_margins(ink: Pen, count: Int) {
  for (inset, width) in [(6.0, 1.6), (10.0, 0.5)] {
    ink.begin_path()
    ink.rect(inset, inset, size - 2.0 * inset, size - 2.0 * inset)
    pen.stroke(ink, Palette.print.star, 1.0, width)
  }

  write(ink, "A New Chart", Point { x: 26.0, y: 52.0 }, "29px", dark, :left)
  write(ink, "of the Heavens", Point { x: 26.0, y: 76.0 }, "italic 20px", rust, :left)
  write(ink, "as seen from the", Point { x: size - 26.0, y: 44.0 }, "italic 15px", dark, :right)
  write(ink, "door of a tent", Point { x: size - 26.0, y: 62.0 }, "italic 15px", dark, :right)

  stars = "{sky.star_count.with_commas()} stars"
  figures = count.with_noun("constellation", "constellations")
  write(ink, stars, Point { x: size - 26.0, y: size - 48.0 }, "italic 15px", dark, :right)
  write(ink, figures, Point { x: size - 26.0, y: size - 30.0 }, "italic 15px", rust, :right)
  paint_key(ink, Point { x: 26.0, y: size - 64.0 })
}

fn paint_key(ink: Pen, corner: Point) {
  write(ink, "Magnitudes", corner, "italic 15px", dark, :left)
  for i, brightness in [80, 42, 20, 9, 4, 1] {
    at = corner + Point { x: 5.0 + 20.0 * F64(i), y: 17.0 }
    ink.begin_path()
    add_star(ink, at, brightness, to_chart.scale())
    ink.fill()
    write(ink, "{sky.magnitude(brightness)}", at + Point { y: 19.0 }, "11px", dark, :center)
  }
}

fn write(ink: Pen, text: Str, at: Point, font: Str, color: Str, align: CanvasTextAlign) {
  ink.font = "{font} {pen.typeface}"
  ink.text_align = align
  ink.text_baseline = :alphabetic
  ink.fill_style = color
  ink.fill_text(text, at.x, at.y)
}
