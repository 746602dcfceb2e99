// Paints one frame of whatever is going on.
import browser
import ../paint/chalk
import ../paint/engraving { Style }
import ../paint/night
import ../paint/pen { Pen }
import ../rules/artwork
import ../rules/figure { Tracing }
import ../rules/geometry { Bounds, Point, Pose }
import ../rules/inking { Inking }
import ../rules/samples { Sample }
import ../rules/sky
import ../rules/warp { Warp }
import ../state/gallery { Entry }
import ../state/hunt { Find, Progress, Reveal }
import ../state/library
import ../state/lookout
import ../state/motion
import ../state/sketch

const hint = Sample.teapot.pattern()

pub fn paint(ink: Pen, dome: HTMLCanvasElement, size: Point, seconds: F64) {
  to_screen = lookout.aim.pose().then(lookout.pane)
  night.paint(ink, dome, to_screen, size, seconds)
  paint_atlas(ink, to_screen, size)
  match hunt.phase {
    :drawing if sketch.is_blank and library.count == 0 => paint_hint(ink, seconds)
    :drawing if lookout.tool == :corners and sketch.tracing is some(tracing) =>
      paint_choices(ink, tracing)
    :drawing => paint_sketch(ink)
    :searching(progress) => paint_search(ink, progress, to_screen)
    :found(find) => paint_find(ink, find, to_screen)
  }
}

// The named constellations stand back while a new one is being made.
fn paint_atlas(ink: Pen, to_screen: Pose, size: Point) {
  style = Style { palette: :starlight, to_screen, opacity: if sketch.is_blank { 1.0 } else { 0.3 } }
  for Entry { constellation, artwork: picture } in gallery.entries {
    distance = to_screen.place(picture.circle.center).distance(size / 2.0)
    if distance > size.length() / 2.0 + picture.circle.radius * to_screen.scale() { continue }
    engraving.paint(ink, picture, style)

    // A name is always level, and hangs below its figure however the sky is turned.
    box = Bounds.around(picture.points_at(to_screen))
    name_size = 19.0 * style.weight()
    below = Point { x: box.middle().x, y: box.high.y + name_size }
    engraving.paint_name(ink, constellation.name, below, name_size, style)
  }
}

// A faint teapot draws itself over and over, to show a newcomer what to do.
fn paint_hint(ink: Pen, seconds: F64) {
  age = seconds.floor_mod(7.0)
  to_screen = Pose { axis: Point { x: 6.0 } }.then(lookout.pane)
  chalk.paint_strokes(ink, hint, to_screen, min(age / 3.5, 1.0), 0.3 * min(7.0 - age, 1.0))
}

fn paint_sketch(ink: Pen) {
  chalk.paint_strokes(ink, sketch.strokes + [sketch.wet], lookout.pane, sketch.shown, 1.0)
  if sketch.shown == 1.0 and sketch.tracing is some(tracing) {
    chalk.paint_corners(ink, tracing.figure.corners, tracing.pose.then(lookout.pane), 1.0)
  }
}

// The chalk stands back, so that it's plain which of its sides have lines.
fn paint_choices(ink: Pen, tracing: Tracing) {
  chalk.paint_strokes(ink, sketch.strokes + [sketch.wet], lookout.pane, 1.0, 0.4)
  points = tracing.points().map(point => lookout.pane.place(point))
  chalk.paint_skeleton(ink, tracing.figure.lines, points, "rgb(255 214 120)", 2.0)
  chalk.paint_corners(ink, tracing.points(), lookout.pane, 1.0)

  // A ring that's being dragged follows the pointer, on a thread.
  drag = sketch.correction else return
  if drag.is_drag and drag.ring_at(drag.from, tracing) is some(held) {
    thread = [points[held], lookout.pane.place(drag.to)]
    chalk.paint_skeleton(ink, [(0, 1)], thread, "rgb(255 255 255 / 0.6)", 1.0)
    chalk.paint_corners(ink, [drag.to], lookout.pane, 1.0)
  }
}

const waiting_opacity = 0.25

fn paint_search(ink: Pen, progress: Progress, to_screen: Pose) {
  figure = progress.tracing.figure
  chalk.paint_strokes(ink, sketch.strokes, lookout.pane, 1.0, waiting_opacity)
  if motion.is_reduced() { return }
  for i, pose in progress.trail {
    points = figure.corners.map(corner => to_screen.place(pose.place(corner)))
    freshness = F64(i + 1) / F64(progress.trail.size)
    chalk.paint_skeleton(
      ink,
      figure.lines,
      points,
      "rgb(190 240 255 / {0.7 * freshness * freshness})",
      1.0,
    )
  }

  leader = progress.leader else return
  points = leader.stars.map(star => to_screen.place(sky.position(star)))
  chalk.paint_skeleton(ink, figure.lines, points, "rgb(255 214 120)", 1.8)
}

// The drawing stays on the pane while the sky swings in behind it. Then the stars are joined, and
// the chalk turns to gold as it bends to meet them.
fn paint_find(ink: Pen, find: Find, to_screen: Pose) {
  Reveal { swung, joined, bent } = hunt.showing
  figure = find.tracing.figure
  style = Style { palette: :starlight, to_screen }
  if swung < 1.0 {
    held = find.tracing.pose.toward(artwork.close_up_pose, swung).then(lookout.pane)
    chalk.paint_strokes(ink, figure.strokes, held, 1.0, waiting_opacity + 0.3 * swung)
    chalk.paint_corners(ink, figure.corners, held, swung)
  } else {
    bending = Warp(figure.corners, find.best.stars.map(sky.position))
    outline = Inking(figure, bending, bend: bent)
    rings = figure.corners.map(corner => bending.place(corner, bend: bent))
    chalk_opacity = (waiting_opacity + 0.3) * (1.0 - bent)
    chalk.paint_strokes(ink, outline.strokes(), to_screen, 1.0, chalk_opacity)
    chalk.paint_corners(ink, rings, to_screen, 1.0 - bent * bent)
    engraving.paint_hatching(ink, find.artwork, Style { ..style, opacity: bent.powi(4) })
    engraving.paint_outline(ink, outline, Style { ..style, opacity: bent })
  }

  engraving.paint_lines(ink, find.artwork, style, joined)
  engraving.paint_stars(ink, find.artwork, style)
  engraving.paint_circles(ink, find.artwork, Style { ..style, opacity: bent })
}
