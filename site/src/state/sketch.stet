// The drawing that's on the pane.
import extra/undo
import ../rules/drawing { Drawing }
import ../rules/figure
import ../rules/geometry { Point }
import ../rules/samples { Sample }
import ./motion

// This is in thousandths of the pane.
const least_size = 50.0

var drawn = Drawing()

pub live strokes = @drawn.strokes
pub live wet = @drawn.wet

// A sample is all there at once, and this is how much of it has been shown.
pub var shown = 1.0

var history = undo.History<Drawing>.new(max_steps: 200)

pub live tracing = figure.trace(@strokes, least_size)
pub live sample = Sample.all.first_where(idea => full_size(idea) == @strokes)
pub live is_blank = @strokes.is_empty() and @wet.is_empty()
pub live can_undo = @history.can_undo()
pub live can_redo = @history.can_redo()
pub live is_out_of_ink = @drawn.is_out_of_ink()

pub fn put_pen_down(point: Point) {
  show_all()
  @drawn.put_pen_down(point)
}

pub fn move_pen(point: Point) { @drawn.move_pen(point) }

pub fn lift_pen() {
  if not @wet.is_empty() { change_to(@drawn.with_pen_lifted()) }
}

pub fn drop_stroke() { @drawn.drop_stroke() }

pub fn clear() { change_to(Drawing()) }

// A drawing that has become a constellation isn't there to be undone.
pub fn start_afresh() {
  clear()
  @history.clear()
}

pub fn draw_sample(idea: Sample) {
  change_to(Drawing.of(full_size(idea)))
  write_out()
}

fn full_size(idea: Sample) -> List<List<Point>> {
  idea.strokes().map(stroke => stroke.map(point => point * 7.0))
}

pub fn take_back() {
  if not @wet.is_empty() { return drop_stroke() }
  show_all()
  @history.undo(edit @drawn)
}

pub fn redo() {
  drop_stroke()
  show_all()
  @history.redo(edit @drawn)
}

fn change_to(take next: Drawing) {
  drop_stroke()
  show_all()
  if next != @drawn { @history.record(replace(edit @drawn, next)) }
}

action write_out() {
  restart if running

  await motion.play(1100ms, share => @shown = share)
}

fn show_all() {
  write_out.stop()
  @shown = 1.0
}
