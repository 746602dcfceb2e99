// The drawing that's on the pane.
import extra/undo
import ../rules/figure
import ../rules/geometry { Point }
import ../rules/samples { Sample }
import ./motion

// This is minutes of scribbling, and keeps a saved figure to some tens of kilobytes.
const max_points = 3000

// These two are in thousandths of the pane.
const least_step = 4.0
const least_size = 50.0

pub var strokes = List<List<Point>>()

// The stroke that's being drawn, which is empty while the pen is up.
pub var wet = List<Point>()

// A sample is all there at once, and this is how much of it has been shown.
pub var shown = 1.0

var history = undo.History<List<List<Point>>>.new(max_steps: 200)

pub live tracing = figure.trace(@strokes, least_size)
pub live sample = Sample.all.first_where(idea => full_size(idea) == @strokes)
pub live is_blank = @strokes.is_empty() and @wet.is_empty()
pub live can_undo = @history.can_undo()
pub live is_out_of_ink = @strokes.sum(stroke => stroke.size) + @wet.size >= max_points

pub fn put_pen_down(point: Point) {
  show_all()
  @wet = if @is_out_of_ink { [] } else { [point] }
}

pub fn move_pen(point: Point) {
  last = @wet.last() else return
  if last.distance(point) >= least_step and not @is_out_of_ink { @wet.push(point) }
}

pub fn lift_pen() {
  if not @wet.is_empty() { set_strokes(@strokes + [@wet]) }
}

pub fn drop_stroke() { @wet = [] }

pub fn clear() { set_strokes([]) }

// A drawing that has become a constellation isn't there to be undone.
pub fn start_afresh() {
  clear()
  @history.clear()
}

pub fn draw_sample(idea: Sample) {
  set_strokes(full_size(idea))
  write_out()
}

fn full_size(idea: Sample) -> List<List<Point>> {
  idea.strokes().map(stroke => stroke.map(point => point * 7.0))
}

pub fn take_back() {
  if not @wet.is_empty() { return drop_stroke() }
  show_all()
  @history.undo(edit @strokes)
}

pub fn redo() {
  drop_stroke()
  show_all()
  @history.redo(edit @strokes)
}

fn set_strokes(take next: List<List<Point>>) {
  drop_stroke()
  show_all()
  if next != @strokes { @history.record(replace(edit @strokes, next)) }
}

action write_out() {
  restart if running

  await motion.play(1100ms, share => @shown = share)
}

fn show_all() {
  write_out.stop()
  @shown = 1.0
}
