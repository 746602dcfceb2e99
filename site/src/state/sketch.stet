// The drawing that's on the pane, and the child's corrections to it.
import extra/undo
import widgets/toasts
import ../rules/drawing { Drawing }
import ../rules/figure
import ../rules/geometry { Point }
import ../rules/gesture { Gesture }
import ../rules/limits { Refusal }
import ../rules/samples { Sample }
import ./motion

// This is in thousandths of the pane.
const least_size = 50.0

var drawn = Drawing()

pub live strokes = @drawn.strokes
pub live wet = @drawn.wet
pub live is_pen_down = not @wet.is_empty()
live choices = @drawn.choices

// The tap or drag that's being made with the Corners tool.
pub var correction: Gesture? = none

// Why the last one was refused, for as long as that's shown.
pub var refusal: Refusal? = none

// A sample is all there at once, and this is how much of it has been shown.
pub var shown = 1.0

var history = undo.History<Drawing>.new(max_steps: 200)

pub live tracing = figure.trace(@strokes, least_size, chosen: @choices)
pub live sample = Sample.all.first_where(idea => idea.strokes() == @strokes)
pub live is_blank = @strokes.is_empty() and not @is_pen_down
pub live can_undo = @history.can_undo()
pub live can_redo = @history.can_redo()
pub live is_corrected = @choices is not none
pub live is_out_of_ink = @drawn.is_out_of_ink()

pub fn put_pen_down(point: Point) {
  show_all()
  @drawn.put_pen_down(point)
}

pub fn move_pen(point: Point) { @drawn.move_pen(point) }

pub fn lift_pen() { change_to(@drawn.with_pen_lifted()) }

// `pixel` is how long a pixel of the window is on the pane.
pub fn begin_correction(point: Point, pixel: F64) {
  show_all()
  @correction = Gesture(point, pixel)
}

pub fn move_correction(point: Point) {
  if edit @correction is some(gesture) { gesture.move_to(point) }
}

pub fn end_correction(point: Point) {
  move_correction(point)
  gesture = @correction.take() else return
  @refusal = none
  correct(gesture) catch reason { refuse(reason) }
}

fn correct(gesture: Gesture) {
  seen = @tracing else return
  change = gesture.change(@strokes, seen) else return
  change_to(@drawn.corrected(change, seen.points()))
}

action refuse(reason: Refusal) {
  restart if running

  @refusal = reason
  await sleep(6s)
  @refusal = none
}

// Gives up the stroke or the correction that's under way.
pub fn cancel() {
  @drawn.drop_stroke()
  (@correction, @refusal) = (none, none)
}

pub fn pick_for_me() { change_to(@drawn.uncorrected()) }

pub fn clear() { change_to(Drawing()) }

// A drawing that has become a constellation isn't there to be undone.
pub fn start_afresh() {
  clear()
  @history.clear()
}

pub fn draw_sample(idea: Sample) {
  change_to(Drawing.of(idea.strokes()))
  write_out()
}

pub fn take_back() {
  is_under_way = @is_pen_down or @correction is not none
  cancel()
  if is_under_way { return }
  show_all()
  @history.undo(edit @drawn)
}

pub fn redo() {
  cancel()
  show_all()
  if @history.redo(edit @drawn) { tell_of_loss() }
}

fn change_to(take next: Drawing) {
  cancel()
  show_all()
  if next == @drawn { return }
  @history.record(replace(edit @drawn, next))
  tell_of_loss()
}

fn tell_of_loss() {
  loss = @drawn.loss else return
  notice = match loss {
    :crowded_out(1) => "Your drawing grew, so a corner that was too close to another was dropped."
    :crowded_out(n) =>
      "Your drawing grew, so {n} corners that were too close to others were dropped."
    :picked_afresh => "Your drawing grew too big for your corners, so new ones were picked."
  }

  toasts.show(notice, kind: :warning, duration: 8s)
}

action write_out() {
  restart if running

  await motion.play(1100ms, share => @shown = share)
}

fn show_all() {
  write_out.stop()
  @shown = 1.0
}
