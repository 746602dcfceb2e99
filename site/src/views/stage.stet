// The canvas that shows the night, and what the pointer does on it.
import browser
import extra/gestures
import ../paint/night
import ../paint/pen
import ../rules/geometry { Point }
import ../state/hunt
import ../state/lookout
import ../state/motion
import ../state/sketch
import ./scene
import ./tent

fn keep_painting(canvas: HTMLCanvasElement) {
  dome = night.backdrop()
  opened = await Window.next_frame()
  var now = opened
  loop {
    size = Point { x: F64(canvas.client_width), y: F64(canvas.client_height) }
    lookout.fit_window(size.x, size.y)
    ink = pen.prepare(canvas, size.x, size.y, min(window.device_pixel_ratio, 2.0)) else return

    // Without motion, time stands still at a moment when the hint is whole.
    scene.paint(ink, dome, size, if motion.is_reduced() { 5.0 } else { (now - opened) / 1000.0 })
    now = await Window.next_frame()
  }
}

pub view Stage() {
  var pointers = gestures.Pointers.new()
  live can_draw = hunt.is_drawing and lookout.tool == :draw
  live can_correct = hunt.is_drawing and lookout.tool == :corners

  // The pointer that's drawing or correcting, if one is. Any other drags the sky.
  var pen_id: Int? = none

  // A second finger turns a stroke or a correction into a pinch.
  fn press(event: PointerEvent) {
    @pointers.press(event)
    if (@can_draw or @can_correct) and event.button == 0 and @pointers.count() == 1 {
      @pen_id = event.id
      at = lookout.on_pane(event.x, event.y)
      if @can_correct {
        sketch.begin_correction(at, 1.0 / lookout.pane.scale())
      } else if not tent.covers(event.client_x, event.client_y) {
        sketch.put_pen_down(at)
      }
    } else {
      @pen_id = none
      sketch.cancel()
    }
  }

  fn move(event: PointerEvent) {
    drag = @pointers.move(event)
    if @pen_id == event.id {
      at = lookout.on_pane(event.x, event.y)
      sketch.move_pen(at)
      sketch.move_correction(at)
    } else {
      lookout.follow(drag else return)
    }
  }

  fn lift(event: PointerEvent) {
    @pointers.lift(event)
    sketch.lift_pen()
    if @pen_id != event.id or not @can_correct { return sketch.cancel() }
    sketch.move_correction(lookout.on_pane(event.x, event.y))
    sketch.end_correction()
  }

  <canvas
    id="sky"
    role="img"
    aria-label="The night sky"
    tabindex="0"
    class.drawing={@can_draw}
    class.correcting={@can_correct}
    on.mount={await keep_painting(element)}
    on.pointerdown={press(event)}
    on.pointermove={move(event)}
    on.pointerup={lift(event)}
    on.pointercancel={
      @pointers.cancel(event)
      sketch.cancel()
    }
    on.contextmenu={event.prevent_default()}
    on.wheel.prevent={lookout.follow(gestures.wheel(event, always_zooms: true))}
    on.keydown={
      (width, height) = Window.size()
      lookout.follow(gestures.key(event, F64(width), F64(height)) else return)
      event.prevent_default()
    }
  ></canvas>
}
