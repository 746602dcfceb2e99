// The canvas that shows the night, and what the pointer does on it.
import browser
import extra/gestures
import ../paint/night
import ../paint/pen
import ../rules/geometry { Point }
import ../state/hunt
import ../state/lookout
import ../state/motion
import ../state/sketch
import ./scene

fn keep_painting(canvas: HTMLCanvasElement) {
  dome = night.backdrop()
  opened = await Window.next_frame()
  var now = opened
  loop {
    size = Point { x: F64(canvas.client_width), y: F64(canvas.client_height) }
    lookout.fit_window(size.x, size.y)
    ink = pen.prepare(canvas, size.x, size.y, min(window.device_pixel_ratio, 2.0)) else return

    // Without motion, time stands still at a moment when the hint is whole.
    scene.paint(ink, dome, size, if motion.is_reduced() { 5.0 } else { (now - opened) / 1000.0 })
    now = await Window.next_frame()
  }
}

pub view Stage() {
  var pointers = gestures.Pointers.new()
  live can_draw = hunt.is_drawing and lookout.tool == :draw

  // The pointer that's drawing, if one is. Any other drags the sky.
  var pen_id: Int? = none

  // A second finger turns a stroke into a pinch.
  fn press(event: PointerEvent) {
    @pointers.press(event)
    if @can_draw and event.button == 0 and @pointers.count() == 1 {
      @pen_id = event.id
      sketch.put_pen_down(lookout.on_pane(event.x, event.y))
    } else {
      @pen_id = none
      sketch.drop_stroke()
    }
  }

  fn move(event: PointerEvent) {
    drag = @pointers.move(event)
    if @pen_id == event.id {
      sketch.move_pen(lookout.on_pane(event.x, event.y))
    } else {
      lookout.follow(drag else return)
    }
  }

  <canvas
    id="sky"
    role="img"
    aria-label="The night sky"
    tabindex="0"
    class.drawing={@can_draw}
    on.mount={await keep_painting(element)}
    on.pointerdown={press(event)}
    on.pointermove={move(event)}
    on.pointerup={
      @pointers.lift(event)
      sketch.lift_pen()
    }
    on.pointercancel={
      @pointers.cancel(event)
      sketch.drop_stroke()
    }
    on.contextmenu={event.prevent_default()}
    on.wheel.prevent={lookout.follow(gestures.wheel(event, always_zooms: true))}
    on.keydown={
      (width, height) = Window.size()
      lookout.follow(gestures.key(event, F64(width), F64(height)) else return)
      event.prevent_default()
    }
  ></canvas>
}
