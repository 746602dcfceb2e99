// The canvas that shows the night, and what the pointer does on it.
import browser
import extra/gestures
import ../paint/night
import ../paint/pen
import ../rules/geometry { Point }
import ../state/hunt
import ../state/lookout
import ../state/motion
import ../state/sketch
import ./scene
import ./tent

fn keep_painting(canvas: HTMLCanvasElement) {
  dome = night.backdrop()
  opened = await Window.next_frame()
  var now = opened
  loop {
    size = Point { x: F64(canvas.client_width), y: F64(canvas.client_height) }
    lookout.fit_window(size.x, size.y)
    ink = pen.prepare(canvas, size.x, size.y, min(window.device_pixel_ratio, 2.0)) else return

    // Without motion, time stands still at a moment when the hint is whole.
    scene.paint(ink, dome, size, if motion.is_reduced() { 5.0 } else { (now - opened) / 1000.0 })
    now = await Window.next_frame()
  }
}

// What a press does. With Draw, one that's on the scenery neither draws nor drags the sky.
type Meaning = stroke | correction | on_scenery | look

data Press { pointer: Int, meaning: Meaning }

fn on_pane(event: PointerEvent) -> Point { lookout.on_pane(event.x, event.y) }

pub view Stage() {
  var pointers = gestures.Pointers.new()
  live can_draw = hunt.is_drawing and lookout.tool == :draw
  live can_correct = hunt.is_drawing and lookout.tool == :corners

  // Only the latest press can draw or correct, so a second finger turns either into a pinch.
  var latest: Press? = none

  fn meaning_of(event: PointerEvent) -> Meaning {
    if @latest is some(it) and it.pointer == event.id { it.meaning } else { :look }
  }

  fn choose_meaning(event: PointerEvent) -> Meaning {
    if event.button != 0 or @pointers.count() != 1 { return :look }
    if @can_correct { return :correction }
    if not @can_draw { return :look }
    if tent.covers(event.client_x, event.client_y) { :on_scenery } else { :stroke }
  }

  fn press(event: PointerEvent) {
    @pointers.press(event)
    meaning = choose_meaning(event)
    match meaning {
      :stroke => sketch.put_pen_down(on_pane(event))
      :correction => sketch.begin_correction(on_pane(event), 1.0 / lookout.pane.scale())
      :on_scenery => {}
      :look => sketch.cancel()
    }

    // A stroke that was cut off by leaving the tent may still be wet, and this carries it on.
    @latest = Press {
      pointer: event.id,
      meaning: if sketch.is_pen_down { :stroke } else { meaning },
    }
  }

  fn move(event: PointerEvent) {
    drag = @pointers.move(event)
    match meaning_of(event) {
      :stroke => sketch.move_pen(on_pane(event))
      :correction => sketch.move_correction(on_pane(event))
      :on_scenery => {}
      :look => lookout.follow(drag else return)
    }
  }

  // A pointer that was pressed elsewhere may lift here. That ends a stroke as it stands, but
  // cancels a correction.
  fn lift(event: PointerEvent) {
    @pointers.lift(event)
    if sketch.is_pen_down {
      sketch.lift_pen()
    } else if meaning_of(event) == :correction and @can_correct {
      sketch.end_correction(on_pane(event))
    } else {
      sketch.cancel()
    }
  }

  <canvas
    id="sky"
    role="img"
    aria-label="The night sky"
    tabindex="0"
    class.drawing={@can_draw}
    class.correcting={@can_correct}
    on.mount={await keep_painting(element)}
    on.pointerdown={press(event)}
    on.pointermove={move(event)}
    on.pointerup={lift(event)}
    on.pointercancel={
      @pointers.cancel(event)
      sketch.cancel()
    }
    on.contextmenu={event.prevent_default()}
    on.wheel.prevent={lookout.follow(gestures.wheel(event, always_zooms: true))}
    on.keydown={
      (width, height) = Window.size()
      lookout.follow(gestures.key(event, F64(width), F64(height)) else return)
      event.prevent_default()
    }
  ></canvas>
}
