// The canvas that shows the night, and what the pointer does on it.
import browser
import extra/gestures
import ../paint/night
import ../paint/pen
import ../rules/geometry { Point }
import ../state/lookout

var pointers = gestures.Pointers.new()

fn keep_painting(canvas: HTMLCanvasElement) {
  dome = night.backdrop()
  loop {
    size = Point { x: F64(canvas.client_width), y: F64(canvas.client_height) }
    lookout.fit_window(size.x, size.y)
    now = await Window.next_frame()
    ink = pen.prepare(canvas, size.x, size.y, min(window.device_pixel_ratio, 2.0)) else return
    night.paint(ink, dome, lookout.aim.pose().then(lookout.pane), size, now / 1000.0)
  }
}

pub view Stage() {
  <canvas
    id="sky"
    role="img"
    aria-label="The night sky"
    on.mount={await keep_painting(element)}
    on.pointerdown={@pointers.press(event)}
    on.pointermove={if @pointers.move(event) is some(motion) { lookout.follow(motion) }}
    on.pointerup={@pointers.lift(event)}
    on.pointercancel={@pointers.cancel(event)}
    on.wheel.prevent={lookout.follow(gestures.wheel(event, always_zooms: true))}
  ></canvas>
}
