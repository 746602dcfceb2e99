// Where the child is looking.
import extra/gestures { Motion }
import ../rules/camera { Camera }
import ../rules/geometry { Point, Pose }
import ./gallery
import ./motion
import ./sketch

// The first view has the Milky Way across it.
pub const home = Camera { center: Point { x: 120.0, y: -20.0 }, span: 640.0, turn: -1.1 }

// Someone who comes back is looking at the last thing that they named.
pub var aim = gallery.entries.last().map(entry => entry.artwork.wide_view()) else home

// What a drag on the sky does.
pub type Tool = draw | look | corners
pub var tool = Tool.draw

pub fn pick_tool(picked: Tool) { @tool = picked }

// There are no corners to choose until the drawing can be found.
task give_way_to_draw {
  run while @tool == :corners and sketch.tracing is none

  @tool = :draw
}

// From the pane to the window's pixels.
pub var pane = Pose {}

pub fn fit_window(width: F64, height: F64) { @pane = camera.pane_in(width, height) }

pub fn on_pane(x: F64, y: F64) -> Point { @pane.inverse().place(Point { x, y }) }

pub fn follow(drag: Motion) {
  if glide.running { return }
  from = on_pane(drag.x - drag.dx, drag.y - drag.dy)
  @aim = @aim.dragged(from, on_pane(drag.x, drag.y), drag.scale)
}

pub action glide(goal: Camera, length: Duration) {
  restart if running

  start = @aim
  await motion.play(length, share => @aim = start.toward(goal, motion.eased(share)))
}
