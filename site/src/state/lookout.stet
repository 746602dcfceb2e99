// Where the child is looking.
import extra/gestures { Motion }
import ../rules/camera { Camera }
import ../rules/geometry { Point, Pose }

// The first view has the Milky Way across it.
pub const home = Camera { center: Point { x: 120.0, y: -20.0 }, span: 640.0, turn: -1.1 }

pub var aim = home

// What a drag on the sky does.
pub type Tool = draw | look
pub var tool = Tool.draw

pub fn pick_tool(picked: Tool) { @tool = picked }

// From the pane to the window's pixels.
pub var pane = Pose {}

pub fn fit_window(width: F64, height: F64) { @pane = camera.pane_in(width, height) }

pub fn on_pane(x: F64, y: F64) -> Point { @pane.inverse().place(Point { x, y }) }

pub fn follow(motion: Motion) {
  from = on_pane(motion.x - motion.dx, motion.y - motion.dy)
  @aim = @aim.dragged(from, on_pane(motion.x, motion.y), motion.scale)
}
