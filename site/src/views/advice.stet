// The line in the dock that says how things stand, and what to try next.
import ../state/hunt
import ../state/lookout { Tool }
import ../state/sketch

pub live words = match hunt.phase {
  :drawing if sketch.tracing is some(tracing) => on_findable(tracing.figure.corners.size)
  :drawing => on_unfindable(sketch.is_out_of_ink, not sketch.strokes.is_empty(), lookout.tool)
  :searching(_) => "Trying it all over the sky, large and small, every way up…"
  :found(find) if hunt.showing.swung < 1.0 =>
    "There it is, the best of {find.tries.with_commas()} tries…"
  :found(find) => "Found! {find.best.description()}"
}

// Why the last thing that was tried didn't work. A refusal soon passes, so it goes before the rim.
pub live setback: Str? = if lookout.tool == :corners and sketch.refusal is some(refusal) {
  refusal.reason
} else if hunt.has_met_rim {
  rim_advice
} else {
  none
}

const rim_advice = "On the stars that are left, part of it would be outside the sky. "
  + "Let a constellation go, or try other corners."

const corners_advice = "Tap a ring to remove it, or the drawing to add one. "
  + "Drag a ring to move it, or onto another to join or part them."

const dry_advice = "The pen has run dry. Undo a stroke, or find what you have."

fn on_findable(corner_count: Int) -> Text {
  count = "{corner_count} corners"
  if @setback is some(reason) { return "{count}. {reason}" }
  if lookout.tool == :corners { return "{count}. {corners_advice}" }
  if sketch.is_out_of_ink { dry_advice } else { "{count}, and each will need a star." }
}

table on_unfindable(is_out_of_ink: Bool, has_strokes: Bool, tool: Tool) -> Str {
  true  | _     | _     => dry_advice
  false | true  | _     => "That's too small to find. Keep drawing."
  false | false | :look => "Drag the sky to look around, and scroll or pinch to zoom."
  false | false | _     => "Draw anything on the night, or borrow an idea."
}
