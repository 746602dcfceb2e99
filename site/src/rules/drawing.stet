// What has been drawn, with a pen that runs dry, and how its corners have been corrected.
import ./choices { Change, Choices, gives_way }
import ./figure
import ./geometry { Point }
import ./limits

// This is minutes of scribbling, and keeps a saved figure to some tens of kilobytes.
pub const max_points = 3000

// This is in thousandths of the pane.
const least_step = 4.0

// What a stroke has cost a corrected drawing.
pub type Loss = crowded_out(count: Int) | picked_afresh

pub type Drawing {
  pub readonly strokes: List<List<Point>> = [],
  // The stroke that's being drawn, which is empty while the pen is up.
  pub readonly wet: List<Point> = [],
  // It's none while the corners are left to the page.
  pub readonly choices: Choices? = none,
  // What was lost in the step that made this drawing, which the child has to be told.
  pub readonly loss: Loss? = none,
}
  claim points_in(self) <= 3000
  // A corrected drawing keeps the three limits.
  claim if @choices is some(choices) { limits.are_kept(choices.points(), longer_side(@strokes)) }

fn longer_side(strokes: [List<Point>]) -> F64 { figure.bounds_of(strokes).longer_side() }

spec fn points_in(drawing: Drawing) -> Int {
  drawing.strokes.sum(stroke => stroke.size) + drawing.wet.size
}

pub fn Drawing.new() -> Drawing { Drawing {} }

pub fn Drawing.of(take strokes: List<List<Point>>) -> Drawing {
  require strokes.sum(stroke => stroke.size) <= max_points

  Drawing { strokes }
}

pub fn Drawing.is_out_of_ink(self) -> Bool {
  claim result == (points_in(self) == 3000)

  @strokes.sum(stroke => stroke.size) + @wet.size >= max_points
}

pub fn Drawing.put_pen_down(edit self, point: Point) {
  claim identical(@strokes, old @strokes) and identical(@choices, old @choices)
  claim if points_in(old self) < 3000 { identical(@wet, [point]) } else { @wet.is_empty() }

  @wet = if @is_out_of_ink() { [] } else { [point] }
}

pub fn Drawing.move_pen(edit self, point: Point) {
  spec has_moved = (old @wet).last() is some(from) and from.distance(point) >= 4.0
  claim identical(@strokes, old @strokes) and identical(@choices, old @choices)
  claim if has_moved and points_in(old self) < 3000 {
    identical(@wet, old @wet + [point])
  } else {
    identical(@wet, old @wet)
  }

  last = @wet.last() else return
  if last.distance(point) >= least_step and not @is_out_of_ink() { @wet.push(point) }
}

// Even a stroke that the pen ran dry in is kept.
pub fn Drawing.with_pen_lifted(self) -> Drawing {
  claim result.wet.is_empty()
  claim identical(result.strokes, if @wet.is_empty() { @strokes } else { @strokes + [@wet] })

  // No choice is lost unless the result says so.
  claim if @choices is some(before) and result.loss != :picked_afresh {
    result.choices is some(after)
      and after.has_lines_of(before)
      and (result.loss is not none or every corner in before.corners { after.holds(corner) })
  }

  claim if @choices is some(before) and result.choices is some(after) {
    every corner in before.corners {
      after.holds(corner)
        or any other in after.corners { gives_way(corner, other, longer_side(result.strokes)) }
    }
  }

  if @wet.is_empty() { return self }
  strokes = @strokes + [@wet]
  var choices = @choices else return Drawing { strokes }
  side = longer_side(strokes)
  before = choices.corners.size
  choices.drop_crowded(side)
  dropped = before - choices.corners.size
  choices.add_picked(figure.corners_of_last(strokes, choices.points()))
  if limits.broken_by(choices.points(), side) is not none {
    return Drawing { strokes, loss: :picked_afresh }
  }

  Drawing { strokes, choices, loss: if dropped > 0 { :crowded_out(dropped) } else { none } }
}

pub fn Drawing.drop_stroke(edit self) {
  claim identical(@strokes, old @strokes) and identical(@choices, old @choices) and @wet.is_empty()

  @wet = []
}

// Fails with a Refusal if the change would break a limit. The first correction starts from
// `picked`, which are the page's own corners.
pub fn Drawing.corrected(self, change: Change, picked: [Point]) -> Drawing {
  spec wanted = changed(@choices else Choices(picked), change)
  claim succeeds == limits.are_kept(wanted.points(), longer_side(@strokes))
  claim if succeeds {
    identical(result.strokes, @strokes) and identical(result.choices, some(wanted))
  }

  choices = changed(@choices else Choices(picked), change)
  if limits.broken_by(choices.points(), longer_side(@strokes)) is some(refusal) { fail refusal }
  Drawing { strokes: @strokes, choices }
}

fn changed(take choices: Choices, change: Change) -> Choices {
  choices.apply(change)
  choices
}

pub fn Drawing.uncorrected(self) -> Drawing { Drawing { strokes: @strokes } }
