import ./helpers { box, has_corners, has_line, kite, traced, with_gesture, with_stroke }
import ./samples { Sample }

fn scribble(take drawing: Drawing, points: Int) -> Drawing {
  drawing.put_pen_down(Point {})
  for i in 1..points { drawing.move_pen(Point { x: 5.0 * F64(i) }) }
  drawing.with_pen_lifted()
}

fn sizes(drawing: Drawing) -> List<Int> { drawing.strokes.map(stroke => stroke.size) }

test "the pen has 3,000 points in it, however they're shared among the strokes" {
  nearly = scribble(scribble(Drawing(), 2000), 999)
  expect not nearly.is_out_of_ink()
  dry = scribble(nearly, each(1, 2, 50))
  expect dry.is_out_of_ink() and sizes(dry) == [2000, 999, 1]
  expect scribble(dry, 10) == dry
}

test "a stroke that's dropped gives its ink back" {
  var drawing = scribble(Drawing(), 2999)
  drawing.put_pen_down(Point {})
  expect drawing.is_out_of_ink()
  drawing.drop_stroke()
  expect not drawing.is_out_of_ink()
}

test "a pen that trembles, or moves while it's up, uses no ink" {
  var drawing = Drawing()
  drawing.move_pen(Point { x: 50.0 })
  expect drawing == Drawing()
  drawing.put_pen_down(Point {})
  for x in [3.9, -3.9, 4.0] { drawing.move_pen(Point { x }) }
  expect drawing.wet == [Point {}, Point { x: 4.0 }]
}

test "every idea leaves ink to add to it" (sample: Sample) {
  expect not Drawing.of(sample.strokes()).is_out_of_ink()
}

fn box_with(gestures: [List<(Int, Int)>]) -> Drawing {
  var drawn = with_stroke(Drawing(), box)
  for spots in gestures { drawn = with_gesture(drawn, spots) }
  drawn
}

test "a later stroke gets its own corners, and brings back none that was taken away" {
  tailed = with_stroke(box_with([[(840, 140)]]), [(440, 500), (440, 600), (560, 600)])
  expect has_corners(tailed, [(440, 140), (840, 500), (440, 500), (440, 600), (560, 600)])
  expect has_line(tailed, (440, 500), (440, 600)) and tailed.loss is none
}

test "a stroke that doesn't lengthen the drawing leaves corners that are only just apart" {
  before = box_with([[(486, 140)]])
  after = with_stroke(before, [(640, 500 + each(1..40))])
  expect after.loss is none and traced(before).rings.all(ring => traced(after).rings.has(ring))
}

// It makes the box 600 wide, so corners have to be 69 apart.
const lengthening = [(840, 500), (1040, 500)]
const others = [(840, 140), (840, 500), (440, 500), (1040, 500)]

test "of two crowded corners, the page's is dropped before the child's" {
  added = with_stroke(box_with([[(490, 140)]]), lengthening)
  expect has_corners(added, others[..] + [(490, 140)]) and added.loss == :crowded_out(1)

  // The older corner is the child's too, now that it has been moved.
  moved = with_stroke(box_with([[(490, 140)], [(440, 140), (440, 155)]]), lengthening)
  expect has_corners(moved, others[..] + [(440, 155)]) and moved.loss == :crowded_out(1)
}

test "of the page's crowded corners, one that was joined by hand stays" {
  zigzag = with_stroke(Drawing(), [(440, 140), (490, 500), (500, 140), (840, 140), (840, 500)])
  for end in [(440, 140), (500, 140)] {
    after = with_stroke(with_gesture(zigzag, [end, (840, 500)]), lengthening)
    expect has_corners(after, [end, (490, 500), (840, 140), (840, 500), (1040, 500)])
    expect has_line(after, end, (840, 500))
  }
}

test "a drawing that has 14 corners gives a later stroke none, and may then be picked afresh" {
  tops = List.filled_by(7, i => [(490 + 50 * i, 140)].list())
  full = box_with(tops + [[(540, 500)], [(640, 500)], [(740, 500)]])
  expect with_stroke(full, [(640, 320)]).choices == full.choices

  grid = List.filled_by(14, i => (300 + 100 * (i % 4), 150 + 100 * (i / 4)))
  var dots = Drawing()
  for spot in grid { dots = with_stroke(dots, [spot]) }
  corrected = with_gesture(dots, grid[..2])
  wide = with_stroke(corrected, [(1160, 300)])
  expect wide.loss == :picked_afresh and wide.choices is none
}

test "if the page's own corners are bunched, only a change that spreads them is allowed" {
  var bunched = with_stroke(with_stroke(Drawing(), [(1140, 300)]), [(260, 100), (380, 100)])
  for i in 0..6 {
    (x, y) = (140 + 240 * (i % 2), 220 + 120 * (i / 2))
    bunched = with_stroke(bunched, [(x, y), (x + 120, y)])
  }

  expect with_gesture(bunched, [(140, 220), (500, 460)]) fails limits.Refusal.too_bunched
  expect with_gesture(bunched, [(140, 220), (1140, 300)]).choices is not none
}
