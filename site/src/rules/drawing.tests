import ./samples { Sample }

fn scribble(take drawing: Drawing, points: Int) -> Drawing {
  drawing.put_pen_down(Point {})
  for i in 1..points { drawing.move_pen(Point { x: 5.0 * F64(i) }) }
  drawing.with_pen_lifted()
}

fn sizes(drawing: Drawing) -> List<Int> { drawing.strokes.map(stroke => stroke.size) }

test "the pen has 3,000 points in it, however they're shared among the strokes" {
  nearly = scribble(scribble(Drawing(), 2000), 999)
  expect not nearly.is_out_of_ink()
  dry = scribble(nearly, each(1, 2, 50))
  expect dry.is_out_of_ink() and sizes(dry) == [2000, 999, 1]
  expect scribble(dry, 10) == dry
}

test "a stroke that's dropped gives its ink back" {
  var drawing = scribble(Drawing(), 2999)
  drawing.put_pen_down(Point {})
  expect drawing.is_out_of_ink()
  drawing.drop_stroke()
  expect not drawing.is_out_of_ink()
}

test "a pen that trembles, or moves while it's up, uses no ink" {
  var drawing = Drawing()
  drawing.move_pen(Point { x: 50.0 })
  expect drawing == Drawing()
  drawing.put_pen_down(Point {})
  for x in [3.9, -3.9, 4.0] { drawing.move_pen(Point { x }) }
  expect drawing.wet == [Point {}, Point { x: 4.0 }]
}

test "every idea leaves ink to add to it" (sample: Sample) {
  expect not Drawing.of(sample.strokes()).is_out_of_ink()
}
