import math { tau }
import ./drawing { Drawing }
import ./helpers { box, has_corners, has_line, traced, with_gesture, with_stroke }

fn boxed() -> Drawing { with_stroke(Drawing(), box) }

const box_corners = [(440, 140), (840, 140), (840, 500), (440, 500)]

test "a tap reaches the drawing from 20 pixels, and no further" {
  expect has_corners(with_gesture(boxed(), [(640, each(120, 160))]), box_corners[..] + [(640, 140)])
  expect with_gesture(boxed(), [(640, each(119, 161))]) fails Refusal.out_of_reach
}

test "a ring in reach wins over the drawing, even where the drawing is nearer" {
  expect has_corners(with_gesture(boxed(), [(460, 140)]), box_corners[1..])
  expect with_gesture(boxed(), [(461, 140)]) fails Refusal.too_close
  expect has_corners(with_gesture(boxed(), [(486, 140)]), box_corners[..] + [(486, 140)])
}

test "of two rings in reach, the nearer wins" {
  small = with_stroke(Drawing(), [(600, 300), (630, 300), (630, 400)])
  expect has_corners(with_gesture(small, [(614, 300)]), [(630, 300), (630, 400)])
  expect has_corners(with_gesture(small, [(616, 300)]), [(600, 300), (630, 400)])
  expect has_corners(with_gesture(small, [(600, 300), (614, 300)]), [
    (614, 300), (630, 300), (630, 400),
  ])
  expect not has_line(with_gesture(small, [(600, 300), (616, 300)]), (600, 300), (630, 300))
}

test "a tap may slip 10 pixels, and any more is a drag" {
  expect has_corners(with_gesture(boxed(), [(440, 140), (450, 140)]), box_corners[1..])
  moved = with_gesture(boxed(), [(440, 140), (451, 140)])
  expect has_corners(moved, box_corners[1..] + [(451, 140)])
  added = with_gesture(boxed(), [(640, 140), (648, 146)])
  expect has_corners(added, box_corners[..] + [(640, 140)])
  expect with_gesture(boxed(), [(640, 140), (651, 140)]) fails Refusal.no_ring
}

test "a ring that's dragged away and put back changes nothing" {
  expect with_gesture(boxed(), [(440, 140), (600, 300), (436, 137)]) == boxed()
}

test "of two sides that are equally near, the one that was drawn first takes the corner" {
  flat = with_stroke(Drawing(), [(440, 300), (840, 300), (840, 330), (440, 330)])
  expect has_corners(with_gesture(flat, [(640, 315)]), [(440, 330), (840, 300), (640, 300)])
}

test "a round eye takes a corner in its middle, whether that or its ink is tapped" {
  eye = List.filled_by(17, i => {
    at = geometry.polar(22.0, tau * F64(i) / 16.0)
    (640 + at.x.round().to_int_clamped(), 320 + at.y.round().to_int_clamped())
  })

  blind = with_gesture(with_stroke(boxed(), eye), [(640, 320)])
  expect has_corners(blind, box_corners)
  tapped = with_gesture(blind, [each((640, 320), (680, 320))])
  expect has_corners(tapped, box_corners[..] + [(640, 320)])
  moved = with_gesture(blind, [(440, 140), (640, 300)])
  expect has_corners(moved, box_corners[1..] + [(640, 320)])
}

test "a dash of an outline is no dot" {
  var dashed = Drawing()
  for i in 0..10 {
    dashed = with_stroke(dashed, [(440 + 40 * i, 300), (475 + 40 * i, 300)])
  }

  expect has_corners(with_gesture(dashed, [(603, 305)]), [(440, 300), (603, 300), (835, 300)])
}

test "a drag onto another ring joins or parts the two, whichever way it goes" {
  joined = with_gesture(boxed(), [(440, 140), (825, 490)])
  expect has_corners(joined, box_corners) and has_line(joined, (440, 140), (840, 500))
  parted = with_gesture(joined, [(840, 500), (440, 140)])
  expect traced(parted).figure == traced(boxed()).figure
}
