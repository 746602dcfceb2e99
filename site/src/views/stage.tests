import test_tabs { BrowserTab, css, wait }
import ../rules/atlas { Constellation }
import ../rules/geometry { Point }
import ../rules/helpers { box, path }
import ../rules/sky
import ../steps {
  advice, close_up, draw, find_it, has_gold_near, has_line_near, is_lit, kite, landmarks, name_it,
  next_frame, night, open_page, saved_atlas,
}

with test_tabs

const box_corners = [(440, 140), (840, 140), (840, 500), (440, 500)]

fn correcting(spots: [(Int, Int)]) -> BrowserTab {
  tab = open_page()
  draw(tab, spots)
  tab.click("Corners")
  tab
}

// A ring or a line may fall across two pixels, and half fill each. Chalk and sky are both bluish.
fn is_marked(tab: BrowserTab, at: Point) -> Bool {
  steps.colors_near(tab, at).any(color => color.r > 125 and color.r > color.b)
}

fn has_ring(tab: BrowserTab, at: Point) -> Bool {
  path([(9, 0), (0, 9), (-9, 0), (0, -9)]).all(offset => is_marked(tab, at + offset))
}

// The advice counts the corners, and there's a ring on each of these spots.
fn shows_corners(tab: BrowserTab, spots: [(Int, Int)]) -> Bool {
  next_frame()
  advice(tab).starts_with("{spots.size} corners") and path(spots).all(at => has_ring(tab, at))
}

// Each pair of spots that has a line between them, by their positions in the list.
fn pairs_where(spots: [Point], is_on_line: fn(Point) -> Bool) -> List<(Int, Int)> {
  var pairs = List<(Int, Int)>()
  for from in 0..spots.size {
    for to in from + 1..spots.size {
      if [0.3, 0.45, 0.7].all(share => is_on_line(spots[from].toward(spots[to], share))) {
        pairs.push((from, to))
      }
    }
  }

  pairs
}

fn shown_lines(tab: BrowserTab, spots: [(Int, Int)]) -> List<(Int, Int)> {
  next_frame()
  pairs_where(path(spots), at => is_marked(tab, at))
}

// Names the find, and gives it as it was saved.
fn kept(tab: BrowserTab) -> Constellation {
  name_it(tab, "Mine")
  saved_atlas(tab).constellations.last() else panic("it was saved")
}

// The stars of the corners that were at these spots, in a drawing that has these strokes.
fn stars_at(found: Constellation, drawn: [(Int, Int)], spots: [(Int, Int)]) -> List<Int> {
  bounds = geometry.Bounds.around(path(drawn))
  path(spots).map(spot => {
    corner = (spot - bounds.middle()) * (1000.0 / bounds.longer_side())
    at = found.figure.corners.find_where(it => it.distance(corner) < 1.0)
    Int(found.stars[at else panic("there's no corner there")])
  })
}

const car = [
  (390, 420), (390, 320), (490, 320), (540, 200), (720, 200), (780, 320), (890, 340), (890, 420),
  (390, 420),
]

test "the car that's left alone is found on the stars that it always was" {
  set_time_limit(120s)
  tab = correcting(car)
  expect advice(tab).starts_with("6 corners. Tap a ring")
  find_it(tab)
  expect kept(tab).stars.map(it => Int(it)).sorted() == [260, 477, 712, 806, 1109, 2321]
}

test "the car gets its windshield back" {
  set_time_limit(120s)
  tab = open_page()
  draw(tab, car)
  find_it(tab)
  tab.click("Back to my drawing")
  wait(1s)
  tab.click("Corners")
  draw(tab, [(490, 320)])
  draw(tab, [(780, 320)])
  expect shows_corners(tab, car[..8])
  expect shown_lines(tab, car[..8])
    == [(0, 1), (0, 7), (1, 2), (2, 3), (3, 4), (4, 5), (5, 6), (6, 7)]
  find_it(tab)
  expect advice(tab).starts_with("Found! 8 stars, 97% alike.")
  found = kept(tab)
  expect stars_at(found, car, car[..8]) == [612, 1401, 834, 444, 42, 316, 531, 852]
  expect found.stars.sum(sky.brightness) == 92 and found.figure.lines.size == 8
}

test "the kite is found on three corners, and can't have fewer than two or be bunched" {
  set_time_limit(120s)
  tab = correcting(kite)
  draw(tab, [(760, 260)])
  three = [(640, 120), (640, 520), (520, 260)]
  expect shows_corners(tab, three) and shown_lines(tab, three) == [(0, 1), (0, 2), (1, 2)]
  find_it(tab)
  expect advice(tab).starts_with("Found! 3 stars, 100% alike.")

  // The corner that has no star is engraved all the same.
  expect has_gold_near(tab, steps.middle + Point { x: 300.0, y: -150.0 } * (0.74 * 0.65))
  tab.click("Back to my drawing")
  wait(1s)
  expect shows_corners(tab, three)
  draw(tab, [(520, 260)])
  expect shows_corners(tab, three[..2]) and shown_lines(tab, three) == [(0, 1)]
  draw(tab, [(640, 120)])
  expect advice(tab).contains("too few") and shows_corners(tab, three[..2])
  draw(tab, [(640, 520), (760, 260)])
  expect advice(tab).contains("bunch") and shows_corners(tab, three[..2])
  tab.click("Undo")
  expect shows_corners(tab, three) and advice(tab).contains("Tap a ring")
  find_it(tab)
  expect stars_at(kept(tab), kite, three) == [19, 26, 710]
}

test "a corner is added to the box and moved, and a refusal is no step" {
  set_time_limit(120s)
  tab = correcting(box)
  (on_top, on_right) = (box_corners[..] + [(640, 140)], box_corners[..] + [(840, 320)])
  draw(tab, [(640, 150)])
  expect shows_corners(tab, on_top)
  draw(tab, [(640, 140), (835, 320)])
  expect shows_corners(tab, on_right)
  draw(tab, [(840, 320), (640, 320)])
  expect advice(tab).contains("too far") and shows_corners(tab, on_right)
  wait(6s)
  expect advice(tab).contains("Tap a ring")
  draw(tab, [(640, 320)])
  expect advice(tab).contains("too far") and shows_corners(tab, on_right)
  draw(tab, [(470, 140)])
  expect advice(tab).contains("too close") and shows_corners(tab, on_right)
  tab.click("Undo")
  expect shows_corners(tab, on_top)
  draw(tab, [(640, 320)])
  tab.click("Redo")
  expect shows_corners(tab, on_right)
}

test "lines that were chosen by hand follow a corner, and are found, saved and painted" {
  set_time_limit(120s)
  tab = correcting(box)
  draw(tab, [(440, 140), (840, 500)])
  draw(tab, [(440, 500), (840, 500)])
  draw(tab, [(840, 500), (840, 420)])
  spots = [(440, 140), (840, 140), (840, 420), (440, 500)]
  lines: List<(Int, Int)> = [(0, 1), (0, 2), (0, 3), (1, 2)]
  expect shows_corners(tab, spots) and shown_lines(tab, spots) == lines
  find_it(tab)
  found = kept(tab)
  expect tab.attribute("Draw", "aria-pressed") == "true" and found.figure.lines.size == 4

  stars = stars_at(found, box, spots).map(star => sky.stars[star].position)
  tab.reload()
  tab.set_frame_rate(5)
  next_frame()
  to_night = steps.on_night(found, 0.5).to_canvas
  expect pairs_where(stars.map(it => to_night.place(it)), at => has_line_near(tab, at)) == lines
  tab.click("Star chart 1")
  next_frame()
  for sight in steps.on_paper(tab, found) {
    on_sheet = stars.map(it => sight.to_canvas.place(it))
    expect pairs_where(on_sheet, at => steps.has_navy_near(tab, sight.canvas, at)) == lines
  }
}

test "Corners is disabled until the drawing can be found, and gives way when it can't" {
  tab = open_page()
  expect tab.is_disabled("Corners")
  draw(tab, [(640, 260)])
  expect tab.is_disabled("Corners")
  draw(tab, kite)
  tab.click("Corners")
  expect tab.attribute("Corners", "aria-pressed") == "true"
  tab.click(each("Undo", "Rub it out"))
  expect tab.is_disabled("Corners") and tab.attribute("Draw", "aria-pressed") == "true"
}

test "the choices outlast a resizing, and a rubbing out that's undone" {
  tab = correcting(box)
  draw(tab, [(440, 140)])

  // The pane is now half the size, with its middle at (162.5, 325), and a tap still reaches 20.
  tab.resize(325, 800)
  next_frame()
  draw(tab, [(262, 214)])
  tab.resize(1280, 800)
  expect shows_corners(tab, box_corners[2..])
  tab.click("Rub it out")
  tab.click("Undo")
  expect shows_corners(tab, box_corners[2..]) and tab.attribute("Draw", "aria-pressed") == "true"
  tab.click("Rub it out")
  draw(tab, box)
  expect shows_corners(tab, box_corners)
}

test "a finger taps though it slips, and drags a ring" {
  tab = correcting(box)
  tab.finger_down(night, 445.0, 145.0)
  tab.finger_move(night, 451.0, 150.0)
  tab.finger_up()
  expect shows_corners(tab, box_corners[1..])
  tab.finger_down(night, 840.0, 140.0)
  tab.finger_move(night, 640.0, 150.0)
  next_frame()
  expect has_ring(tab, Point { x: 640.0, y: 150.0 })
  tab.finger_up()
  expect shows_corners(tab, box_corners[2..] + [(640, 140)])
    and landmarks().all(at => is_lit(tab, at))
}

test "a second finger cancels a correction and pinches" {
  tab = correcting(box)
  tab.finger_down(night, 440.0, 140.0)
  if each(false, true) { tab.finger_move(night, 540.0, 140.0) }
  tab.finger_down(night, 840.0, 500.0, finger: 2)
  tab.finger_move(night, 840.0, 320.0, finger: 2)
  tab.finger_up(finger: 2)
  tab.finger_up()
  expect shows_corners(tab, box_corners) and not landmarks().all(at => is_lit(tab, at))
  tab.click("Undo")
  expect tab.is_disabled("Undo")
}

test "a correction that's interrupted changes nothing" {
  set_time_limit(120s)
  tab = correcting(box)
  tab.finger_down(night, 440.0, 140.0)
  tab.finger_move(night, 540.0, 140.0)
  match each("cancel", "undo", "tool", "search") {
    "cancel" => tab.cancel_touch()
    "undo" => {
      tab.press("ctrl+z")
      tab.finger_up()
    }
    "tool" => {
      tab.press_in("Draw", "enter")
      tab.finger_up()
    }
    else => {
      tab.press_in("Find it in the stars", "enter")
      tab.finger_up()
      tab.press("escape")
    }
  }

  wait(1s)
  expect shows_corners(tab, box_corners)
}

test "a mouse that's let go on the night ends a finger's stroke, and cancels its correction" {
  tab = correcting(box)
  (tool, spots) = each(("Draw", box_corners[..] + [(540, 140)]), ("Corners", box_corners.list()))
  tab.click(tool)
  tab.point_at(css(".dock p"), 5.0, 5.0)
  tab.pointer_down()
  tab.finger_down(night, 440.0, 140.0)
  tab.finger_move(night, 540.0, 140.0)
  tab.point_at(night, 900.0, 300.0)
  tab.pointer_up()
  tab.finger_move(night, 640.0, 300.0)
  tab.finger_up()
  tab.click("Undo")
  expect tab.is_disabled("Undo") == (tool == "Corners")
  tab.click("Redo")
  expect advice(tab).starts_with("{spots.size} corners") and landmarks().all(at => is_lit(tab, at))
}

test "a stroke that was cut off by leaving the tent is carried on by a press that begins none" {
  tab = open_page(address: steps.chart_address)
  tab.click("Back to the tent")
  next_frame()
  tab.point_at(night, 500.0, 200.0)
  tab.pointer_down()
  tab.point_at(night, 700.0, 200.0)
  tab.back()
  tab.pointer_up()
  tab.forward()
  next_frame()
  expect tab.is_disabled("Undo")
  draw(tab, [(100, 250), (700, 500)])
  expect shows_corners(tab, [(500, 200), (700, 200), (700, 500)])
}

test "a ring that's let go over the controls is refused, and isn't left hanging" {
  tab = correcting(box)
  draw(tab, [(440, 500), (640, 700)])
  expect advice(tab).contains("too far") and shows_corners(tab, box_corners)
}

test "a stroke that crowds the child's corner drops the page's, and the page says so" {
  tab = correcting(kite)
  draw(tab, [(676, 162)])
  tab.click("Draw")
  expect not tab.is_visible(css(".toast"))
  draw(tab, [(760, 260), (1040, 260)])
  expect tab.has_text(css(".toast"), "a corner that was too close to another was dropped")
  expect shows_corners(tab, [(676, 162), (760, 260), (640, 520), (520, 260), (1040, 260)])
  tab.click("Undo")
  expect shows_corners(tab, kite[..4] + [(676, 162)])
  wait(10s)
  expect not tab.is_visible(css(".toast"))
  tab.click("Redo")
  expect tab.has_text(css(".toast"), "was dropped")
}

test "a stroke that crowds two corners drops both, and the page counts them" {
  tab = correcting(box)
  for spot in [(490, 140), (490, 500)] { draw(tab, [spot]) }
  tab.click("Draw")
  draw(tab, [(840, 500), (1040, 500)])
  expect steps.notices(tab)
    == ["Your drawing grew, so 2 corners that were too close to others were dropped."]
  expect shows_corners(tab, [(490, 140), (840, 140), (490, 500), (840, 500), (1040, 500)])
}

test "a stroke that leaves the corners bunched has them picked afresh, and the page says so" {
  tab = open_page()
  for i in 0..14 { draw(tab, [(300 + 100 * (i % 4), 150 + 100 * (i / 4))]) }
  tab.click("Corners")
  draw(tab, [(300, 150), (400, 150)])
  tab.click("Draw")
  draw(tab, [(1160, 620)])
  next_frame()
  expect tab.has_text(css(".toast"), "new ones were picked")
  expect has_ring(tab, Point { x: 1160.0, y: 620.0 })
}

test "Pick for me brings back the page's corners, as one step among the strokes and corrections" {
  set_time_limit(120s)
  tab = correcting(kite)
  expect tab.is_disabled("Pick for me")
  draw(tab, [(760, 260)])
  tab.click("Draw")
  draw(tab, [(640, 520), (700, 600)])
  chosen = [(640, 120), (640, 520), (520, 260), (700, 600)]
  expect shows_corners(tab, chosen) and not tab.is_visible(css(".toast"))
  tab.click("Pick for me")
  expect shows_corners(tab, chosen[..] + [(760, 260)]) and tab.is_disabled("Pick for me")
  find_it(tab)
  tab.click("Back to my drawing")
  wait(1s)
  for spots in [chosen[..], chosen[..3], kite[..4]] {
    tab.click("Undo")
    expect shows_corners(tab, spots)
  }

  for _ in 0..3 { tab.click("Redo") }
  find_it(tab)
  expect kept(tab).stars.map(it => Int(it)).sorted() == [36, 54, 64, 800, 901]
}

test "Pick for me brings back the page's lines, and the keys still work once it's disabled" {
  tab = correcting(box)
  draw(tab, [(440, 140), (840, 140)])
  tab.click("Pick for me")
  expect shown_lines(tab, box_corners) == [(0, 1), (0, 3), (1, 2), (2, 3)]
  tab.press("ctrl+z")
  expect shown_lines(tab, box_corners) == [(0, 3), (1, 2), (2, 3)]
}
