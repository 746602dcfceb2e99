import test_tabs { becomes_true, css, wait }
import ./rules/atlas { Atlas }
import ./rules/geometry { Point }
import ./rules/helpers { atlas_of }
import ./rules/sky
import ./rules/warp { Warp }
import ./steps {
  advice, close_up, draw, find_it, has_gold_near, has_line_near, is_lit, kite, kite_in, landmarks,
  next_frame, night, open_page,
}

with test_tabs

const invitation = "Draw anything on the night, or borrow an idea."

test "a first constellation is found as README.md shows" {
  set_time_limit(120s)
  tab = open_page()
  tab.click("Teapot")
  expect advice(tab) == "12 corners, and each will need a star."
  find_it(tab)
  expect advice(tab) == "Found! 12 stars, 95% alike. The brightest is Halinoth."
  tab.click("Name it")
  expect steps.notices(tab) == ["The Teapot is on your star chart."]
  tab.click("Star chart 1")
  expect steps.plates(tab) == ["The Teapot"]
}

test "the stars are painted where the sky has them, and a drag carries them along" {
  tab = open_page()
  expect landmarks().size > 3 and landmarks().all(at => is_lit(tab, at))
  tab.click("Look around")
  draw(tab, [(600, 300), (650, 330)])
  next_frame()
  expect landmarks().all(at => is_lit(tab, at + Point { x: 50.0, y: 30.0 }))
  tab.click("Draw")
  expect advice(tab) == invitation
}

test "the hand's advice is for an empty night, and gives way to a drawing's" {
  tab = open_page()
  tab.click("Look around")
  expect advice(tab) == "Drag the sky to look around, and scroll or pinch to zoom."
  tab.click("Boat")
  expect advice(tab) == "9 corners, and each will need a star."
}

test "a drawing shows under the pointer with its corners ringed, and leaves the sky still" {
  tab = open_page()
  draw(tab, kite)
  next_frame()
  expect advice(tab) == "4 corners, and each will need a star."
  expect is_lit(tab, Point { x: 700.0, y: 190.0 }) and is_lit(tab, Point { x: 768.5, y: 260.0 })
  expect landmarks().all(at => is_lit(tab, at))
}

test "undo takes back a stroke or a rubbing out, and redo does it again" {
  tab = open_page()
  draw(tab, kite)
  draw(tab, [(640, 520), (800, 600)])
  tab.click("Rub it out")
  expect advice(tab) == invitation
  tab.click("Undo")
  expect advice(tab).starts_with("5 corners")
  tab.press("ctrl+z")
  expect advice(tab).starts_with("4 corners")
  tab.press("ctrl+shift+z")
  expect advice(tab).starts_with("5 corners")
}

test "Redo brings back what was undone, and is disabled when there's nothing to" {
  tab = open_page()
  draw(tab, kite)
  draw(tab, [(640, 520), (800, 600)])
  expect tab.is_disabled("Redo")
  tab.click("Undo")
  expect advice(tab).starts_with("4 corners") and not tab.is_disabled("Redo")
  tab.click("Redo")
  next_frame()
  expect advice(tab).starts_with("5 corners") and tab.is_disabled("Redo")

  // Both strokes are there, and each corner has its gold ring.
  expect is_lit(tab, Point { x: 700.0, y: 190.0 }) and is_lit(tab, Point { x: 720.0, y: 560.0 })
  for (x, y) in kite[..] + [(800, 600)] {
    expect has_gold_near(tab, Point { x: F64(x + 9), y: F64(y) })
  }

  // The keys still work, though the button that had the focus is disabled.
  tab.press("ctrl+z")
  expect not tab.is_disabled("Redo")
  draw(tab, [(400, 200), (450, 500)])
  expect tab.is_disabled("Redo")
}

test "a tap is too small to find" {
  tab = open_page()
  draw(tab, [(600, 300)])
  expect advice(tab) == "That's too small to find. Keep drawing."
  expect tab.is_disabled("Find it in the stars")
}

test "a touch that's interrupted, or that turns into a pinch, leaves no mark" {
  tab = open_page()
  tab.finger_down(night, 500.0, 200.0)
  tab.finger_move(night, 700.0, 300.0)
  if each(true, false) {
    tab.cancel_touch()
  } else {
    tab.finger_down(night, 600.0, 400.0, finger: 2)
    tab.finger_up(finger: 2)
    tab.finger_move(night, 800.0, 200.0)
    tab.finger_up()
  }

  expect advice(tab) == invitation
}

test "an idea draws itself, and can be rubbed out halfway" {
  tab = open_page()
  tab.click("Boat")
  expect advice(tab).starts_with("9 corners")
  wait(500ms)
  tab.click("Rub it out")
  wait(2s)
  expect advice(tab) == invitation
}

test "the view swings to the best match, upright, and its stars are lit and joined" {
  set_time_limit(120s)
  tab = open_page()
  draw(tab, kite)
  find_it(tab)
  best = kite_in(Atlas())
  brightest = sky.name(best.stars.min() else panic("a kite has stars"))
  expect advice(tab) == "Found! 4 stars, 100% alike. The brightest is {brightest}."

  stars = close_up(best)
  expect stars.all(star => is_lit(tab, star))
  expect stars.any(star => star.distance(Point { x: 640.0, y: 565.5 }) < 4.0)
  for (from, to) in best.figure.lines {
    expect has_line_near(tab, stars[from].toward(stars[to], 0.5))
  }

  // The first two corners are the ends of the kite's spine, which wasn't drawn.
  expect not has_line_near(tab, stars[0].toward(stars[1], 0.5))
}

test "the page counts each pair of stars that it tried, both ways round" {
  set_time_limit(120s)
  pairs =
    sky.stars.sum(a => sky.stars.count(b => 190.0 <= a.position.distance(b.position) <= 330.0))
  tab = open_page()
  draw(tab, kite)
  tab.click("Find it in the stars")
  expect becomes_true(
    30s,
    () => advice(tab) == "There it is, the best of {pairs.with_commas()} tries…",
  )
}

test "the drawing ends up in gold, bent over its stars" {
  set_time_limit(120s)
  tab = open_page()
  tab.click("Teapot")
  find_it(tab)
  [pot] = atlas_of(["Teapot"]).constellations else panic("there's one")

  // This bends the figure in the window's own pixels, and not in the sky as the page does.
  warp = Warp(pot.figure.corners, close_up(pot))
  for stroke in pot.figure.strokes {
    for i in 0..stroke.size by 3 { expect has_gold_near(tab, warp.place(stroke[i])) }
  }

  expect not has_gold_near(tab, Point { x: 400.0, y: 400.0 })
}

test "stopping at any point brings back the drawing and the view, and nothing turns up later" {
  set_time_limit(120s)
  tab = open_page()
  draw(tab, kite)
  tab.click("Find it in the stars")
  wait(each(200ms, 6s, 12s))
  tab.press("escape")
  wait(8s)
  expect advice(tab) == "4 corners, and each will need a star."
  expect landmarks().all(at => is_lit(tab, at))
}

test "the drawing can't be changed while it's being looked for" {
  tab = open_page()
  draw(tab, kite)
  tab.click("Find it in the stars")
  draw(tab, [(400, 200), (450, 500)])
  tab.press("ctrl+z")
  tab.click("Stop")
  expect advice(tab) == "4 corners, and each will need a star."
}

test "undo in the middle of a stroke takes back only that stroke" {
  tab = open_page()
  draw(tab, kite)
  tab.point_at(night, 400.0, 200.0)
  tab.pointer_down()
  tab.point_at(night, 420.0, 500.0)
  tab.press("ctrl+z")
  tab.point_at(night, 480.0, 550.0)
  tab.pointer_up()
  expect advice(tab) == "4 corners, and each will need a star."
}

test "the wheel zooms about the pointer, and the arrow keys move the sky" {
  tab = open_page()
  tab.press_in(night, "left")
  next_frame()
  moved = landmarks().map(at => at + Point { x: 128.0 })
  expect moved.all(at => is_lit(tab, at))
  tab.scroll_by(night, 0.0, 200.0)
  next_frame()
  expect not moved.all(at => is_lit(tab, at))
  tab.scroll_by(night, 0.0, -200.0)
  next_frame()
  expect moved.all(at => is_lit(tab, at))
}

test "with reduced motion, a find is whole as soon as it's shown" {
  set_time_limit(120s)
  tab = open_page()
  tab.set_reduced_motion(true)
  draw(tab, kite)
  tab.click("Find it in the stars")
  expect becomes_true(30s, () => not advice(tab).starts_with("Trying"))
  next_frame()
  expect advice(tab).starts_with("Found!") and close_up(kite_in(Atlas())).all(at => is_lit(tab, at))
}

test "both screens fit a small phone" {
  tab = open_page()
  tab.resize(340, 640)
  expect not tab.overflows_horizontally(css(".dock"))
  tab.click("Star chart")
  expect not tab.overflows_horizontally(css("html"))
}

test "nothing that's done at random breaks the page" {
  set_time_limit(120s)
  open_page().run_random_steps(40)
}
