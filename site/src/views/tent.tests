import test_tabs
import ../rules/geometry { Point }
import ../steps { advice, draw, is_lit, landmarks, next_frame, night, open_page }

with test_tabs

// The lantern, the cloth on either side, the child and the groundsheet.
const scenery = [(1139, 735), (100, 250), (1200, 200), (175, 725), (1040, 785)]

test "a click on the scenery draws nothing, but a stroke from the night may end there" {
  tab = open_page()
  tab.click("Teapot")
  for spot in scenery {
    draw(tab, [spot])
    expect advice(tab) == "12 corners, and each will need a star."
  }

  tab.click("Undo")
  expect advice(tab).starts_with("Draw anything") and tab.is_disabled("Undo")
  draw(tab, [(640, 200), (100, 250)])
  expect advice(tab) == "2 corners, and each will need a star."
}

test "a drag from the scenery neither draws nor moves the sky, and leaves Redo alone" {
  tab = open_page()
  tab.click("Teapot")
  tab.click("Undo")
  draw(tab, [(100, 250), (640, 200)])
  tab.finger_down(night, 1200.0, 200.0)
  tab.finger_move(night, 700.0, 300.0)
  tab.finger_up()
  next_frame()
  expect tab.is_disabled("Undo") and not tab.is_disabled("Redo")
  expect landmarks().all(at => is_lit(tab, at))
}

test "the hand and Corners still reach through the scenery" {
  tab = open_page()
  tab.click("Look around")
  draw(tab, [(100, 250), (150, 280)])
  next_frame()
  expect landmarks().all(at => is_lit(tab, at + Point { x: 50.0, y: 30.0 }))
  tab.click("Draw")
  draw(tab, [(900, 200), (500, 500), (100, 250)])
  tab.click("Corners")
  expect advice(tab).starts_with("3 corners")
  draw(tab, [(100, 250)])
  expect advice(tab).starts_with("2 corners")
}
