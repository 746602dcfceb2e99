import test_tabs
import ../steps { advice, draw, open_page }

with test_tabs

// The lantern, the cloth on either side, the child and the groundsheet.
const scenery = [(1139, 735), (100, 250), (1200, 200), (175, 725), (1040, 785)]

test "a click on the scenery draws nothing, but a stroke from the night may end there" {
  tab = open_page()
  tab.click("Teapot")
  for spot in scenery {
    draw(tab, [spot])
    expect advice(tab) == "12 corners, and each will need a star."
  }

  tab.click("Undo")
  expect advice(tab).starts_with("Draw anything") and tab.is_disabled("Undo")
  draw(tab, [(640, 200), (100, 250)])
  expect advice(tab) == "2 corners, and each will need a star."
}
