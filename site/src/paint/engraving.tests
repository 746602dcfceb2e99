import math { tau }
import random
import test_tabs { BrowserTab, TestColor, css }
import ../rules/atlas { Atlas, Constellation }
import ../rules/drawing { Drawing }
import ../rules/geometry { polar }
import ../rules/helpers { best_match, figure_of, path, traced, with_gesture, with_stroke }
import ../rules/warp { Warp }
import ../steps {
  Sight, advice, draw, find_it, name_it, next_frame, on_night, on_paper, open_page, open_with,
  saved_atlas,
}

with test_tabs

// The drawing is gold on the night and rust on paper. Its hatching is much fainter.
fn is_drawings_color(color: TestColor) -> Bool { color.r > 130 and color.r - color.b > 85 }

// A constellation's star is white on the night and nearly black on paper.
fn is_stars_color(sight: Sight, color: TestColor) -> Bool {
  if sight.canvas == steps.night { color.b > 200 } else { color.r + color.g + color.b < 130 }
}

type Mark = hollow_ring | circled_star | other

// What's at this point of the figure. A ring or a circle has the drawing's color close round it,
// though one of the six sides may be tinted by a star that happens to lie under it.
fn mark_at(tab: BrowserTab, sight: Sight, shown: Constellation, point: Point) -> Mark {
  center = sight.to_canvas.place(Warp(shown.figure.corners, shown.positions()).place(point))
  has_star = is_stars_color(sight, tab.color_at(sight.canvas, center.x, center.y))
  radii = if has_star { circle_radii[..] } else { ring_radii[..] }
  var gaps = 0
  for side in List.filled_by(6, i => polar(1.0, tau * F64(i) / 6.0)) {
    if not radii.any(radius => is_drawn_on(tab, sight, center + side * radius)) { gaps += 1 }
    if gaps > 1 { return :other }
  }

  if has_star {
    :circled_star
  } else if is_drawn_on(tab, sight, center) {
    :other
  } else {
    :hollow_ring
  }
}

// In pixels. Whole steps could skip the one pixel that a thin line fills.
const ring_radii = List.filled_by(11, i => 2.0 + 0.5 * F64(i))
const circle_radii = List.filled_by(21, i => 3.5 + 0.5 * F64(i))

fn is_drawn_on(tab: BrowserTab, sight: Sight, at: Point) -> Bool {
  is_drawings_color(tab.color_at(sight.canvas, at.x, at.y))
}

const crown = [
  (440, 500), (440, 140), (490, 230), (540, 140), (590, 230), (640, 140), (690, 230), (740, 140),
  (790, 230), (840, 140), (840, 500), (740, 440), (640, 500), (540, 440), (440, 500),
]

test "the crown's eye that gets no star is a ring on the find, the chart and the plate" {
  set_time_limit(120s)
  tab = open_page()
  draw(tab, crown)
  draw(tab, [(570, 320)])
  draw(tab, [(710, 320)])
  expect advice(tab).starts_with("14 corners")
  find_it(tab)

  face = figure_of([path(crown), path([(570, 320)]), path([(710, 320)])])
  king = Constellation("King", face, best_match(face, Atlas()))
  eyes = [Point { x: -175.0 }, Point { x: 175.0 }]
  expect eyes.map(eye => face.corners.has(eye)) == [true, false]
  expect eyes.map(eye => mark_at(tab, on_night(king, 1.0), king, eye))
    == [:circled_star, :hollow_ring]

  name_it(tab, "King")
  expect saved_atlas(tab).constellations == [king]
  tab.click("Star chart 1")
  next_frame()
  for sight in on_paper(tab, king) {
    expect eyes.map(eye => mark_at(tab, sight, king, eye)) == [:circled_star, :hollow_ring]
  }
}

test "the crown gives up two corners for its other eye, and each eye is then a circled star" {
  set_time_limit(120s)
  tab = open_page()
  for spots in [crown[..], [(570, 320)], [(710, 320)]] { draw(tab, spots) }
  tab.click("Corners")
  draw(tab, [(710, 320)])
  expect advice(tab).starts_with("14 corners. That's as many as there can be.")
  for spot in [(740, 440), (540, 440), (714, 323), (640, 500)] { draw(tab, [spot]) }
  expect advice(tab).starts_with("14 corners. Tap a ring")
  find_it(tab)

  var drawn = Drawing()
  for spots in [crown[..], [(570, 320)], [(710, 320)]] { drawn = with_stroke(drawn, spots) }
  for spot in [(740, 440), (540, 440), (714, 323), (640, 500)] {
    drawn = with_gesture(drawn, [spot])
  }

  face = traced(drawn).figure
  king = Constellation("King", face, best_match(face, Atlas()))
  eyes = [Point { x: -175.0 }, Point { x: 175.0 }]
  expect eyes.all(eye => face.corners.has(eye))
  expect eyes.all(eye => mark_at(tab, on_night(king, 1.0), king, eye) == :circled_star)

  name_it(tab, "King")
  expect saved_atlas(tab).constellations == [king]
  tab.click("Star chart 1")
  next_frame()
  for sight in on_paper(tab, king) {
    expect face.corners.filter(it => mark_at(tab, sight, king, it) != :other).sorted_by(it => it.x)
      == eyes
  }
}

// There are 18 taps for 14 stars. A finger may slip a little as it taps.
test "in any saved figure, each tap has a circled star or else a ring, wherever it's shown" {
  set_time_limit(120s)
  var rng = random.new(each(0, 1, 2, 14))
  taps = List.filled_by(18, i => {
    (x, y) = (80 * (i % 6) + rng.below(15), 80 * (i / 6) + rng.below(15))
    path(List.filled_by(1 + rng.below(3), _ => (x + rng.below(7), y + rng.below(7))))
  })

  dots = figure_of(taps)
  named = Constellation("i", dots, best_match(dots, Atlas()))
  var saved = Atlas()
  expect saved.add(named)
  spots = dots.strokes.map(stroke => geometry.Bounds.around(stroke).middle())
  marks = spots.map(spot => if dots.corners.has(spot) { Mark.circled_star } else { :hollow_ring })
  expect marks.count(it => it == :hollow_ring) == 4 and dots.lines == []

  tab = open_with(saved, "/")
  expect spots.map(spot => mark_at(tab, on_night(named, 0.5), named, spot)) == marks
  tab.click("Star chart 1")
  next_frame()
  for sight in on_paper(tab, named) {
    expect spots.map(spot => mark_at(tab, sight, named, spot)) == marks
  }
}
