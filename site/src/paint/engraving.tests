import math { tau }
import random
import test_tabs { BrowserTab, TestColor, css }
import ../rules/atlas { Atlas, Constellation }
import ../rules/geometry { polar }
import ../rules/helpers { figure_of, path }
import ../rules/warp { Warp }
import ../steps {
  Sight, advice, best_match, draw, find_it, name_it, next_frame, on_night, on_paper, open_page, open_with, saved_atlas,
}

with test_tabs

// The drawing is gold on the night and rust on paper. Its hatching is much fainter.
fn is_drawings_color(color: TestColor) -> Bool { color.r > 130 and color.r - color.b > 85 }

// Whether this point of the figure is bare, and has the drawing's color close round it. One of the
// six sides may be tinted by a star that happens to lie under the ring.
fn is_ringed(tab: BrowserTab, sight: Sight, shown: Constellation, point: Point) -> Bool {
  center = sight.to_canvas.place(Warp(shown.figure.corners, shown.positions()).place(point))
  var gaps = 0
  for side in List.filled_by(6, i => polar(1.0, tau * F64(i) / 6.0)) {
    if not radii.any(radius => is_drawn_on(tab, sight, center + side * radius)) { gaps += 1 }
    if gaps > 1 { return false }
  }

  not is_drawn_on(tab, sight, center)
}

// In pixels. Whole steps could skip the one pixel that a thin line fills.
const radii = List.filled_by(11, i => 2.0 + 0.5 * F64(i))

fn is_drawn_on(tab: BrowserTab, sight: Sight, at: Point) -> Bool {
  is_drawings_color(tab.color_at(sight.canvas, at.x, at.y))
}

const crown = [
  (440, 500), (440, 140), (490, 230), (540, 140), (590, 230), (640, 140), (690, 230), (740, 140),
  (790, 230), (840, 140), (840, 500), (740, 440), (640, 500), (540, 440), (440, 500),
]

test "the crown's eye that gets no star is a ring on the find, the chart and the plate" {
  set_time_limit(120s)
  tab = open_page()
  draw(tab, crown)
  draw(tab, [(570, 320)])
  draw(tab, [(710, 320)])
  expect advice(tab).starts_with("14 corners")
  find_it(tab)

  face = figure_of([path(crown), path([(570, 320)]), path([(710, 320)])])
  king = Constellation("King", face, best_match(face, Atlas()))
  eyes = [Point { x: -175.0 }, Point { x: 175.0 }]
  expect eyes.map(eye => face.corners.has(eye)) == [true, false]
  expect eyes.map(eye => is_ringed(tab, on_night(king, 1.0), king, eye)) == [false, true]

  name_it(tab, "King")
  expect saved_atlas(tab).constellations == [king]
  tab.click("Star chart 1")
  next_frame()
  for sight in on_paper(tab, king) {
    expect eyes.map(eye => is_ringed(tab, sight, king, eye)) == [false, true]
  }
}

// There are 18 taps for 14 stars. A finger may slip a little as it taps.
test "in any saved figure, each tap has a star or else a ring, wherever it's shown" {
  set_time_limit(120s)
  var rng = random.new(each(0, 1, 2, 14))
  taps = List.filled_by(18, i => {
    (x, y) = (80 * (i % 6) + rng.below(15), 80 * (i / 6) + rng.below(15))
    path(List.filled_by(1 + rng.below(3), _ => (x + rng.below(7), y + rng.below(7))))
  })

  dots = figure_of(taps)
  named = Constellation("i", dots, best_match(dots, Atlas()))
  var saved = Atlas()
  expect saved.add(named)
  spots = dots.strokes.map(stroke => geometry.Bounds.around(stroke).middle())
  are_bare = spots.map(spot => not dots.corners.has(spot))
  expect are_bare.count(it => it) == 4

  tab = open_with(saved, "/")
  expect spots.map(spot => is_ringed(tab, on_night(named, 0.5), named, spot)) == are_bare
  tab.click("Star chart 1")
  next_frame()
  for sight in on_paper(tab, named) {
    expect spots.map(spot => is_ringed(tab, sight, named, spot)) == are_bare
  }
}
