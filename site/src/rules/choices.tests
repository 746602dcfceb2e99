import random
import ./drawing { Drawing }
import ./figure { Figure }
import ./helpers { corner_spots, has_line, path, traced, with_gesture, with_stroke }
import ./samples { Sample }

test "parting two corners leaves the page's corners exactly as they were" (sample: Sample) {
  drawn = Drawing.of(sample.strokes())
  before = traced(drawn)
  (from, to) = before.figure.lines[0]
  after = traced(drawn.corrected(:part(from, to), before.points()))
  expect after.figure.corners == before.figure.corners
  expect after.figure.lines == before.figure.lines[1..]
}

test "a line that's chosen by hand outlasts a move, and goes with its corner" {
  var choices = Choices(path([(0, 0), (9, 0), (9, 9)]))
  for change in [Change.join(2, 0), :part(1, 2), :move(2, Point { x: 5.0, y: 9.0 })] {
    choices.apply(change)
  }

  expect choices.lines([0, 1, 2], [(0, 1), (1, 2)]) == [(0, 1), (0, 2)]
  expect choices.lines([0, 1, 2], [(2, 0), (2, 1)]) == [(2, 0)]
  choices.apply(:remove(2))
  choices.apply(:add(Point { x: 5.0, y: 9.0 }))
  expect choices.lines(choices.corners.map(it => it.id), [(0, 1), (1, 2)]) == [(0, 1), (1, 2)]
}

type Spot = (Int, Int)

// This measures the figure that the search is given, which is 1000 across.
fn keeps_the_limits(figure: Figure) -> Bool {
  gaps = figure.corners.flat_map(a => figure.corners.filter(b => a != b).map(b => a.distance(b)))
  2 <= figure.corners.size <= 14
    and gaps.all(gap => gap > 114.999)
    and gaps.any(gap => gap > 499.999)
}

// A tap, a dash or a zigzag, which may be well outside what has been drawn so far.
fn any_stroke(edit rng: random.Rng, reach: Int) -> List<Spot> {
  List.filled_by(
    rng.between(1, 5),
    _ => (640 + rng.between(-reach, reach), 320 + rng.between(-reach, reach)),
  )
}

// The model knows a corner only by where it's shown, and keeps each line that was chosen by hand.
test "whatever is tapped, dragged or drawn, the limits hold and no choice is lost unsaid" (
  seed: u32,
) {
  var rng = random.new(seed)
  var inked: List<Spot> = [(540, 220), (740, 230), (700, 420), (540, 220)]
  var drawn = with_stroke(Drawing(), inked)
  var by_hand = List<(Spot, Spot, Bool)>()
  for step in 0..40 {
    before = corner_spots(traced(drawn))
    if rng.chance(0.2) {
      stroke = any_stroke(edit rng, 100 + 8 * step)
      inked.extend(stroke)
      was_corrected = drawn.choices is not none
      drawn = with_stroke(drawn, stroke)
      lost = before.count(spot => not corner_spots(traced(drawn)).has(spot))
      match drawn.loss {
        none => expect not was_corrected or (lost == 0 and drawn.choices is not none)
        some(:crowded_out(count)) => expect lost <= count
        some(:picked_afresh) => by_hand.clear()
      }
    } else {
      places = before + before + inked
      (from, to) = (places[rng.below(places.size)], places[rng.below(places.size)])
      is_drag = rng.chance(0.6) and path([from])[0].distance(path([to])[0]) > 25.0
      next = with_gesture(drawn, if is_drag { [from, to] } else { [from, from] }) catch _ {
        continue
      }

      expect next.strokes == drawn.strokes
      after = corner_spots(traced(next))
      (gone, added) =
        (before.filter(it => not after.has(it)), after.filter(it => not before.has(it)))
      if not is_drag {
        expect gone.size + added.size == 1
      } else if gone is [left] and added is [reached] {
        by_hand = by_hand.map(
          ((a, b, is_joined)) => (
            if a == left { reached } else { a },
            if b == left { reached } else { b },
            is_joined,
          )
        )
      } else if next != drawn {
        expect gone == [] and added == []
        (a, b) = (nearest(before, from), nearest(before, to))
        by_hand.retain(it => [it.0, it.1].sorted() != [a, b].sorted())
        by_hand.push((a, b, not has_line(drawn, a, b)))
      }

      drawn = next
    }

    shown = corner_spots(traced(drawn))
    by_hand.retain(((a, b, _)) => shown.has(a) and shown.has(b))
    for (a, b, is_joined) in by_hand { expect has_line(drawn, a, b) == is_joined }
    expect drawn.choices is none or keeps_the_limits(traced(drawn).figure)
  }
}

fn nearest(spots: [Spot], to: Spot) -> Spot {
  spots.min_by(spot => (spot.0 - to.0).pow(2) + (spot.1 - to.1).pow(2))
    else panic("there are corners")
}
