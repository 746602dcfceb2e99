// The corners of a drawing that the child has corrected, and the lines that were chosen by hand.
import ./corners { Line }
import ./geometry { Point }
import ./limits

// A corner keeps its id when it moves, and no other corner is ever given it.
pub type CornerId = Int

// `point` is on the pane, so it stays put as the drawing grows.
pub data Corner { id: CornerId, point: Point, is_childs: Bool = false }

pub type Change =
  | add(Point)
  | remove(CornerId)
  | move(CornerId, Point)
  | join(CornerId, CornerId)
  | part(CornerId, CornerId)

pub type Choices {
  // The oldest come first.
  pub readonly corners: List<Corner>,
  // Whether two corners were last joined or parted. The lower id comes first.
  by_hand: Map<(CornerId, CornerId), Bool> = Map(),
  next_id: CornerId,
}
  claim every corner in @corners { corner.id < @next_id }
  claim every j in 0..@corners.size {
    every i in 0..j { @corners[i].id != @corners[j].id }
  }

pub spec fn Choices.holds(self, corner: Corner) -> Bool {
  any it in @corners { identical(it, corner) }
}

pub spec fn Choices.has_lines_of(self, other: Choices) -> Bool {
  identical(@by_hand, other.by_hand)
}

// Starts from the corners that the page picked.
pub fn Choices.new(picked: [Point]) -> Choices {
  var choices = Choices { corners: [], next_id: 0 }
  choices.add_picked(picked)
  choices
}

pub fn Choices.add_picked(edit self, picked: [Point]) {
  claim @has_lines_of(old self) and every corner in old @corners { @holds(corner) }

  for point in picked { @push(point, false) }
}

fn Choices.push(edit self, point: Point, is_childs: Bool) {
  @corners.push(Corner { id: @next_id, point, is_childs })
  @next_id += 1
}

pub fn Choices.points(self) -> List<Point> { @corners.map(corner => corner.point) }

fn pair(a: CornerId, b: CornerId) -> (CornerId, CornerId) { (min(a, b), max(a, b)) }

// It's none for two corners that are left to the pen.
pub fn Choices.is_joined(self, a: CornerId, b: CornerId) -> Bool? { @by_hand.get(pair(a, b)) }

pub fn Choices.apply(edit self, change: Change) {
  claim match change {
    :add(point) =>
      identical(@corners, old @corners + [Corner { id: old @next_id, point, is_childs: true }])
    :remove(id) => @corners.all(it => it.id != id)
    :move(id, point) => @corners.size == old @corners.size
      and @corners.all(it => it.id != id or identical(it.point, point))
    :join(a, b) => identical(@corners, old @corners) and @is_joined(a, b) == true
    :part(a, b) => identical(@corners, old @corners) and @is_joined(a, b) == false
  }

  // No corner and no line that the change doesn't name is touched.
  claim every corner in old @corners {
    @holds(corner) or (change is :remove(id) | :move(id, _) and id == corner.id)
  }

  claim every a: Int, b: Int {
    @is_joined(a, b) == (old self).is_joined(a, b)
      or (change is :join(c, d) | :part(c, d) and ((c == a and d == b) or (c == b and d == a)))
  }

  match change {
    :add(point) => @push(point, true)
    :remove(id) => @corners.retain(corner => corner.id != id)
    :move(id, point) => {
      moved = Corner { id, point, is_childs: true }
      @corners = @corners.map(corner => if corner.id == id { moved } else { corner })
    }
    :join(a, b) => @by_hand[pair(a, b)] = true
    :part(a, b) => @by_hand[pair(a, b)] = false
  }
}

// Makes room in a drawing whose longer side has grown to `side`. Corners are kept by rank and then
// by age, so one is dropped only for another that has as good a right to stay.
pub fn Choices.drop_crowded(edit self, side: F64) {
  claim @has_lines_of(old self) and @corners.size <= old @corners.size
  claim if @corners.size == old @corners.size { identical(@corners, old @corners) }

  claim every corner in old @corners {
    @holds(corner) or any other in @corners { gives_way(corner, other, side) }
  }

  ranked = @corners.sorted_by(it => @rank(it))
  prove every j in 0..ranked.size {
    every i in 0..j { ranked[i].is_childs or not ranked[j].is_childs }
  }

  var kept = List<Corner>()
  for done, corner in ranked {
    invariant every it in kept {
      any i in 0..done { identical(ranked[i], it) }
    }

    invariant every it in ranked[..done] {
      any other in kept { identical(other, it) or gives_way(it, other, side) }
    }

    if kept.all(other => limits.are_apart(other.point, corner.point, side)) { kept.push(corner) }
  }

  @corners.retain(corner => kept.any(it => it.id == corner.id))
}

// A corner is dropped only for one that crowds it, and the child's never for the page's.
pub spec fn gives_way(corner: Corner, other: Corner, side: F64) -> Bool {
  not (other.point.distance(corner.point) >= 0.11499999 * side)
    and (other.is_childs or not corner.is_childs)
}

// The child's own corners come first, and then those that were joined or parted by hand.
fn Choices.rank(self, corner: Corner) -> Int {
  claim result >= 0 and (result == 0) == corner.is_childs

  if corner.is_childs { return 0 }
  if @corners.any(other => @is_joined(corner.id, other.id) is not none) { 1 } else { 2 }
}

// The pen's lines, less those that were parted, and then those that were joined. Lines go by
// positions in `ids`.
pub fn Choices.lines(self, ids: [CornerId], by_pen: [Line]) -> List<Line> {
  claim every to in 0..ids.size {
    every from in 0..to {
      corners.are_joined(result, from, to)
        == (@is_joined(ids[from], ids[to]) else corners.are_joined(by_pen, from, to))
    }
  }

  var lines = by_pen.filter(((from, to)) => @is_joined(ids[from], ids[to]) != false)
  spec penned = lines
  for to in 0..ids.size {
    invariant every a in 0..ids.size {
      every b in 0..a {
        corners.are_joined(lines, b, a)
          == (corners.are_joined(penned, b, a) or (a < to and @is_joined(ids[b], ids[a]) == true))
      }
    }

    for from in 0..to {
      invariant every a in 0..ids.size {
        every b in 0..a {
          corners.are_joined(lines, b, a)
            == (corners.are_joined(penned, b, a)
              or ((a < to or (a == to and b < from)) and @is_joined(ids[b], ids[a]) == true))
        }
      }

      if @is_joined(ids[from], ids[to]) == true and not corners.are_joined(lines, from, to) {
        lines.push((from, to))
      }
    }
  }

  lines
}
