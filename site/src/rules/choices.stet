// The corners of a drawing that the child has corrected, and the lines that were chosen by hand.
import ./corners { Line }
import ./geometry { Point }
import ./limits

// A corner keeps its id when it moves, and no other corner is ever given it.
pub type CornerId = Int

// `point` is on the pane, so it stays put as the drawing grows.
pub data Corner { id: CornerId, point: Point, is_childs: Bool = false }

pub type Change =
  | add(Point)
  | remove(CornerId)
  | move(CornerId, Point)
  | join(CornerId, CornerId)
  | part(CornerId, CornerId)

pub type Choices {
  // The oldest come first.
  pub readonly corners: List<Corner>,
  // Whether two corners were last joined or parted. The lower id comes first.
  by_hand: Map<(CornerId, CornerId), Bool> = Map(),
  next_id: CornerId,
}

// Starts from the corners that the page picked.
pub fn Choices.new(picked: [Point]) -> Choices {
  var choices = Choices { corners: [], next_id: 0 }
  choices.add_picked(picked)
  choices
}

pub fn Choices.add_picked(edit self, picked: [Point]) {
  for point in picked { @push(point, false) }
}

fn Choices.push(edit self, point: Point, is_childs: Bool) {
  @corners.push(Corner { id: @next_id, point, is_childs })
  @next_id += 1
}

pub fn Choices.points(self) -> List<Point> { @corners.map(corner => corner.point) }

fn pair(a: CornerId, b: CornerId) -> (CornerId, CornerId) { (min(a, b), max(a, b)) }

// It's none for two corners that are left to the pen.
pub fn Choices.is_joined(self, a: CornerId, b: CornerId) -> Bool? { @by_hand.get(pair(a, b)) }

pub fn Choices.apply(edit self, change: Change) {
  match change {
    :add(point) => @push(point, true)
    :remove(id) => @corners.retain(corner => corner.id != id)
    :move(id, point) => {
      moved = Corner { id, point, is_childs: true }
      @corners = @corners.map(corner => if corner.id == id { moved } else { corner })
    }
    :join(a, b) => @by_hand[pair(a, b)] = true
    :part(a, b) => @by_hand[pair(a, b)] = false
  }
}

// Makes room in a drawing whose longer side has grown to `side`. Corners are kept by rank and then
// by age, so one is dropped only for another that has as good a right to stay.
pub fn Choices.drop_crowded(edit self, side: F64) {
  var kept = List<Corner>()
  for corner in @corners.sorted_by(it => @rank(it)) {
    if kept.all(other => limits.are_apart(other.point, corner.point, side)) { kept.push(corner) }
  }

  @corners.retain(corner => kept.any(it => it.id == corner.id))
}

// The child's own corners come first, and then those that were joined or parted by hand.
fn Choices.rank(self, corner: Corner) -> Int {
  if corner.is_childs { return 0 }
  if @corners.any(other => @is_joined(corner.id, other.id) is not none) { 1 } else { 2 }
}

// The pen's lines, less those that were parted, and then those that were joined. Lines go by
// positions in `ids`.
pub fn Choices.lines(self, ids: [CornerId], by_pen: [Line]) -> List<Line> {
  var lines = by_pen.filter(((from, to)) => @is_joined(ids[from], ids[to]) != false)
  for to in 0..ids.size {
    for from in 0..to {
      if @is_joined(ids[from], ids[to]) == true and not corners.are_joined(lines, from, to) {
        lines.push((from, to))
      }
    }
  }

  lines
}
