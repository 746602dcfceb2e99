import json
import ./atlas { Atlas }
import ./geometry { Point }
import ./helpers { chart_of, figure_of, find_of, path, triangle }
import ./samples { Sample }
import ./search { Search }

fn kite_and_sail() -> List<Constellation?> {
  [triangle("Kite 🌟", [11, 12, 13]), triangle("Sail", [14, 15, 16])]
}

fn sound_copy() -> Text { json.encode(merging.onto(Atlas(), kite_and_sail()).atlas) }

test "a copy reads back, even once an editor has laid it out or marked it" {
  text = sound_copy()
  expect read(each(text, "\u{feff}{text}\r\n", text.replace(",", " ,\n\t"))) == kite_and_sail()
}

test "a file of 10 MB is allowed, and one byte more isn't" {
  check_size(10_485_760)
  expect check_size(10_485_761) fails FileProblem.too_big
}

expect read("") fails FileProblem.blank
expect read("\u{feff} \n") fails FileProblem.blank
expect read([0x89, 'P', 'N', 'G']) fails FileProblem.not_a_chart
expect read(`{"name":"Kite"}`) fails FileProblem.not_a_chart
expect read(`I like "constellations"`) fails FileProblem.not_a_chart
expect read(`{"constellations":7}`) fails FileProblem.broken
expect read(`{"constellations":null}`) fails FileProblem.broken
expect read(`{"constellations":[]}`) fails FileProblem.no_constellations

test "a copy is refused wherever it's cut short" {
  whole = sound_copy().into_bytes()
  for end in `{"constellations"`.size..whole.size {
    expect read(whole[..end]) fails FileProblem.broken
  }
}

test "a second list doesn't hide the first" {
  expect read(sound_copy().trim_suffix("}") + `,"constellations":[7]}`) fails FileProblem.broken
}

test "a byte in a name that isn't UTF-8 costs only that letter" {
  entries = read(sound_copy().bytes.replace("Sail", ['S', 0xe4, 'i', 'l']))
  expect entries == [kite_and_sail()[0], triangle("S\u{fffd}il", [14, 15, 16])]
}

test "a figure is damaged if it has more points or lines than could be drawn" {
  // The triangle has four points, and all three of its lines.
  (points, lines, is_sound) = each((2996, "", true), (2997, "", false), (1, "[0,1],", false))
  stroke = json.encode(List.filled(points, path([(1, 2)])[0]))
  swollen = json.encode(triangle("Hat", [1, 2, 3]))
    .replace(`"strokes":[`, `"strokes":[` + stroke + ",")
    .replace(`"lines":[`, `"lines":[` + lines)
  entries = read(sound_copy().replace(`"constellations":[`, `"constellations":[` + swollen + ","))
  expect (entries[0] is not none) == is_sound and entries[1..] == kite_and_sail()
}

test "a figure is damaged if it shrinks to a point on its stars" {
  sound = triangle("Hat", [0, 1, 2])
  [a, b, c] = sound.positions() else panic("it has three stars")

  // No turn of these corners is any nearer to the stars than another.
  unlike = [b - c, c - a, a - b].map(side => Point { x: side.x, y: -side.y } / 2.0)
  shrunk = json.encode(sound).replace(json.encode(sound.figure.corners), json.encode(unlike))
  expect json.try_decode<Constellation>(shrunk) is not none
  expect read(chart_of([shrunk])) == [none]
}

test "what the page can find is never taken for damage, even if it used all the pen's points" {
  set_time_limit(120s)
  spiral = List.filled_by(drawing.max_points, i => {
    angle = (4.0 * F64(i) + 400.0).sqrt()
    geometry.polar(3.6 * angle, angle)
  })

  drawings = Sample.all.map(idea => idea.strokes()) + [[spiral], [path([(0, 0), (9, 0)])]]
  figures = drawings.map(strokes => figure_of(strokes))
  expect figures.any(it => it.strokes[0].size == 3000)
  for traced in figures {
    found = Constellation("Mine", traced, find_of(Search(traced, Set(), [])))
    expect read(json.encode(merging.onto(Atlas(), [found]).atlas)) == [found]
  }
}
