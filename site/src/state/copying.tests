import random
import test_tabs { becomes_true, css, wait }
import ../rules/atlas { Atlas, Constellation }
import ../rules/drawing { Drawing }
import ../rules/geometry { Point }
import ../rules/helpers { atlas_of, box, chart_of, triangle }
import ../rules/matches { Match }
import ../rules/merging
import ../rules/plain
import ../rules/sky
import ../steps {
  Sight, advice, chart_address, choose_copy, draw, find_and_name, find_it, kite, name_it,
  next_frame, notices, open_page, open_with, plates, rename_it, save_copy, saved_atlas, saved_names,
}

with test_tabs

test "a copy is the chart as the browser keeps it, and there's none of an empty chart" {
  expect open_page(address: chart_address).is_disabled("Save a copy")
  tab = open_with(atlas_of(["Pot", "Puss"]), chart_address)
  tab.click("Let Pot go")
  expect tab.stored(:local, "atlas") == save_copy(tab)
  tab.click("Let Puss go")
  expect tab.is_disabled("Save a copy")
}

test "a copy has what the chart shows, even if the browser has it damaged or can't keep it" {
  tab = open_with(atlas_of(["Pot"]), chart_address)
  tab.store(:local, "atlas", json.encode(atlas_of(["Pot", "Puss"])).replace("Puss", ""))
  expect save_copy(tab) == json.encode(atlas_of(["Pot"]))
  tab.set_storage_full(true)
  rename_it(tab, "Pot", "Kettle")
  expect save_copy(tab) == json.encode(atlas_of(["Kettle"]))
}

fn first_copy() -> Text { json.encode(atlas_of(["The Teapot", "The Cat"])) }

fn stars_of(constellation: Constellation) -> List<Int> {
  constellation.stars.map(it => Int(it)).sorted()
}

test "a copy gives another browser the same chart, on which the boat is found as it would have been" {
  set_time_limit(240s)
  tablet = open_page(browser: "tablet")
  for idea in ["Teapot", "Cat"] { find_and_name(tablet, idea) }
  tablet.click("Star chart 2")
  carried = save_copy(tablet)
  expect carried == first_copy()
  tablet.close()

  tab = open_page(address: chart_address)
  expect tab.is_disabled("Save a copy")
  choose_copy(tab, carried)
  expect notices(tab) == ["2 constellations were added."]
  for is_reloaded in [false, true] {
    if is_reloaded { tab.reload() }
    expect plates(tab) == ["The Teapot", "The Cat"]
    expect tab.texts(css("li p")) == [
      "12 stars, 95% alike. The brightest is Halinoth.",
      "14 stars, 94% alike. The brightest is Esharam.",
    ]
    expect save_copy(tab) == carried
  }

  tab.set_frame_rate(5)
  tab.click("Back to the tent")
  find_and_name(tab, "Boat")
  boat = saved_atlas(tab).constellations[2]
  expect boat.as_match().likeness == 97
  expect stars_of(boat) == [42, 845, 907, 345, 1826, 1595, 2459, 1620, 1205].sorted()
}

test "a copy goes after the chart's own, even one of the same name, and the drawing is kept" {
  set_time_limit(120s)
  tab = open_page()
  draw(tab, kite)
  find_it(tab)
  name_it(tab, "Cat")
  wait(6s)
  own = saved_atlas(tab).constellations[0]
  expect stars_of(own) == [1035, 893, 2108, 193].sorted()
  draw(tab, [(400, 200), (800, 200)])
  tab.click("Star chart 1")
  choose_copy(tab, json.encode(atlas_of(["Teapot", "Cat"])))
  expect plates(tab) == ["Cat", "Teapot", "Cat"] and saved_atlas(tab).constellations[0] == own
  tab.click(css(`li:last-child [aria-label="Let Cat go"]`))
  expect plates(tab) == ["Cat", "Teapot"] and saved_atlas(tab).constellations[0] == own
  tab.click("Back to the tent")
  next_frame()
  expect advice(tab).starts_with("2 corners") and steps.is_lit(tab, Point { x: 600.0, y: 200.0 })
}

test "a damaged constellation doesn't stop the others, and the notice doesn't fade" {
  stars = json.encode(atlas_of(["The Teapot"]).constellations[0].stars)
  damaged = first_copy().replace(stars, stars.replace("341", "9999"))
  expect damaged.size == first_copy().size + 1
  tab = open_page(address: chart_address)
  choose_copy(tab, damaged)
  wait(1m)
  expect plates(tab) == ["The Cat"] and saved_names(tab) == ["The Cat"]
  expect notices(tab) == ["1 constellation was added. 1 couldn't be read, so it was left out."]
}

test "a box keeps the lines that were chosen for it, on the night, the chart and its plate" {
  set_time_limit(180s)
  tablet = open_page(browser: "tablet")
  draw(tablet, box)
  tablet.click("Corners")
  draw(tablet, [(440, 140), (840, 500)])
  draw(tablet, [(440, 500), (840, 500)])
  find_it(tablet)
  name_it(tablet, "Box 🌟")
  tablet.click("Star chart 1")
  (carried, sent) = (save_copy(tablet), saved_atlas(tablet).constellations[0])
  tablet.close()

  tab = open_with(atlas_of(["The Teapot", "The Cat"]), chart_address)
  choose_copy(tab, carried)
  added = saved_atlas(tab).constellations[2]
  expect plates(tab) == ["The Teapot", "The Cat", "Box 🌟"] and added == sent
  expect added.stars == [2580, 41, 1928, 1105]

  // These go clockwise from the top left.
  clockwise = added.figure.corners.sorted_by(corner => corner.angle())
  stars = clockwise.map(corner => added.stars[added.figure.corners.find(corner) else panic("own")])
  sides = [(0, 1), (0, 3), (1, 2), (0, 2), (2, 3), (1, 3)]
  marks = sides.map(((from, to)) => sky.position(stars[from]).toward(sky.position(stars[to]), 0.35))
  are_drawn = [true, true, true, true, false, false]
  for Sight { canvas, to_canvas } in steps.on_paper(tab, added, plate: 3) {
    expect marks.map(at => steps.has_navy_near(tab, canvas, to_canvas.place(at))) == are_drawn
  }

  tab.click("See Box 🌟 in the sky")
  wait(3s)
  to_night = steps.on_night(added, 1.0).to_canvas
  expect marks.map(at => steps.has_line_near(tab, to_night.place(at))) == are_drawn
  tab.click("Star chart 3")
  rename_it(tab, "Box 🌟", "Crate")
  expect saved_names(tab) == ["The Teapot", "The Cat", "Crate"]
}

test "a file that isn't a chart is refused with its reason, and changes nothing" {
  set_time_limit(120s)
  whole = first_copy()
  tab = open_with(atlas_of(["The Teapot", "The Cat"]), chart_address)
  files: List<(List<u8>, Text)> = [
    ([], "That file is empty."),
    (
      steps.save_picture(tab).body,
      "That file isn't a copy of a star chart. Look for star-chart.json.",
    ),
    (whole.bytes[..whole.size / 2], "That copy is cut short or broken, so it can't be read."),
    (
      concat([whole, " ".repeat(11_000_000)]),
      "That file is over 10 MB, which is too big for a star chart.",
    ),
    (chart_of([]).bytes, "That copy has no constellations in it."),
  ]

  for (contents, reason) in files {
    choose_copy(tab, contents)
    expect notices(tab) == ["{reason} Nothing was added."]
    expect tab.stored(:local, "atlas") == whole and plates(tab) == ["The Teapot", "The Cat"]
    wait(11s)
  }
}

test "a newcomer never takes a star, and can be added once the other has been let go" {
  set_time_limit(120s)
  tab = open_with(atlas_of(["Pot", "Puss"]), chart_address)
  carried = atlas_of(["Kettle", "Puss", "Ship"])
  choose_copy(tab, json.encode(carried).trim_suffix("]}") + ",7,null]}")
  expect saved_atlas(tab) == atlas_of(["Pot", "Puss", "Ship"])
  expect notices(tab) == [
    "1 constellation was added. 2 couldn't be read, so they were left out."
      + " 1 was left out, because it's on your chart already."
      + " 1 was left out, because another constellation has some of its stars."
      + " Kettle was left out because Pot has some of its stars.",
  ]

  tab.click("Dismiss")
  tab.click("Let Pot go")
  wait(11s)
  choose_copy(tab, json.encode(carried))
  expect saved_names(tab) == ["Puss", "Ship", "Kettle"]
  expect notices(tab)
    == ["1 constellation was added. 2 were left out, because they're on your chart already."]
}

test "a damaged chart is replaced only by a copy that adds something, and is then put aside" {
  set_time_limit(120s)
  tab = open_page(address: chart_address)
  damaged = json.encode(atlas_of(["Pot", "Puss", "Ship"])).replace("Ship", "")
  tab.store(:local, "atlas", damaged)
  choose_copy(tab, first_copy())
  expect notices(tab).has(
    "0 constellations were added. 2 were left out, because other constellations have some of their stars."
      + " The Teapot was left out because Pot has some of its stars."
      + " The Cat was left out because Puss has some of its stars."
  )
  expect tab.stored(:local, "atlas") == damaged
  choose_copy(tab, json.encode(atlas_of(["Pot", "Puss", "Ship"])))
  expect saved_names(tab) == ["Pot", "Puss", "Ship"]
  expect tab.stored(:local, "atlas.unread") == damaged
}

test "adding keeps what another tab has just saved, and shows there too" {
  set_time_limit(120s)
  (tab, other) = (open_page(address: chart_address), open_page(address: chart_address))
  tab.store(:local, "atlas", json.encode(atlas_of(["Pot"])), is_heard: false)
  choose_copy(tab, first_copy())
  expect saved_names(tab) == ["Pot", "The Cat"] and plates(other) == ["Pot", "The Cat"]
  choose_copy(other, json.encode(atlas_of(["Pot", "Puss", "Ship"])))
  expect plates(tab) == ["Pot", "The Cat", "Ship"]
}

test "a find whose stars a copy has taken is looked for again when it's named" {
  set_time_limit(120s)
  tab = open_page()
  tab.click("Teapot")
  find_it(tab)
  tab.click("Star chart")
  choose_copy(tab, first_copy())
  tab.click("Back to the tent")
  name_it(tab, "Mine")
  expect becomes_true(30s, () => advice(tab).starts_with("Found!"))
  wait(4s)
  tab.click("Name it")
  expect saved_names(tab) == ["The Teapot", "The Cat", "Mine"]
}

test "a copy that the browser can't keep is refused, and a change that's unsaved isn't lost" {
  set_time_limit(120s)
  tab = open_with(atlas_of(["Pot"]), chart_address)
  tab.set_storage_full(true)
  name = each("Pot", "Kettle")
  if name != "Pot" {
    rename_it(tab, "Pot", name)
    tab.click("OK")
  }

  choose_copy(tab, first_copy())
  expect notices(tab) == ["This browser can't keep that copy. It may be full. Nothing was added."]
  expect plates(tab) == [name] and saved_names(tab) == ["Pot"]
  tab.set_storage_full(false)
  choose_copy(tab, first_copy())
  expect saved_names(tab) == [name, "The Cat"]
}

test "a damaged chart in a full browser is as it was after a copy, which fits once there's room" {
  set_time_limit(120s)
  damaged = json.encode(atlas_of(["Teapot", "Cat"])).replace("Cat", "")
  five = atlas_of(["Teapot", "Cat", "Boat", "Whale", "Rocket"])
  tab = steps.open_with_text(damaged, chart_address)
  steps.dismiss_notices(tab)
  tab.set_storage_full(true)
  choose_copy(tab, json.encode(five))
  expect notices(tab) == ["This browser can't keep that copy. It may be full. Nothing was added."]
  expect plates(tab) == ["Teapot"] and tab.stored(:local, "atlas") == damaged
  steps.dismiss_notices(tab)
  tab.set_storage_full(false)
  choose_copy(tab, json.encode(five))
  expect notices(tab)
    == ["4 constellations were added. 1 was left out, because it's on your chart already."]
  expect saved_atlas(tab) == five and tab.stored(:local, "atlas.unread") == damaged
}

test "a figure that crosses the rim stays where it is, whether it was saved or comes from a copy" {
  set_time_limit(120s)
  var drawn = helpers.with_stroke(Drawing(), helpers.house)
  for ring in helpers.house[..3] { drawn = helpers.with_gesture(drawn, [ring]) }
  house = helpers.traced(drawn).figure
  expect not plain.is_in_sky([19, 2], house)
  var old_chart = Atlas()
  expect old_chart.add(Constellation("House", house, Match(house.corners, [19, 2])))
  tab = open_with(each(old_chart, Atlas()), chart_address)
  if plates(tab).is_empty() { choose_copy(tab, json.encode(old_chart)) }
  expect plates(tab) == ["House"] and save_copy(tab) == json.encode(old_chart)
}

test "the notice names what was left out, and what to let go to have it" {
  set_time_limit(120s)
  tab = open_with(atlas_of(["Kettle"]), chart_address)
  carried = json.encode(atlas_of(["Teapot", "Cat"]))
  choose_copy(tab, carried)
  expect notices(tab) == [
    "1 constellation was added. 1 was left out, because another constellation has some of its stars."
      + " Teapot was left out because Kettle has some of its stars.",
  ]

  tab.click("Let Kettle go")
  choose_copy(tab, carried)
  expect plates(tab) == ["Cat", "Teapot"]
}

test "a kite that has stars of two constellations is told of both" {
  set_time_limit(120s)
  found = steps.kite_in(Atlas())
  stolen = [341, 2133] + found.stars[2..].map(it => Int(it))
  entry = json.encode(found).replace(json.encode(found.stars), json.encode(stolen))
  tab = open_with(atlas_of(["Teapot", "Cat"]), chart_address)
  choose_copy(tab, chart_of([entry]))
  expect plates(tab) == ["Teapot", "Cat"]
  expect notices(tab) == [
    "0 constellations were added. 1 was left out, because another constellation has some of its stars."
      + " Kite was left out because Teapot and Cat have some of its stars.",
  ]
}

test "of many teapots on the same stars, the notice names ten and counts any more" {
  set_time_limit(120s)
  (count, ending) = each((11, ""), (12, " 1 more was left out for the same reason."))
  teapot = json.encode(atlas_of(["Teapot"]).constellations[0])
  tab = open_page(address: chart_address)
  choose_copy(tab, chart_of(List.filled_by(count, i => teapot.replace("Teapot", "Pot {i + 1}"))))
  lines = List.filled_by(10, i => " Pot {i + 2} was left out because Pot 1 has some of its stars.")
  expect plates(tab) == ["Pot 1"]
  expect notices(tab) == [
    "1 constellation was added. {count - 1} were left out,"
      + " because other constellations have some of their stars.{lines.join("")}{ending}",
  ]
}

// These have three of the same 45 stars each, so that many of them clash.
fn random_triangles(edit rng: random.Rng, prefix: Str, count: Int) -> List<Constellation> {
  pool = List.filled_by(45, i => sky.StarId(i))
  List.filled_by(count, i => triangle("{prefix}{i}x", rng.sample(pool, 3)))
}

// The line about each names it and then its stars' holders, on the chart as it ends up. So one that
// was added from later in the file counts too.
test "whatever the charts, the notice names the first ten left out, each with all of its holders" {
  set_time_limit(120s)
  var rng = random.new(each(0..3))
  own = merging.onto(Atlas(), random_triangles(edit rng, "Own", 6).map(it => some(it))).atlas
  tab = open_with(own, chart_address)
  for count in [4, 11, 12, 13, 14, 30] {
    tab.store(:local, "atlas", json.encode(own))
    carried = random_triangles(edit rng, "New", count)
    choose_copy(tab, chart_of(carried.map(it => json.encode(it))))
    chart = saved_atlas(tab).constellations
    missing = carried.filter(it => not chart.has(it))
    var expected = List<Text>()
    for lost in missing[..min(missing.size, 10)] {
      holders = chart.filter(other => other.stars.any(star => lost.stars.has(star)))
      expected.extend(([lost] + holders).map(it => Text(it.name)))
    }

    [notice] = notices(tab) else panic("there's one notice")
    words = notice.replace(",", "").words().list()
    expect words.filter(it => it.ends_with("x")).map(it => Text(it)) == expected
    expect notice.contains(" more ") == (missing.size > 10)
    expect missing.size <= 10 or notice.contains(". {missing.size - 10} more ")
    steps.dismiss_notices(tab)
  }
}

test "a namesake that holds a star is told apart, and three holders make a list" {
  own = steps.triangles(["Hat", "Fin", "Cap"])
  tab = open_with(own, chart_address)
  choose_copy(tab, json.encode(steps.triangles(["Fin"])).replace("[11,12,13]", "[17,11,14]"))
  expect notices(tab)[0]
    .ends_with(" Fin was left out because Hat, another called Fin and Cap have some of its stars.")
}
