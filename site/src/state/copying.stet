// Saves a copy of the chart as a file, and adds the constellations from one.
import browser
import json
import widgets/toasts
import ../rules/atlas { Atlas, Constellation }
import ../rules/copies { FileProblem }
import ../rules/merging { Merge }
import ./library
import ./saving

// A notice names this many of those that are left out for a taken star, and counts the rest.
const max_named = 10

pub fn save() {
  Files.download(File([json.encode(saving.chart)], "star-chart.json", type: "application/json"))
}

pub action add_from(file: File) {
  queue if running

  await add_or_refuse(file) catch problem {
    toasts.show("{reason_for(problem)} Nothing was added.", kind: :error, duration: 10s)
  }
}

fn add_or_refuse(file: File) {
  copies.check_size(Files.size(file))
  entries = copies.read(await Files.read_bytes(file) else fail FileProblem.unopened)
  merge = library.add_all(entries) else fail FileProblem.no_room
  notice = report(merge)

  // A large copy takes seconds to paint, which would use up the notice's time.
  await next_draw()

  // A child who missed a loss might throw the copy away, so that stays until it's dismissed.
  if merge.left_out.is_empty() {
    toasts.show(notice, kind: :success, duration: 10s)
  } else {
    toasts.show(notice, kind: :warning, duration: 0s)
  }
}

table reason_for(problem: FileProblem) -> Str {
  :too_big           => "That file is over 10 MB, which is too big for a star chart."
  :unopened          => "That file couldn't be opened."
  :blank             => "That file is empty."
  :not_a_chart       => "That file isn't a copy of a star chart. Look for star-chart.json."
  :broken            => "That copy is cut short or broken, so it can't be read."
  :no_constellations => "That copy has no constellations in it."
  :no_room           => "This browser can't keep that copy. It may be full."
}

fn report(merge: Merge) -> Text {
  blocked =
    merge.left_out.filter_map(it => if it is :stars_taken(newcomer) { newcomer } else { none })
  reasons = [
    (
      merge.left_out.count(it => it is :damaged),
      "couldn't be read, so it was left out.",
      "couldn't be read, so they were left out.",
    ),
    (
      merge.left_out.count(it => it is :already_there),
      "was left out, because it's on your chart already.",
      "were left out, because they're on your chart already.",
    ),
    (
      blocked.size,
      "was left out, because another constellation has some of its stars.",
      "were left out, because other constellations have some of their stars.",
    ),
  ]

  var notice = "{merge.added.with_noun("constellation was", "constellations were")} added."
  for (count, of_one, of_many) in reasons {
    if count > 0 { notice.add(" {count.with_noun(of_one, of_many)}") }
  }

  named = blocked[..min(blocked.size, max_named)]
  for newcomer in named { notice.add("\n{who_blocked(newcomer, merge.atlas)}") }
  rest = blocked.size - named.size
  if rest > 0 {
    notice.add("\n{rest.with_noun("more was", "more were")} left out for the same reason.")
  }

  notice
}

// It goes by the chart as it ends up, since one from later in the file may have a star too.
fn who_blocked(newcomer: Constellation, chart: Atlas) -> Text {
  var holders = chart.holders_of(newcomer.stars).map(holder => {
    name = atlas.mention(holder.name)
    if holder.name == newcomer.name { "another called {name}" } else { name }
  })

  last = holders.pop() else panic("a blocked constellation has a star that's held")
  have = if holders.is_empty() { "{last} has" } else { "{holders.join(", ")} and {last} have" }
  "{atlas.mention(newcomer.name)} was left out because {have} some of its stars."
}
