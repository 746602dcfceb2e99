// Takes a drawing through the search, and shows what was found.
import widgets/toasts
import ../rules/artwork { Artwork }
import ../rules/atlas { Atlas, Constellation }
import ../rules/camera { Camera }
import ../rules/figure { Tracing }
import ../rules/geometry { Pose }
import ../rules/matches { Match }
import ../rules/search { Search }
import ./library
import ./lookout
import ./motion
import ./saving
import ./sketch

const max_stars_a_frame = 100
const trail_length = 22
const swing_time = 1900ms

// A find is shown in three acts, each of which goes from 0 to 1.
pub data Reveal { swung: F64 = 0.0, joined: F64 = 0.0, bent: F64 = 0.0 }

// `trail` has some of the latest places that were tried, oldest first.
pub data Progress {
  tracing: Tracing,
  tries: Int = 0,
  trail: List<Pose> = [],
  leader: Match? = none,
}

pub data Find { tracing: Tracing, best: Match, tries: Int, artwork: Artwork }

pub type Phase = drawing | searching(Progress) | found(Find)

pub var phase = Phase.drawing

pub var showing = Reveal {}

pub live is_drawing = @phase is :drawing

// It outlasts a search that has to be run again.
pub var typed_name = ""

// The drawing and the chart on which a search had stars, but none that would keep it in the sky.
var rim_met_on: (Tracing?, Atlas)? = none

pub live has_met_rim =
  @rim_met_on is some((tracing, chart)) and tracing == sketch.tracing and chart == saving.chart

// Once either has changed it's forgotten, even if the change is undone.
action remember_rim() {
  restart if running

  @rim_met_on = (sketch.tracing, saving.chart)
  await until not @has_met_rim
  @rim_met_on = none
}

var view_before = lookout.home

pub fn begin() {
  tracing = sketch.tracing else return
  if not @is_drawing { return }
  sketch.cancel()
  @view_before = lookout.aim
  @typed_name = sketch.sample.map(sample => "The {sample.label}") else ""
  look_for(tracing)
}

// Goes back to the drawing as it was, from any point in the search or the showing.
pub fn back_to_drawing() {
  if @is_drawing { return }
  look_for.stop()
  @phase = :drawing
  lookout.glide(@view_before, 900ms)
}

// Turns to a constellation that has been named. A drawing that's under way stays on the pane.
pub fn visit(picture: Artwork) {
  back_to_drawing()
  lookout.glide(picture.close_up, swing_time)
}

pub fn set_name(typed: Str) { @typed_name = typed }

pub fn keep() {
  :found(find) = @phase else return
  name = atlas.read_name(@typed_name) else return
  if not library.add(Constellation(name, find.tracing.figure, find.best)) {
    toasts.show("Another constellation has just taken some of those stars. Looking again…")
    return look_for(find.tracing)
  }

  look_for.stop()
  @phase = :drawing
  sketch.start_afresh()
  toasts.show("{atlas.mention(name)} is on your star chart.", kind: :success)
  lookout.glide(find.artwork.wide_view(), 1200ms)
}

action look_for(tracing: Tracing) {
  restart if running

  lookout.glide(Camera.whole_sky(lookout.aim.turn), 900ms)
  others = saving.chart.constellations.map(it => it.circle())
  var seeker = Search(tracing.figure, saving.chart.taken(), others)
  await sweep(edit seeker, tracing)
  best = seeker.find() else {
    if seeker.has_met_rim {
      remember_rim()
    } else {
      @rim_met_on = none
      toasts.show("Too few stars are left for that. Try fewer corners, or let a constellation go.")
    }

    return back_to_drawing()
  }

  await show(Find {
    artwork: Artwork(tracing.figure, best.stars),
    tracing,
    best,
    tries: seeker.tries,
  })
}

fn show(find: Find) {
  @showing = Reveal {}
  @phase = :found(find)
  lookout.glide(find.artwork.close_up, swing_time)
  await motion.play(swing_time, share => @showing.swung = motion.eased(share))
  await motion.play(1100ms, share => @showing.joined = share)
  await motion.play(1300ms, share => @showing.bent = motion.eased(share))
}

// The search could go faster, but at a star a millisecond there's time to watch it.
fn sweep(edit seeker: Search, tracing: Tracing) {
  var progress = Progress { tracing }
  @phase = :searching(progress)
  var last_frame = await Window.next_frame()
  while not seeker.is_over() {
    now = await Window.next_frame()
    seeker.advance((now - last_frame).to_int_clamped(1, max_stars_a_frame))
    last_frame = now
    if seeker.tries > progress.tries and seeker.latest is some((first, second)) {
      progress.trail.push(seeker.pose_on(first, second))
      if progress.trail.size > trail_length { _ = progress.trail.remove(0) }
    }

    (progress.tries, progress.leader) = (seeker.tries, seeker.contest.leader)
    @phase = :searching(progress)
  }
}
