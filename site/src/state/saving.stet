// Keeps the chart in the browser, and the same in every tab.
import storage
import widgets/toasts
import ../rules/atlas { Atlas }
import ../rules/merging { Merge }
import ../rules/rescue

const key = "atlas"

live slot = storage.slot(key, Atlas(), shows_notice: false)

// The slot reads all of the saved text or none. When it reads none, `rescued` is what's sound in
// that text. It stands in for the slot's value until the next change hands it over.
data Damage { text: Text, rescued: Merge? }

var damage = unreadable_text().map(text => damage_in(text))

// This is the true chart, whether or not the browser has kept it.
pub live chart = @damage?.rescued?.atlas else @slot.value

// Whether the last change is held only until a reload, or until a save that works.
pub live has_failed = @slot.has_failed

live other_tabs = storage.watch(key, on.outside_change: catch_up())

fn unreadable_text() -> Text? {
  if @slot.is_unreadable { Storage.get(:local, key) } else { none }
}

fn damage_in(text: Str) -> Damage { Damage { text, rescued: rescue.from_text(text) } }

// Takes in what another tab has saved, even if this one hasn't been told of it yet.
pub fn catch_up() {
  @slot.read_again()
  text = unreadable_text()
  if text != @damage?.text { @damage = text.map(it => damage_in(it)) }
}

// Changes the newest chart and saves it. The change holds even if the save fails.
pub fn change<R: Owned>(make_change: pure fn(edit Atlas) -> R) -> R {
  catch_up()
  hand_over_rescued()
  @slot.change(make_change)
}

// The first save that works puts the damaged text aside, under "atlas.unread".
fn hand_over_rescued() {
  Damage { text, rescued } = @damage else return
  @slot.set((rescued else return).atlas)
  @damage = if @slot.is_unreadable { Damage { text, rescued: none } } else { none }
}

// Returns false if the browser can't keep `next`, and the chart is then as it was. A damaged text
// may still have been put aside, since what was rescued from it may fit.
pub fn try_replace(next: Atlas) -> Bool {
  before = change(it => replace(edit it, next))
  if not @slot.has_failed { return true }

  // The slot holds on to what it couldn't save, which would make every later save fail too.
  change(it => it = before)
  false
}

// The next save replaces what couldn't be read, so the warning stays until it's dismissed.
task warn_of_damage {
  run while @damage is not none
  restart on @damage?.text

  toasts.show(damage_notice(@damage?.rescued?.left_out.size), kind: :warning, duration: 0s)
}

fn damage_notice(left_out: Int?) -> Text {
  match left_out {
    none => "The chart that was saved in this browser couldn't be read, so this is a new one."
    some(1) => "1 saved constellation couldn't be read, so the chart is without it."
    some(n) => "{n} saved constellations couldn't be read, so the chart is without them."
  }
}
