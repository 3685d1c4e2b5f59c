// What the browser keeps between visits: the gallery and the settings, each in a slot.
import json { Json }
import storage
import ./portfolio { Portfolio, Work, read_portfolio }

pub data Settings { is_guided: Bool = false, is_muted: Bool = false }
Settings is Json

const works_key = "portfolio"

// A slot's own notice never comes back once it's dismissed, so notice.stet draws one in its place.
live choices = storage.slot("settings", Settings {}, shows_notice: false)
live works = storage.slot(works_key, Portfolio {}, from_text: read_portfolio, shows_notice: false)

// This is only here to bring that notice back. It's the notice's key, so each failure gets a new
// one.
pub var failed_saves = 0

// The best borders that were finished in this tab, whether or not they could be saved.
var made_here = Portfolio {}

pub live settings = @choices.value
pub live portfolio = @works.value
pub live has_unsaved_border = @works.has_failed
pub live has_unsaved_changes = @works.has_failed or @choices.has_failed

pub fn offer(work: Work) {
  @made_here.offer(work)
  var all = stored_portfolio() else Portfolio {}
  all.offer_all(@made_here)
  overwrite(@works, all)
}

// A slot whose save has failed takes in nothing more from other tabs, so this goes around it to
// find their borders.
fn stored_portfolio() -> Portfolio? { read_portfolio(try Storage.get(:local, works_key)) }

pub fn toggle_guide() { change_settings(it => it.is_guided = not it.is_guided) }

pub fn toggle_sound() { change_settings(it => it.is_muted = not it.is_muted) }

fn change_settings(make_change: pure fn(edit Settings)) {
  @choices.change(make_change)
  if @choices.has_failed { overwrite(@choices, @choices.value) }
}

// This is how either slot recovers. Once a save has failed, `change` won't write over what another
// tab has saved since, even if there's room. `set` will, so only its failures count.
fn overwrite<T: Json + Copy + Owned>(slot: storage.slot<T>, value: T) {
  slot.set(value)
  if slot.has_failed { @failed_saves += 1 }
}
