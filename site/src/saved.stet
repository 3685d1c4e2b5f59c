// What the browser keeps between visits. Once a slot's save has failed, it takes in nothing from
// other tabs, and only `set` will write over what they've saved. Its own notice only comes once.
import json { Json }
import storage
import ./portfolio { Portfolio, Work, read_portfolio }

pub data Settings { is_guided: Bool = false, is_muted: Bool = false }
Settings is Json

const works_key = "portfolio"

live choices = storage.slot("settings", Settings {}, shows_notice: false)
live works = storage.slot(works_key, Portfolio {}, from_text: read_portfolio, shows_notice: false)

// The best borders that were finished in this tab, whether or not they could be saved.
var made_here = Portfolio {}

pub var failed_saves = 0

pub live settings = @choices.value
pub live portfolio = @works.value
pub live has_unsaved_border = @works.has_failed
pub live has_unsaved_changes = @works.has_failed or @choices.has_failed

pub fn offer(work: Work) {
  @made_here.offer(work)
  var all = stored_portfolio() else Portfolio {}
  all.offer_all(@made_here)
  @works.set(all)
  if @works.has_failed { @failed_saves += 1 }
}

fn stored_portfolio() -> Portfolio? { read_portfolio(try Storage.get(:local, works_key)) }

pub fn toggle_guide() { change_settings(it => it.is_guided = not it.is_guided) }

pub fn toggle_sound() { change_settings(it => it.is_muted = not it.is_muted) }

fn change_settings(make_change: pure fn(edit Settings)) {
  @choices.change(make_change)

  // An earlier failure may be all that stopped it.
  if @choices.has_failed { @choices.set(@choices.value) }
  if @choices.has_failed { @failed_saves += 1 }
}
