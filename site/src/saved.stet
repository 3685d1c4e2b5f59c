// What the browser keeps between visits.
import json { Json }
import storage
import ./portfolio { Portfolio, Work, read_portfolio }

pub data Settings { is_guided: Bool = false, is_muted: Bool = false }
Settings is Json

live choices = storage.slot("settings", Settings {})
live works = storage.slot("portfolio", Portfolio {}, from_text: read_portfolio)

pub live settings = @choices.value
pub live portfolio = @works.value
pub live has_unsaved_border = @works.has_failed

pub fn offer(work: Work) { @works.change(it => it.offer(work)) }

pub fn toggle_guide() { @choices.change(it => it.is_guided = not it.is_guided) }

pub fn toggle_sound() { @choices.change(it => it.is_muted = not it.is_muted) }
