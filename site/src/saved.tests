// Saving while storage is full, and while other tabs save too.
import test_tabs { BrowserTab, css, open_tab, wait }
import ./levels { Level }
import ./player { Earplugs, play_perfectly, play_with_a_peel }
import ./sound { Speaker }

with test_tabs, Speaker = Earplugs {}

const notice = "Your changes couldn't be saved on this device."

fn finish(tab: BrowserTab, level: Level) {
  tab.click(css(".choice-{level.name}"))
  play_perfectly(tab, rows: if level == :ostia { 4 } else { 5 })
}

fn stars(tab: BrowserTab) -> List<Int> {
  Level.all[..3].map(level => tab.count(css(".choice-{level.name} .earned")))
}

test "a border that couldn't be saved is saved with the next, or the player is told again" {
  set_time_limit(120s)
  is_full_again = each(false, true)
  first = open_tab("/")
  first.set_storage_full(true)
  finish(first, :ostia)
  first.click("Dismiss")
  first.set_storage_full(false)
  second = open_tab("/")
  finish(second, :athens)
  second.close()

  first.set_storage_full(is_full_again)
  finish(first, :knossos)
  expect first.is_visible(notice) == is_full_again
  expect stars(first) == [3, 3, 3]
  first.reload()
  expect first.browser_messages().has("Leave site?") == is_full_again
  expect stars(first) == if is_full_again { [0, 0, 3] } else { [3, 3, 3] }
}

test "a wall keeps the better border, whether that's the unsaved one or another tab's" {
  set_time_limit(120s)
  is_first_better = each(false, true)
  first = open_tab("/")
  first.set_storage_full(true)
  if is_first_better { play_perfectly(first) } else { play_with_a_peel(first) }
  first.set_storage_full(false)
  second = open_tab("/")
  if is_first_better { play_with_a_peel(second) } else { play_perfectly(second) }

  finish(first, :knossos)
  first.reload()
  expect stars(first) == [3, 3, 0]
  expect first.name_of(css(".choice-ostia")) == "Ostia (Sure hand)"
  expect first.attribute(css(".choice-ostia"), "data-tip") == "Best: 100% in 4 flips"
}
