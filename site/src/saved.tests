// Saving while storage is full, and while other tabs save too.
import random
import test_tabs { BrowserTab, css, open_tab }
import ./designs
import ./levels { Level }
import ./player { Earplugs, play_perfectly, play_with_a_peel }
import ./score { Score }
import ./sound { Speaker }

with test_tabs, Speaker = Earplugs {}

const notice = "Your changes couldn't be saved on this device."

fn finish(tab: BrowserTab, level: Level) {
  tab.click(css(".choice-{level.name}"))
  play_perfectly(tab, rows: if level == :ostia { 4 } else { 5 })
}

fn stars(tab: BrowserTab) -> List<Int> {
  Level.all[..3].map(level => tab.count(css(".choice-{level.name} .earned")))
}

test "a border that couldn't be saved is saved with the next, or the player is told again" {
  set_time_limit(120s)
  is_full_again = each(false, true)
  first = open_tab("/")
  first.set_storage_full(true)
  finish(first, :ostia)
  first.click("Dismiss")
  first.set_storage_full(false)
  second = open_tab("/")
  finish(second, :athens)
  second.close()

  first.set_storage_full(is_full_again)
  finish(first, :knossos)
  expect first.is_visible(notice) == is_full_again
  expect stars(first) == [3, 3, 3]
  first.reload()
  expect first.browser_messages().has("Leave site?") == is_full_again
  expect stars(first) == if is_full_again { [0, 0, 3] } else { [3, 3, 3] }
}

test "a wall keeps the better border, whether that's the unsaved one or another tab's" {
  set_time_limit(120s)
  is_first_better = each(false, true)
  first = open_tab("/")
  first.set_storage_full(true)
  if is_first_better { play_perfectly(first) } else { play_with_a_peel(first) }
  first.set_storage_full(false)
  second = open_tab("/")
  if is_first_better { play_with_a_peel(second) } else { play_perfectly(second) }

  finish(first, :knossos)
  first.reload()
  expect stars(first) == [3, 3, 0]
  expect first.name_of(css(".choice-ostia")) == "Ostia (Sure hand)"
  expect first.attribute(css(".choice-ostia"), "data-tip") == "Best: 100% in 4 flips"
}

// For each of the first four walls, the flips that its best border took. All of them are perfect.
type Bests = List<Int?>

const no_borders: Bests = [none, none, none, none]

fn with_border(take bests: Bests, wall: Int, flips: Int?) -> Bests {
  if flips is some(count) { bests[wall] = min(count, bests[wall] else count) }
  bests
}

fn saved_text(bests: Bests) -> Text {
  json.encode(Portfolio {
    works: Level.all[..4].filter_map(level => Work {
      level,
      score: Score { tiles: 100, wrong: 0, flips: try bests[Int(level)] },
      tiles: designs.design(level).rows.flat_map(row => row),
    }),
  })
}

fn in_storage(tab: BrowserTab) -> Bests {
  saved = json.decode<Portfolio>(tab.stored(:local, "portfolio") else return no_borders)
  Level.all[..4].map(level => saved.best(level)?.score.flips)
}

// Each game takes seconds, so this draws a few long sessions and not many short ones.
test "whatever storage and other tabs have done, a finish saves every best border or says so" {
  set_time_limit(240s)
  var rng = random.new(each(0..4))
  var stored = no_borders, played = no_borders
  tab = open_tab("/")
  for game in 0..6 {
    // Other tabs save better borders and worse ones, or wipe the gallery. A frozen tab misses that.
    tab.set_storage_full(false)
    for _ in 0..rng.below(3) {
      other = with_border(stored, rng.below(4), rng.between(3, 8))
      stored = if rng.chance(0.2) { no_borders } else { other }
      tab.store(:local, "portfolio", saved_text(stored), is_heard: rng.chance(0.7))
    }

    if tab.is_visible(notice) and rng.chance(0.7) { tab.click("Dismiss") }
    is_full = game < 5 and rng.chance(0.5)
    tab.set_storage_full(is_full)
    level = Level.all[rng.below(3)]
    finish(tab, level)

    played = with_border(played, Int(level), level.sheets)
    var bests = copy stored
    for wall, flips in played { bests = with_border(bests, wall, flips) }
    if not is_full { stored = bests }
    expect in_storage(tab) == stored
    if stored != bests { expect tab.is_visible(notice) }
    if not is_full { expect not tab.is_visible(notice) }
    for wall, best in bests {
      tip = best.map(flips => "Best: 100% in {flips} flips") else "Not finished yet"
      expect tab.attribute(css(".choice-{Level.all[wall].name}"), "data-tip") == tip
    }
  }

  tab.reload()
  expect tab.browser_messages() == []
}

type Step = mute | guide | fill | make_room | dismiss | other_tab(Settings)
type Steps = List<Step> where it.size <= 8

// Starts with a save that fails.
fn expect_settings_saved_or_told(steps: [Step]) {
  tab = open_tab("/")
  tab.store(:local, "settings", json.encode(Settings {}))
  var is_full = false
  for step in [Step.fill, :mute] + steps {
    match step {
      :fill | :make_room => is_full = step == :fill
      :dismiss => if tab.is_visible(notice) { tab.click("Dismiss") }
      :other_tab(chosen) => if not is_full { tab.store(:local, "settings", json.encode(chosen)) }
      :mute | :guide => {
        tab.set_storage_full(is_full)
        tab.click(if step == :mute { "Mute" } else { "Slow and guided" })
        shown = Settings {
          is_guided: tab.attribute("Slow and guided", "aria-pressed") == "true",
          is_muted: tab.attribute("Mute", "aria-pressed") == "true",
        }

        is_saved = tab.stored(:local, "settings") == json.encode(shown)
        expect is_saved or (is_full and tab.is_visible(notice))
        expect is_full or not tab.is_visible(notice)
        tab.set_storage_full(false)
      }
    }
  }
}

test "a setting is saved whenever there's room, and otherwise the player is told" (steps: Steps) {
  expect_settings_saved_or_told(steps)
}

test "a second failure of a setting is told, and another tab's save doesn't block the next" {
  expect_settings_saved_or_told([:dismiss, :guide])
  expect_settings_saved_or_told([:make_room, :other_tab(Settings { is_muted: true }), :guide])
}
