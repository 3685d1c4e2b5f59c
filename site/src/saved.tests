// The browser's storage: what's read from earlier visits, and then saving while it's full or other
// tabs save too. The saves that are read are written by hand, and not by the page's own code.
import random
import test_tabs { BrowserTab, css, open_blank_tab, open_tab, role }
import ./colors
import ./designs
import ./eyes { grid, ostia_design, shapes_in }
import ./levels { Level }
import ./player { Earplugs, play_perfectly, play_with_a_peel }
import ./score { Score }
import ./sound { Speaker }

with test_tabs, Speaker = Earplugs {}

const notice = "Your changes couldn't be saved on this device."

// A border as it's saved, from the letters of its colors.
fn work_json(wall: Str, letters: Str, wrong: Int) -> Text {
  laid = colors.from_letters(letters) else panic("not colors")
  `{"level":"WALL","score":{"tiles":108,"wrong":WRONG,"flips":7},"tiles":["TILES"]}`
    .replace("WALL", wall)
    .replace("WRONG", "{wrong}")
    .replace("TILES", laid.map(color => color.name).join(`","`))
}

fn open_with_saved(works: [Text]) -> BrowserTab {
  tab = open_blank_tab()
  tab.store(:local, "portfolio", `{"works":[` + works.join(",") + `]}`)
  tab.visit("/")
  tab
}

test "a border from an earlier visit shows its wrong colors, its stars and its score" {
  (wrong, stars, percent) = each((2, 2, 98), (11, 1, 89), (33, 0, 69))
  design = ostia_design().join("")
  letters = "r".repeat(wrong) + design[wrong..]
  tab = open_with_saved([work_json("ostia", letters, wrong)])
  expect grid(shapes_in(tab, ".choice-ostia .laid")).join("") == letters
  expect tab.count(css(".choice-ostia .earned")) == stars
  expect tab.attribute(css(".choice-ostia"), "data-tip") == "Best: {percent}% in 7 flips"
}

test "borders that were saved before there were peels stay, and a perfect one has Sure hand" {
  ostia = ostia_design().join("")
  chevrons = designs.design(:knossos).rows.flat_map(row => row).map(color => "{color.letter}")
  knossos = "ppp" + chevrons[3..].join("")
  tab = open_with_saved([work_json("ostia", ostia, 0), work_json("knossos", knossos, 3)])
  expect grid(shapes_in(tab, ".choice-ostia .laid")).join("") == ostia
  expect grid(shapes_in(tab, ".choice-knossos .laid", rows: 5), rows: 5).join("") == knossos
  expect tab.count(css(".choice-ostia .earned")) == 3
  expect tab.count(css(".choice-knossos .earned")) == 2

  expect tab.texts(css(".choice-ostia .sure-hand")) == ["Sure hand"]
  expect tab.count(css(".sure-hand")) == 1
  expect tab.name_of(css(".choice-ostia")) == "Ostia (Sure hand)"
  expect tab.name_of(css(".choice-knossos")) == "Knossos"
}

test "a saved border gives its peels, and counts as no border unless they're from 0 to 3" {
  (peels, tip) = each(
    ("0", "Best: 100% in 7 flips"),
    ("1", "Best: 100% in 7 flips and 1 peel"),
    ("3", "Best: 100% in 7 flips and 3 peels"),
    ("4", "Not finished yet"),
    ("-1", "Not finished yet"),
    ("1.5", "Not finished yet"),
  )
  work = work_json("ostia", ostia_design().join(""), 0)
  tab = open_with_saved([work.replace(`"flips":7`, `"flips":7,"peels":` + peels)])
  expect tab.attribute(css(".choice-ostia"), "data-tip") == tip
  expect tab.count(css(".earned")) == if tip == "Not finished yet" { 0 } else { 3 }
  expect tab.is_visible("Sure hand") == (peels == "0")
}

test "a save that can't be used leaves its wall half finished, and makes way for a new border" {
  set_time_limit(120s)
  tab = open_blank_tab()
  too_short =
    `{"works":[{"level":"ostia","score":{"tiles":9,"wrong":0,"flips":4},"tiles":["red"]}]}`
  tab.store(:local, "portfolio", each("nonsense", too_short))
  tab.visit("/")
  expect shapes_in(tab, ".choice-ostia .laid").size == 84
  expect tab.count(css(".gallery .earned")) == 0 and tab.texts(css("h2")) == ["Ostia"]

  play_perfectly(tab)
  tab.reload()
  expect grid(shapes_in(tab, ".choice-ostia .laid")) == ostia_design()
}

test "a save whose score hides its wrong tiles earns no stars" {
  tab = open_with_saved([work_json("ostia", ostia_design().join("").replace("b", "r"), 0)])
  expect tab.count(css(".gallery .earned")) == 0 and tab.texts(css("h2")) == ["Ostia"]
}

test "a border from a wall that this page doesn't have leaves the others hanging" {
  set_time_limit(120s)
  design = ostia_design().join("")
  tab = open_with_saved([work_json("ostia", design, 0), work_json("rome", design, 0)])
  expect tab.count(css(".choice-ostia .earned")) == 3

  play_perfectly(tab, rows: 5)
  tab.reload()
  expect tab.count(css(".gallery .earned")) == 6
  expect tab.stored(:local, "portfolio.replaced") is some(text) and text.contains("rome")
}

type Part = whole | level | score | wrong | flips | peels | tiles

test "whatever is put in any part of one saved border, another still hangs" (
  part: Part,
  value: json.Sample,
  is_first: Bool,
) {
  var tree = json.parse(work_json("athens", "k", 0)).tree()
  match part {
    :whole => tree = value.tree()
    :wrong | :flips | :peels => expect tree.put_at(["score", part.name], value.tree())
    else => expect tree.put(part.name, value.tree())
  }

  (damaged, sound) = (tree.json(), work_json("ostia", ostia_design().join(""), 0))
  tab = open_with_saved(if is_first { [damaged, sound] } else { [sound, damaged] })
  expect tab.count(css(".choice-ostia .earned")) == 3 and tab.count(css(".gallery .earned")) == 3
}

test "two tabs that are open together each keep the other's work" {
  set_time_limit(120s)
  (first, second) = (open_tab("/"), open_tab("/"))
  second.click("Athens")
  play_perfectly(first)
  play_perfectly(second, rows: 5)
  for tab in [first, second] { expect tab.count(css(".gallery .earned")) == 6 }
}

test "a border that can't be saved is still judged, and the player is told" {
  set_time_limit(120s)
  tab = open_tab("/")
  tab.set_storage_full(true)
  play_perfectly(tab)
  expect tab.is_visible("Flawless!")
  expect tab.has_text(role(:alert), notice)

  // Leaving a finished wall doesn't ask first.
  tab.click("Athens")
  expect tab.is_visible("Greek key")
}

fn finish(tab: BrowserTab, level: Level) {
  tab.click(css(".choice-{level.name}"))
  play_perfectly(tab, rows: if level == :ostia { 4 } else { 5 })
}

fn stars(tab: BrowserTab) -> List<Int> {
  Level.all[..3].map(level => tab.count(css(".choice-{level.name} .earned")))
}

test "a border that couldn't be saved is saved with the next, or the player is told again" {
  set_time_limit(120s)
  is_full_again = each(false, true)
  first = open_tab("/")
  first.set_storage_full(true)
  finish(first, :ostia)
  first.click("Dismiss")
  first.set_storage_full(false)
  second = open_tab("/")
  finish(second, :athens)
  second.close()

  first.set_storage_full(is_full_again)
  finish(first, :knossos)
  expect first.is_visible(notice) == is_full_again
  expect stars(first) == [3, 3, 3]
  first.reload()
  expect first.browser_messages().has("Leave site?") == is_full_again
  expect stars(first) == if is_full_again { [0, 0, 3] } else { [3, 3, 3] }
}

test "a wall keeps the better border, whether that's the unsaved one or another tab's" {
  set_time_limit(120s)
  is_first_better = each(false, true)
  first = open_tab("/")
  first.set_storage_full(true)
  if is_first_better { play_perfectly(first) } else { play_with_a_peel(first) }
  first.set_storage_full(false)
  second = open_tab("/")
  if is_first_better { play_with_a_peel(second) } else { play_perfectly(second) }

  finish(first, :knossos)
  first.reload()
  expect stars(first) == [3, 3, 0]
  expect first.name_of(css(".choice-ostia")) == "Ostia (Sure hand)"
  expect first.attribute(css(".choice-ostia"), "data-tip") == "Best: 100% in 4 flips"
}

// For each of the first four walls, the flips that its best border took. All of them are perfect.
type Bests = List<Int?>

const no_borders: Bests = [none, none, none, none]

fn with_border(take bests: Bests, wall: Int, flips: Int?) -> Bests {
  if flips is some(count) { bests[wall] = min(count, bests[wall] else count) }
  bests
}

fn saved_text(bests: Bests) -> Text {
  json.encode(Portfolio {
    works: Level.all[..4].filter_map(level => Work {
      level,
      score: Score { tiles: 100, wrong: 0, flips: try bests[Int(level)] },
      tiles: designs.design(level).rows.flat_map(row => row),
    }),
  })
}

fn in_storage(tab: BrowserTab) -> Bests {
  saved = json.decode<Portfolio>(tab.stored(:local, "portfolio") else return no_borders)
  Level.all[..4].map(level => saved.best(level)?.score.flips)
}

// Each game takes seconds, so this draws a few long sessions and not many short ones.
test "whatever storage and other tabs have done, a finish saves every best border or says so" {
  set_time_limit(240s)
  var rng = random.new(each(0..4))
  var stored = no_borders, played = no_borders
  tab = open_tab("/")
  for game in 0..6 {
    // Other tabs save better borders and worse ones, or wipe the gallery. A frozen tab misses that.
    tab.set_storage_full(false)
    for _ in 0..rng.below(3) {
      other = with_border(stored, rng.below(4), rng.between(3, 8))
      stored = if rng.chance(0.2) { no_borders } else { other }
      tab.store(:local, "portfolio", saved_text(stored), is_heard: rng.chance(0.7))
    }

    if tab.is_visible(notice) and rng.chance(0.7) { tab.click("Dismiss") }
    is_full = game < 5 and rng.chance(0.5)
    tab.set_storage_full(is_full)
    level = Level.all[rng.below(3)]
    finish(tab, level)

    played = with_border(played, Int(level), level.sheets)
    var bests = copy stored
    for wall, flips in played { bests = with_border(bests, wall, flips) }
    if not is_full { stored = bests }
    expect in_storage(tab) == stored
    if stored != bests { expect tab.is_visible(notice) }
    if not is_full { expect not tab.is_visible(notice) }
    for wall, best in bests {
      tip = best.map(flips => "Best: 100% in {flips} flips") else "Not finished yet"
      expect tab.attribute(css(".choice-{Level.all[wall].name}"), "data-tip") == tip
    }
  }

  tab.reload()
  expect tab.browser_messages() == []
}

type Step = mute | guide | fill | make_room | dismiss | other_tab(Settings)
type Steps = List<Step> where it.size <= 8

// Starts with a save that fails.
fn expect_settings_saved_or_told(steps: [Step]) {
  tab = open_tab("/")
  tab.store(:local, "settings", json.encode(Settings {}))
  var is_full = false
  for step in [Step.fill, :mute] + steps {
    match step {
      :fill | :make_room => is_full = step == :fill
      :dismiss => if tab.is_visible(notice) { tab.click("Dismiss") }
      :other_tab(chosen) => if not is_full { tab.store(:local, "settings", json.encode(chosen)) }
      :mute | :guide => {
        tab.set_storage_full(is_full)
        tab.click(if step == :mute { "Mute" } else { "Slow and guided" })
        shown = Settings {
          is_guided: tab.attribute("Slow and guided", "aria-pressed") == "true",
          is_muted: tab.attribute("Mute", "aria-pressed") == "true",
        }

        is_saved = tab.stored(:local, "settings") == json.encode(shown)
        expect is_saved or (is_full and tab.is_visible(notice))
        expect is_full or not tab.is_visible(notice)
        tab.set_storage_full(false)
      }
    }
  }
}

test "a setting is saved whenever there's room, and otherwise the player is told" (steps: Steps) {
  expect_settings_saved_or_told(steps)
}

test "a second failure of a setting is told, and another tab's save doesn't block the next" {
  expect_settings_saved_or_told([:dismiss, :guide])
  expect_settings_saved_or_told([:make_room, :other_tab(Settings { is_muted: true }), :guide])
}
