import json
import test_tabs { BrowserTab, css, open_blank_tab, open_tab, role, wait }
import ./colors
import ./designs
import ./eyes { grid, ostia_design, shapes_in, whole, wrong_at_ostia }
import ./player {
  Earplugs, finish_perfectly, flip_at, play_blindly, play_perfectly, play_with_a_peel, position,
  right_hinge, start, tally,
}
import ./sound { Speaker }

with test_tabs, Speaker = Earplugs {}

test "a finished border hangs in the gallery with its mistakes, until a better one is made" {
  set_time_limit(120s)
  tab = open_tab("/")
  flips = play_blindly(tab)
  botched = shapes_in(tab, ".wall .laid")
  tab.reload()
  expect tab.texts(css("h2")) == ["Knossos"]
  expect shapes_in(tab, ".choice-ostia .laid") == botched
  wrong = wrong_at_ostia(botched).size
  expect tab.attribute(css(".choice-ostia"), "data-tip")
    == "Best: {100 * (108 - wrong) / 108}% in {flips} flips"

  tab.click("Ostia")
  play_perfectly(tab)
  tab.click("Play again")
  _ = play_blindly(tab)
  expect grid(shapes_in(tab, ".choice-ostia .laid")) == ostia_design()
  expect tab.count(css(".choice-ostia .earned")) == 3 and tab.count(css(".gallery .earned")) == 3
  expect tab.attribute(css(".choice-ostia"), "data-tip") == "Best: 100% in 4 flips"
}

test "a perfect border with no peel outranks one with a peel and fewer flips" {
  set_time_limit(120s)
  tab = open_tab("/")
  ostia = css(".choice-ostia")
  play_with_a_peel(tab)
  expect tab.attribute(ostia, "data-tip") == "Best: 100% in 5 flips and 1 peel"
  expect tab.name_of(ostia) == "Ostia"

  tab.click("Play again")
  start(tab)
  flip_at(tab, right_hinge(tab))
  filled = whole(position(tab))
  for _ in 0..2 { flip_at(tab, filled) }

  finish_perfectly(tab)
  expect tab.is_visible(css(".verdict .sure-hand")) and tab.name_of(ostia) == "Ostia (Sure hand)"
  tab.reload()
  tab.click(ostia)
  play_with_a_peel(tab)
  expect tab.attribute(ostia, "data-tip") == "Best: 100% in 6 flips"
  expect tab.texts(css(".choice-ostia .sure-hand")) == ["Sure hand"]
}

test "two tabs that are open together each keep the other's work" {
  set_time_limit(120s)
  (first, second) = (open_tab("/"), open_tab("/"))
  second.click("Athens")
  play_perfectly(first)
  play_perfectly(second, rows: 5)
  for tab in [first, second] { expect tab.count(css(".gallery .earned")) == 6 }
}

test "leaving a wall that's under way asks first, and waits for the answer" {
  tab = open_tab("/")
  tab.click("Start")
  flip_at(tab, right_hinge(tab))
  tab.click("Athens")
  tab.click("Keep working")
  expect tab.is_visible("Resume") and tally(tab) == [81, 0, 1]

  tab.click("Start over")
  tab.click("Chip them out")
  expect tab.is_focused("Start") and tally(tab) == [108, 0, 0] and position(tab) == 0.0
}

test "a flip that's in midair doesn't land on the next wall" {
  tab = open_tab("/")
  tab.click("Start")
  wait(1s)
  tab.press("space")
  tab.click("Knossos")
  tab.press("space")
  wait(2s)
  expect tab.is_visible(role(:button, "Flip")) and tally(tab) == [170, 0, 0]
}

test "a save that can't be used leaves its wall half finished, and makes way for a new border" {
  set_time_limit(120s)
  tab = open_blank_tab()
  too_short =
    `{"works":[{"level":"ostia","score":{"tiles":9,"wrong":0,"flips":4},"tiles":["red"]}]}`
  tab.store(:local, "portfolio", each("nonsense", too_short))
  tab.visit("/")
  expect shapes_in(tab, ".choice-ostia .laid").size == 84
  expect tab.count(css(".gallery .earned")) == 0 and tab.texts(css("h2")) == ["Ostia"]

  play_perfectly(tab)
  tab.reload()
  expect grid(shapes_in(tab, ".choice-ostia .laid")) == ostia_design()
}

// A border as it's saved, from the letters of its colors.
fn work_json(wall: Str, letters: Str, wrong: Int) -> Text {
  laid = colors.from_letters(letters) else panic("not colors")
  `{"level":"WALL","score":{"tiles":108,"wrong":WRONG,"flips":7},"tiles":["TILES"]}`
    .replace("WALL", wall)
    .replace("WRONG", "{wrong}")
    .replace("TILES", laid.map(color => color.name).join(`","`))
}

fn open_with_saved(works: [Text]) -> BrowserTab {
  tab = open_blank_tab()
  tab.store(:local, "portfolio", `{"works":[` + works.join(",") + `]}`)
  tab.visit("/")
  tab
}

test "a border from an earlier visit shows its wrong colors, its stars and its score" {
  (wrong, stars, percent) = each((2, 2, 98), (11, 1, 89), (33, 0, 69))
  design = ostia_design().join("")
  letters = "r".repeat(wrong) + design[wrong..]
  tab = open_with_saved([work_json("ostia", letters, wrong)])
  expect grid(shapes_in(tab, ".choice-ostia .laid")).join("") == letters
  expect tab.count(css(".choice-ostia .earned")) == stars
  expect tab.attribute(css(".choice-ostia"), "data-tip") == "Best: {percent}% in 7 flips"
}

test "borders that were saved before there were peels stay, and a perfect one has Sure hand" {
  ostia = ostia_design().join("")
  chevrons = designs.design(:knossos).rows.flat_map(row => row).map(color => "{color.letter}")
  knossos = "ppp" + chevrons[3..].join("")
  tab = open_with_saved([work_json("ostia", ostia, 0), work_json("knossos", knossos, 3)])
  expect grid(shapes_in(tab, ".choice-ostia .laid")).join("") == ostia
  expect grid(shapes_in(tab, ".choice-knossos .laid", rows: 5), rows: 5).join("") == knossos
  expect tab.count(css(".choice-ostia .earned")) == 3
  expect tab.count(css(".choice-knossos .earned")) == 2

  expect tab.texts(css(".choice-ostia .sure-hand")) == ["Sure hand"]
  expect tab.count(css(".sure-hand")) == 1
  expect tab.name_of(css(".choice-ostia")) == "Ostia (Sure hand)"
  expect tab.name_of(css(".choice-knossos")) == "Knossos"
}

test "a saved border gives its peels, and counts as no border unless they're from 0 to 3" {
  (peels, tip) = each(
    ("0", "Best: 100% in 7 flips"),
    ("1", "Best: 100% in 7 flips and 1 peel"),
    ("3", "Best: 100% in 7 flips and 3 peels"),
    ("4", "Not finished yet"),
    ("-1", "Not finished yet"),
    ("1.5", "Not finished yet"),
  )
  work = work_json("ostia", ostia_design().join(""), 0)
  tab = open_with_saved([work.replace(`"flips":7`, `"flips":7,"peels":` + peels)])
  expect tab.attribute(css(".choice-ostia"), "data-tip") == tip
  expect tab.count(css(".earned")) == if tip == "Not finished yet" { 0 } else { 3 }
  expect tab.is_visible("Sure hand") == (peels == "0")
}

test "a save whose score hides its wrong tiles earns no stars" {
  tab = open_with_saved([work_json("ostia", ostia_design().join("").replace("b", "r"), 0)])
  expect tab.count(css(".gallery .earned")) == 0 and tab.texts(css("h2")) == ["Ostia"]
}

test "a border from a wall that this page doesn't have leaves the others hanging" {
  set_time_limit(120s)
  design = ostia_design().join("")
  tab = open_with_saved([work_json("ostia", design, 0), work_json("rome", design, 0)])
  expect tab.count(css(".choice-ostia .earned")) == 3

  play_perfectly(tab, rows: 5)
  tab.reload()
  expect tab.count(css(".gallery .earned")) == 6
  expect tab.stored(:local, "portfolio.replaced") is some(text) and text.contains("rome")
}

type Part = whole | level | score | wrong | flips | peels | tiles

test "whatever is put in any part of one saved border, another still hangs" (
  part: Part,
  value: json.Sample,
  is_first: Bool,
) {
  var tree = json.parse(work_json("athens", "k", 0)).tree()
  match part {
    :whole => tree = value.tree()
    :wrong | :flips | :peels => expect tree.put_at(["score", part.name], value.tree())
    else => expect tree.put(part.name, value.tree())
  }

  (damaged, sound) = (tree.json(), work_json("ostia", ostia_design().join(""), 0))
  tab = open_with_saved(if is_first { [damaged, sound] } else { [sound, damaged] })
  expect tab.count(css(".choice-ostia .earned")) == 3 and tab.count(css(".gallery .earned")) == 3
}

test "a border that can't be saved is still judged, and the player is told" {
  set_time_limit(120s)
  tab = open_tab("/")
  tab.set_storage_full(true)
  play_perfectly(tab)
  expect tab.is_visible("Flawless!")
  expect tab.has_text(role(:alert), "Your changes couldn't be saved on this device.")

  // Leaving a finished wall doesn't ask first.
  tab.click("Athens")
  expect tab.is_visible("Greek key")
}
