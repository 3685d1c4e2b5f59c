// Which border the gallery shows for a wall.
import test_tabs { css, open_tab }
import ./eyes { grid, ostia_design, shapes_in, whole, wrong_at_ostia }
import ./player {
  Earplugs, finish_perfectly, flip_at, play_blindly, play_perfectly, play_with_a_peel, position,
  right_hinge, start,
}
import ./sound { Speaker }

with test_tabs, Speaker = Earplugs {}

test "a finished border hangs in the gallery with its mistakes, until a better one is made" {
  set_time_limit(120s)
  tab = open_tab("/")
  flips = play_blindly(tab)
  botched = shapes_in(tab, ".wall .laid")
  tab.reload()
  expect tab.texts(css("h2")) == ["Knossos"]
  expect shapes_in(tab, ".choice-ostia .laid") == botched
  wrong = wrong_at_ostia(botched).size
  expect tab.attribute(css(".choice-ostia"), "data-tip")
    == "Best: {100 * (108 - wrong) / 108}% in {flips} flips"

  tab.click("Ostia")
  play_perfectly(tab)
  tab.click("Play again")
  _ = play_blindly(tab)
  expect grid(shapes_in(tab, ".choice-ostia .laid")) == ostia_design()
  expect tab.count(css(".choice-ostia .earned")) == 3 and tab.count(css(".gallery .earned")) == 3
  expect tab.attribute(css(".choice-ostia"), "data-tip") == "Best: 100% in 4 flips"
}

test "a perfect border with no peel outranks one with a peel and fewer flips" {
  set_time_limit(120s)
  tab = open_tab("/")
  ostia = css(".choice-ostia")
  play_with_a_peel(tab)
  expect tab.attribute(ostia, "data-tip") == "Best: 100% in 5 flips and 1 peel"
  expect tab.name_of(ostia) == "Ostia"

  tab.click("Play again")
  start(tab)
  flip_at(tab, right_hinge(tab))
  filled = whole(position(tab))
  for _ in 0..2 { flip_at(tab, filled) }

  finish_perfectly(tab)
  expect tab.is_visible(css(".verdict .sure-hand")) and tab.name_of(ostia) == "Ostia (Sure hand)"
  tab.reload()
  tab.click(ostia)
  play_with_a_peel(tab)
  expect tab.attribute(ostia, "data-tip") == "Best: 100% in 6 flips"
  expect tab.texts(css(".choice-ostia .sure-hand")) == ["Sure hand"]
}
