import test_tabs { open_tab }
import ./player { Earplugs, flip_at, right_hinge, tally }

test "a flip thuds and has a note for each tile, until it's muted"
    with test_tabs, Speaker = Earplugs {} {
  tab = open_tab("/")
  tab.click("Start")
  flip_at(tab, right_hinge(tab) + 1)
  [on_paper, wrong, _] = tally(tab) else panic("no tally")
  notes = Speaker.play.calls[0].args.notes
  expect notes.size == 1 + 108 - on_paper
  expect notes.count(note => note.pitch < 300.0) == 1 + wrong

  tab.click("Mute")
  flip_at(tab, 30)
  expect tally(tab)[2] == 2 and Speaker.play.calls.size == 1
}
