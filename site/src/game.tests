import test_tabs { open_tab }
import ./player { Earplugs, flip_at, right_hinge }

with test_tabs, Speaker = Earplugs {}

test "a reload asks first if a wall is under way" {
  tab = open_tab("/")
  tab.click("Start")
  flip_at(tab, right_hinge(tab))
  tab.reload()
  expect tab.browser_messages() == ["Leave site?"]
}
