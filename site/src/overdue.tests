import test_tabs { BrowserTab, open_tab, role, wait }
import ./timekeeper { call_penalty, play, set_clock, warnings }

with test_tabs

const warning = "Overdue: let out Home #4."

fn with_a_second_to_serve() -> BrowserTab {
  tab = open_tab("/")
  call_penalty(tab, "Home", 4)
  play(tab, 119s)
  tab
}

test "undoing a whistle says whose release the clock caught up past" {
  tab = with_a_second_to_serve()
  wait(10s)
  tab.click("Undo whistle")
  expect tab.is_visible(warning)
}

test "two quick nudges don't hide a release" {
  tab = with_a_second_to_serve()
  tab.double_click("Take a second off")
  expect tab.is_visible(warning)
}

test "undoing a correction takes back its warning" {
  tab = with_a_second_to_serve()
  set_clock(tab, "8:01")
  expect tab.is_visible(warning)
  tab.click("Undo clock correction")
  expect warnings(tab) == ""
}

test "nobody is overdue once the game is over" {
  tab = with_a_second_to_serve()
  tab.click(role(:button, "Game"))
  tab.click("End the game now")
  set_clock(tab, "19:00")
  expect warnings(tab) == ""
}
