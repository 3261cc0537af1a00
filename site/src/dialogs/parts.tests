import test_tabs { css, open_tab }
import ../timekeeper { call_penalty, set_clock, text_of }

with test_tabs

test "no form takes a clock time that could be either minutes or seconds" {
  set_time_limit(120s)
  tab = open_tab("/")
  set_clock(tab, "0:01")
  call_penalty(tab, "Home", 4)
  tab.click("Goal for Home")
  (button, field) = each(
    ("Correct the clock", "The scoreboard shows"),
    ("Penalty to Visitors", "Clock"),
    ("Change Home #4 at 1st 0:01", "Clock"),
    ("Change the goal at 1st 0:01", "Clock"),
  )

  before = text_of(tab, ".game-clock, .game-sheet td")
  tab.click(button)
  if button == "Penalty to Visitors" { tab.type("Player", "7") }
  for typed in ["1", "05", " 20 ", "45", "99"] {
    tab.type(field, typed)
    tab.click(css("dialog footer .primary"))
    expect text_of(tab, ".game-clock, .game-sheet td") == before
    expect text_of(tab, "dialog [role=alert]").starts_with("Type minutes and seconds")
  }
}
