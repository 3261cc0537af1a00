import test_tabs { BrowserTab, css, open_tab, wait }
import ../timekeeper { call_penalty, clock_shows, play, set_clock, sheet_rows, text_of }

with test_tabs

test "the clock runs from a faceoff to a whistle" {
  tab = open_tab("/")
  wait(10s)
  expect clock_shows(tab) == "20:00"
  play(tab, 26s)
  wait(1m)
  expect clock_shows(tab) == "19:34" and text_of(tab, ".clock-state") == "Stopped"

  // These are the lamps of the 1, the 9, the colon, the 3 and the 4.
  lit = [1, 2, 3, 4, 5].map(place => tab.count(css(".game-clock g:nth-of-type({place}) .lit")))
  expect lit == [2, 6, 2, 5, 4]
}

test "the clock stops at the end of a period, and waits for the next to be set up" {
  tab = open_tab("/")
  tab.click("Start clock")
  wait(21m)
  expect clock_shows(tab) == "0:00" and tab.is_disabled("Start clock")
  tab.click("Set up 2nd period")
  wait(5s)
  expect clock_shows(tab) == "20:00" and text_of(tab, ".period") == "2nd period"
}

fn at_the_end_of_regulation() -> BrowserTab {
  tab = open_tab("/")
  for period in ["2nd", "3rd"] {
    set_clock(tab, "0")
    tab.click("Set up {period} period")
  }

  set_clock(tab, "0")
  tab
}

test "a tie goes to overtime, where a goal lets the game be ended" {
  tab = at_the_end_of_regulation()
  tab.click("Set up OT")
  expect text_of(tab, ".game-clock, .strength") == "5:00 | 3 on 3"
  call_penalty(tab, "Home", 4, "major")
  expect text_of(tab, ".strength") == "3 on 4" and not tab.is_visible("End the game")
  play(tab, 10s)
  tab.click("Goal for Visitors")
  tab.click("End the game")
  expect text_of(tab, ".clock-state, .occupant") == "Final" and tab.is_disabled("Start clock")
  expect sheet_rows(tab, "penalties")
    == ["Home | #4 | Major | 5:00 | OT 5:00 | OT 5:00 | End of game | Unfinished"]
  tab.click(css("button[aria-label=Game]"))
  tab.click("Resume the game")
  expect text_of(tab, ".clock-state, .time-left") == "Stopped | 4:50"
}

test "a penalty at the final buzzer never starts" {
  tab = at_the_end_of_regulation()
  call_penalty(tab, "Home", 4)
  tab.click("End the game")
  expect text_of(tab, ".penalties .time") == "Never | End of game"
}

test "a double tap on Whistle doesn't start the clock again" {
  tab = open_tab("/")
  tab.click("Start clock")
  wait(5s)
  tab.double_click("Whistle")
  wait(5s)
  expect clock_shows(tab) == "19:55"
}

test "overtime isn't offered when one team is ahead" {
  tab = at_the_end_of_regulation()
  tab.click("Goal for Home")
  expect tab.is_visible("End the game") and not tab.is_visible("Set up OT")
}

test "overtime has the league's length and number of skaters" {
  tab = at_the_end_of_regulation()
  tab.click("League settings")
  tab.type("Overtime", "10")
  tab.type("OT skaters", "4 on 4")
  tab.click("Save")
  tab.click("Set up OT")
  expect text_of(tab, ".game-clock, .strength") == "10:00 | 4 on 4"
}
