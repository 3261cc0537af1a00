import test_tabs { css, open_tab, wait }
import ../timekeeper { clock_shows, play, text_of }

with test_tabs

test "the clock runs from a faceoff to a whistle" {
  tab = open_tab("/")
  wait(10s)
  expect clock_shows(tab) == "20:00"
  play(tab, 26s)
  wait(1m)
  expect clock_shows(tab) == "19:34" and text_of(tab, ".clock-state") == "Stopped"

  // These are the lamps of the 1, the 9, the colon, the 3 and the 4.
  lit = [1, 2, 3, 4, 5].map(place => tab.count(css(".game-clock g:nth-of-type({place}) .lit")))
  expect lit == [2, 6, 2, 5, 4]
}

test "the clock stops at the end of a period, and waits for the next to be set up" {
  tab = open_tab("/")
  tab.click("Start clock")
  wait(21m)
  expect clock_shows(tab) == "0:00" and tab.is_disabled("Start clock")
  tab.click("Set up 2nd period")
  wait(5s)
  expect clock_shows(tab) == "20:00" and text_of(tab, ".period") == "2nd period"
}
