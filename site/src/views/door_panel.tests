import test_tabs { css, open_tab, wait }
import ../timekeeper { call_penalty, play, releases, text_of }

with test_tabs

test "a release is counted down, and then announced" {
  tab = open_tab("/")
  expect tab.is_visible("Both boxes are empty.")
  call_penalty(tab, "Home", 4, "major")
  call_penalty(tab, "Visitors", 20)
  play(tab, 109s)
  expect text_of(tab, ".next-out:not(.soon)") == "Visitors #20 in 0:11"
  tab.click("Start clock")
  wait(1.2s)
  expect text_of(tab, ".next-out.soon, .leaving") == "Visitors #20 in 0:10"
  wait(10s)
  expect text_of(tab, ".leaving, .next-out") == "Let out Visitors #20 | Home #4 in 3:00"
}

test "matching penalties are let out together at a whistle" {
  tab = open_tab("/")
  call_penalty(tab, "Home", 4)
  call_penalty(tab, "Visitors", 20)
  expect text_of(tab, ".at-a-whistle") == "Home #4, Visitors #20 at the first whistle after 18:00"
  tab.click("Start clock")
  wait(121s)
  expect text_of(tab, ".leaving, .at-a-whistle") == "Home #4, Visitors #20 at the next whistle"
  tab.click("Whistle")
  expect text_of(tab, ".leaving") == "Let out Home #4, Visitors #20"
  tab.click("Start clock")
  expect tab.count(css(".leaving")) == 0
}

test "a goal stops the clock and ends one minor, even if it's tapped twice" {
  tab = open_tab("/")
  for player in [4, 7] { call_penalty(tab, "Home", player) }
  tab.click("Start clock")
  wait(30s)
  tab.double_click("Goal for Visitors")
  expect tab.is_visible("There's already a goal at 19:30.")
  wait(20s)
  expect text_of(tab, ".goal-news") == "Visitors goal. Ends #4's minor. Change"
  expect text_of(tab, ".leaving, .next-out") == "Let out Home #4 | Home #7 in 1:30"
  expect text_of(tab, ".score .digits") == "0 | 1"
}

test "a goal that frees nobody says why" {
  tab = open_tab("/")
  call_penalty(tab, "Home", 4, "major")
  play(tab, 10s)
  tab.click("Goal for Visitors")
  expect text_of(tab, ".goal-news, .leaving") == "Visitors goal. A major runs its full time. Change"
  play(tab, 10s)
  tab.click("Goal for Home")
  expect text_of(tab, ".goal-news, .leaving")
    == "Home goal. No power play, so no penalty ends. Change"
  call_penalty(tab, "Home", 7, "double_minor")
  play(tab, 10s)
  tab.click("Goal for Visitors")
  expect text_of(tab, ".goal-news, .leaving")
    == "Visitors goal. Ends the first half of #7's double minor. Change"
}

test "an open form doesn't hide a release" {
  tab = open_tab("/")
  call_penalty(tab, "Home", 4)
  tab.click("Start clock")
  tab.click("League settings")
  wait(115.2s)
  expect text_of(tab, "dialog .next-out") == "Home #4 in 0:05"
  wait(5s)
  expect text_of(tab, "dialog .leaving") == "Let out Home #4"
}

test "a player who's penalized again on the way out isn't let out" {
  tab = open_tab("/")
  call_penalty(tab, "Home", 4)
  play(tab, 10s)
  tab.click("Goal for Visitors")
  expect text_of(tab, ".leaving") == "Let out Home #4"
  call_penalty(tab, "Home", 4, "misconduct")
  expect text_of(tab, ".leaving") == ""
}

test "a player who's ejected on the way out isn't let out, even once play goes on" {
  tab = open_tab("/")
  call_penalty(tab, "Home", 4)
  call_penalty(tab, "Home", 7)
  play(tab, 121s)
  call_penalty(tab, "Home", 4, "game_misconduct")
  expect releases(tab) == ""
  tab.click("Start clock")
  expect releases(tab) == "Let out Home #7"
}
