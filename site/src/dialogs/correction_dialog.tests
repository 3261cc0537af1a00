import test_tabs { css, open_tab, wait }
import ../timekeeper { board, call_penalty, clock_shows, play, set_clock, sheet_rows, text_of }

with test_tabs

test "a correction shows each new release first, and then makes it so" {
  tab = open_tab("/")
  call_penalty(tab, "Home", 4)
  play(tab, 30s)
  call_penalty(tab, "Home", 7)
  tab.click("Correct the clock")
  tab.type("The scoreboard shows", "1920")
  expect text_of(tab, ".preview h3") == "At 19:20 it will be 3 on 5"
  expect text_of(tab, ".preview li > span") == "1:20 left | 1:50 left"
  tab.click(css(".tiles label:last-child input"))
  expect text_of(tab, ".preview small") == "Out at 18:00 | Out at 17:20"
  tab.click("Set the clock")
  expect text_of(tab, ".time-left, .release") == "1:20 | Out at 18:00 | 2:00 | Out at 17:20"
}

test "a nudge moves the penalty that was just called" {
  tab = open_tab("/")
  expect tab.is_disabled("Put a second back")
  play(tab, 30s)
  call_penalty(tab, "Home", 4)
  tab.double_click("Take a second off")
  expect text_of(tab, ".game-clock, .time-left, .release") == "19:28 | 2:00 | Out at 17:28"
  tab.click("Put a second back")
  expect text_of(tab, ".game-clock, .time-left, .release") == "19:29 | 2:00 | Out at 17:29"
}

test "a clock that was left running is put back, and runs on" {
  tab = open_tab("/")
  call_penalty(tab, "Home", 4)
  tab.click("Start clock")
  wait(130s)
  set_clock(tab, "18:20")
  wait(5.2s)
  expect text_of(tab, ".game-clock, .strength, .time-left") == "18:15 | 4 on 5 | 0:15"
}

test "a correction warns before it moves entries, and refuses a time outside the period" {
  tab = open_tab("/")
  play(tab, 30s)
  tab.click("Goal for Home")
  tab.click("Correct the clock")
  tab.type("The scoreboard shows", "19:45")
  expect tab.is_visible("1 later entry on the game sheet will move to 19:45.")
  tab.type("The scoreboard shows", "21:00")
  tab.click("Set the clock")
  expect tab.is_visible("Type a time from 0:00 to 20:00.")
  tab.press("escape")
  expect clock_shows(tab) == "19:30"
}

test "a correction that jumps over a release says who's overdue" {
  tab = open_tab("/")
  call_penalty(tab, "Home", 4)
  call_penalty(tab, "Home", 7, "major")
  set_clock(tab, "17:30")
  expect tab.is_visible("Overdue: let out Home #4.")
}

test "minors from two stoppages don't match when the clock is put back past both" {
  tab = open_tab("/")
  play(tab, 60s)
  call_penalty(tab, "Home", 4)
  play(tab, 5s)
  call_penalty(tab, "Visitors", 7)
  if each(true, false) {
    set_clock(tab, "19:05")
  } else {
    for _ in 0..10 { tab.click("Put a second back") }
  }

  if each(false, true) { tab.reload() }
  expect text_of(tab, ".strength") == "4 on 4"
  expect text_of(tab, ".release") == "Out at 17:05 | Out at 17:05"
  expect sheet_rows(tab, "penalties") == [
    "Home | #4 | Minor | 2:00 | 1st 19:05 | 1st 19:05 | due 1st 17:05 | Running",
    "Visitors | #7 | Minor | 2:00 | 1st 19:05 | 1st 19:05 | due 1st 17:05 | Running",
  ]
}

test "a minor that's entered after a correction matches one at that time" {
  tab = open_tab("/")
  play(tab, 60s)
  call_penalty(tab, "Home", 4)
  play(tab, 5s)
  set_clock(tab, "19:00")
  call_penalty(tab, "Visitors", 7)
  expect text_of(tab, ".strength") == "5 on 5"
}

test "a player whom a goal freed stays out when the clock is put back past both" {
  tab = open_tab("/")
  play(tab, 60s)
  call_penalty(tab, "Home", 4)
  play(tab, 8s)
  tab.click("Goal for Visitors")
  set_clock(tab, "19:02")
  expect text_of(tab, ".strength, .occupant") == "5 on 5"
  expect text_of(tab, ".penalties .time") == "1st 19:02 | 1st 19:02"
  expect sheet_rows(tab, "goals") == ["Visitors | 1st 19:02 | 0–1 | Ends #4's minor"]
}

test "15 alone is refused, since a scoreboard shows 0:15 that way" {
  tab = open_tab("/")
  set_clock(tab, "3:00")
  call_penalty(tab, "Home", 4)
  play(tab, 160s)
  set_clock(tab, "15")
  expect clock_shows(tab) == "0:20" and text_of(tab, ".penalties .time") == "1st 3:00 | 1st 1:00"
  expect tab.is_visible("Type minutes and seconds, such as 15:00 or 0:15.")
  (typed, shown) = each(("0:15", "0:15"), ("015", "0:15"), ("1500", "15:00"), ("0", "0:00"))
  tab.type("The scoreboard shows", typed)
  tab.click("Set the clock")
  expect clock_shows(tab) == shown
}

test "after a correction overshoots, the next moves only the last stoppage" {
  tab = open_tab("/")
  play(tab, 30s)
  call_penalty(tab, "Home", 4)
  play(tab, 5s)
  tab.click("Goal for Visitors")
  set_clock(tab, "19:30")
  tab.click("Correct the clock")
  tab.type("The scoreboard shows", "19:10")
  tab.click(css("label:last-child input[name=cause]"))
  tab.click("Set the clock")
  expect sheet_rows(tab, "goals") == ["Visitors | 1st 19:10 | 0–1 | Ends #4's minor"]
  expect sheet_rows(tab, "penalties")
    == ["Home | #4 | Minor | 2:00 | 1st 19:30 | 1st 19:30 | 1st 19:10 | Ended by a goal"]
}

test "a nudge back onto an earlier stoppage, and off again, leaves that one where it was" {
  tab = open_tab("/")
  play(tab, 30s)
  call_penalty(tab, "Home", 4)
  play(tab, 1s)
  call_penalty(tab, "Visitors", 9)
  tab.click("Put a second back")
  tab.click("Take a second off")
  expect board(tab) == "4 on 4 | #4 | Out at 17:30 | #9 | Out at 17:29"
}
