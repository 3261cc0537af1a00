import test_tabs { open_tab, wait }
import ./timekeeper { call_penalty, clock_shows, play, text_of }

with test_tabs

test "a reload loses neither the penalties nor a second of a running clock" {
  tab = open_tab("/")
  call_penalty(tab, "Home", 4)
  tab.click("Start clock")
  wait(20s)
  tab.reload()
  wait(10.2s)
  expect text_of(tab, ".game-clock, .time-left") == "19:30 | 1:30"
}

test "undoing a disallowed goal returns the player, and leaves the clock stopped" {
  tab = open_tab("/")
  call_penalty(tab, "Home", 4)
  tab.click("Start clock")
  wait(20s)
  tab.click("Goal for Visitors")
  wait(15s)
  tab.click("Undo goal")
  wait(15s)
  expect text_of(tab, ".game-clock, .time-left, .visitor .score .digits") == "19:40 | 1:40 | 0"
  tab.click("Redo")
  expect text_of(tab, ".game-clock, .time-left, .visitor .score .digits") == "19:40 | 1"
}

test "undoing a mistaken whistle catches the clock up" {
  tab = open_tab("/")
  tab.click("Start clock")
  wait(20s)
  tab.click("Whistle")
  wait(7s)
  tab.click("Undo whistle")
  expect clock_shows(tab) == "19:33" and tab.is_visible("Whistle")
}

test "two tabs keep one game, and neither can undo the other's work" {
  (first, second) = (open_tab("/"), open_tab("/"))
  call_penalty(first, "Home", 4)
  first.click("Penalty to Home")
  first.type("Player", "7")
  call_penalty(second, "Visitors", 20, "major")
  first.click("Add penalty")
  second.click("Start clock")
  wait(10.2s)
  for tab in [first, second] { expect text_of(tab, ".time-left") == "1:50 | 1:50 | 4:50" }
  expect first.is_disabled("Undo")
}

test "the game goes on when the browser can't save it" {
  tab = open_tab("/")
  tab.set_storage_full(true)
  call_penalty(tab, "Home", 4)
  play(tab, 10s)
  expect text_of(tab, ".game-clock, .time-left") == "19:50 | 1:50"
}

test "a saved game that can't be read is reported" {
  tab = open_tab("/")
  tab.store(:unsent, "game", "damaged")
  tab.reload()
  expect tab.is_visible("The saved game couldn't be read, so this is a new one.")
}
