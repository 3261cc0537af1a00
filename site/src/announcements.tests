import test_tabs { BrowserTab, css, open_tab, wait }
import ./timekeeper {
  announcements, call_penalty, change_setting, fill_in_penalty, pick_from_menu, play, set_clock,
  start_new_game,
}

with test_tabs

const ejected = "Home #4 is ejected: match penalty"
const taken_back = "Home #4 is no longer ejected"

fn with_an_ejection() -> BrowserTab {
  tab = open_tab("/")
  call_penalty(tab, "Home", 4, "match_penalty")
  tab
}

test "an announcement outlasts a reload and a correction, but not the faceoff" {
  tab = with_an_ejection()
  set_clock(tab, "19:00")
  wait(10m)
  tab.reload()
  expect announcements(tab) == ejected
  play(tab, 1s)
  tab.reload()
  expect announcements(tab) == ""
}

test "one that's made during play outlasts the next whistle" {
  tab = open_tab("/")
  tab.click("Start clock")
  pick_from_menu(tab, "Add a missed penalty")
  tab.type("Player", "4")
  tab.click(css("input[value=match_penalty]"))
  tab.click("Add penalty")
  wait(20s)
  tab.click("Take a second off")
  tab.click("Whistle")
  expect announcements(tab) == ejected
  tab.click("Start clock")
  expect announcements(tab) == ""
}

test "undo takes an ejection back, and redo announces it again" {
  tab = with_an_ejection()
  tab.click("Undo penalty")
  expect announcements(tab) == taken_back
  tab.click("Redo")
  expect announcements(tab) == ejected
}

test "a setting or a removal announces just those whom it ejects or takes back" {
  tab = with_an_ejection()
  call_penalty(tab, "Visitors", 4)
  call_penalty(tab, "Visitors", 9)
  play(tab, 10s)
  change_setting(tab, "Penalties", "1")
  expect announcements(tab)
    == "Visitors #4 is ejected: 1 penalty | Visitors #9 is ejected: 1 penalty"
  play(tab, 10s)
  tab.click("Change Home #4 at 1st 20:00")
  tab.click("Remove")
  expect announcements(tab) == taken_back
}

test "a second ejection of one player isn't news" {
  tab = with_an_ejection()
  play(tab, 10s)
  call_penalty(tab, "Home", 4, "game_misconduct")
  expect announcements(tab) == ""
}

test "a new game takes nothing back, even when it's undone and redone" {
  tab = with_an_ejection()
  start_new_game(tab)
  expect announcements(tab) == ""
  tab.click("Undo new game")
  tab.click("Redo")
  expect announcements(tab) == ""
  tab.click("Undo new game")
  tab.click("Undo penalty")
  expect announcements(tab) == taken_back
}

test "two tabs announce each other's ejections, until either starts the clock" {
  (first, second) = (open_tab("/"), open_tab("/"))
  fill_in_penalty(first, "Visitors", 9, "game_misconduct")
  call_penalty(second, "Home", 4, "match_penalty")
  first.click("Add penalty")
  for tab in [first, second] {
    expect announcements(tab) == "{ejected} | Visitors #9 is ejected: game misconduct"
  }

  second.click("Start clock")
  expect announcements(first) == ""
}
