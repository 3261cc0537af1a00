import test_tabs { BrowserTab, open_tab, role }
import ../timekeeper {
  call_penalty, change_setting, clock_shows, pick_from_menu, play, set_clock, sheet_rows,
  start_new_game, text_of,
}

with test_tabs

fn choose(tab: BrowserTab, rule: Str) {
  tab.click("League settings")
  tab.click(rule)
  tab.click("Save")
}

test "each length is used, even for a penalty that was entered before the faceoff" {
  tab = open_tab("/")
  call_penalty(tab, "Home", 4)
  call_penalty(tab, "Home", 7, "major")
  call_penalty(tab, "Home", 9, "misconduct")
  for (field, text) in [("Period", "15"), ("Minor", "1:30"), ("Major", "4"), ("Misconduct", "8")] {
    change_setting(tab, field, text)
  }

  expect text_of(tab, ".game-clock, .time-left") == "15:00 | 1:30 | 4:00 | 8:00"
  expect tab.is_visible("Out at 13:30")
}

test "a new period length waits for the next period" {
  tab = open_tab("/")
  play(tab, 5s)
  change_setting(tab, "Period", "12")
  expect clock_shows(tab) == "19:55"
  set_clock(tab, "0")
  tab.click("Set up 2nd period")
  expect clock_shows(tab) == "12:00"
}

test "a third penalty can run at once, and a goal can end nothing" {
  tab = open_tab("/")
  for player in [4, 7, 9] { call_penalty(tab, "Home", player) }
  play(tab, 10s)
  tab.click("Goal for Visitors")
  expect text_of(tab, ".time-left") == "1:50 | 2:00"
  choose(tab, "A third penalty waits its turn")
  expect text_of(tab, ".time-left") == "1:50 | 1:50"
  choose(tab, "A power-play goal ends a minor")
  expect text_of(tab, ".strength, .time-left") == "3 on 5 | 1:50 | 1:50 | 1:50"
}

test "matching minors can be played 4 on 4" {
  tab = open_tab("/")
  call_penalty(tab, "Home", 4)
  call_penalty(tab, "Visitors", 20)
  expect text_of(tab, ".strength") == "5 on 5"
  choose(tab, Matching.four_on_four.label)
  expect text_of(tab, ".next-out, .strength") == "Home #4, Visitors #20 in 2:00 | 4 on 4"
}

test "each limit starts off, offers 1 to 9, and is saved apart from the others" {
  fields = ["Penalties", "Stick infractions", "Misconducts"]
  chosen = fields[each(0..3)]
  tab = open_tab("/")
  change_setting(tab, chosen, "9")
  tab.reload()
  tab.click("League settings")
  for field in fields {
    expect tab.value(role(:field, field)) == if field == chosen { "9" } else { "" }
  }

  expect text_of(tab, ".limits label:first-child option")
    == "Off | 1 | 2 | 3 | 4 | 5 | 6 | 7 | 8 | 9"
}

test "a limit applies to what's past, and can be turned off again" {
  tab = open_tab("/")
  call_penalty(tab, "Home", 4, "double_minor")
  change_setting(tab, "Misconducts", "1")
  change_setting(tab, "Stick infractions", "1")
  expect text_of(tab, ".who") == "#4"
  change_setting(tab, "Penalties", "2")
  expect text_of(tab, ".who") == "sub for #4"
  change_setting(tab, "Penalties", "Off")
  expect text_of(tab, ".who") == "#4"
}

test "nothing is saved from a form that has a bad length" {
  tab = open_tab("/")
  tab.click("League settings")
  tab.type("Period", "15")
  tab.type("Minor", "0")
  tab.click("Save")
  expect tab.is_visible("Type the length of a minor as a time from 0:01 to 60:00.")
  tab.click("Cancel")
  expect clock_shows(tab) == "20:00"
}

// A game with one minor, after which Minor has been set to 1:30.
fn with_settings_for_the_next_game() -> BrowserTab {
  tab = open_tab("/")
  call_penalty(tab, "Home", 4)
  play(tab, 3m)
  pick_from_menu(tab, "End the game now")
  change_setting(tab, "Minor", "1:30")
  tab
}

test "settings that are saved after a game are for the next, even if it's resumed" {
  tab = with_settings_for_the_next_game()
  if each(false, true) { pick_from_menu(tab, "Resume the game") }
  tab.reload()
  expect sheet_rows(tab, "penalties")
    == ["Home | #4 | Minor | 2:00 | 1st 20:00 | 1st 20:00 | 1st 18:00 | Served"]
  start_new_game(tab)
  call_penalty(tab, "Home", 4)
  expect text_of(tab, ".release") == "Out at 18:30"
}

test "after a game, the form shows the next game's settings and says so" {
  tab = with_settings_for_the_next_game()
  tab.click("League settings")
  expect tab.value(role(:field, "Minor")) == "1:30"
  expect tab.is_visible("These are for the next game. The one that has ended keeps its own.")
}

test "a resumed game's own settings can be put right, and the next game then takes those" {
  tab = with_settings_for_the_next_game()
  pick_from_menu(tab, "Resume the game")
  tab.click("League settings")
  expect tab.value(role(:field, "Minor")) == "2:00"
  tab.type(role(:field, "Minor"), "1")
  tab.click("Save")
  expect text_of(tab, ".penalties .time") == "1st 20:00 | 1st 19:00"
  start_new_game(tab)
  call_penalty(tab, "Home", 4)
  expect text_of(tab, ".release") == "Out at 19:00"
}

test "a form that's open while another tab ends the game saves for the next" {
  (first, second) = (open_tab("/"), open_tab("/"))
  first.click("League settings")
  first.type("Period", "15")
  pick_from_menu(second, "End the game now")
  first.click("Save")
  expect clock_shows(second) == "20:00"
  start_new_game(second)
  expect clock_shows(first) == "15:00"
}
