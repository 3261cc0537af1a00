// A player is ejected by a limit, a match penalty or a game misconduct. These check what the form,
// the panel, the box and the sheet then say.
import test_tabs { BrowserTab, css, open_tab }
import ./timekeeper {
  announcements, call_penalty, change_setting, fill_in_penalty, notes, pick_from_menu, play,
  releases, set_clock, sheet_rows, start_new_game, text_of,
}

with test_tabs

fn with_limit(field: Str, limit: Str) -> BrowserTab {
  tab = open_tab("/")
  change_setting(tab, field, limit)
  tab
}

fn minors_to_4(tab: BrowserTab, times: [Str]) {
  for left in times {
    set_clock(tab, left)
    call_penalty(tab, "Home", 4)
  }
}

fn strength(tab: BrowserTab) -> Text { text_of(tab, ".strength") }

fn in_box(tab: BrowserTab, side: Str) -> Text { text_of(tab, ".{side} .who, .{side} .release") }

test "a third minor ejects, and a sub serves it" {
  tab = with_limit("Penalties", "3")
  minors_to_4(tab, ["20:00", "17:00"])
  expect text_of(tab, ".home .one-short li") == "#4 2 of 3 penalties"
  set_clock(tab, "14:00")
  fill_in_penalty(tab, "Home", 4)
  expect tab.is_visible("This ejects Home #4 (1st 14:00, 3 penalties).")
  tab.click("Add penalty")
  expect announcements(tab) == "Home #4 is ejected: 3 penalties"
  expect strength(tab) == "4 on 5" and in_box(tab, "home") == "sub for #4 | Out at 12:00"
  expect notes(tab) == ["Served", "Served", "Running, Ejected: 3 penalties"]
  expect text_of(tab, ".totals").starts_with("Home 0 goals, 3 penalties for 6:00")
  expect sheet_rows(tab, "players") == ["Home | #4 | 3 | 0 | 0 | 6:00 | 1st 14:00, 3 penalties"]
  tab.click("Download CSV")
  expect tab.downloads()[0].text().lines().map(line => line.contains("Ejected: 3 penalties"))
    == [false, false, false, true]
  play(tab, 30s)
  expect announcements(tab) == ""
  tab.click("Goal for Visitors")
  expect text_of(tab, ".leaving") == "Let out Home sub for #4" and strength(tab) == "5 on 5"
  if each(false, true) { tab.reload() }
  expect text_of(tab, ".ejected li, .one-short li") == "#4 3 penalties" and announcements(tab) == ""
}

test "a missed penalty, a pencil, an undo and a correction each work the ejection out afresh" {
  tab = with_limit("Penalties", "3")
  minors_to_4(tab, ["20:00", "14:00"])
  call_penalty(tab, "Home", 4, at: "17:00")
  expect announcements(tab) == "Home #4 is ejected: 3 penalties"
  expect notes(tab) == ["Served", "Served", "Running, Ejected: 3 penalties"]
  expect in_box(tab, "home") == "sub for #4 | Out at 12:00"
  tab.click("Change Home #4 at 1st 17:00")
  tab.type("Player", "14")
  tab.click("Save")
  expect announcements(tab) == "Home #4 is no longer ejected"
  expect in_box(tab, "home") == "#4 | Out at 12:00"
  tab.click("Undo edit")
  expect announcements(tab) == "Home #4 is ejected: 3 penalties"
  set_clock(tab, "14:05")
  expect sheet_rows(tab, "players") == ["Home | #4 | 3 | 0 | 0 | 6:00 | 1st 14:05, 3 penalties"]
  expect in_box(tab, "home") == "sub for #4 | Out at 12:05"
}

test "matching cancels the minor that ejects" {
  tab = with_limit("Penalties", "3")
  call_penalty(tab, "Home", 4, "double_minor")
  set_clock(tab, "15:00")
  for (team, player) in [("Home", 7), ("Home", 4), ("Visitors", 9)] {
    call_penalty(tab, team, player)
  }

  expect announcements(tab) == "Home #4 is ejected: 3 penalties"
  expect strength(tab) == "4 on 5" and in_box(tab, "home") == "#7 | Out at 13:00"
  expect in_box(tab, "visitor") == "#9 | Out at the first whistle after 13:00"
  expect notes(tab)[2] == "Excused, matching, Ejected: 3 penalties"
  change_setting(tab, "Penalties", "Off")
  expect announcements(tab) == "Home #4 is no longer ejected"
  expect in_box(tab, "home") == "#4 | Out at 13:00 | #7 | Out at the first whistle after 13:00"
}

test "stick infractions are counted across periods" {
  tab = with_limit("Stick infractions", "3")
  for (left, sanction, infraction) in [
    ("20:00", "minor", "Slashing"),
    ("20:00", "misconduct", "Slashing"),
    ("7:00", "double_minor", "high-sticking"),
    ("2:30", "minor", "Tripping"),
  ] {
    set_clock(tab, left)
    call_penalty(tab, "Home", 4, sanction, infraction: infraction)
  }

  expect sheet_rows(tab, "players") == ["Home | #4 | 5 | 2 | 1 | 18:00"]
    and announcements(tab) == ""
  set_clock(tab, "0")
  tab.click("Set up 2nd period")
  set_clock(tab, "19:00")
  call_penalty(tab, "Home", 4, infraction: "Butt-ending")
  expect announcements(tab) == "Home #4 is ejected: 3 stick infractions"
  expect in_box(tab, "home") == "sub for #4 | Out at 17:00"
}

test "a stick infraction counts without its hyphen, and the sheet keeps what was typed" {
  tab = with_limit("Stick infractions", "2")
  fill_in_penalty(tab, "Home", 4, infraction: "high st")
  expect text_of(tab, "[role=option]") == "High-sticking"
  tab.type("Infraction", "High sticking")
  tab.press("enter")
  set_clock(tab, "17:00")
  fill_in_penalty(tab, "Home", 4, infraction: "crosschecking")
  expect tab.is_visible("This ejects Home #4 (1st 17:00, 2 stick infractions).")
  tab.click("Add penalty")
  expect announcements(tab) == "Home #4 is ejected: 2 stick infractions"
  expect in_box(tab, "home") == "sub for #4 | Out at 15:00"
  expect text_of(tab, ".penalties tbody tr > :nth-child(3)")
    == "Minor: High sticking | Minor: crosschecking"
}

test "a bench minor, sitting for a teammate and an opponent's penalty don't count" {
  tab = with_limit("Penalties", "2")
  call_penalty(tab, "Home", 4, "bench_minor")
  set_clock(tab, "17:00")
  call_penalty(tab, "Home", 30, served_by: 4)
  minors_to_4(tab, ["14:00"])
  call_penalty(tab, "Visitors", 4)
  expect text_of(tab, ".announcement, .ejected") == "" and strength(tab) == "5 on 5"
  expect sheet_rows(tab, "players") == [
    "Home | #4 | 1 | 0 | 0 | 2:00",
    "Home | #30 | 1 | 0 | 0 | 2:00",
    "Visitors | #4 | 1 | 0 | 0 | 2:00",
  ]
}

test "a player who's ejected for misconducts is excused, can't serve, and can still be penalized" {
  tab = with_limit("Misconducts", "2")
  call_penalty(tab, "Home", 4, "misconduct")
  set_clock(tab, "19:00")
  call_penalty(tab, "Home", 4, "misconduct")
  expect announcements(tab) == "Home #4 is ejected: 2 misconducts"
  expect in_box(tab, "home") == "" and strength(tab) == "5 on 5"
  expect notes(tab) == ["Excused", "Excused, Ejected: 2 misconducts"]
  set_clock(tab, "18:00")
  refusal = "Home #4 is ejected (1st 19:00, 2 misconducts), so can't serve this."
  call_penalty(tab, "Home", 30, served_by: 4)
  expect tab.is_visible(refusal)
  tab.click("Cancel")
  call_penalty(tab, "Home", 4, "bench_minor")
  expect tab.is_visible(refusal)
  tab.click("Cancel")
  fill_in_penalty(tab, "Home", 4)
  expect tab.is_visible("Home #4 is already ejected (1st 19:00, 2 misconducts).")
  tab.click("Add penalty")
  expect in_box(tab, "home") == "sub for #4 | Out at 16:00"
  expect sheet_rows(tab, "players") == ["Home | #4 | 3 | 0 | 2 | 22:00 | 1st 19:00, 2 misconducts"]
}

test "a match penalty is one row of five minutes, which no goal ends" {
  tab = open_tab("/")
  call_penalty(tab, "Home", 4, "match_penalty")
  expect sheet_rows(tab, "penalties") == [
    "Home | #4 | Match penalty | 5:00 | 1st 20:00 | 1st 20:00 | due 1st 15:00 | "
      + "Running, Ejected: match penalty",
  ]
  expect announcements(tab) == "Home #4 is ejected: match penalty"
  if each(false, true) {
    play(tab, 1m)
    tab.click("Goal for Visitors")
  }

  expect strength(tab) == "4 on 5" and in_box(tab, "home") == "sub for #4 | Out at 15:00"
}

test "a match penalty cancels with a major" {
  tab = open_tab("/")
  call_penalty(tab, "Home", 4, "match_penalty")
  call_penalty(tab, "Visitors", 9, "major")
  expect strength(tab) == "5 on 5" and in_box(tab, "home") == ""
  expect in_box(tab, "visitor") == "#9 | Out at the first whistle after 15:00"
}

test "a player who's ejected at the goal that ends their minor isn't let out" {
  tab = open_tab("/")
  call_penalty(tab, "Home", 4)
  play(tab, 1m)
  tab.click("Goal for Visitors")
  expect text_of(tab, ".leaving") == "Let out Home #4"
  call_penalty(tab, "Home", 4, "game_misconduct")
  expect announcements(tab) == "Home #4 is ejected: game misconduct"
  expect releases(tab) == ""
}

// Three minors with the limits off, and play on to 11:00.
fn with_three_minors() -> BrowserTab {
  tab = open_tab("/")
  minors_to_4(tab, ["20:00", "17:00", "14:00"])
  expect text_of(tab, ".announcement, .offenders") == ""
  expect in_box(tab, "home") == "#4 | Out at 12:00"
  play(tab, 3m)
  tab
}

test "a limit that's saved after a game is for the next one" {
  tab = with_three_minors()
  pick_from_menu(tab, "End the game now")
  change_setting(tab, "Penalties", "3")
  expect notes(tab) == ["Served", "Served", "Served"] and announcements(tab) == ""
  expect sheet_rows(tab, "players") == ["Home | #4 | 3 | 0 | 0 | 6:00"]
  start_new_game(tab)
  expect tab.is_visible("No player has a penalty yet.")
  call_penalty(tab, "Home", 4, "double_minor")
  expect text_of(tab, ".offenders li") == "#4 2 of 3 penalties"
}

test "a limit that's saved during a game applies to all of it" {
  tab = with_three_minors()
  change_setting(tab, "Penalties", "3")
  pick_from_menu(tab, "End the game now")
  expect sheet_rows(tab, "players") == ["Home | #4 | 3 | 0 | 0 | 6:00 | 1st 14:00, 3 penalties"]
}
