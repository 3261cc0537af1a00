import csv
import test_tabs { css, open_tab, role }
import ../rules/game { Game }
import ../rules/samples { home }
import ../timekeeper { call_penalty, open_saved, play, set_clock, sheet_rows, text_of }

with test_tabs

test "the sheet has each penalty's actual start and end, and marks those that are only due" {
  tab = open_tab("/")
  expect tab.is_visible("No penalties yet.") and tab.is_visible("No goals yet.")
  call_penalty(tab, "Home", 4)
  play(tab, 10s)
  call_penalty(tab, "Home", 7, "major")
  play(tab, 10s)
  call_penalty(tab, "Home", 9, "bench_minor")
  expect sheet_rows(tab, "penalties")[2]
    == "Home | Bench | Bench minor | 2:00 | 1st 19:40 | due 1st 18:00 | due 1st 16:00 | Waiting, #9 sat"
  play(tab, 10s)
  tab.click("Goal for Visitors")
  play(tab, 130s)
  tab.click("Goal for Home")
  expect sheet_rows(tab, "penalties") == [
    "Home | #4 | Minor | 2:00 | 1st 20:00 | 1st 20:00 | 1st 19:30 | Ended by a goal",
    "Home | #7 | Major | 5:00 | 1st 19:50 | 1st 19:50 | due 1st 14:50 | Running",
    "Home | Bench | Bench minor | 2:00 | 1st 19:40 | 1st 19:30 | 1st 17:30 | Served, #9 sat",
  ]
  expect sheet_rows(tab, "goals") == [
    "Visitors | 1st 19:30 | 0–1 | Ends #4's minor",
    "Home | 1st 17:20 | 1–1 | No power play, so no penalty ends",
  ]
  expect text_of(tab, ".totals")
    == "Home 1 goal, 3 penalties for 9:00 | Visitors 1 goal, 0 penalties for 0:00"
}

test "the sheet follows penalties into the next period, and notes a late release" {
  tab = open_tab("/")
  set_clock(tab, "0:30")
  call_penalty(tab, "Home", 4)
  call_penalty(tab, "Visitors", 20, "double_minor")
  call_penalty(tab, "Visitors", 21, "game_misconduct")
  set_clock(tab, "0:00")
  tab.click("Set up 2nd period")
  play(tab, 100s)
  expect sheet_rows(tab, "penalties") == [
    "Home | #4 | Minor | 2:00 | 1st 0:30 | 1st 0:30 | 2nd 18:30 | Served, matching, let out at 2nd 18:20",
    "Visitors | #20 | Double minor | 4:00 | 1st 0:30 | 1st 0:30 | due 2nd 16:30 | Running, half matching",
    "Visitors | #21 | Game misconduct | Game | 1st 0:30 | 1st 0:30 | End of game | Ejected",
  ]
}

test "a long sheet shows every row" {
  var game = Game()
  for player in 1..=30 { game.record(game.reading(0), :penalty(home(player))) }
  expect sheet_rows(open_saved(game), "penalties").size == 30
}

data Downloaded { player: Text, called: Text, start: Text, end: Text }

Downloaded is csv.Csv {
  player as "Player"
  called as "Called"
  start as "Start"
  end as "End"
}

test "the download has the sheet's times" {
  tab = open_tab("/")
  tab.click("Try a sample game")
  play(tab, 30s)
  tab.click("Download CSV")
  rows = csv.decode<Downloaded>(tab.downloads()[0].text(), ',')
  expect rows.size == 8
  expect rows[6]
    == Downloaded { player: "#9", called: "2nd 11:00", start: "2nd 10:35", end: "due 2nd 8:35" }
}

test "a late entry is listed by its time, with who sat for it and what a goal did to it" {
  tab = open_tab("/")
  play(tab, 30s)
  tab.click("Goal for Visitors")
  call_penalty(tab, "Home", 4)
  call_penalty(tab, "Home", 30, "double_minor", served_by: 15, at: "19:50")
  expect sheet_rows(tab, "penalties")[0]
    == "Home | #30 | Double minor | 4:00 | 1st 19:50 | 1st 19:50 | due 1st 17:30 | "
      + "Shortened by a goal, #15 sat"
}

test "Players has each penalized player once, by team and then by number" {
  tab = open_tab("/")
  expect tab.is_visible("No player has a penalty yet.")
  call_penalty(tab, "Visitors", 2, "game_misconduct")
  call_penalty(tab, "Home", 10, "match_penalty")
  call_penalty(tab, "Home", 7, "bench_minor")
  call_penalty(tab, "Home", 9, "double_minor")
  play(tab, 10s)
  call_penalty(tab, "Home", 9, "misconduct")
  call_penalty(tab, "Home", 10, "game_misconduct")
  expect sheet_rows(tab, "players") == [
    "Home | #9 | 3 | 0 | 1 | 14:00",
    "Home | #10 | 1 | 0 | 0 | 5:00 | 1st 20:00, match penalty",
    "Visitors | #2 | 0 | 0 | 0 | 0:00 | 1st 20:00, game misconduct",
  ]
}
