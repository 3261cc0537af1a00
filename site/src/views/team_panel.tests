import test_tabs { css, open_tab, wait }
import ../timekeeper {
  call_penalty, change_setting, pick_from_menu, play, set_clock, sheet_rows, text_of,
}

with test_tabs

test "three stacked penalties each say when they start and when the player leaves" {
  tab = open_tab("/")
  for player in [4, 7, 9] {
    call_penalty(tab, "Home", player)
    play(tab, 30s)
  }

  expect text_of(tab, ".time-left") == "0:30 | 1:00 | 2:00"
  expect tab.attribute(css(".occupant:first-child .gauge div"), "style") == "width: 25%;"
  expect text_of(tab, ".remark") == "Waits its turn, starts at 18:00"
  expect tab.is_visible("Out at the first whistle after 18:00, or at 17:30 if play goes on")
  expect text_of(tab, ".next-out, .at-a-whistle")
    == "Home #4 in 1:00 | Or sooner, at the first whistle after 18:00"
  tab.click("Start clock")
  wait(40s)
  expect text_of(tab, ".time-left") == "0:00 | 0:20 | 1:50"
  expect tab.is_visible("Out at the next whistle, or at 17:30 if play goes on")
  tab.click("Whistle")
  expect text_of(tab, ".who, .release") == "#7 | Out at 17:30 | #9 | Out at 16:00"
}

test "a minor and a misconduct put two people in the box" {
  tab = open_tab("/")
  call_penalty(tab, "Visitors", 20, "misconduct")
  call_penalty(tab, "Visitors", 20)
  expect text_of(tab, ".who, .release")
    == "sub for #20 | Out at 18:00 | #20 | Out at the first whistle after 8:00"
}

test "a release in the next period names it" {
  tab = open_tab("/")
  set_clock(tab, "0:30")
  call_penalty(tab, "Home", 4)
  expect text_of(tab, ".release") == "Out at 2nd 18:30"
}

test "a misconduct pauses while a sub serves its player's later minors" {
  tab = open_tab("/")
  call_penalty(tab, "Home", 4, "misconduct")
  set_clock(tab, "10:30")
  call_penalty(tab, "Home", 4)
  play(tab, 40s)
  expect text_of(tab, ".leaving") == "" and text_of(tab, ".strength") == "4 on 5"
  expect text_of(tab, ".who, .time-left, .remark, .release")
    == "sub for #4 | 1:20 | Out at 8:30 | "
      + "#4 | 0:30 | Paused until 8:30 | Out at the first whistle after 8:00"
  expect sheet_rows(tab, "penalties")[0]
    == "Home | #4 | Misconduct | 10:00 | 1st 20:00 | 1st 20:00 | due 1st 8:00 | Paused"
  play(tab, 20s)
  call_penalty(tab, "Home", 4)
  expect text_of(tab, ".who, .release")
    == "sub for #4 | Out at 6:30 | #4 | Out at the first whistle after 6:00"
  play(tab, 190s)
  expect text_of(tab, ".who, .time-left, .remark") == "#4 | 0:20 | Team isn't short"
  play(tab, 20s)
  expect text_of(tab, ".leaving") == "Let out Home #4"
  expect sheet_rows(tab, "penalties")[0]
    == "Home | #4 | Misconduct | 10:00 | 1st 20:00 | 1st 20:00 | 1st 6:00 | Served"
}

test "a cancelled minor goes on when a goal ends the minor that paused it" {
  tab = open_tab("/")
  call_penalty(tab, "Home", 4)
  call_penalty(tab, "Visitors", 7)
  play(tab, 30s)
  call_penalty(tab, "Home", 4)
  play(tab, 30s)
  tab.click("Goal for Visitors")
  expect text_of(tab, ".strength") == "5 on 5"
  expect text_of(tab, ".penalties .due") == "due 1st 17:30 | due 1st 18:00"
}

test "matching cancels the minor of a player who has to stay in the box anyway" {
  tab = open_tab("/")
  call_penalty(tab, "Home", 7)
  call_penalty(tab, "Home", 4)
  call_penalty(tab, "Home", 4, "misconduct")
  call_penalty(tab, "Visitors", 9)
  expect text_of(tab, ".home .who, .home .release")
    == "#7 | Out at 18:00 | #4 | Out at the first whistle after 8:00"
  expect text_of(tab, ".strength") == "4 on 5"
  expect sheet_rows(tab, "penalties")[2]
    == "Home | #4 | Misconduct | 10:00 | 1st 20:00 | due 1st 18:00 | due 1st 8:00 | Waiting"
}

test "each side lists who's ejected and who's one short, by number, even after the game" {
  tab = open_tab("/")
  for (field, limit) in [("Penalties", "3"), ("Stick infractions", "1"), ("Misconducts", "2")] {
    change_setting(tab, field, limit)
  }

  for (player, sanction) in [
    (12, "misconduct"), (12, "minor"), (9, "double_minor"), (5, "minor"), (20, "misconduct"),
    (20, "game_misconduct"), (3, "match_penalty"),
  ] {
    call_penalty(tab, "Home", player, sanction)
  }

  call_penalty(tab, "Visitors", 9, "misconduct")
  if each(false, true) { pick_from_menu(tab, "End the game now") }
  expect text_of(tab, ".home .ejected li") == "#3 match penalty | #20 game misconduct"
  expect text_of(tab, ".home .one-short li")
    == "#9 2 of 3 penalties | #12 2 of 3 penalties, 1 of 2 misconducts"
  expect text_of(tab, ".visitor .offenders li") == "#9 1 of 2 misconducts"
}
