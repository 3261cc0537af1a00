// A teammate who's named in Served by sits in a player's place. These check when his own penalties
// wait, when a sub takes over from him, and when he's let out.
import test_tabs { BrowserTab, css, open_tab }
import ./timekeeper {
  announcements, board, call_penalty, notes, pick_from_menu, play, releases, set_clock, sheet_rows,
  text_of,
}

with test_tabs

fn at_19_00() -> BrowserTab {
  tab = open_tab("/")
  set_clock(tab, "19:00")
  tab
}

// A row's Start and End, counting rows from 1.
fn times(tab: BrowserTab, row: Int) -> Text {
  text_of(tab, ".penalties tbody tr:nth-child({row}) .time")
}

test "a teammate who's named for an excused penalty serves his own at once, and himself" {
  tab = at_19_00()
  call_penalty(tab, "Home", 4, "match_penalty", served_by: 12)
  call_penalty(tab, "Visitors", 9, "major")
  expect notes(tab)[0] == "Excused, matching, Ejected: match penalty"
  set_clock(tab, "18:00")
  call_penalty(tab, "Home", 12)
  expect text_of(tab, ".strength, .home .who, .home .release") == "4 on 5 | #12 | Out at 16:00"
  call_penalty(tab, "Visitors", 7)
  expect board(tab)
    == "5 on 5 | #12 | Out at the first whistle after 16:00 | "
      + "#7 | Out at the first whistle after 16:00 | #9 | Out at the first whistle after 14:00"
  expect times(tab, each(3, 4)) == "1st 18:00 | due 1st 16:00"
}

test "a teammate who's let out from half of a double minor doesn't wait for the other" {
  tab = at_19_00()
  call_penalty(tab, "Home", 4, "double_minor", served_by: 12)
  call_penalty(tab, "Visitors", 9)
  set_clock(tab, "17:01")
  play(tab, 1s)
  expect text_of(tab, ".leaving") == "Let out Home #12, Visitors #9"
  set_clock(tab, "16:30")
  if each(true, false) {
    call_penalty(tab, "Home", 12)
    call_penalty(tab, "Visitors", 7)
    for row in [3, 4] { expect times(tab, row) == "1st 16:30 | due 1st 14:30" }
  } else {
    call_penalty(tab, "Home", 12, "misconduct")
    expect times(tab, 3) == "1st 16:30 | due 1st 6:30"
  }

  expect board(tab).starts_with("5 on 5 | #4 | Out at the first whistle after 15:00 | #12")
}

test "nobody sits or is let out for a misconduct that's excused as it's called" {
  tab = at_19_00()
  call_penalty(tab, "Home", 30, "misconduct", served_by: 12)
  call_penalty(tab, "Home", 30, "game_misconduct")
  expect board(tab) == "5 on 5" and releases(tab) == ""
  expect notes(tab) == ["Excused", "Ejected"]
}

test "a teammate who's really sitting still serves one penalty after the other" {
  tab = at_19_00()
  call_penalty(tab, "Home", 30, served_by: 12)
  set_clock(tab, "18:30")
  call_penalty(tab, "Home", 12)
  expect board(tab) == "4 on 5 | #12 | Out at 15:00"
  expect notes(tab) == ["Running, #12 sat", "Waiting"]
}

test "a teammate's own penalties don't wait for one that a sub has taken over" {
  tab = at_19_00()
  call_penalty(tab, "Home", 30, served_by: 12)
  set_clock(tab, "18:30")
  call_penalty(tab, "Home", 12, "misconduct")
  expect board(tab)
    == "4 on 5 | sub for #12 | Out at 17:00 | #12 | Out at the first whistle after 8:30"
  expect notes(tab) == ["Running, #12 sat", "Running"]
  set_clock(tab, "18:00")
  call_penalty(tab, "Home", 12)
  expect board(tab)
    .starts_with("3 on 5 | sub for #12 | Out at 17:00 | sub 2 for #12 | Out at 16:00")
  play(tab, 1m)
  expect text_of(tab, ".leaving, .who") == "Let out Home sub for #12 | sub 2 for #12 | #12"
}

test "one sub takes over all that a server had to sit when he's ejected" {
  tab = at_19_00()
  call_penalty(tab, "Home", 30, served_by: 12)
  set_clock(tab, "18:30")
  call_penalty(tab, "Home", 12, "match_penalty")
  expect board(tab) == "4 on 5 | sub for #12 | Out at 12:00"
}

fn sitting_for_the_goalie() -> BrowserTab {
  tab = at_19_00()
  call_penalty(tab, "Home", 30, "misconduct", served_by: 12)
  set_clock(tab, "18:00")
  tab
}

test "a teammate is let out when the penalty that he's sitting for is excused" {
  tab = sitting_for_the_goalie()
  call_penalty(tab, "Home", 30, "game_misconduct")
  if each(false, true) { tab.reload() }
  expect releases(tab) == "Let out Home #12" and board(tab) == "5 on 5"
  expect announcements(tab) == "Home #30 is ejected: game misconduct"
  expect notes(tab) == ["Excused, #12 sat", "Ejected"]
  play(tab, 1m)
  expect releases(tab) == ""
  call_penalty(tab, "Home", 12, "misconduct")
  expect times(tab, 3) == "1st 17:00 | due 1st 7:00"
}

test "he isn't let out if he's ejected too, or has more to sit" {
  tab = sitting_for_the_goalie()
  (sanction, expected) = each(
    ("game_misconduct", "5 on 5"),
    ("minor", "4 on 5 | #12 | Out at 16:00"),
    ("misconduct", "5 on 5 | #12 | Out at the first whistle after 8:00"),
  )
  call_penalty(tab, "Home", 30, "game_misconduct")
  call_penalty(tab, "Home", 12, sanction)
  expect releases(tab) == "" and board(tab) == expected
}

test "he's overdue if a late entry jumps over that release, until it's undone" {
  tab = sitting_for_the_goalie()
  set_clock(tab, "17:00")
  is_running = each(false, true)
  if is_running { tab.click("Start clock") }
  pick_from_menu(tab, "Add a missed penalty")
  tab.type("Player", "30")
  tab.click(css("input[value=game_misconduct]"))
  tab.type("Clock", "18:00")
  tab.click("Add penalty")
  expect tab.is_visible(
    if is_running { "At the next whistle, let out Home #12." } else { "Overdue: let out Home #12." }
  )
  tab.click("Undo penalty")
  expect releases(tab) == "" and text_of(tab, ".who") == "#12"
}

test "his release moves with a nudge, and he's back in the box if the ejection is removed" {
  tab = sitting_for_the_goalie()
  call_penalty(tab, "Home", 30, "game_misconduct")
  tab.click("Take a second off")
  expect times(tab, 2) == "1st 17:59 | End of game" and releases(tab) == "Let out Home #12"
  tab.click("Change Home #30 at 1st 17:59")
  tab.click("Remove")
  expect announcements(tab) == "Home #30 is no longer ejected" and releases(tab) == ""
  expect board(tab) == "5 on 5 | #12 | Out at the first whistle after 9:00"
  expect notes(tab) == ["Running, #12 sat"]
}

test "a goal lets out the sub for an ejected server, and the Note still names the server" {
  tab = at_19_00()
  call_penalty(tab, "Home", 30, served_by: 12)
  play(tab, 30s)
  call_penalty(tab, "Home", 12, "game_misconduct")
  expect releases(tab) == "" and board(tab) == "4 on 5 | sub for #12 | Out at 17:00"
  play(tab, 30s)
  tab.click("Goal for Visitors")
  expect releases(tab) == "Let out Home sub for #12"
  expect notes(tab)[0] == "Ended by a goal, #12 sat"
}

test "the first of a player's back-to-back penalties decides who sits, even after a pencil" {
  tab = open_tab("/")
  call_penalty(tab, "Home", 30, served_by: 12)
  play(tab, 30s)
  call_penalty(tab, "Home", 30, served_by: 15)
  expect board(tab) == "4 on 5 | #12 | Out at 16:00"
  expect notes(tab) == ["Running, #12 sat", "Waiting, #12 sat"]
  tab.click("Change Home #30 at 1st 20:00")
  tab.type("Served by", "15")
  tab.click("Save")
  expect board(tab) == "4 on 5 | #15 | Out at 16:00"
  expect notes(tab) == ["Running, #15 sat", "Waiting, #15 sat"]
}

test "a goal that ends a bench minor starts its server's own, and doesn't let him out" {
  tab = open_tab("/")
  call_penalty(tab, "Home", 12, "bench_minor")
  play(tab, 30s)
  call_penalty(tab, "Home", 12)
  expect board(tab) == "4 on 5 | #12 | Out at 16:00"
  play(tab, 30s)
  tab.click("Goal for Visitors")
  expect releases(tab) == "" and board(tab) == "4 on 5 | #12 | Out at 17:00"
  expect notes(tab)[0] == "Ended by a goal, #12 sat"
  expect times(tab, 2) == "1st 19:00 | due 1st 17:00"
  expect sheet_rows(tab, "players") == ["Home | #12 | 1 | 0 | 0 | 2:00"]
}
