// A goal during a delayed call can wash out the minor, or half of a double minor. These check when
// it does, and what the panel, the box and the sheet then say.
import test_tabs { BrowserTab, css, open_tab, wait }
import ./timekeeper {
  announcements, board, call_penalty, change_setting, fill_in_penalty, notes, play, releases,
  set_clock, sheet_rows, text_of,
}

with test_tabs

fn at_19_30() -> BrowserTab {
  tab = open_tab("/")
  play(tab, 30s)
  tab
}

fn with_a_wash_out() -> BrowserTab {
  tab = at_19_30()
  tab.click("Goal for Visitors")
  call_penalty(tab, "Home", 4, is_delayed: true)
  tab
}

fn goal_effect(tab: BrowserTab) -> Text { text_of(tab, ".goals tbody tr > :nth-child(4)") }

fn expect_washed_out(tab: BrowserTab, left: Str) {
  expect board(tab) == "5 on 5" and releases(tab) == ""
  expect text_of(tab, ".goal-news") == "Visitors goal. Washes out #4's minor. Change"
  expect sheet_rows(tab, "penalties")
    == ["Home | #4 | Minor | 2:00 | 1st {left} | 1st {left} | 1st {left} | Washed out by a goal"]
  expect goal_effect(tab) == "Washes out #4's minor"
  expect text_of(tab, ".totals").starts_with("Home 0 goals, 1 penalty for 2:00")
}

test "a goal washes out a delayed minor, whichever is tapped first" {
  tab = at_19_30()
  is_goal_first = each(true, false)
  if is_goal_first { tab.click("Goal for Visitors") }
  call_penalty(tab, "Home", 4, is_delayed: true)
  if not is_goal_first { tab.click("Goal for Visitors") }
  if each(false, true) { tab.reload() }
  expect_washed_out(tab, "19:30")
  expect tab.count(css(".lane")) == 0
  tab.click("Download CSV")
  expect tab.downloads()[0].text().lines()[1]
    == `"Home","#4","Minor","2:00","1st 19:30","1st 19:30","1st 19:30","Washed out by a goal"`
}

test "a removal, an undo and a pencil each work a wash-out out afresh" {
  tab = with_a_wash_out()
  tab.click("Change the goal at 1st 19:30")
  tab.click("Remove")
  expect board(tab) == "4 on 5 | #4 | Out at 17:30"
  tab.click("Undo removal")
  expect_washed_out(tab, "19:30")
  tab.click("Change Home #4 at 1st 19:30")
  expect tab.is_checked("Delayed call")
  tab.click("Delayed call")
  tab.click("Save")
  expect board(tab) == "4 on 5 | #4 | Out at 17:30"
  expect goal_effect(tab) == "No power play, so no penalty ends"
}

test "a delayed minor with no goal is served, and a later goal ends it" {
  tab = at_19_30()
  call_penalty(tab, "Home", 4, is_delayed: true)
  expect board(tab) == "4 on 5 | #4 | Out at 17:30"
  play(tab, 30s)
  tab.click("Goal for Visitors")
  expect text_of(tab, ".leaving") == "Let out Home #4"
  expect sheet_rows(tab, "penalties")
    == ["Home | #4 | Minor | 2:00 | 1st 19:30 | 1st 19:30 | 1st 19:00 | Ended by a goal"]
}

test "the penalized team's goal washes out nothing" {
  tab = at_19_30()
  tab.click("Goal for Home")
  call_penalty(tab, "Home", 4, is_delayed: true)
  expect board(tab) == "4 on 5 | #4 | Out at 17:30"
}

test "a penalty shot washes out nothing" {
  tab = with_a_wash_out()
  tab.click("Change the goal at 1st 19:30")
  tab.click("Scored on a penalty shot")
  tab.click("Save")
  expect board(tab) == "4 on 5 | #4 | Out at 17:30"
}

test "nothing is washed out in a league where goals don't end minors" {
  tab = with_a_wash_out()
  tab.click("League settings")
  tab.click("A power-play goal ends a minor")
  tab.click("Save")
  expect board(tab) == "4 on 5 | #4 | Out at 17:30"
}

test "a washed-out minor can eject, and no sub sits" {
  tab = open_tab("/")
  change_setting(tab, "Penalties", "3")
  for left in ["17:00", "14:00"] {
    call_penalty(tab, "Home", 4)
    set_clock(tab, left)
  }

  tab.click("Goal for Visitors")
  fill_in_penalty(tab, "Home", 4, is_delayed: true, infraction: "slash")
  tab.click("Slashing")
  expect tab.is_visible("This ejects Home #4 (1st 14:00, 3 penalties).")
  tab.click("Add penalty")
  expect announcements(tab) == "Home #4 is ejected: 3 penalties" and board(tab) == "5 on 5"
  expect notes(tab) == ["Served", "Served", "Washed out by a goal, Ejected: 3 penalties"]
  expect sheet_rows(tab, "players") == ["Home | #4 | 3 | 1 | 0 | 6:00 | 1st 14:00, 3 penalties"]
}

test "a washed-out minor matches nothing" {
  tab = with_a_wash_out()
  call_penalty(tab, "Visitors", 9)
  expect notes(tab) == ["Washed out by a goal", "Running"]
  expect board(tab) == "5 on 4 | #9 | Out at 17:30"
}

test "a bench minor is washed out, and the next penalty in the form isn't delayed" {
  tab = at_19_30()
  tab.click("Goal for Visitors")
  fill_in_penalty(tab, "Home", 12, "bench_minor", is_delayed: true)
  tab.click("Add, then another")
  expect not tab.is_checked("Delayed call")
  tab.click(css("input[value=minor]"))
  tab.type("Player", "7")
  tab.click("Add penalty")
  expect goal_effect(tab) == "Washes out the bench minor"
  expect notes(tab) == ["Washed out by a goal", "Running"]
  expect board(tab) == "4 on 5 | #7 | Out at 17:30"
  expect text_of(tab, ".totals").starts_with("Home 0 goals, 2 penalties for 4:00")
  expect sheet_rows(tab, "players") == ["Home | #7 | 1 | 0 | 0 | 2:00"]
}

test "a correction moves a wash-out with its stoppage" {
  tab = with_a_wash_out()
  set_clock(tab, "19:35")
  expect_washed_out(tab, "19:35")
}

fn goal_news(tab: BrowserTab) -> Text { text_of(tab, ".goal-news") }

const earlier_wash_out = "Visitors goal at 1st 19:30. Washes out #4's minor. Change"

test "the panel tells of a wash-out until the clock is started, even if it's moved on" {
  tab = with_a_wash_out()
  set_clock(tab, "0")
  tab.click("Set up 2nd period")
  tab.reload()
  expect goal_news(tab) == earlier_wash_out
  tab.click("Start clock")
  expect goal_news(tab) == ""
  wait(2s)
  tab.click("Whistle")
  expect goal_news(tab) == ""
}

test "the panel tells of a wash-out that's entered after the faceoff, unless it's undone" {
  tab = at_19_30()
  tab.click("Goal for Visitors")
  fill_in_penalty(tab, "Home", 4, is_delayed: true)
  tab.click(css("dialog .start-or-whistle"))
  wait(5s)
  tab.click("Add penalty")
  expect goal_news(tab) == earlier_wash_out
  tab.click("Undo penalty")
  expect goal_news(tab) == ""
}

test "a pencil that washes out a minor that's being served doesn't let its player out" {
  tab = at_19_30()
  tab.click("Goal for Visitors")
  call_penalty(tab, "Home", 4)
  play(tab, 10s)
  tab.click("Change Home #4 at 1st 19:30")
  tab.click("Delayed call")
  tab.click("Save")
  expect goal_news(tab) == earlier_wash_out
  expect board(tab) == "5 on 5" and releases(tab) == ""
}

test "a goal in one tab washes out the minor that's being typed in another" {
  (first, second) = (at_19_30(), open_tab("/"))
  fill_in_penalty(first, "Home", 4, is_delayed: true)
  second.click("Goal for Visitors")
  first.click("Add penalty")
  for tab in [first, second] { expect_washed_out(tab, "19:30") }
}

test "a goal that a correction brings from a later stoppage ends the minor" {
  tab = at_19_30()
  call_penalty(tab, "Home", 4, is_delayed: true)
  play(tab, 5s)
  tab.click("Goal for Visitors")
  set_clock(tab, "19:30")
  expect notes(tab) == ["Ended by a goal"] and text_of(tab, ".leaving") == "Let out Home #4"
}

// A Visitors goal and a delayed double minor to Home #4, in either order.
fn concede_with_a_double_minor(tab: BrowserTab) {
  is_goal_first = each(true, false)
  if is_goal_first { tab.click("Goal for Visitors") }
  fill_in_penalty(tab, "Home", 4, "double_minor", is_delayed: true, infraction: "high")
  tab.click("High-sticking")
  tab.click("Add penalty")
  if not is_goal_first { tab.click("Goal for Visitors") }
}

test "a goal washes out the first half of a delayed double minor, and another ends the second" {
  tab = at_19_30()
  concede_with_a_double_minor(tab)
  expect board(tab) == "4 on 5 | #4 | Out at 17:30" and text_of(tab, ".leaving") == ""
  row = "Home | #4 | Double minor: High-sticking | 4:00 | 1st 19:30 | 1st 19:30"
  expect sheet_rows(tab, "penalties") == ["{row} | due 1st 17:30 | First half washed out by a goal"]
  expect goal_effect(tab) == "Washes out the first half of #4's double minor"
  expect goal_news(tab) == "Visitors goal. Washes out the first half of #4's double minor. Change"
  expect sheet_rows(tab, "players") == ["Home | #4 | 2 | 1 | 0 | 4:00"]
  expect text_of(tab, ".totals").starts_with("Home 0 goals, 1 penalty for 4:00")
  play(tab, 30s)
  tab.click("Goal for Visitors")
  expect text_of(tab, ".leaving") == "Let out Home #4"
  expect sheet_rows(tab, "penalties")
    == ["{row} | 1st 19:00 | First half washed out by a goal, second half ended by a goal"]
}

test "the half that isn't washed out matches as a minor does" {
  tab = at_19_30()
  concede_with_a_double_minor(tab)
  call_penalty(tab, "Visitors", 9)
  expect board(tab)
    == "5 on 5 | #4 | Out at the first whistle after 17:30 | #9 | Out at the first whistle after 17:30"
  expect notes(tab) == ["First half washed out by a goal, half matching", "Running, matching"]
}

test "a goal that ends a running minor leaves a delayed double minor whole" {
  tab = open_tab("/")
  call_penalty(tab, "Home", 7)
  play(tab, 30s)
  concede_with_a_double_minor(tab)
  expect goal_effect(tab) == "Ends #7's minor" and board(tab) == "4 on 5 | #4 | Out at 15:30"
}

test "a teammate sits for the half that isn't washed out, until another goal ends it" {
  tab = at_19_30()
  tab.click("Goal for Visitors")
  call_penalty(tab, "Home", 30, "double_minor", served_by: 12, is_delayed: true)
  expect board(tab) == "4 on 5 | #12 | Out at 17:30"
  expect notes(tab) == ["First half washed out by a goal, #12 sat"]
  play(tab, 30s)
  tab.click("Goal for Visitors")
  expect releases(tab) == "Let out Home #12"
  expect sheet_rows(tab, "goals")[1] == "Visitors | 1st 19:00 | 0–2 | Ends #30's minor"
  expect notes(tab) == ["First half washed out by a goal, second half ended by a goal, #12 sat"]
}

test "the half that isn't washed out waits as a third, and its row still starts at the goal" {
  tab = open_tab("/")
  for player in [7, 8] { call_penalty(tab, "Home", player, "major") }
  play(tab, 30s)
  tab.click("Goal for Visitors")
  call_penalty(tab, "Home", 4, "double_minor", is_delayed: true)
  expect board(tab).starts_with("3 on 5")
  expect text_of(tab, ".occupant:last-child .who, .remark, .occupant:last-child .release")
    == "#4 | Waits its turn, starts at 15:00 | Out at the first whistle after 13:00"
  expect sheet_rows(tab, "penalties")[2]
    == "Home | #4 | Double minor | 4:00 | 1st 19:30 | 1st 19:30 | due 1st 13:00 | "
      + "First half washed out by a goal"
}

test "a double minor that's half washed out can eject, and the rest is excused if it's matched" {
  tab = at_19_30()
  change_setting(tab, "Penalties", "2")
  tab.click("Goal for Visitors")
  call_penalty(tab, "Home", 4, "double_minor", is_delayed: true)
  expect announcements(tab) == "Home #4 is ejected: 2 penalties"
  expect board(tab) == "4 on 5 | sub for #4 | Out at 17:30"
  expect notes(tab) == ["First half washed out by a goal, Ejected: 2 penalties"]
  call_penalty(tab, "Visitors", 9)
  expect board(tab) == "5 on 5 | #9 | Out at the first whistle after 17:30"
  expect notes(tab)[0]
    == "Excused, First half washed out by a goal, half matching, Ejected: 2 penalties"
}
