import test_tabs { open_tab, role }
import ../rules/game { Game }
import ../rules/league { League }
import ../timekeeper { call_penalty, open_saved, play, set_clock, start_new_game, text_of }

with test_tabs

test "the teams are named without touching the game" {
  tab = open_tab("/")
  call_penalty(tab, "Home", 4)
  tab.click(role(:button, "Game"))
  tab.click("Name the teams")
  tab.type("Home team", " ")
  tab.click("Save")
  expect tab.is_visible("Give each team a name of its own.")
  tab.type("Home team", "Wadena")
  tab.click("Save")
  expect text_of(tab, ".next-out") == "Wadena #4 in 2:00"
}

test "a new game keeps the league's settings, and can be undone" {
  tab = open_saved(Game(league: League { period: 900 }))
  call_penalty(tab, "Home", 4)
  play(tab, 10s)
  start_new_game(tab)
  expect text_of(tab, ".game-clock, .time-left") == "15:00" and tab.is_visible("No penalties yet.")
  tab.click("Undo new game")
  expect text_of(tab, ".game-clock, .time-left") == "14:50 | 1:50"
}

test "a pencil's form doesn't come back for an entry of the next game" {
  (first, second) = (open_tab("/"), open_tab("/"))
  call_penalty(first, "Home", 4)
  first.click("Minor")
  start_new_game(second)
  call_penalty(second, "Visitors", 20)
  expect text_of(first, "dialog h2") == ""
}

test "the timeline follows a new game, though an earlier period of the last one was chosen" {
  tab = open_tab("/")
  tab.click("Try a sample game")
  tab.click(role(:tab, "1st"))
  start_new_game(tab)
  set_clock(tab, "0")
  tab.click("Set up 2nd period")
  expect text_of(tab, "[role=tab][aria-selected=true]") == "2nd"
}

test "whatever was picked out of the last game, a tab shows the next as a fresh one does" {
  set_time_limit(3m)
  (first, second) = (open_tab("/"), open_tab("/"))
  first.click("Try a sample game")
  first.click(
    each(
      role(:tab, "1st"),
      role(:button, "Change Foam Lake #18 at 1st 15:42"),
      role(:button, "Change the goal at 1st 14:31"),
      role(:button, "Minor: Tripping"),
    )
  )
  start_new_game(second)
  for period in ["2nd", "3rd"] {
    for player in [4, 7, 9] { call_penalty(second, "Wadena", player) }
    set_clock(second, "0")
    second.click("Set up {period} period")
  }

  shown = "main, dialog, [aria-selected=true]"
  expect text_of(first, shown) == text_of(open_tab("/"), shown)
}
