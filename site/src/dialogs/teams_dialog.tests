import test_tabs { open_tab, role }
import ../rules/game { Game }
import ../rules/league { League }
import ../timekeeper { call_penalty, open_saved, play, text_of }

with test_tabs

test "the teams are named without touching the game" {
  tab = open_tab("/")
  call_penalty(tab, "Home", 4)
  tab.click(role(:button, "Game"))
  tab.click("Name the teams")
  tab.type("Home team", " ")
  tab.click("Save")
  expect tab.is_visible("Give each team a name of its own.")
  tab.type("Home team", "Wadena")
  tab.click("Save")
  expect text_of(tab, ".next-out") == "Wadena #4 in 2:00"
}

test "a new game keeps the league's settings, and can be undone" {
  tab = open_saved(Game(league: League { period: 900 }))
  call_penalty(tab, "Home", 4)
  play(tab, 10s)
  tab.click(role(:button, "Game"))
  tab.click("New game")
  tab.click("Start the new game")
  expect text_of(tab, ".game-clock, .time-left") == "15:00" and tab.is_visible("No penalties yet.")
  tab.click("Undo new game")
  expect text_of(tab, ".game-clock, .time-left") == "14:50 | 1:50"
}
