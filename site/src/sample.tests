import test_tabs { open_tab, wait }
import ./timekeeper { board, clock_shows, releases, sheet_rows, text_of }

test "the sample is offered only in place of a game that hasn't begun" with test_tabs {
  tab = open_tab("/")
  tab.click("Try a sample game")
  expect text_of(tab, ".game-clock, .next-out, .strength")
    == "11:00 | Foam Lake #4 in 0:50 | 5 on 3"
  expect not tab.is_visible("Try a sample game")
  tab.click("Undo sample game")
  expect tab.is_visible("Try a sample game")
  tab.click("Start clock")
  expect not tab.is_visible("Try a sample game")
}

// README.md walks a newcomer through these taps.
test "the sample game plays out as README.md shows" with test_tabs {
  tab = open_tab("/")
  tab.click("Try a sample game")
  expect text_of(tab, ".game-clock, .period, .next-out, .strength")
    == "2nd period | 11:00 | Foam Lake #4 in 0:50 | 5 on 3"
  tab.click("Start clock")
  wait(50.2s)
  expect text_of(tab, ".game-clock, .leaving, .strength") == "10:10 | Let out Foam Lake #4 | 5 on 4"
  wait(10s)
  tab.click("Goal for Wadena")
  expect clock_shows(tab) == "10:00"
  expect releases(tab) == "Let out Wadena #11, Foam Lake #27, Foam Lake #7, Foam Lake #9"
  expect sheet_rows(tab, "goals")[2] == "Wadena | 2nd 10:00 | 2–1 | Ends #9's minor"
  expect board(tab) == "5 on 5 | #5 | Out at the first whistle after 1:00"
  expect text_of(tab, ".home .who") == "#5"
}

expect sample_game(League { minor: 90 }, 0).league.minor == 90
