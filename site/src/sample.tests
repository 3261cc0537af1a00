import test_tabs { open_tab }
import ./timekeeper { text_of }

test "the sample is offered only in place of a game that hasn't begun" with test_tabs {
  tab = open_tab("/")
  tab.click("Try a sample game")
  expect text_of(tab, ".game-clock, .next-out, .strength")
    == "11:00 | Foam Lake #4 in 0:50 | 5 on 3"
  expect not tab.is_visible("Try a sample game")
  tab.click("Undo sample game")
  expect tab.is_visible("Try a sample game")
  tab.click("Start clock")
  expect not tab.is_visible("Try a sample game")
}

expect sample_game(League { minor: 90 }, 0).league.minor == 90
