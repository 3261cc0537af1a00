import test_tabs { css, open_tab }
import ../timekeeper { call_penalty, text_of }

test "the rink shows each side's skaters, and never fewer than three" with test_tabs {
  tab = open_tab("/")
  expect text_of(tab, ".strength, .situation") == "5 on 5 | Full strength"
  call_penalty(tab, "Visitors", 20, "major")
  call_penalty(tab, "Home", 4)
  expect text_of(tab, ".strength, .situation") == "4 on 4 | Even strength"
  for player in [7, 9, 11] { call_penalty(tab, "Home", player) }
  expect text_of(tab, ".strength, .situation") == "3 on 4 | Visitors power play, 4:00"
  expect tab.count(css(".home .skater")) == 3 and tab.count(css(".visitor .skater")) == 4
}
