import test_tabs { css, open_tab, wait }
import ../timekeeper { call_penalty, play, set_clock, text_of }

with test_tabs

test "three stacked penalties each say when they start and when the player leaves" {
  tab = open_tab("/")
  for player in [4, 7, 9] {
    call_penalty(tab, "Home", player)
    play(tab, 30s)
  }

  expect text_of(tab, ".time-left") == "0:30 | 1:00 | 2:00"
  expect tab.attribute(css(".occupant:first-child .gauge div"), "style") == "width: 25%;"
  expect text_of(tab, ".remark") == "Waits its turn, starts at 18:00"
  expect tab.is_visible("Out at the first whistle after 18:00, or at 17:30 if play goes on")
  expect text_of(tab, ".next-out, .at-a-whistle")
    == "Home #4 in 1:00 | Or sooner, at the first whistle after 18:00"
  tab.click("Start clock")
  wait(40s)
  expect text_of(tab, ".time-left") == "0:00 | 0:20 | 1:50"
  expect tab.is_visible("Out at the next whistle, or at 17:30 if play goes on")
  tab.click("Whistle")
  expect text_of(tab, ".who, .release") == "#7 | Out at 17:30 | #9 | Out at 16:00"
}

test "a minor and a misconduct put two people in the box" {
  tab = open_tab("/")
  call_penalty(tab, "Visitors", 20, "misconduct")
  call_penalty(tab, "Visitors", 20)
  expect text_of(tab, ".who, .release")
    == "sub for #20 | Out at 18:00 | #20 | Out at the first whistle after 8:00"
}

test "a release in the next period names it" {
  tab = open_tab("/")
  set_clock(tab, "0:30")
  call_penalty(tab, "Home", 4)
  expect text_of(tab, ".release") == "Out at 2nd 18:30"
}
