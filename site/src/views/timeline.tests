import test_tabs { BrowserTab, css, open_tab, role }
import ../timekeeper { call_penalty, set_clock, text_of }

with test_tabs

fn place(tab: BrowserTab, selector: Str) -> Text {
  style = tab.attribute(css(".picture {selector}"), "style") else return "nowhere"
  properties = style.split(';').list().map(part => Text(part.trim()))
  properties.filter(part => not part.is_empty()).sorted().join("; ")
}

test "bars, goals and power plays are drawn at their times" {
  tab = open_tab("/")
  set_clock(tab, "15:00")
  for player in [4, 7, 9] { call_penalty(tab, "Home", player) }
  set_clock(tab, "14:00")
  tab.click("Goal for Visitors")
  set_clock(tab, "13:00")
  expect text_of(tab, ".lane.home") == "#4 | #7 | #9"
  expect text_of(tab, ".tick") == "20:00 | 15:00 | 10:00 | 5:00 | 0:00"
  expect place(tab, ".waiting") == "left: 25%; width: 5%"
  expect place(tab, ".waiting + .short_handed") == "left: 30%; width: 10%"
  expect place(tab, ".goal.visitor") == "left: 30%; width: 0%"
  expect place(tab, ".tick + .power-play.visitor") == "left: 25%; width: 10%"
  expect place(tab, ".power-play + .power-play.visitor") == "left: 35%; width: 5%"
  expect place(tab, ".unplayed") == "left: 35%; width: 65%"
}

test "a penalty that carries over is drawn in both periods" {
  tab = open_tab("/")
  set_clock(tab, "4:00")
  call_penalty(tab, "Visitors", 20, "misconduct")
  tab.click("Goal for Home")
  set_clock(tab, "0")
  tab.click("Set up 2nd period")
  expect place(tab, ".off_the_board") == "left: 0%; width: 30%" and tab.count(css(".goal")) == 0
  tab.click(role(:tab, "1st"))
  expect place(tab, ".off_the_board") == "left: 80%; width: 20%" and tab.count(css(".goal")) == 1
}

test "a pause is drawn as a wait" {
  tab = open_tab("/")
  call_penalty(tab, "Home", 4, "misconduct")
  set_clock(tab, "15:00")
  call_penalty(tab, "Home", 4)
  expect place(tab, "strong + .off_the_board") == "left: 0%; width: 25%"
  expect place(tab, ".waiting") == "left: 25%; width: 10%"
  expect place(tab, ".waiting + .off_the_board") == "left: 35%; width: 25%"
}
