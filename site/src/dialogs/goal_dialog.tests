import test_tabs { BrowserTab, css, open_tab }
import ../timekeeper { call_penalty, play, sheet_rows, text_of }

with test_tabs

fn after_a_power_play_goal() -> BrowserTab {
  tab = open_tab("/")
  call_penalty(tab, "Home", 4)
  play(tab, 20s)
  tab.click("Goal for Visitors")
  tab
}

test "marking a goal as a penalty shot puts the player back in the box" {
  tab = after_a_power_play_goal()
  tab.click("Change")
  tab.click("Scored on a penalty shot")
  tab.click("Save")
  expect text_of(tab, ".time-left") == "1:40"
  expect sheet_rows(tab, "goals") == ["Visitors | 1st 19:40 | 0–1 | A penalty shot ends no penalty"]
}

test "a goal that was tapped for the wrong team can be given to the other" {
  tab = after_a_power_play_goal()
  tab.click("Change the goal at 1st 19:40")
  tab.click(css("dialog .home input"))
  tab.click("Save")
  expect text_of(tab, ".score .digits") == "1 | 0" and text_of(tab, ".strength") == "4 on 5"
}

test "moving a goal moves the end of the minor" {
  tab = after_a_power_play_goal()
  tab.click("Change")
  tab.type("Clock", "19:45")
  tab.click("Save")
  expect text_of(tab, ".penalties .time") == "1st 20:00 | 1st 19:45"
}
