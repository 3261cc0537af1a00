import test_tabs { BrowserTab, css, open_blank_tab, open_tab }
import ./timekeeper { call_penalty, change_setting, fill_in_penalty, set_clock, shows_whole }

with test_tabs

test "on a phone the page fits, and the buttons stay put on the first screen" {
  tab = open_tab("/")
  tab.resize(360, 640)
  tab.click("Try a sample game")
  tab.scroll_by(css("html"), 0, -1000)
  before = tab.bounding_box("Goal for Wadena")
  tab.click("Goal for Wadena")
  expect tab.bounding_box("Goal for Wadena") == before and before.y + before.height < 640.0
  expect not tab.overflows_horizontally(css("html"))
}

test "on a phone, ejections fit, and don't push a release off the first screen" {
  set_time_limit(120s)
  tab = open_tab("/")
  tab.resize(360, 640)
  change_setting(tab, "Stick infractions", "2")
  tab.click("Try a sample game")
  tab.click("Goal for Wadena")
  for player in [31, 32, 33] { call_penalty(tab, "Foam Lake", player, "game_misconduct") }
  tab.scroll_by(css("html"), 0, -5000)
  leaving = tab.bounding_box(css(".leaving"))
  expect tab.count(css(".announcement")) == 3 and leaving.y + leaving.height < 640.0
  for part in ["html", ".visitor .ejected", ".visitor .one-short"] {
    expect not tab.overflows_horizontally(css(part))
  }
}

fn open_on_a_phone() -> BrowserTab {
  tab = open_blank_tab()
  if each(false, true) { tab.add_touch_screen() }
  tab.visit("/")
  tab.resize(390, 800)
  tab
}

test "on a phone, the whole Penalty form shows with its warning" {
  set_time_limit(120s)
  tab = open_on_a_phone()
  change_setting(tab, "Penalties", "3")
  for left in ["17:00", "14:00"] {
    call_penalty(tab, "Home", 4)
    set_clock(tab, left)
  }

  tab.click("Goal for Visitors")
  fill_in_penalty(tab, "Home", 4, is_delayed: true, infraction: "slash")
  tab.click("Slashing")
  expect tab.is_visible("This ejects Home #4 (1st 14:00, 3 penalties).")
  for part in ["header", "select", "footer .primary"] { expect shows_whole(tab, "dialog {part}") }
}

test "on a phone, a Penalty form that has to scroll still shows its buttons and a refusal" {
  set_time_limit(120s)
  tab = open_on_a_phone()
  tab.click("Name the teams")
  tab.type("Home team", "Willow Bunch Wood Wolves")
  tab.click("Save")
  tab.click("Penalty to Willow Bunch Wood Wolves")
  tab.click(css("input[value=match_penalty]"))
  for player in ["5", "6", "7", "4"] {
    tab.type("Player", player)
    tab.click("Add, then another")
  }

  tab.type("Player", "4")
  tab.type("Served by", "5")
  tab.click("Add penalty")
  tab.scroll_by(css("dialog"), 0, -1000)
  for part in ["dialog .warning", "dialog footer .danger", "dialog footer .primary"] {
    expect shows_whole(tab, part)
  }
}

test "random taps never break the page" {
  set_time_limit(120s)
  tab = open_tab("/")
  if each(true, false) { tab.click("Try a sample game") }
  tab.run_random_steps(100)
}

test "the sheet fits a tablet, and is all that's printed" {
  tab = open_tab("/")
  tab.resize(900, 700)
  tab.click("Try a sample game")
  pencil = tab.bounding_box("Change Wadena #5 at 2nd 11:00")
  expect pencil.x + pencil.width <= 900.0 and tab.is_visible("Start clock")
  tab.set_printing(true)
  expect tab.is_visible(css(".penalties")) and not tab.is_visible("Start clock")
  expect tab.is_visible(css(".players"))
}
