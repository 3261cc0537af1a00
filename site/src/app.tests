import test_tabs { css, open_tab }
import ./timekeeper { call_penalty, set_limit }

with test_tabs

test "on a phone the page fits, and the buttons stay put on the first screen" {
  tab = open_tab("/")
  tab.resize(360, 640)
  tab.click("Try a sample game")
  tab.scroll_by(css("html"), 0, -1000)
  before = tab.bounding_box("Goal for Wadena")
  tab.click("Goal for Wadena")
  expect tab.bounding_box("Goal for Wadena") == before and before.y + before.height < 640.0
  expect not tab.overflows_horizontally(css("html"))
}

test "on a phone, ejections fit, and don't push a release off the first screen" {
  set_time_limit(120s)
  tab = open_tab("/")
  tab.resize(360, 640)
  set_limit(tab, "Stick infractions", "2")
  tab.click("Try a sample game")
  tab.click("Goal for Wadena")
  for player in [31, 32, 33] { call_penalty(tab, "Foam Lake", player, "game_misconduct") }
  tab.scroll_by(css("html"), 0, -5000)
  leaving = tab.bounding_box(css(".leaving"))
  expect tab.count(css(".announcement")) == 3 and leaving.y + leaving.height < 640.0
  for part in ["html", ".visitor .ejected", ".visitor .one-short"] {
    expect not tab.overflows_horizontally(css(part))
  }
}

test "random taps never break the page" {
  set_time_limit(120s)
  tab = open_tab("/")
  if each(true, false) { tab.click("Try a sample game") }
  tab.run_random_steps(100)
}

test "the sheet fits a tablet, and is all that's printed" {
  tab = open_tab("/")
  tab.resize(900, 700)
  tab.click("Try a sample game")
  pencil = tab.bounding_box("Change Wadena #5 at 2nd 11:00")
  expect pencil.x + pencil.width <= 900.0 and tab.is_visible("Start clock")
  tab.set_printing(true)
  expect tab.is_visible(css(".penalties")) and not tab.is_visible("Start clock")
  expect tab.is_visible(css(".players"))
}
