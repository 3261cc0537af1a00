import test_tabs { css, open_tab }

with test_tabs

test "on a phone the page fits, and the buttons stay put on the first screen" {
  tab = open_tab("/")
  tab.resize(360, 640)
  tab.click("Try a sample game")
  tab.scroll_by(css("html"), 0, -1000)
  before = tab.bounding_box("Goal for Wadena")
  tab.click("Goal for Wadena")
  expect tab.bounding_box("Goal for Wadena") == before and before.y + before.height < 640.0
  expect not tab.overflows_horizontally(css("html"))
}

test "random taps never break the page" {
  set_time_limit(120s)
  tab = open_tab("/")
  if each(true, false) { tab.click("Try a sample game") }
  tab.run_random_steps(100)
}

test "the sheet fits a tablet, and is all that's printed" {
  tab = open_tab("/")
  tab.resize(900, 700)
  tab.click("Try a sample game")
  pencil = tab.bounding_box("Change Wadena #5 at 2nd 11:00")
  expect pencil.x + pencil.width <= 900.0 and tab.is_visible("Start clock")
  tab.set_printing(true)
  expect tab.is_visible(css(".penalties")) and not tab.is_visible("Start clock")
  expect tab.is_visible(css(".players"))
}
