import test_tabs { open_tab, role, wait }
import ./timekeeper { call_penalty, clock_shows, text_of }

with test_tabs

test "the space bar runs the clock, and doesn't press the button that was last used" {
  tab = open_tab("/")
  tab.click("Goal for Home")
  tab.key_down("space")
  tab.key_repeat("space")
  tab.key_up("space")
  wait(5s)
  tab.press("space")
  wait(5s)
  expect clock_shows(tab) == "19:55" and text_of(tab, ".score .digits") == "1 | 0"
}

test "penalties and goals are entered without the pointer" {
  tab = open_tab("/")
  for key in ["a", "4", "enter", "k", "7", "enter", "l"] { tab.press(key) }
  expect text_of(tab, ".score .digits, .who") == "0 | #4 | 1 | #7"
  for key in ["ctrl+z", "s", "?"] { tab.press(key) }
  expect text_of(tab, ".score .digits") == "1 | 0" and tab.is_visible("Show these keys")
}

test "typing in the menu doesn't score a goal" {
  tab = open_tab("/")
  tab.click(role(:button, "Game"))
  tab.press("s")
  tab.press("escape")
  tab.press("l")
  expect text_of(tab, ".score .digits") == "0 | 1"
}

test "the space bar chooses an item of the open menu, and leaves the clock stopped" {
  tab = open_tab("/")
  call_penalty(tab, "Home", 4)
  tab.click(role(:button, "Game"))
  for key in ["down", "down", "space"] { tab.press(key) }
  wait(10s)
  expect text_of(tab, "dialog h2") == "Teams"
  expect text_of(tab, ".game-clock, .time-left") == "20:00 | 2:00"
}

test "anywhere in the open menu, the space bar does just what Enter does" {
  set_time_limit(3m)
  (is_running, presses) = (each(false, true), each(0..=5))
  shown = ["enter", "space"].map(key => {
    tab = open_tab("/", browser: key)
    if is_running { tab.click("Start clock") }
    tab.click(role(:button, "Game"))
    for _ in 0..presses { tab.press("down") }
    tab.press(key)
    text_of(tab, ".clock-state, dialog h2, [role=menuitem]")
  })

  expect shown[1] == shown[0]
}

test "once the menu is closed, the space bar runs the clock from its button" {
  tab = open_tab("/")
  tab.click(role(:button, "Game"))
  tab.press("escape")
  expect tab.is_focused(role(:button, "Game"))
  tab.press("space")
  wait(5.2s)
  expect text_of(tab, ".game-clock, [role=menuitem]") == "19:55"
}

// The space bar is the clock's, so this switch needs a key of its own.
test "the beep is turned on from the keyboard" {
  tab = open_tab("/")
  tab.press("b")
  expect tab.is_checked("Beep")
}
