// The timekeeper is told of everyone who's let out.
import test_tabs { BrowserTab, css, open_tab, wait }
import ./timekeeper { call_penalty, pick_from_menu, set_clock, shows_whole, text_of }

with test_tabs

// Home #4's misconduct ended at 9:00, and play is on at 8:31.
fn with_a_misconduct_served() -> BrowserTab {
  tab = open_tab("/")
  set_clock(tab, "19:00")
  call_penalty(tab, "Home", 4, "misconduct")
  set_clock(tab, "9:01")
  tab.click("Start clock")
  wait(30.2s)
  tab
}

test "the Penalty form says who to let out at the whistle that opened it" {
  set_time_limit(120s)
  tab = with_a_misconduct_served()
  tab.resize(each(1280, 390), 800)
  tab.click("Penalty to Visitors")
  tab.type("Player", "9")
  expect text_of(tab, "dialog header strong, dialog .leaving") == "8:31 | Let out Home #4"
  expect shows_whole(tab, "dialog .leaving")
  tab.click(css("input[value=match_penalty]"))
  expect tab.is_visible("This ejects Visitors #9 (1st 8:31, match penalty).")
  for part in ["header", ".leaving", ".warning", "select", "footer .primary"] {
    expect shows_whole(tab, "dialog {part}")
  }

  tab.click(css("dialog .start-or-whistle"))
  expect text_of(tab, ".leaving") == ""
}

const dialog_openers: List<Text> = [
  "Penalty to Home", "Change Home #7 at 1st 20:00", "Change the goal at 1st 20:00",
  "Correct the clock", "League settings", "New game", "?",
]

fn open_dialog(tab: BrowserTab, opener: Str) {
  match opener {
    "New game" => pick_from_menu(tab, opener)
    "?" => tab.press(opener)
    else => tab.click(opener)
  }
}

test "every dialog repeats the panel's Let out, whether or not the clock is running" {
  set_time_limit(5m)
  (opener, release) = (dialog_openers[each(0..7)], each("in play", "at a whistle", "at a buzzer"))
  tab = open_tab("/")
  tab.click("Goal for Home")
  call_penalty(tab, "Home", 7, if release == "in play" { "minor" } else { "misconduct" })
  set_clock(tab, if release == "in play" { "18:01" } else { "10:01" })
  tab.click("Start clock")
  if release == "at a buzzer" { set_clock(tab, "0:01") }
  if release == "at a whistle" {
    wait(2s)
    tab.click("Whistle")
  }

  open_dialog(tab, opener)
  if release == "in play" and opener == "Penalty to Home" {
    tab.click(css("dialog .start-or-whistle"))
  }

  wait(1.2s)
  expect text_of(tab, "section .leaving") == "Let out Home #7"
  expect text_of(tab, "dialog .leaving") == "Let out Home #7"
}

test "a form that's scrolled down keeps Let out in sight" {
  set_time_limit(120s)
  tab = with_a_misconduct_served()
  tab.resize(390, 560)
  tab.click("Whistle")
  tab.click(each("League settings", "Penalty to Visitors"))
  tab.scroll_by(css("dialog"), 0, 1000)
  expect not shows_whole(tab, "dialog header") and shows_whole(tab, "dialog .leaving")
}
