import test_tabs { BrowserTab, css, open_tab, role, wait }
import ../timekeeper { call_penalty, change_setting, clock_shows, play, set_clock, text_of }

with test_tabs

test "tapping Penalty stops the clock, and play can go on while the form is filled" {
  tab = open_tab("/")
  tab.click("Start clock")
  wait(30s)
  tab.click("Penalty to Home")
  wait(20s)
  expect clock_shows(tab) == "19:30"
  tab.click(css("dialog .start-or-whistle"))
  wait(10s)
  tab.type("Player", "4")
  tab.type("Infraction", "trip")
  tab.click("Tripping")
  tab.click("Add penalty")
  expect text_of(tab, ".home .who, .time-left, .charges, .release")
    == "#4 | 1:50 | Minor: Tripping | Out at 17:30"
}

test "a penalty needs a player, and a time that the clock has reached" {
  tab = open_tab("/")
  play(tab, 30s)
  tab.click("Penalty to Home")
  tab.click("Add penalty")
  expect tab.is_visible("Type the player's sweater number.")
  tab.type("Player", "4")
  tab.type("Clock", "1929")
  tab.click("Add penalty")
  expect tab.is_visible("The clock hasn't counted down to 19:29 yet.")
  tab.type("Clock", "20:01")
  tab.click("Add penalty")
  expect tab.is_visible("Type a time from 0:00 to 20:00.")
  tab.click("Cancel")
  expect tab.count(css(".occupant")) == 0
  tab.click("Penalty to Home")
  expect tab.value("Player") == "" and tab.value("Clock") == "19:30"
}

test "a scrum is entered in one go, and a double tap adds nobody twice" {
  tab = open_tab("/")
  tab.click("Penalty to Home")
  tab.type("Player", "4")
  tab.click("Add, then another")
  tab.click("Add, then another")
  expect tab.is_visible("Added Home #4.")
  tab.click(css("dialog .visitor input"))
  tab.type("Player", "20")
  tab.press("enter")
  expect text_of(tab, ".home .who") == "#4" and text_of(tab, ".visitor .who") == "#20"
  expect text_of(tab, ".home .remark, .home .release")
    == "Matching, team isn't short | Out at the first whistle after 18:00"
}

test "changing or removing a penalty recalculates the one that waits behind it" {
  tab = open_tab("/")
  for player in [4, 7, 9] {
    call_penalty(tab, "Home", player)
    play(tab, 10s)
  }

  tab.click("Change Home #4 at 1st 20:00")
  expect tab.value("Player") == "4" and tab.value("Clock") == "20:00"
  tab.click(css("input[value=major]"))
  tab.type("Served by", "15")
  tab.click("Save")
  expect text_of(tab, ".who, .remark") == "#7 | #9 | Waits its turn, starts at 17:50 | #15"
  tab.click("Major")
  expect tab.value("Served by") == "15"
  tab.click("Remove")
  expect text_of(tab, ".who, .release") == "#7 | Out at 17:50 | #9 | Out at 17:40"
}

test "a missed penalty is added without stopping the clock" {
  tab = open_tab("/")
  tab.click("Start clock")
  wait(30s)
  tab.click(role(:button, "Game"))
  tab.click("Add a missed penalty")
  wait(5.2s)
  tab.type("Player", "4")
  tab.type("Clock", "19:50")
  tab.click("Add penalty")
  expect text_of(tab, ".game-clock, .time-left") == "19:25 | 1:35"
}

test "a number that was left in a hidden field doesn't serve a bench minor" {
  tab = open_tab("/")
  tab.click("Penalty to Home")
  tab.type("Served by", "15")
  tab.click(css("input[value=bench_minor]"))
  tab.type("Served by", "8")
  tab.click("Add penalty")
  expect text_of(tab, ".who") == "#8"
}

test "a mistyped teammate isn't left off a penalty that's added with another to come" {
  tab = open_tab("/")
  tab.click("Penalty to Home")
  tab.type("Player", "30")
  tab.type("Served by", "155")
  tab.click("Add, then another")
  expect tab.count(css(".occupant")) == 0 and tab.value("Served by") == "155"
}

test "neither button adds a penalty while a field can't be read, and both do once it can" {
  set_time_limit(120s)
  (field, right) = each(("Player", "30"), ("Served by", "15"), ("Clock", "20:00"))
  button = each("Add penalty", "Add, then another")
  tab = open_tab("/")
  tab.click("Penalty to Home")
  tab.type("Player", "30")
  tab.type("Served by", "15")
  tab.type(field, each("199", "-1", "1.5", "x"))
  tab.click(button)
  expect text_of(tab, ".who") == ""
  tab.type(field, right)
  tab.click(button)
  expect text_of(tab, ".who") == "#15"
}

test "player 100 is refused with the range of sweater numbers" {
  tab = open_tab("/")
  call_penalty(tab, "Home", 100)
  expect tab.count(css(".occupant")) == 0
  expect tab.is_visible("A sweater number is from 0 to 99.")
}

test "each field for a sweater number gives the range when it refuses one, whichever button" {
  set_time_limit(120s)
  (sanction, field) =
    each(("minor", "Player"), ("minor", "Served by"), ("bench_minor", "Served by"))
  button = each("Add penalty", "Add, then another", "Save")
  tab = open_tab("/")
  call_penalty(tab, "Home", 4)
  tab.click(if button == "Save" { "Minor" } else { "Penalty to Home" })
  tab.type("Player", "7")
  tab.click(css("input[value={sanction}]"))
  for typed in ["100", "-1", "1.5", "x", "99999999999999999999"] {
    tab.type(field, typed)
    tab.click(button)
    expect text_of(tab, ".who") == "#4"
    expect text_of(tab, "dialog [role=alert]").contains("from 0 to 99")
  }
}

// Home #4 has minors at 20:00 and 14:00, where the clock stands.
fn with_two_minors(penalty_limit: Str) -> BrowserTab {
  tab = open_tab("/")
  change_setting(tab, "Penalties", penalty_limit)
  call_penalty(tab, "Home", 4)
  set_clock(tab, "14:00")
  call_penalty(tab, "Home", 4)
  tab
}

fn warning(tab: BrowserTab) -> Text { text_of(tab, "dialog .warning") }

test "the counts and the warning follow the team, the player and the kind of penalty" {
  tab = with_two_minors("4")
  tab.click("Penalty to Home")
  expect text_of(tab, ".counts") == ""
  tab.type("Player", "4")
  expect text_of(tab, ".counts") == "Home #4 has 2 penalties, 0 stick infractions, 0 misconducts."
  for (sanction, expected) in [
    ("major", ""),
    ("game_misconduct", "This ejects Home #4 (1st 14:00, game misconduct)."),
    ("match_penalty", "This ejects Home #4 (1st 14:00, match penalty)."),
    ("bench_minor", ""),
    ("double_minor", "This ejects Home #4 (1st 14:00, 4 penalties)."),
  ] {
    tab.click(css("input[value={sanction}]"))
    expect warning(tab) == expected
  }

  tab.click(css("dialog .visitor input"))
  expect text_of(tab, ".counts, dialog .warning")
    == "Visitors #4 has 0 penalties, 0 stick infractions, 0 misconducts."
}

test "the warning follows the infraction, and shows while other fields can't be read" {
  tab = open_tab("/")
  change_setting(tab, "Stick infractions", "1")
  tab.click("Penalty to Home")
  for (field, text) in [("Player", "4"), ("Clock", "x"), ("Served by", "x")] {
    tab.type(field, text)
  }

  expect warning(tab) == ""
  tab.type("Infraction", "butt")
  tab.click("Butt-ending")
  expect warning(tab) == "This ejects Home #4 (1st 20:00, 1 stick infraction)."
}

test "a missed penalty is warned of if it brings an ejection sooner" {
  tab = with_two_minors("2")
  tab.click("Penalty to Home")
  tab.type("Player", "4")
  expect warning(tab) == "Home #4 is already ejected (1st 14:00, 2 penalties)."
  tab.type("Clock", "17:00")
  expect warning(tab) == "This ejects Home #4 (1st 17:00, 2 penalties)."
}

test "a pencil doesn't count its penalty twice" {
  tab = with_two_minors("3")
  tab.click("Change Home #4 at 1st 20:00")
  expect warning(tab) == ""
  tab.click(css("input[value=double_minor]"))
  expect warning(tab) == "This ejects Home #4 (1st 14:00, 3 penalties)."
}

test "a server is refused from the stoppage of their ejection on, with either button" {
  tab = with_two_minors("2")
  tab.click("Penalty to Home")
  tab.type("Player", "30")
  if each(false, true) { tab.click(css("input[value=bench_minor]")) }
  tab.type("Served by", "4")
  button = each("Add penalty", "Add, then another")
  tab.click(button)
  expect text_of(tab, "dialog [role=alert]")
    == "Home #4 is ejected (1st 14:00, 2 penalties), so can't serve this."
  expect tab.count(css(".penalties .time")) == 4
  tab.type("Clock", "14:01")
  tab.click(button)
  expect tab.count(css(".penalties .time")) == 6 and text_of(tab, ".who") == "sub for #4"
}

test "a pencil judges a server by the game as it would be after the change" {
  tab = with_two_minors("2")
  tab.click("Change Home #4 at 1st 14:00")
  tab.type("Served by", "4")
  tab.click("Save")
  expect text_of(tab, "dialog [role=alert]").contains("can't serve this")
  tab.type("Player", "30")
  tab.click("Save")
  expect tab.count(css("dialog")) == 0 and text_of(tab, ".who") == "#4"
}

test "an opponent who wears an ejected player's number may serve" {
  tab = with_two_minors("2")
  tab.click("Penalty to Visitors")
  tab.click(css("input[value=bench_minor]"))
  tab.type("Served by", "4")
  tab.click("Add penalty")
  expect text_of(tab, ".visitor .who") == "#4"
}

test "the list offers each infraction, however its spaces and hyphens are typed" {
  set_time_limit(120s)
  tab = open_tab("/")
  tab.click("Penalty to Home")
  for name in infractions {
    for gap in ["", " ", "-"] {
      tab.type("Infraction", name.replace("-", " ").replace(" ", gap).lower_ascii())
      expect tab.texts(css("[role=option]")).has(name)
    }
  }
}
