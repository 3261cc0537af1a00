// What a timekeeper does and reads, for the page tests.
import json
import test_tabs { BrowserTab, css, open_tab, role, wait }
import ./rules/game { Game }

pub fn open_saved(game: Game) -> BrowserTab {
  tab = open_tab("/")
  tab.store(:unsent, "game", json.encode(game))
  tab
}

pub fn text_of(tab: BrowserTab, selector: Str) -> Text { tab.texts(css(selector)).join(" | ") }

pub fn clock_shows(tab: BrowserTab) -> Text { text_of(tab, ".game-clock") }

pub fn warnings(tab: BrowserTab) -> Text { text_of(tab, "[data-kind=warning]") }

pub fn announcements(tab: BrowserTab) -> Text { text_of(tab, ".announcement") }

// The strength, and then who's in either box and when they're out.
pub fn board(tab: BrowserTab) -> Text { text_of(tab, ".strength, .who, .release") }

// Each "Let out" that's showing, and then any warning that a release is overdue.
pub fn releases(tab: BrowserTab) -> Text { text_of(tab, ".leaving") + warnings(tab) }

// Plays from a faceoff to the next whistle.
pub fn play(tab: BrowserTab, time: Duration) {
  tab.click("Start clock")
  wait(time)
  tab.click("Whistle")
}

// Fills in the Penalty form, and leaves it open. For a bench minor, `player` is whoever serves it.
pub fn fill_in_penalty(
  tab: BrowserTab,
  team: Str,
  player: Int,
  sanction: Str = "minor",
  served_by: Int? = none,
  is_delayed: Bool = false,
  at: Str? = none,
  infraction: Str? = none,
) {
  tab.click("Penalty to {team}")
  tab.type("Player", "{player}")
  tab.click(css("input[value={sanction}]"))
  if served_by is some(teammate) { tab.type("Served by", "{teammate}") }
  if is_delayed { tab.click("Delayed call") }
  if at is some(left) { tab.type("Clock", left) }
  if infraction is some(text) { tab.type("Infraction", text) }
}

pub fn call_penalty(
  tab: BrowserTab,
  team: Str,
  player: Int,
  sanction: Str = "minor",
  served_by: Int? = none,
  is_delayed: Bool = false,
  at: Str? = none,
  infraction: Str? = none,
) {
  fill_in_penalty(tab, team, player, sanction, served_by, is_delayed, at, infraction)
  tab.click("Add penalty")
}

pub fn set_clock(tab: BrowserTab, left: Str) {
  tab.click("Correct the clock")
  tab.type("The scoreboard shows", left)
  tab.click("Set the clock")
}

pub fn change_setting(tab: BrowserTab, field: Str, text: Str) {
  tab.click("League settings")
  tab.type(role(:field, field), text)
  tab.click("Save")
}

pub fn pick_from_menu(tab: BrowserTab, item: Str) {
  tab.click(role(:button, "Game"))
  tab.click(item)
}

pub fn start_new_game(tab: BrowserTab) {
  pick_from_menu(tab, "New game")
  tab.click("Start the new game")
}

// The rows of the game sheet's "penalties", "goals" or "players".
pub fn sheet_rows(tab: BrowserTab, table: Str) -> List<Text> {
  List.filled_by(tab.count(css(".{table} tbody tr")), index => {
    cells = tab.texts(css(".{table} tbody tr:nth-child({index + 1}) > *"))
    cells.filter(cell => not cell.is_empty()).join(" | ")
  })
}

// The Note of each penalty on the game sheet.
pub fn notes(tab: BrowserTab) -> List<Text> {
  tab.texts(css(".penalties tbody tr > :nth-child(8)"))
}

// Whether all of this is in the window and the form, and none of it is under the form's buttons.
pub fn shows_whole(tab: BrowserTab, selector: Str) -> Bool {
  (part, form) = (tab.bounding_box(css(selector)), tab.bounding_box(css("dialog")))
  bottom = if selector.contains("footer") {
    form.y + form.height
  } else {
    min(form.y + form.height, tab.bounding_box(css("dialog footer")).y)
  }

  part.y > max(0.0, form.y) and part.y + part.height < min(800.0, bottom)
}
