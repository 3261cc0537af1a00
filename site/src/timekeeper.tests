// What a timekeeper does and reads, for the page tests.
import json
import test_tabs { BrowserTab, css, open_tab, role, wait }
import ./rules/game { Game }

pub fn open_saved(game: Game) -> BrowserTab {
  tab = open_tab("/")
  tab.store(:unsent, "game", json.encode(game))
  tab
}

pub fn text_of(tab: BrowserTab, selector: Str) -> Text { tab.texts(css(selector)).join(" | ") }

pub fn clock_shows(tab: BrowserTab) -> Text { text_of(tab, ".game-clock") }

pub fn warnings(tab: BrowserTab) -> Text { text_of(tab, "[data-kind=warning]") }

pub fn announcements(tab: BrowserTab) -> Text { text_of(tab, ".announcement") }

// Plays from a faceoff to the next whistle.
pub fn play(tab: BrowserTab, time: Duration) {
  tab.click("Start clock")
  wait(time)
  tab.click("Whistle")
}

pub fn call_penalty(
  tab: BrowserTab,
  team: Str,
  player: Int,
  sanction: Str = "minor",
  served_by: Int? = none,
) {
  tab.click("Penalty to {team}")
  tab.type("Player", "{player}")
  tab.click(css("input[value={sanction}]"))
  if served_by is some(teammate) { tab.type("Served by", "{teammate}") }
  tab.click("Add penalty")
}

pub fn set_clock(tab: BrowserTab, left: Str) {
  tab.click("Correct the clock")
  tab.type("The scoreboard shows", left)
  tab.click("Set the clock")
}

pub fn set_limit(tab: BrowserTab, field: Str, limit: Str) {
  tab.click("League settings")
  tab.type(role(:field, field), limit)
  tab.click("Save")
}

pub fn pick_from_menu(tab: BrowserTab, item: Str) {
  tab.click(role(:button, "Game"))
  tab.click(item)
}

pub fn start_new_game(tab: BrowserTab) {
  pick_from_menu(tab, "New game")
  tab.click("Start the new game")
}

// The rows of the game sheet's "penalties", "goals" or "players".
pub fn sheet_rows(tab: BrowserTab, table: Str) -> List<Text> {
  List.filled_by(tab.count(css(".{table} tbody tr")), index => {
    cells = tab.texts(css(".{table} tbody tr:nth-child({index + 1}) > *"))
    cells.filter(cell => not cell.is_empty()).join(" | ")
  })
}
