import test_tabs { BrowserTab, css, open_tab, role, wait }
import ./rules/game { Game }
import ./rules/league { League }
import ./rules/samples { home }
import ./timekeeper {
  call_penalty, change_setting, open_saved, play, releases, set_clock, text_of, warnings,
}

with test_tabs

const warning = "Overdue: let out Home #4."

fn with_a_second_to_serve() -> BrowserTab {
  tab = open_tab("/")
  call_penalty(tab, "Home", 4)
  play(tab, 119s)
  tab
}

test "undoing a whistle says whose release the clock caught up past" {
  tab = with_a_second_to_serve()
  wait(10s)
  tab.click("Undo whistle")
  expect tab.is_visible(warning)
}

test "two quick nudges don't hide a release" {
  tab = with_a_second_to_serve()
  tab.double_click("Take a second off")
  expect tab.is_visible(warning)
}

test "undoing a correction takes back its warning" {
  tab = with_a_second_to_serve()
  set_clock(tab, "8:01")
  expect tab.is_visible(warning)
  tab.click("Undo clock correction")
  expect warnings(tab) == ""
}

test "nobody is overdue once the game is over" {
  tab = with_a_second_to_serve()
  tab.click(role(:button, "Game"))
  tab.click("End the game now")
  set_clock(tab, "19:00")
  expect warnings(tab) == ""
}

test "an edit in another tab warns both, and the warning goes by itself" {
  (first, second) = (with_a_second_to_serve(), open_tab("/"))
  second.click("Minor")
  second.click(css("input[value=major]"))
  second.click("Save")
  play(second, 30s)
  second.click("Major")
  second.click(css("input[value=minor]"))
  second.click("Save")
  expect first.is_visible(warning) and second.is_visible(warning)
  wait(16s)
  expect warnings(first) == ""
}

test "there's no warning of a release that was announced, or of a penalty that was removed" {
  tab = with_a_second_to_serve()
  play(tab, each(1s, 2s, 10s))
  play(tab, 6s)
  expect warnings(tab) == ""
  call_penalty(tab, "Home", 4)
  tab.click("Undo penalty")
  expect warnings(tab) == ""
}

test "a player who's ejected isn't overdue" {
  tab = with_a_second_to_serve()
  if each(true, false) { play(tab, 1s) } else { set_clock(tab, "8:01") }
  call_penalty(tab, "Home", 4, "game_misconduct")
  expect releases(tab) == ""
}

test "a player who missed a whistle isn't sent into the play" {
  tab = open_tab("/")
  call_penalty(tab, "Home", 4, "misconduct")
  set_clock(tab, "10:05")
  tab.click("Start clock")
  wait(10s)
  tab.click(role(:button, "Game"))
  tab.click("Add a missed penalty")
  tab.type("Player", "7")
  tab.click("Add penalty")
  wait(30s)
  expect tab.is_visible("At the next whistle, let out Home #4.")
  tab.click("Whistle")
  expect tab.is_visible(warning)
}

type Length = Int where 1 <= it <= 40

// A release during play is announced for longer than this.
type Glance = Int where 1 <= it <= 4

type Step =
  | start_or_whistle
  | pause(Glance)
  | nudge
  | correct(Length)
  | undo
  | redo
  | set_minor(Length)

type Steps = List<Step> where it.size <= 10

fn take_step(tab: BrowserTab, step: Step) {
  match step {
    :start_or_whistle => tab.press("space")
    :pause(seconds) => wait(1s * seconds)
    :nudge => for _ in 0..3 {
      if not tab.is_disabled("Take a second off") { tab.click("Take a second off") }
    }
    :correct(left) => set_clock(tab, "0:{left.zero_pad(2)}")
    :undo => tab.press("ctrl+z")
    :redo => tab.press("ctrl+shift+z")
    :set_minor(length) => change_setting(tab, "Minor", "0:{length.zero_pad(2)}")
  }
}

test "whoever leaves the box is announced, and nobody who's still in it is" (steps: Steps) {
  set_time_limit(5m)
  var game = Game(league: League { period: 40, minor: 5, misconduct: 12 })
  calls = [home(4), home(5, :double_minor), home(7), home(9, :misconduct)]
  for call in calls { game.record(game.reading(0), :penalty(call)) }
  tab = open_saved(game)
  for step in steps {
    before = text_of(tab, ".who")
    take_step(tab, step)
    announced = releases(tab)
    for player in calls.map(call => "#{call.player}") {
      if text_of(tab, ".who").contains(player) {
        expect not announced.contains(player)
      } else if before.contains(player) {
        expect announced.contains(player)
      }
    }
  }
}
