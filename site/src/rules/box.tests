import ./penalty { Call, Stage }
import ./samples { home, visitor }

fn box_with(calls: [Call], league: League = League {}) -> PenaltyBox {
  var box = PenaltyBox(league)
  box.call(calls)
  box
}

fn PenaltyBox.call(edit self, calls: [Call], skaters: Skaters = 5) {
  @stop_play(calls.flat_map(call => call.terms(0, @league)), skaters)
}

fn PenaltyBox.play_until(edit self, time: Int) {
  while @now < time { @play_toward(time) }
}

fn PenaltyBox.strength(self) -> Text { "{@skaters(:home)} on {@skaters(:visitor)}" }

fn PenaltyBox.stages(self) -> List<Stage> { @terms.map(term => term.stage) }

test "a minor costs a skater for two minutes, to the second" {
  var box = box_with([home(4)])
  box.play_until(119)
  expect box.strength() == "4 on 5"
  box.play_until(120)
  expect box.strength() == "5 on 5" and box.stages() == [:served(0, 120)]
}

test "a third penalty starts when the first is over" {
  var box = box_with([home(4)])
  box.play_until(30)
  box.call([home(7), home(9)])
  expect box.strength() == "3 on 5" and box.stages() == [:running(0), :running(30), :waiting]
  box.play_until(999)
  expect box.stages() == [:served(0, 120), :served(30, 150), :served(120, 240)]
}

test "where a league runs them all at once, the team still has three skaters" {
  box = box_with([home(4), home(7), home(9)], League { third_waits: false })
  expect box.strength() == "3 on 5" and box.terms.all(term => term.is_running())
}

test "one player serves a major, then a minor, and then a misconduct" {
  var box = box_with([home(4, :misconduct), home(4), home(4, :major)])
  expect box.strength() == "4 on 5"
  box.play_until(420)
  expect box.strength() == "5 on 5"
  expect box.stages() == [:served(0, 300), :running(420), :served(300, 420)]
}

test "of three at one stoppage, the major is the one that waits" {
  box = box_with([home(4, :major), home(7), home(9)])
  expect box.terms.filter(term => term.is_running()).map(term => term.player) == [7, 9]
}

test "a double minor keeps its clock for both halves" {
  var box = box_with([home(4, :double_minor), home(7, :major)])
  box.call([home(9)])
  box.play_until(250)
  expect box.stages() == [:served(0, 120), :served(120, 240), :running(0), :running(240)]
}

test "misconducts and matching penalties don't wait for a free clock" {
  var box = box_with([home(4), home(7)])
  box.call([home(9), visitor(20), home(11, :misconduct)])
  expect box.strength() == "3 on 5" and box.terms.all(term => term.is_running())
}

test "a player can't serve the goalie's minor and their own at once" {
  box = box_with([home(4), Call { ..home(30), served_by: 4 }])
  expect box.stages() == [:running(0), :waiting]
}

test "a penalty at 3 on 3 adds a skater, until the first whistle after it" {
  var box = box_with([])
  box.call([home(4)], skaters: 3)
  expect box.strength() == "3 on 4"
  box.play_until(130)
  expect box.strength() == "4 on 4"
  box.call([], skaters: 3)
  expect box.strength() == "3 on 3"
}
