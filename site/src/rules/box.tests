import ./penalty { Call, Stage }
import ./samples { home, visitor }

fn box_with(calls: [Call], league: League = League {}) -> PenaltyBox {
  var box = PenaltyBox(league)
  box.call(calls)
  box
}

fn PenaltyBox.call(edit self, calls: [Call], skaters: Skaters = 5) {
  @stop_play(calls.flat_map(call => call.terms(0, @league)), skaters)
}

fn PenaltyBox.play_until(edit self, time: Int) {
  while @now < time { @play_toward(time) }
}

fn PenaltyBox.strength(self) -> Text { "{@skaters(:home)} on {@skaters(:visitor)}" }

fn PenaltyBox.stages(self) -> List<Stage> { @terms.map(term => term.stage) }

test "a minor costs a skater for two minutes, to the second" {
  var box = box_with([home(4)])
  box.play_until(119)
  expect box.strength() == "4 on 5"
  box.play_until(120)
  expect box.strength() == "5 on 5" and box.stages() == [:served(0, 120)]
}

test "a third penalty starts when the first is over" {
  var box = box_with([home(4)])
  box.play_until(30)
  box.call([home(7), home(9)])
  expect box.strength() == "3 on 5" and box.stages() == [:running(0), :running(30), :waiting]
  box.play_until(999)
  expect box.stages() == [:served(0, 120), :served(30, 150), :served(120, 240)]
}

test "where a league runs them all at once, the team still has three skaters" {
  box = box_with([home(4), home(7), home(9)], League { third_waits: false })
  expect box.strength() == "3 on 5" and box.terms.all(term => term.is_running())
}

test "one player serves a major, then a minor, and then a misconduct" {
  var box = box_with([home(4, :misconduct), home(4), home(4, :major)])
  expect box.strength() == "4 on 5"
  box.play_until(420)
  expect box.strength() == "5 on 5"
  expect box.stages() == [:served(0, 300), :served(300, 420), :running(420)]
}

test "a misconduct follows its player's cancelled minor, though it was entered first" {
  box = box_with([home(4, :misconduct), home(4), visitor(20)])
  expect box.terms.filter(term => term.is_running()).map(term => term.kind) == [:minor, :minor]
}

test "of three at one stoppage, the major is the one that waits" {
  box = box_with([home(4, :major), home(7), home(9)])
  expect box.terms.filter(term => term.is_running()).map(term => term.player) == [7, 9]
}

test "a major that's cancelled doesn't cost a player's minor its turn" {
  box = box_with([home(4, :major), home(4), home(7), home(9), visitor(20, :major)])
  on_the_board = box.terms.filter(term => term.is_running() and term.costs_a_skater())
  expect on_the_board.map(term => term.player) == [4, 7]
}

test "a player's two minors run back to back, whoever was entered between them" {
  var box = box_with([home(4), home(7, :double_minor), home(9), home(4)])
  box.play_until(999)
  expect box.terms.filter(term => term.player == 4).map(term => term.start()) == [0, 120]
}

test "a double minor keeps its clock for both halves" {
  var box = box_with([home(4, :double_minor), home(7, :major)])
  box.call([home(9)])
  box.play_until(250)
  expect box.stages() == [:served(0, 120), :served(120, 240), :running(0), :running(240)]
}

test "misconducts and matching penalties don't wait for a free clock" {
  var box = box_with([home(4), home(7)])
  box.call([home(9), visitor(20), home(11, :misconduct)])
  expect box.strength() == "3 on 5" and box.terms.all(term => term.is_running())
}

test "a player can't serve the goalie's minor and their own at once" {
  box = box_with([home(4), Call { ..home(30), served_by: 4 }])
  expect box.stages() == [:running(0), :waiting]
}

test "a penalty at 3 on 3 adds a skater, until the first whistle after it" {
  var box = box_with([])
  box.call([home(4)], skaters: 3)
  expect box.strength() == "3 on 4"
  box.play_until(130)
  expect box.strength() == "4 on 4"
  box.call([], skaters: 3)
  expect box.strength() == "3 on 3"
}

test "one minor each cancels while either team is already short" {
  (first, strength) = each((home(4), "4 on 5"), (visitor(20), "5 on 4"))
  var box = box_with([first], League { matching: :four_on_four })
  box.play_until(30)
  box.call([home(7), visitor(21)])
  expect box.strength() == strength
  expect box.terms.map(term => term.effect) == [:short_handed, :cancelled, :cancelled]
}

test "one minor each is 4 on 4 only in a period that's played five a side" {
  (skaters, strength) = each((3, "3 on 3"), (4, "4 on 4"), (5, "4 on 4"))
  var box = box_with([], League { matching: :four_on_four })
  box.call([home(4), visitor(20)], skaters: skaters)
  expect box.strength() == strength
  expect box.terms.all(term => term.effect == if skaters == 5 { :four_on_four } else { :cancelled })
  box.play_until(120)
  expect box.strength() == "{skaters} on {skaters}"
}

fn PenaltyBox.visitors_score_at(edit self, time: Int, is_penalty_shot: Bool = false) -> Relief {
  @play_until(time)
  relief = @score(Goal { side: :visitor, is_penalty_shot })
  @call([])
  relief
}

test "a goal ends the minor with the least left, and the waiting one starts" {
  var box = box_with([home(4, :double_minor)])
  box.play_until(60)
  box.call([home(7), home(9)])
  expect box.visitors_score_at(130) == :ended(2)
  expect box.stages() == [:served(0, 120), :running(120), :ended_by_goal(60, 130), :running(130)]
}

test "a goal passes over a major that has less left than the minor" {
  var box = box_with([home(4, :major)])
  expect box.visitors_score_at(280) == :no_minor
  box.call([home(7)])
  expect box.visitors_score_at(290) == :ended(1)
  expect box.strength() == "4 on 5"
}

test "a goal ends only the running half of a double minor" {
  var box = box_with([home(4, :double_minor)])
  expect box.visitors_score_at(45) == :ended(0)
  expect box.stages() == [:ended_by_goal(0, 45), :running(45)]
}

test "a minor that waits behind its player's major outlasts a goal" {
  var box = box_with([home(4), home(4, :major)])
  expect box.visitors_score_at(45) == :no_minor
}

test "a goal at even strength, or by the short-handed team, ends nothing" {
  var box = box_with([visitor(20)])
  expect box.visitors_score_at(10) == :not_short_handed
  box.call([home(4)])
  expect box.visitors_score_at(20) == :not_short_handed
}

test "a goal leaves a 4 on 4 minor alone, and ends the later one" {
  var box = box_with([home(4), visitor(20)], League { matching: :four_on_four })
  box.play_until(30)
  box.call([home(7)])
  expect box.visitors_score_at(60) == :ended(2)
  expect box.strength() == "4 on 4"
}

test "a penalty shot ends nothing, and nor does a goal where the league says so" {
  var box = box_with([home(4)])
  expect box.visitors_score_at(10, is_penalty_shot: true) == :penalty_shot
  box = box_with([home(4)], League { goal_ends_minor: false })
  expect box.visitors_score_at(10) == :rule_is_off
}
