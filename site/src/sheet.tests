import ./rules/box { Goal }
import ./rules/league { League }
import ./rules/samples { delayed, home, visitor }

fn times(game: Game) -> List<Text> {
  rows = penalty_rows(game, game.replay(game.reading(0)), game.forecast())
  rows.map(row => "{row.start} to {row.end}")
}

test "a minor that starts and is ended by a goal at the buzzer doesn't start after its end" {
  var game = Game()
  game.record(Reading { period: 1, left: 120 }, :penalty(home(4)))
  game.record(Reading { period: 1, left: 90 }, :penalty(home(7, :major)))
  game.record(Reading { period: 1, left: 60 }, :penalty(home(9)))
  game.correct_clock(0, false, 0)
  expect times(game)[2] == "due 2nd 20:00 to due 2nd 18:00"
  game.record(game.reading(0), :goal(Goal { side: :visitor }))
  if each(false, true) { game.begin_next_period(0) }
  if each(false, true) { game.finish(0) }
  expect times(game)[2] == "1st 0:00 to 1st 0:00"
}

test "goals that a correction brings to one time are listed as they were scored" {
  var game = Game()
  game.record(Reading { period: 1, left: 60 }, :goal(Goal { side: :home }))
  game.record(Reading { period: 1, left: 70 }, :goal(Goal { side: :visitor }))
  game.correct_clock(80, false, 0)
  expect goal_rows(game, game.replay(game.reading(0))).map(row => row.score) == ["0–1", "1–1"]
}

// Each call comes with the minutes that are left in the first period. The clock is then at 0:00.
fn notes(calls: [(Int, Call)], league: League = League {}) -> List<Text> {
  var game = Game(league: league)
  for (minutes, call) in calls {
    game.record(Reading { period: 1, left: minutes * 60 }, :penalty(call))
  }

  game.correct_clock(0, false, 0)
  if each(false, true) { game.finish(0) }
  penalty_rows(game, game.replay(game.reading(0)), game.forecast()).map(row => row.note)
}

test "only the penalty that ejects gives the reason, which is the limit" {
  double = home(4, :double_minor)
  expect notes([(20, double), (15, double), (10, home(4))], League { penalty_limit: 3 })
    == ["Served", "Served, Ejected: 3 penalties", "Served"]
  expect notes([(20, home(4)), (20, home(4, :game_misconduct))], League { penalty_limit: 1 })
    == ["Served", "Ejected"]
  expect notes([(20, home(4))], League { penalty_limit: 1 }) == ["Served, Ejected: 1 penalty"]
}

test "a misconduct is excused only if some of it was left at the ejection" {
  (misconduct, ejection) = (home(4, :misconduct), home(4, :game_misconduct))
  expect notes([(20, misconduct), (11, ejection)]) == ["Excused", "Ejected"]
  expect notes([(20, misconduct), (10, ejection)]) == ["Served", "Ejected"]
  expect notes([(20, ejection), (5, misconduct)]) == ["Ejected", "Excused"]
  expect notes([(20, misconduct), (19, visitor(4, :game_misconduct))])[0]
    == "Served, let out at 1st 0:00"
}

test "half of a double minor is excused if it's cancelled, but not by its server's ejection" {
  double = Call { ..home(4, :double_minor), served_by: 15 }
  expect notes([(20, double), (20, visitor(9)), (19, home(4, :game_misconduct))])[0]
    == "Excused, half matching, #15 sat"
  expect notes([(20, double), (20, visitor(9)), (19, home(15, :game_misconduct))])[0]
    == "Served, half matching, #15 sat, let out at 1st 0:00"
}

test "a misconduct is excused when the teammate who sits for it is ejected" {
  goalie = Call { ..home(30, :misconduct), served_by: 15 }
  expect notes([(20, goalie), (19, home(15, :game_misconduct))])[0] == "Excused, #15 sat"
}

test "a washed-out minor starts and ends at its goal's time, on either side of a buzzer" {
  (buzzer, top) = (Reading { period: 1, left: 0 }, Reading { period: 2, left: 20 * 60 })
  (called, scored) = (each(buzzer, top), each(buzzer, top))
  var game = Game()
  game.correct_clock(0, false, 0)
  game.begin_next_period(0)
  game.record(called, :penalty(delayed(home(4))))
  game.record(scored, :goal(Goal { side: :visitor }))
  if each(false, true) { game.finish(0) }
  expect times(game) == ["{scored.text()} to {scored.text()}"]
}

test "nobody is said to have sat for a washed-out minor, and its goal says whose it was" {
  (call, effect) = each(
    (Call { ..home(30), served_by: 15 }, "Washes out #30's minor"),
    (home(12, :bench_minor), "Washes out the bench minor"),
  )
  var game = Game()
  game.record(game.reading(0), :goal(Goal { side: :visitor }))
  game.record(game.reading(0), :penalty(delayed(call)))
  present = game.replay(game.reading(0))
  expect penalty_rows(game, present, game.forecast()).map(it => it.note) == ["Washed out by a goal"]
  expect goal_rows(game, present).map(it => it.effect) == [effect]
}

test "the Note of a double minor that's half washed out still says what became of the rest" {
  (later, note) = each(
    (home(4, :game_misconduct), "Excused, First half washed out by a goal, half matching, #15 sat"),
    (home(4), "Paused, First half washed out by a goal, half matching, #15 sat"),
  )
  var game = Game()
  game.record(game.reading(0), :goal(Goal { side: :visitor }))
  for call in [delayed(Call { ..home(4, :double_minor), served_by: 15 }), visitor(9)] {
    game.record(game.reading(0), :penalty(call))
  }

  game.correct_clock(19 * 60, false, 0)
  game.record(game.reading(0), :penalty(later))
  expect penalty_rows(game, game.replay(game.reading(0)), game.forecast())[0].note == note
}

test "a double minor that's half washed out at the buzzer starts there, and ends in the next period" {
  var game = Game()
  game.correct_clock(0, false, 0)
  game.record(game.reading(0), :penalty(delayed(home(4, :double_minor))))
  game.record(game.reading(0), :goal(Goal { side: :visitor }))
  expect times(game) == ["1st 0:00 to due 2nd 18:00"]
  game.finish(0)
  expect times(game) == ["1st 0:00 to End of game"]
}
