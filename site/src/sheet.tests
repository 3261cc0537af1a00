import ./rules/box { Goal }
import ./rules/periods { Reading }
import ./rules/samples { home }

fn times(game: Game) -> List<Text> {
  rows = penalty_rows(game, game.replay(game.reading(0)), game.forecast())
  rows.map(row => "{row.start} to {row.end}")
}

test "a minor that starts and is ended by a goal at the buzzer doesn't start after its end" {
  var game = Game()
  game.record(Reading { period: 1, left: 120 }, :penalty(home(4)))
  game.record(Reading { period: 1, left: 90 }, :penalty(home(7, :major)))
  game.record(Reading { period: 1, left: 60 }, :penalty(home(9)))
  game.correct_clock(0, false, 0)
  expect times(game)[2] == "due 2nd 20:00 to due 2nd 18:00"
  game.record(game.reading(0), :goal(Goal { side: :visitor }))
  if each(false, true) { game.begin_next_period(0) }
  if each(false, true) { game.finish(0) }
  expect times(game)[2] == "1st 0:00 to 1st 0:00"
}

test "goals that a correction brings to one time are listed as they were scored" {
  var game = Game()
  game.record(Reading { period: 1, left: 60 }, :goal(Goal { side: :home }))
  game.record(Reading { period: 1, left: 70 }, :goal(Goal { side: :visitor }))
  game.correct_clock(80, false, 0)
  expect goal_rows(game, game.replay(game.reading(0))).map(row => row.score) == ["0–1", "1–1"]
}
