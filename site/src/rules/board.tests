import ./game { Game }
import ./penalty { Call }
import ./periods { Reading }
import ./samples { home, visitor }

// Each call comes with the second of play at which it's made.
fn board_at(now: Int, calls: [(Int, Call)]) -> Board {
  var game = Game()
  for (at, call) in calls {
    game.record(Reading { period: 1, left: 1200 - at }, :penalty(call))
  }

  Board(game.replay(Reading { period: 1, left: 1200 - now }), game.forecast(), true)
}

fn who(release: Release?) -> (Int, List<Int>)? {
  found = try release
  (
    found.at,
    found.seats.map(seat => match seat.sitter {
      :sweater(number) => Int(number)
      :sub(sub) => Int(sub.replaces)
    }),
  )
}

test "the first of three stacked is next, whether or not there's a whistle" {
  board = board_at(70, [(0, home(4)), (30, home(7)), (60, home(9))])
  expect board.occupants.map(it => it.left) == [50, 80, 120]
  expect board.occupants[2].status == :waiting_for_a_clock and board.occupants[2].starts == 120
  expect who(board.next_during_play()) == (150, [4])
  expect who(board.next_at_a_whistle()) == (120, [4])
  expect board.power_play_left == 170
}

test "the forecast knows that the end of the period is a whistle" {
  board = board_at(1110, [(1070, home(4)), (1100, home(7)), (1110, home(9))])
  expect board.occupants.map(it => it.goes_on) == [none, 1220, 1310]
}

test "a power play lasts until the teams are level" {
  board = board_at(100, [(0, home(4)), (30, home(7)), (90, visitor(20))])
  expect board.strength.power_play() == :visitor and board.power_play_left == 20
}

test "a misconduct waits for its player's minor" {
  board = board_at(10, [(0, home(4, :misconduct)), (0, home(4))])
  expect board.occupants.map(it => it.status) == [:serving, :following_another]
  expect who(board.next_at_a_whistle()) == (720, [4])
}

test "a release is announced for five seconds" {
  expect board_at(each(119, 125), [(0, home(4))]).leaving.size == 0
  expect board_at(each(120, 124), [(0, home(4))]).leaving.size == 1
}
