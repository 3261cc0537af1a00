import ./samples { home, visitor }

fn at(period: Period, left: Str) -> Reading {
  Reading { period, left: clock.parse(left) else panic("that's a time") }
}

// When each term will end, or did.
fn Game.ends(self, now: Instant) -> List<Text> {
  terms = @replay(@reading(now)).forecast().box.terms
  terms.filter_map(term => term.end()).map(end => @schedule().ending_at(end).text())
}

fn Game.strength(self, now: Instant) -> Text {
  strength = @replay(@reading(now)).strength()
  "{strength.home} on {strength.visitor}"
}

fn Game.play_out_period(edit self) {
  @start_clock(0)
  @begin_next_period(3_600_000)
}

test "a long stoppage takes nothing off a penalty" {
  var game = Game()
  game.record(at(1, "20:00"), :penalty(home(4)))
  game.start_clock(0)
  game.whistle(119_000)
  expect game.strength(900_000) == "4 on 5"
  game.start_clock(900_000)
  expect game.strength(901_000) == "5 on 5"
}

test "an entry that's made late takes its place by its time" {
  var game = Game()
  game.start_clock(0)
  game.record(at(1, "18:30"), :goal(Goal { side: :visitor }))
  game.record(at(1, "19:00"), :penalty(home(4)))
  expect game.ends(100_000) == ["1st 18:30"]
}

test "the next period can't begin until this one is over" {
  var game = Game()
  game.begin_next_period(0)
  expect game.period() == 1
}

test "the end of a period frees those who were waiting for a whistle" {
  var game = Game()
  for call in [home(4), visitor(20)] { game.record(at(1, "20:00"), :penalty(call)) }
  expect game.replay(at(1, "0:01")).door.seats.size == 2
  expect game.replay(at(1, "0:00")).door.seats.size == 0
}

test "a power play carries into overtime as 4 on 3" {
  var game = Game()
  for _ in 0..3 { game.play_out_period() }
  expect game.strength(0) == "3 on 3"
  game.record(at(3, "0:30"), :penalty(visitor(20)))
  expect game.strength(0) == "4 on 3" and game.ends(0) == ["OT 3:30"]
}

// Home's 4 is called at 20:00, and then 7 and 9 at 19:30, where the clock stands.
fn stacked_game() -> Game {
  var game = Game()
  game.record(at(1, "20:00"), :penalty(home(4)))
  game.start_clock(0)
  game.whistle(30_000)
  for call in [home(7), home(9)] { game.record(at(1, "19:30"), :penalty(call)) }
  game
}

test "a stoppage's penalties move with a correction, and keep their full time" {
  var game = stacked_game()
  game.correct_clock(19 * 60 + 20, true, 40_000)
  expect game.ends(40_000) == ["1st 18:00", "1st 17:20", "1st 16:00"]
}

test "play that the clock missed counts against every penalty" {
  var game = stacked_game()
  game.correct_clock(17 * 60, false, 40_000)
  expect game.ends(40_000) == ["1st 18:00", "1st 17:30", "1st 16:00"]
  expect game.strength(40_000) == "4 on 5"

  // The clock is stopped, so nobody is still waiting for a whistle.
  expect game.replay(game.reading(40_000)).door.seats.size == 1
}

test "putting time back on brings later entries with it" {
  var game = stacked_game()
  game.correct_clock(19 * 60 + 40, each(true, false), 40_000)
  expect game.ends(40_000) == ["1st 18:00", "1st 17:40", "1st 16:00"]
}

test "two goals that a correction brings together still end both halves of a double minor" {
  var game = Game()
  game.record(at(1, "20:00"), :penalty(home(4, :double_minor)))
  game.correct_clock(19 * 60, false, 0)
  for left in ["19:10", "19:00"] { game.record(at(1, left), :goal(Goal { side: :visitor })) }
  game.correct_clock(19 * 60 + 20, false, 0)
  expect game.ends(0) == ["1st 19:20", "1st 19:20"] and game.strength(0) == "5 on 5"
}

test "putting time back on returns a player to the box" {
  var game = stacked_game()
  game.start_clock(30_000)
  expect game.strength(245_000) == "5 on 5"
  game.correct_clock(16 * 60 + 3, true, 245_000)
  expect game.strength(247_000) == "4 on 5" and game.strength(248_000) == "5 on 5"
}

test "a nudge just after the faceoff leaves the last whistle's entries where they were" {
  var game = stacked_game()
  game.start_clock(40_000)
  expect game.reading(40_300) == at(1, "19:30")
  game.correct_clock(19 * 60 + 29, true, 40_300)
  expect game.entries == stacked_game().entries
  expect game.ends(40_300) == ["1st 18:00", "1st 17:30", "1st 16:00"]
}

const first_release_save = `{"teams":{"home":"Home","visitor":"Visitors"},"league":{"period":1200,`
  + `"overtime":300,"overtime_skaters":3,"minor":120,"major":300,"misconduct":600,`
  + `"third_waits":true,"matching":"cancel","goal_ends_minor":true},"entries":[`
  + `{"id":1,"time":{"period":1,"left":1200},`
  + `"event":{"penalty":{"side":"home","player":4,"sanction":"minor","infraction":""}}},`
  + `{"id":2,"time":{"period":1,"left":1170},"event":"whistle"}],`
  + `"is_over":false,"period_lengths":[1200],"clock":{"left":1170000},"next_id":3}`

test "an earlier save is read, unless it's so damaged that two entries could share an id" {
  expect json.decode<Game>(first_release_save).ends(0) == ["1st 18:00"]
  expect json.try_decode<Game>(first_release_save.replace(`"id":2`, `"id":1`)) is none
  expect json.try_decode<Game>(first_release_save.replace(`"next_id":3`, `"next_id":2`)) is none
}

test "an earlier save has its limits off" {
  league = json.decode<Game>(first_release_save).league
  expect (league.penalty_limit, league.stick_limit, league.misconduct_limit) == (none, none, none)
}

test "an earlier save has no delayed call" {
  event = json.decode<Game>(first_release_save).entries[0].event
  expect event is :penalty(call) and not call.is_delayed
}

test "a new period length moves only what was entered at the top of this period" {
  var game = Game()
  game.record(at(1, "20:00"), :penalty(home(4)))
  game.play_out_period()
  game.record(at(2, "20:00"), :penalty(home(7)))
  game.adopt(League { period: 15 * 60 }, 0)
  expect game.ends(0) == ["1st 18:00", "2nd 13:00"]
}

test "a period keeps its length from the moment that the puck is dropped" {
  var game = Game()
  game.start_clock(0)
  game.adopt(League { period: 15 * 60 }, 300)
  expect game.reading(1000) == at(1, "19:59")
}

test "the clock of a game that's over doesn't start" {
  var game = stacked_game()
  game.finish(40_000)
  game.start_clock(40_000)
  expect game.reading(50_000) == at(1, "19:30")
}

// The player of each term that's been cancelled.
fn Game.matched(self) -> List<Int> {
  @forecast().box.terms.filter(term => term.effect == :cancelled).map(term => Int(term.player))
}

// Home's 4 and then Home's 7 were called at two stoppages, which are now both at 19:05.
fn brought_together() -> Game {
  var game = Game()
  game.record(at(1, "19:00"), :penalty(home(4)))
  game.record(at(1, "18:55"), :penalty(home(7)))
  game.correct_clock(19 * 60 + 5, false, 0)
  game
}

test "a new entry, or one that a pencil moves, joins the last stoppage at its time" {
  var game = brought_together()
  first_time = each("19:05", "19:30")
  game.record(at(1, first_time), :penalty(visitor(20)))
  game.revise(game.next_id - 1, at(1, "19:05"), :penalty(visitor(20)))
  expect game.matched() == [7, 20]
}

test "a pencil that leaves the time alone leaves an entry at its own stoppage" {
  var game = brought_together()
  game.revise(1, at(1, "19:05"), :penalty(visitor(20)))
  expect game.matched() == [] and game.strength(0) == "4 on 4"
}

test "a penalty that's removed and entered again matches the one before it" {
  var game = brought_together()
  game.remove(2)
  game.record(at(1, "19:05"), :penalty(visitor(20)))
  expect game.matched() == [4, 20]
}

test "the top of a period is the buzzer's stoppage, but not for what a correction brings there" {
  (left, matched) = each(("20:00", 2), ("19:55", 0))
  var game = Game()
  game.record(at(1, "0:01"), :penalty(home(4)))
  game.correct_clock(1, false, 0)
  game.correct_clock(0, true, 0)
  game.begin_next_period(0)
  game.record(at(2, left), :penalty(visitor(20)))
  game.correct_clock(20 * 60, false, 0)
  expect game.matched().size == matched
}

test "a nudge doesn't jump an entry that the device's time has left ahead of the clock" {
  var game = Game()
  game.start_clock(0)
  game.record(game.reading(31_000), :goal(Goal { side: :visitor }))
  game.whistle(30_000)
  game.record(game.reading(30_000), :penalty(home(4)))
  game.correct_clock(19 * 60 + 20, true, 30_000)
  expect game.strength(30_000) == "5 on 5"
}

test "in an earlier save, entries with one time are one stoppage" {
  var game = json.decode<Game>(
    first_release_save.replace(
      `"left":1170},"event":"whistle"`,
      `"left":1200},"event":{"penalty":{"side":"visitor","player":7,"sanction":"minor"}}`,
    )
  )

  expect game.matched() == [4, 7]
  game.correct_clock(20 * 60, false, 0)
  expect game.matched() == [4, 7]
}

type Left = Int where 1150 <= it <= 1160
type Log = List<(Left, Event)> where it.size <= 8

test "putting a stopped clock back and then ahead again moves only what it had to" (
  log: Log,
  overshoot: Left,
) {
  var game = Game()
  for (left, event) in log { game.record(Reading { period: 1, left }, event) }
  game.correct_clock(1150, false, 0)
  game.correct_clock(overshoot, true, 0)
  game.correct_clock(1140, true, 0)
  calls = log.filter(((_, event)) => event != :whistle)
  last = calls.map(((left, _)) => left).min() else return
  expect game.entries.filter(it => it.event != :whistle).map(it => Int(it.time.left))
    == calls.map(((left, _)) => if left == last and left <= overshoot {
      1140
    } else {
      max(Int(left), overshoot)
    })
}

test "of two bare whistles that a correction has brought together, only the later moves" {
  var game = Game()
  for left in [1170, 1169] { game.correct_clock(left, false, 0) }
  for left in [1170, 1169] { game.correct_clock(left, true, 0) }
  expect game.entries.map(it => it.time.text()) == ["1st 19:30", "1st 19:29"]
}
