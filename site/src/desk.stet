// The game in progress, and each thing that the timekeeper can do to it.
import widgets/toasts
import ./rules/clock { Instant, Seconds }
import ./rules/board { Board }
import ./rules/box { Goal }
import ./rules/game { Game }
import ./rules/penalty { Call, Side }
import ./rules/periods { Reading }

pub var game = Game()
var now = time_of_day()

pub live reading = @game.reading(@now)
pub live is_running = @game.is_running(@now)
pub live schedule = @game.schedule()
pub live present = @game.replay(@reading)
pub live future = @game.forecast()
pub live board = Board(@present, @future, @is_running)

pub fn team(side: Side) -> Text { @game.teams.name(side) }

fn time_of_day() -> Instant { Instant.of(Clock.now().ms()) else panic("it's after 1970") }

task keep_time {
  run while @is_running

  loop {
    await sleep(100ms)
    @now = time_of_day()
  }
}

fn change(make_change: fn(edit Game, Instant)) {
  @now = time_of_day()
  var changed = @game
  make_change(edit changed, @now)
  @game = changed
}

pub fn whistle() { change((it, at) => it.whistle(at)) }

pub fn start_or_whistle() {
  if @is_running { whistle() } else { change((it, at) => it.start_clock(at)) }
}

pub fn correct_clock(left: Seconds, moves_stoppage: Bool) {
  change((it, at) => it.correct_clock(left, moves_stoppage, at))
}

pub fn game_if_corrected(left: Seconds, moves_stoppage: Bool) -> Game {
  var corrected = @game
  corrected.correct_clock(left, moves_stoppage, @now)
  corrected
}

// A nudge says that the clock was a little off, so what was entered at this whistle moves with it.
pub fn nudge_clock(seconds: Int) {
  change((it, at) => {
    left = (it.reading(at).left + seconds).clamp(0, it.period_length())
    it.correct_clock(left, true, at)
  })
}

pub fn begin_next_period() { change((it, at) => it.begin_next_period(at)) }

pub fn add_penalty(time: Reading, call: Call) {
  change((it, _) => { _ = it.record(time, :penalty(call)) })
}

// Two goals can't be scored at one stoppage, so a double tap can't end a second minor.
pub fn add_goal(side: Side) {
  whistle()
  if not @game.goals_at(@reading).is_empty() {
    toasts.show("There's already a goal at {clock.format(@reading.left)}.", kind: :warning)
    return
  }

  change((it, at) => { _ = it.record(it.reading(at), :goal(Goal { side })) })
}
