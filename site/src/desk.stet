// The game in progress, and each thing that the timekeeper can do to it.
import storage
import extra/undo
import widgets/toasts
import ./rules/clock { Instant, Seconds }
import ./rules/board { Board }
import ./rules/box { Goal }
import ./rules/game { Event, Game, Teams }
import ./rules/league { League }
import ./rules/news { News }
import ./rules/penalty { Call, Side }
import ./rules/periods { Reading }
import ./sample { sample_game }

// A game as it was after one tap, which `label` names for the Undo button. `serial` tells one game
// from the next.
data Version { game: Game, label: Text, serial: Int }

var now = time_of_day()
var history = undo.History<Version>.new(max_steps: 200)
pub var last_change = ""
var serial = 0

// Undo would erase what another tab has done, so a change from there ends the history.
live saved = storage.slot("game", Game(), area: :unsent, on.outside_change: forget_history())

// This is kept apart from the game, since an undo is news too.
live saved_news = storage.slot("news", News {}, area: :unsent)

pub live game = @saved.value
pub live news = @saved_news.value
pub live is_save_unreadable = @saved.is_unreadable
pub live can_undo = @history.can_undo()
pub live can_redo = @history.can_redo()

pub live reading = @game.reading(@now)
pub live is_running = @game.is_running(@now)
pub live schedule = @game.schedule()
pub live present = @game.replay(@reading)
pub live future = @game.forecast()
pub live conduct = @game.conduct()
live board_in_play = Board(@present, @future, @is_running)
pub live board = if @game.is_over { @board_in_play.cleared() } else { @board_in_play }

pub fn team(side: Side) -> Text { @game.teams.name(side) }

fn time_of_day() -> Instant { Instant.of(Clock.now().ms()) else panic("it's after 1970") }

task keep_time {
  run while @is_running
  restart on @game

  loop {
    await sleep(@game.clock.until_next_second(@now))
    @now = time_of_day()
  }
}

fn change(label: Str, make_change: pure fn(edit Game, Instant), is_another_game: Bool = false) {
  at = time_of_day()
  before = this_version()
  @now = at
  @saved.change(it => make_change(edit it, at))
  if @game == before.game { return }
  @history.record(before)
  @last_change = label
  if is_another_game { @serial += 1 }
  announce_changes(before)
}

fn this_version() -> Version {
  Version { game: @game, label: @last_change, serial: @serial }
}

fn announce_changes(before: Version) {
  var latest = News {}
  if before.serial == @serial {
    latest = copy @news
    latest.follow(before.game, @game, @now)
  }

  if latest != @news { @saved_news.set(latest) }
}

// A version's clock knows when it was started. So undoing a whistle lets the clock run on as if it
// had never been stopped.
fn travel(step: fn(edit undo.History<Version>, edit Version) -> Bool) {
  before = this_version()
  var version = copy before
  if not step(edit @history, edit version) { return }
  @now = time_of_day()
  @saved.set(version.game)
  (@last_change, @serial) = (version.label, version.serial)
  announce_changes(before)
}

pub fn undo_last() { travel((steps, version) => steps.undo(edit version)) }

pub fn redo_last() { travel((steps, version) => steps.redo(edit version)) }

fn forget_history() {
  @now = time_of_day()
  @history.clear()
}

pub fn whistle() {
  change("whistle", (it, at) => if it.is_running(at) { it.whistle(at) })
}

pub fn start_or_whistle() {
  if @is_running { whistle() } else { change("clock start", (it, at) => it.start_clock(at)) }
}

pub fn correct_clock(left: Seconds, moves_stoppage: Bool) {
  change("clock correction", (it, at) => it.correct_clock(left, moves_stoppage, at))
}

pub fn game_if_corrected(left: Seconds, moves_stoppage: Bool) -> Game {
  var corrected = @game
  corrected.correct_clock(left, moves_stoppage, @now)
  corrected
}

// A nudge says that the clock was a little off, so what was entered at this whistle moves with it.
pub fn nudge_clock(seconds: Int) {
  change("clock correction", (it, at) => {
    left = (it.reading(at).left + seconds).clamp(0, it.period_length())
    it.correct_clock(left, true, at)
  })
}

pub fn begin_next_period() { change("new period", (it, at) => it.begin_next_period(at)) }

pub fn add_penalty(time: Reading, call: Call) {
  change("penalty", (it, _) => it.record(time, :penalty(call)))
}

// Two goals can't be scored at one stoppage, so a double tap can't end a second minor.
pub fn add_goal(side: Side) {
  whistle()
  if not @game.goals_at(@reading).is_empty() {
    toasts.show("There's already a goal at {clock.format(@reading.left)}.", kind: :warning)
    return
  }

  change("goal", (it, at) => it.record(it.reading(at), :goal(Goal { side })))
}

pub fn revise(id: Int, time: Reading, event: Event) {
  change("edit", (it, _) => it.revise(id, time, event))
}

pub fn remove(id: Int) { change("removal", (it, _) => it.remove(id)) }

pub fn adopt(league: League) { change("league settings", (it, at) => it.adopt(league, at)) }

pub fn rename(teams: Teams) { change("team names", (it, _) => it.teams = teams) }

pub fn finish() { change("end of game", (it, at) => it.finish(at)) }

pub fn resume() { change("resuming", (it, _) => it.resume()) }

pub fn start_new_game(teams: Teams) {
  change("new game", (it, _) => {
    it = Game(league: it.latest_league())
    it.teams = teams
  }, is_another_game: true)
}

pub fn load_sample() {
  change("sample game", (it, at) => it = sample_game(it.league, at), is_another_game: true)
}
