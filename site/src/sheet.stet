// The game sheet's rows, in the words that are shown, printed and downloaded.
import csv
import fields
import ./rules/clock
import ./rules/conduct { Ground }
import ./rules/game { Entry, Game }
import ./rules/penalty { Call, Number, Player, Side, Term }
import ./rules/periods { Reading }
import ./rules/replay { Replay }
import ./wording

part sheet_note

pub data PenaltyRow {
  id: Int,
  side: Side,
  team: Text,
  player: Text,
  penalty: Text,
  length: Text,
  called: Text,
  start: Text,
  end: Text,
  note: Text,
}

pub PenaltyRow is fields.Fields

pub data GoalRow { id: Int, side: Side, team: Text, time: Text, score: Text, effect: Text }
pub GoalRow is fields.Fields

pub data PlayerRow {
  side: Side,
  team: Text,
  player: Text,
  penalties: Int,
  stick_infractions: Int,
  misconducts: Int,
  time: Text,
  ejected: Text,
}

pub PlayerRow is fields.Fields

fn in_order(game: Game) -> List<Entry> {
  game.entries.sorted_by(entry => (entry.time.period, -entry.time.left, entry.rank))
}

pub fn penalty_rows(game: Game, present: Replay, future: Replay) -> List<PenaltyRow> {
  // Each penalty has one row, and there are no others.
  claim is_permutation(result.map(row => row.id), penalty_ids(game.entries))
  claim every row in result {
    any entry in game.entries { describes(row, entry, game, present, future.box.terms) }
  }

  entries = in_order(game)
  proof sorting_keeps_ids(entries, game.entries)
  var rows = List<PenaltyRow>()
  for done, entry in entries {
    invariant rows.map(row => row.id) == penalty_ids(entries[..done])

    if entry.event is :penalty(call) { rows.push(penalty_row(game, entry, call, present, future)) }
  }

  rows
}

spec fn penalty_ids(entries: [Entry]) -> [Int] {
  entries.filter(entry => entry.event is :penalty(_)).map(entry => entry.id)
}

proof fn sorting_keeps_ids(sorted: [Entry], entries: [Entry]) {
  require is_permutation(sorted, entries)
  claim is_permutation(penalty_ids(sorted), penalty_ids(entries))
}

spec fn describes(
  row: PenaltyRow,
  entry: Entry,
  game: Game,
  present: Replay,
  future: [Term],
) -> Bool {
  opaque

  :penalty(call) = entry.event else return false
  terms = present.box.terms.filter(term => term.call_id == entry.id)
  expected = future.filter(term => term.call_id == entry.id)
  has_its_times = if call.sanction == :game_misconduct {
    row.start == row.called and row.end == "End of game"
  } else if terms.any(term => term.is_washed_out()) {
    (any goal in game.entries {
      present.reliefs.get(goal.id) == :washed_out(entry.id) and row.start == goal.time.text()
    })
      and if call.sanction == :double_minor {
        shows_end(row.end, game, terms, expected)
      } else {
        row.end == row.start
      }
  } else {
    shows_start(row.start, game, terms, expected) and shows_end(row.end, game, terms, expected)
  }

  row.id == entry.id and row.side == call.side and row.called == entry.time.text() and has_its_times
}

spec fn first_starts_at(terms: [Term], time: Int) -> Bool {
  (any term in terms { term.start() == time }) and every term in terms {
    if term.start() is some(other) { other >= time }
  }
}

spec fn last_ends_at(terms: [Term], time: Int) -> Bool {
  (any term in terms { term.end() == time })
    and every term in terms { term.end() is some(other) and other <= time }
}

spec fn shows_start(shown: Str, game: Game, terms: [Term], expected: [Term]) -> Bool {
  is_pending = if game.is_over {
    shown == "Never"
  } else {
    every time: Int {
      if first_starts_at(expected, time) {
        shown == "due {game.schedule().starting_at(time).text()}"
      }
    }
  }

  if terms.all(term => term.stage == :waiting) { return is_pending }
  every time: Int {
    if first_starts_at(terms, time) {
      if last_ends_at(terms, time) {
        shown == game.schedule().ending_at(time).text()
      } else {
        reading = game.schedule().starting_at(time)
        if reading.period <= game.period() { shown == reading.text() } else { is_pending }
      }
    }
  }
}

spec fn shows_end(shown: Str, game: Game, terms: [Term], expected: [Term]) -> Bool {
  if terms.size > 0 and terms.all(term => term.is_over()) {
    every time: Int {
      if last_ends_at(terms, time) { shown == game.schedule().ending_at(time).text() }
    }
  } else if game.is_over {
    shown == "End of game"
  } else {
    every time: Int {
      if last_ends_at(expected, time) { shown == "due {game.schedule().ending_at(time).text()}" }
    }
  }
}

// The four ways that a penalty can go, which its times and its Note both follow. A wash-out has the
// time of its goal.
type Course = timed | washed_out(Reading) | half_washed_out(Reading) | game_misconduct

fn course_of(game: Game, present: Replay, id: Int, call: Call, terms: [Term]) -> Course {
  if call.sanction == :game_misconduct { return :game_misconduct }
  if not terms.any(term => term.is_washed_out()) { return :timed }
  scored = washed_out_at(game, present, id)
  if call.sanction == :double_minor { :half_washed_out(scored) } else { :washed_out(scored) }
}

fn penalty_row(
  game: Game,
  entry: Entry,
  call: Call,
  present: Replay,
  future: Replay,
) -> PenaltyRow {
  proved require entry.event == :penalty(call)
  claim result.id == entry.id and describes(result, entry, game, present, future.box.terms)

  terms = present.box.terms.filter(term => term.call_id == entry.id)
  expected = future.box.terms.filter(term => term.call_id == entry.id)
  course = course_of(game, present, entry.id, call, terms)
  (from, to) = match course {
    :timed => (start(game, terms, expected), end(game, terms, expected))
    :washed_out(scored) => (scored.text(), scored.text())
    :half_washed_out(scored) => (scored.text(), end(game, terms, expected))
    :game_misconduct => (entry.time.text(), "End of game")
  }

  PenaltyRow {
    id: entry.id,
    side: call.side,
    team: game.teams.name(call.side),
    player: if call.sanction == :bench_minor { "Bench" } else { "#{call.player}" },
    penalty: wording.charge(call),
    length: if course == :game_misconduct {
      "Game"
    } else {
      clock.format(call.sanction.length(game.league))
    },
    called: entry.time.text(),
    start: from,
    end: to,
    note: note(game, present, entry.id, call, course, terms),
  }
}

// A buzzer and the top of the next period are one second of play, so only the goal can say which.
fn washed_out_at(game: Game, present: Replay, call_id: Int) -> Reading {
  goal: read Entry? =
    game.entries.first_where(it => present.reliefs.get(it.id) == :washed_out(call_id))
  goal?.time else panic("only a goal washes out a minor")
}

fn first_start(terms: [Term]) -> Int? {
  claim (result is none) == terms.all(term => term.stage == :waiting)
  claim every time: Int { first_starts_at(terms, time) == (result == time) }

  terms.filter_map(term => term.start()).min()
}

fn last_end(terms: [Term]) -> Int? {
  claim (result is not none) == (terms.size > 0 and terms.all(term => term.is_over()))
  claim every time: Int { last_ends_at(terms, time) == (result == time) }

  if terms.all(term => term.is_over()) { terms.filter_map(term => term.end()).max() } else { none }
}

// A time that hasn't come yet is marked "due", so that it can't be taken for an actual one.
fn start(game: Game, terms: [Term], expected: [Term]) -> Text {
  claim shows_start(result, game, terms, expected)

  if first_start(terms) is some(actual) {
    // A goal at the buzzer can end one as it starts, and then it never reaches the next period.
    if last_end(terms) == actual { return game.schedule().ending_at(actual).text() }

    // One that's called at the buzzer doesn't start unless there's another period.
    reading = game.schedule().starting_at(actual)
    if reading.period <= game.period() { return reading.text() }
  }

  if game.is_over { return "Never" }
  due = first_start(expected) else return ""
  "due {game.schedule().starting_at(due).text()}"
}

fn end(game: Game, terms: [Term], expected: [Term]) -> Text {
  claim shows_end(result, game, terms, expected)

  if last_end(terms) is some(actual) { return game.schedule().ending_at(actual).text() }
  if game.is_over { return "End of game" }
  due = last_end(expected) else return ""
  "due {game.schedule().ending_at(due).text()}"
}

pub fn goal_rows(game: Game, present: Replay) -> List<GoalRow> {
  var rows = List<GoalRow>(), home = 0, visitor = 0
  for entry in in_order(game) {
    :goal(goal) = entry.event else continue
    if goal.side == :home { home += 1 } else { visitor += 1 }
    rows.push(GoalRow {
      id: entry.id,
      side: goal.side,
      team: game.teams.name(goal.side),
      time: entry.time.text(),
      score: "{home}–{visitor}",
      effect: wording.relief(game, present, entry.id),
    })
  }

  rows
}

// A bench minor is nobody's own, so its server has no row for it.
pub fn player_rows(game: Game) -> List<PlayerRow> {
  var assessed = Map<Player, Int>()
  for entry in game.entries {
    if entry.event is :penalty(call) and call.sanction != :bench_minor {
      assessed.get_or_insert((call.side, call.player), 0) += call.sanction.length(game.league)
    }
  }

  conduct = game.conduct()
  assessed.keys().sorted_by(((side, number)) => (Int(side), number)).map(player => PlayerRow {
    side: player.0,
    team: game.teams.name(player.0),
    player: "#{player.1}",
    penalties: conduct.count(player, :penalties),
    stick_infractions: conduct.count(player, :stick_infractions),
    misconducts: conduct.count(player, :misconducts),
    time: clock.format(assessed[player]),
    ejected: conduct.ejections.get(player).map(it => wording.when_and_why(game, it)) else "",
  })
}

// Penalty time counts as it was assessed, however much of it was served.
pub fn totals(game: Game, side: Side) -> Text {
  var count = 0, seconds = 0
  for entry in game.entries {
    if entry.event is :penalty(call) and call.side == side {
      count += 1
      seconds += call.sanction.length(game.league)
    }
  }

  goals = game.score(side).with_noun("goal", "goals")
  "{goals}, {count.with_noun("penalty", "penalties")} for {clock.format(seconds)}"
}

pub fn to_csv(rows: [PenaltyRow]) -> Text {
  var file = csv.Writer.for_people(',')
  file.write_row(["Team", "Player", "Penalty", "Length", "Called", "Start", "End", "Note"])
  for it in rows {
    file.write_row([
      it.team,
      it.player,
      it.penalty,
      it.length,
      it.called,
      it.start,
      it.end,
      it.note,
    ])
  }

  // Excel needs this mark to read accented names.
  "\u{feff}{file.take_text()}"
}
