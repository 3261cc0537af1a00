// Plays a game's stoppages through the box and its door. Nothing that's worked out here is saved,
// so no release can be left over from before a correction.
import ./box { Goal, PenaltyBox, Relief, cuts_none_short, ended_by_goals, keeps_terms, terms_for }
import ./conduct { Conduct, Ground }
import ./door { Door, Seat }
import ./league { League, Skaters, most_skaters }
import ./penalty { Call, Player, Side, Term, term_count }
import ./periods { Place }
import ./sitters
import ./turns

// All that happened at one stop in play. Each goal and call comes with its entry's id.
pub data Stoppage {
  place: Place,
  skaters: Skaters = most_skaters,
  goals: List<(Int, Goal)> = [],
  calls: List<(Int, Call)> = [],
}

pub spec fn Stoppage.terms_for(self, call_id: Int) -> Int { terms_in(@calls, call_id) }

spec fn terms_in(calls: [(Int, Call)], call_id: Int) -> Int {
  calls.sum(((id, call)) => if id == call_id { term_count(call.sanction) } else { 0 })
}

pub spec fn Stoppage.has_call_for(self, term: Term, league: League) -> Bool {
  any (id, call) in @calls { term.call_id == id and term.is_for(call, league) }
}

// The goals that could end one of this team's minors.
pub spec fn goals_against(goals: [(Int, Goal)], side: Side) -> Int {
  goals.count(((_, goal)) => goal.side != side and not goal.is_penalty_shot)
}

// Whether a goal can wash out a call that's at its own stoppage, as the league words it.
pub spec fn can_wash_out(goal: Goal, call: Call, league: League) -> Bool {
  league.goal_ends_minor
    and goal.side != call.side
    and not goal.is_penalty_shot
    and call.is_delayed
    and (call.sanction == :minor or call.sanction == :bench_minor or call.sanction == :double_minor)
}

// Whether this is the term of one of these calls, which one of these goals can wash out.
spec fn is_due_to(term: Term, calls: [(Int, Call)], goals: [(Int, Goal)], league: League) -> Bool {
  any (id, call) in calls {
    term.call_id == id
      and term.is_for(call, league)
      and any (_, goal) in goals { can_wash_out(goal, call, league) }
  }
}

fn Stoppage.terms(self, league: League) -> List<Term> {
  claim every term in result { term.is_newly_called() and @has_call_for(term, league) }
  claim every id: Int { terms_for(result, id) == @terms_for(id) }

  var terms = List<Term>()
  for (id, call) in @calls { terms.append(call.terms(id, league)) }
  terms
}

fn Stoppage.game_misconducts(self) -> List<Player> {
  claim every player in result {
    any (_, call) in @calls {
      call.sanction == :game_misconduct and player == (call.side, call.player)
    }
  }

  found = @calls.filter(((_, call)) => call.sanction == :game_misconduct)
  found.map(((_, call)) => (call.side, call.player))
}

// How many skaters the teams have, from one time until the next change.
pub data Strength { from: Int, home: Skaters, visitor: Skaters }

pub fn Strength.skaters(self, side: Side) -> Skaters {
  if side == :home { @home } else { @visitor }
}

pub fn Strength.power_play(self) -> Side? {
  if @home == @visitor { none } else if @home > @visitor { :home } else { :visitor }
}

pub type Replay {
  pub readonly box: PenaltyBox,
  pub readonly door: Door,
  pub readonly conduct: Conduct,
  pub readonly strengths: List<Strength>,
  pub readonly reliefs: Map<Int, Relief> = Map(),
}
  claim @box.is_ready()
  claim @door.agrees_with(@box.terms)
  claim @conduct.league == @box.league
  // The box bars just those who are ejected.
  claim every player: Player { @box.barred.has(player) == @conduct.ejections.has(player) }
  // An ejected player never sits.
  claim every seat in @door.seats { not @has_ejected(seat) }
  claim @strengths.last() is some(shown)
    and shown.home == @box.skaters(:home)
    and shown.visitor == @box.skaters(:visitor)
  claim every method {
    keeps_terms(old @box.terms, @box.terms) and @box.league == old @box.league
  }
  // Nobody just vanishes from the box.
  claim every method {
    (old @door.exits).is_prefix_of(@door.exits) and @door.keeps_track_of(old @door, @box.barred)
  }

pub fn Replay.new(league: League) -> Replay {
  opening = Strength { from: 0, home: most_skaters, visitor: most_skaters }
  Replay { box: PenaltyBox(league), door: Door(), conduct: Conduct(league), strengths: [opening] }
}

pub fn Replay.strength(self) -> Strength {
  @strengths.last() else panic("the opening strength is never removed")
}

// Whether whoever sat in this seat has been ejected since.
pub fn Replay.has_ejected(self, seat: Seat) -> Bool { seat.is_barred(@box.barred) }

// A penalty waits only as a third, behind its player's own, or behind another that whoever is in
// the box for it is also in the box for.
pub proof fn nobody_is_held_for_nothing(replay: Replay, index: Size) {
  spec terms = replay.box.terms

  require index < terms.size, terms[index].stage == :waiting

  claim turns.has_no_clock(terms[index], terms, replay.box.league) or any other, ahead in terms {
    other != index
      and not ahead.is_over()
      and (ahead.has_player_of(terms[index]) or replay.door.has_one_sitter_for(index, other))
  }
}

pub fn Replay.play_until(edit self, time: Int) {
  spec was = old self
  claim @box.now == max(was.box.now, time)
  claim @has_only_played(was)

  while @box.now < time { @play_toward(time) }
}

// Plays on until `time`, or until a penalty runs out if that comes first.
fn Replay.play_toward(edit self, time: Int) {
  spec was = old self
  require time > @box.now
  claim was.box.now < @box.now <= time and @has_only_played(was)
  claim every side: Side {
    @door.has_sent_on(was.door, side, @box.skaters(side) - was.box.skaters(side), @box.terms)
  }

  before = @strength()
  @box.play_toward(time)
  @door.send_on(:home, @box.skaters(:home) - before.home, @box.terms, @box.now)
  @door.send_on(:visitor, @box.skaters(:visitor) - before.visitor, @box.terms, @box.now)
  note_strength(edit @strengths, @box)
}

// Whether time has been served since `was`, with no call or goal.
spec fn Replay.has_only_played(self, was: Replay) -> Bool {
  @box.terms.size == was.box.terms.size
    and cuts_none_short(was.box.terms, @box.terms)
    and @box.full_strength == was.box.full_strength
    and identical(@reliefs, was.reliefs)
    and identical(@conduct, was.conduct)
    and @sends_on_none_ejected(was)
    and @box.time_owed() <= max(0, was.box.time_owed() - (@box.now - was.box.now))
}

// Whether nobody who had been ejected by `was` has come out of the box since.
spec fn Replay.sends_on_none_ejected(self, was: Replay) -> Bool {
  every index, exit in @door.exits {
    index < was.door.exits.size or not was.has_ejected(exit.seat)
  }
}

// A goal comes before the calls at its stoppage, in whichever order they were tapped.
pub fn Replay.stop_at(edit self, stoppage: Stoppage) {
  spec was = old @box
  claim @box.now == max(was.now, stoppage.place.at)
  claim if stoppage.skaters == 5 { @box.full_strength == 5 }
  claim adds_calls(was.terms, @box, stoppage)
  claim ends_one_a_goal(was.terms, @box, stoppage.goals)
  claim every index, term in @box.terms {
    if index >= was.terms.size and term.is_washed_out() {
      is_due_to(term, stoppage.calls, stoppage.goals, was.league)
    }
  }

  claim every player: Player {
    every ground: Ground {
      @conduct.count(player, ground)
        == (old @conduct).count(player, ground) + conduct.total(stoppage.calls, player, ground)
    }
  }

  claim @sends_on_none_ejected(old self)

  // Nobody whose time is up stays past a whistle.
  claim every seat in @door.seats { door.is_serving(seat, @box.terms) }

  @play_until(stoppage.place.at)
  spec played = @door
  var to_serve = stoppage
  score_goals(edit @box, edit @reliefs, edit to_serve.calls, stoppage.goals)
  spec scored = @box.terms
  prove @door.agrees_with(scored)
  @door.open_at_whistle(@box.terms, @box.now)
  newly_ejected = @conduct.book(stoppage.calls, stoppage.place)

  prove every player in to_serve.game_misconducts() { @conduct.ejections.has(player) }
  take_calls(edit @box, to_serve, newly_ejected)
  proof box.same_are_ended(scored, @box.terms)
  spec opened = @door
  @door.take_seats(@box.terms, @box.barred, @box.now)
  proof door.still_agrees(opened, @door, scored, @box.terms, @box.barred, @box.now)
  proof door.still_accounts_for(old @door, played, @door, @box.barred)
  prove every exit in @door.exits[played.exits.size..] { played.seats.has(exit.seat) }
  note_strength(edit @strengths, @box)
}

// Whether the box has gained each of the stoppage's calls once, and nothing else.
pub spec fn adds_calls(before: [Term], after: PenaltyBox, stoppage: Stoppage) -> Bool {
  (every id: Int {
    terms_for(after.terms, id) == terms_for(before, id) + stoppage.terms_for(id)
  })
    and every index, term in after.terms {
      index < before.size
        or (term.called_at == after.now and stoppage.has_call_for(term, after.league))
    }
}

pub spec fn ends_one_a_goal(before: [Term], after: PenaltyBox, goals: [(Int, Goal)]) -> Bool {
  every side: Side {
    every time: Int {
      allowed = if time == after.now { goals_against(goals, side) } else { 0 }
      ended_by_goals(after.terms, side, time) <= ended_by_goals(before, side, time) + allowed
    }
  }
}

spec fn keeps_sitters(before: PenaltyBox, after: PenaltyBox) -> Bool {
  after.barred == before.barred and sitters.are_unchanged(before.terms, after.terms)
}

// Whatever is washed out is taken from `calls`.
fn score_goals(
  edit penalties: PenaltyBox,
  edit reliefs: Map<Int, Relief>,
  edit calls: List<(Int, Call)>,
  goals: [(Int, Goal)],
) {
  spec was = old penalties
  proved require penalties.is_ready()
  claim penalties.now == was.now and penalties.league == was.league
  claim keeps_terms(was.terms, penalties.terms) and ends_one_a_goal(was.terms, penalties, goals)
  claim keeps_sitters(was, penalties)
  claim loses_no_call(was.terms, old calls, penalties.terms, calls)
  claim every index, term in penalties.terms {
    index < was.terms.size
      or (term.is_washed_out()
        and term.called_at == was.now
        and is_due_to(term, old calls, goals, was.league))
  }

  // Every goal is judged, and one that can end or wash out a minor does.
  claim every (id, _) in goals { reliefs.has(id) }
  claim honors_first_goal(was, penalties, old calls, goals)

  for done, (id, goal) in goals {
    invariant if done == 0 {
      penalties == was and calls == old calls
    } else {
      honors_first_goal(was, penalties, old calls, goals)
    }

    // A pencil can put two goals at one stoppage, but there was a faceoff between them.
    if done > 0 { face_off(edit penalties) }
    reliefs[id] = score_goal(edit penalties, edit calls, goal)
  }
}

// A goal is worth one minor at most, so it washes one out only if it ends none that's running.
fn score_goal(edit penalties: PenaltyBox, edit calls: List<(Int, Call)>, goal: Goal) -> Relief {
  spec was = old penalties
  proved require penalties.is_ready()
  claim penalties.now == was.now and penalties.league == was.league
  claim keeps_terms(was.terms, penalties.terms) and keeps_sitters(was, penalties)
  claim loses_no_call(was.terms, old calls, penalties.terms, calls)
  claim (result is :ended(_)) == was.is_relieved_by(goal)

  // Otherwise it takes the first call that it can wash out, and leaves all else as it was.
  spec first = (old calls).find_where(((_, call)) => can_wash_out(goal, call, was.league))
  claim if first is some(index) and not was.is_relieved_by(goal) {
    (id, call) = (old calls)[index]
    result == :washed_out(id)
      and calls == (old calls)[..index] + rest_of(id, call) + (old calls)[index + 1..]
      and penalties.terms.last() is some(added)
      and penalties.terms == was.terms + [added]
      and added.call_id == id
      and added.is_for(call, was.league)
      and added.is_washed_out()
      and added.called_at == was.now
  } else {
    result is not :washed_out(_) and calls == old calls and penalties.terms.size == was.terms.size
  }

  claim every side: Side {
    every time: Int {
      ended_by_goals(penalties.terms, side, time)
        == ended_by_goals(was.terms, side, time)
          + Int(result is :ended(_) | :washed_out(_) and side != goal.side and time == was.now)
    }
  }

  claim result is not :ended(_) | :washed_out(_) or not goal.is_penalty_shot

  relief = penalties.score(goal)
  if relief is :ended(_) or goal.is_penalty_shot or not penalties.league.goal_ends_minor {
    return relief
  }

  scored_on = goal.side.other()
  index = calls.find_where(((_, it)) => has_a_delayed_minor(it, scored_on)) else return relief
  (id, call) = copy calls[index]
  penalties.wash_out(id, call)

  // The box has that minor now, so only a double minor has anything left to serve. Its second half
  // keeps the call's place as an ordinary minor. It's no longer delayed, so that another goal at
  // this stoppage can't wash it out too.
  if call.sanction == :double_minor {
    calls[index] = (id, Call { ..call, sanction: :minor, is_delayed: false })
  } else {
    _ = calls.remove(index)
  }

  :washed_out(id)
}

// Whether this is a delayed call on this team with a minor in it. A double minor has two.
fn has_a_delayed_minor(call: Call, side: Side) -> Bool {
  call.is_delayed and call.side == side and call.sanction is :minor | :bench_minor | :double_minor
}

// What's left of a call once a minor of it is washed out. That's a double minor's second half,
// which is like any other minor.
spec fn rest_of(id: Int, call: Call) -> [(Int, Call)] {
  if call.sanction != :double_minor { return [] }
  [(id, Call { ..call, sanction: :minor, is_delayed: false })]
}

// Whether each term of each call is either still to serve or has gone into the box, and none is
// both.
spec fn loses_no_call(
  before: [Term],
  called: [(Int, Call)],
  after: [Term],
  left: [(Int, Call)],
) -> Bool {
  (every it in left {
    called.has(it) or any (id, call) in called { rest_of(id, call).has(it) }
  })
    and every id: Int {
      terms_for(after, id) + terms_in(left, id) == terms_for(before, id) + terms_in(called, id)
    }
}

fn face_off(edit penalties: PenaltyBox) {
  spec was = old penalties
  claim penalties.now == was.now and penalties.league == was.league and penalties.is_ready()
  claim penalties.terms.size == was.terms.size and keeps_terms(was.terms, penalties.terms)
  claim keeps_sitters(was, penalties)
  claim every id: Int { terms_for(penalties.terms, id) == terms_for(was.terms, id) }
  claim every side: Side {
    every time: Int {
      ended_by_goals(penalties.terms, side, time) == ended_by_goals(was.terms, side, time)
    }
  }

  penalties.stop_play([], penalties.full_strength)
}

spec fn honors_first_goal(
  before: PenaltyBox,
  after: PenaltyBox,
  calls: [(Int, Call)],
  goals: [(Int, Goal)],
) -> Bool {
  (_, goal) = goals.first() else return true
  (side, now) = (goal.side.other(), before.now)
  not (before.is_relieved_by(goal)
      or any (_, call) in calls { can_wash_out(goal, call, before.league) })
    or ended_by_goals(after.terms, side, now) > ended_by_goals(before.terms, side, now)
}

fn take_calls(edit penalties: PenaltyBox, stoppage: Stoppage, newly_ejected: [Player]) {
  spec was = old penalties
  claim penalties.now == was.now and penalties.league == was.league and penalties.is_ready()
  claim keeps_terms(was.terms, penalties.terms) and cuts_none_short(was.terms, penalties.terms)
  claim if stoppage.skaters == 5 { penalties.full_strength == 5 }
  claim adds_calls(was.terms, penalties, stoppage)
  claim every index, term in penalties.terms { index < was.terms.size or not term.is_washed_out() }
  claim every index, term in was.terms { penalties.terms[index].is_over() == term.is_over() }
  claim sitters.leave_fairly(was.terms, penalties.terms, penalties.barred, was.now)
  claim every player: Player {
    penalties.barred.has(player)
      == (was.barred.has(player)
        or newly_ejected.has(player)
        or stoppage.game_misconducts().has(player))
  }

  // A game misconduct bears on matching even if its player had been ejected before.
  sent_off = stoppage.game_misconducts() + newly_ejected
  penalties.stop_play(stoppage.terms(penalties.league), stoppage.skaters, sent_off: sent_off)
}

// How every penalty would end if there were no more whistles.
pub fn Replay.forecast(self) -> Replay {
  claim result.box.league == @box.league and identical(result.reliefs, @reliefs)
  claim identical(result.conduct, @conduct) and result.sends_on_none_ejected(self)
  claim result.box.terms.size == @box.terms.size and keeps_terms(@box.terms, result.box.terms)
  claim cuts_none_short(@box.terms, result.box.terms)

  // No penalty waits for ever.
  claim every term in result.box.terms { term.is_over() }

  var future = self
  future.play_until(@box.now + @box.time_left())
  proof box.none_is_left(future.box)
  future
}

fn note_strength(edit strengths: List<Strength>, penalties: PenaltyBox) {
  (home, visitor) = (penalties.skaters(:home), penalties.skaters(:visitor))
  if strengths.last() is some(last) and (home, visitor) == (last.home, last.visitor) { return }
  strengths.push(Strength { from: penalties.now, home, visitor })
}
