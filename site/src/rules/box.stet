// The penalty clocks of both teams: which run, which wait, and how many skaters that leaves.
import ./history
import ./league { League, Skaters, fewest_skaters, most_skaters }
import ./matching { standing }
import ./penalty { Call, Kind, Player, Side, Term, still_to_serve, time_paused }
import ./sitters
import ./turns {
  clocks_in_use, is_same_or_switched, is_timed_fairly, none_is_due, none_is_left_paused,
  none_runs_through_a_pause, respects_turns, run_one_at_a_time, take_turns,
}

part proofs/box

// `now` is in seconds of play, so it stands still at a stoppage. Terms stay in the list when
// they're over, in the order that they have their turns.
//
// `barred` has everyone who's been ejected so far, and so may not sit. Conduct decides who that is,
// and knows when and why. The box keeps just the names, so that it can claim by itself that none
// of them sits, and Replay claims that the two agree.
pub type PenaltyBox {
  pub readonly league: League,
  pub readonly full_strength: Skaters = most_skaters,
  pub readonly now: Int = 0,
  pub readonly terms: List<Term> = [],
  pub readonly barred: List<Player> = [],
}
  claim every term in @terms { is_timed_fairly(term, @now) }
  claim respects_turns(@terms, @league)
  claim run_one_at_a_time(@terms) and none_runs_through_a_pause(@terms)
  claim @now >= 0 and history.was_always_fair(@terms, @league, @now)
  claim sitters.are_right(@terms, @barred)
  claim every pub method except [stop_play] {
    @barred == old @barred and sitters.are_unchanged(old @terms, @terms)
  }
  // No penalty is ever dropped or rewritten.
  claim every pub method { keeps_terms(old @terms, @terms) and @league == old @league }

pub spec fn keeps_terms(before: [Term], after: [Term]) -> Bool {
  before.size <= after.size and every index, term in before { after[index].continues(term) }
}

// Whether every penalty that could be running is. That's false only between a goal and `stop_play`.
pub spec fn PenaltyBox.is_ready(self) -> Bool {
  none_is_due(@terms, @league) and none_is_left_paused(@terms)
}

// How many of a team's running penalties cost it a skater.
pub spec fn PenaltyBox.short(self, side: Side) -> Int {
  @terms.count(
    it => it.side == side and it.effect is :short_handed | :four_on_four and it.stage is :running(_)
  )
}

pub spec fn PenaltyBox.time_owed(self) -> Int { time_owed(@terms, @now) }

spec fn time_owed(terms: [Term], now: Int) -> Int { terms.sum(term => still_to_serve(term, now)) }

// Whether no term has been cut short since `before`.
pub spec fn cuts_none_short(before: [Term], after: [Term]) -> Bool {
  every index, term in after {
    if term.stage is :ended_by_goal(_, _) { index < before.size and before[index] == term }
  }
}

pub spec fn ended_by_goals(terms: [Term], side: Side, time: Int) -> Int {
  terms.count(term => term.side == side and term.stage is :ended_by_goal(_, end) and end == time)
}

pub fn PenaltyBox.new(league: League) -> PenaltyBox { PenaltyBox { league } }

pub fn PenaltyBox.skaters(self, side: Side) -> Skaters {
  // The type allows only 3 to 5, so this says that there always is such an answer.
  claim never panics
  claim if @full_strength == 5 { result == 5 - min(@short(side), 2) }
  claim result == max(3, @full_strength - @short(side))

  max(fewest_skaters, @full_strength - clocks_in_use(@terms, side))
}

// The time that's left on all of the penalties together.
pub fn PenaltyBox.time_left(self) -> Int {
  claim result == @time_owed()

  @terms.sum(term => term.time_left(@now))
}

// Plays on until `time`, or until a penalty runs out if that comes first.
pub fn PenaltyBox.play_toward(edit self, time: Int) {
  require time >= @now
  proved require @is_ready()
  claim @is_ready() and @full_strength == old @full_strength
  claim old @now <= @now <= time
  claim if time > old @now { @now > old @now }

  // A running term loses just the time that was played, and any other loses none.
  claim @terms.size == old @terms.size
  claim every index, term in old @terms {
    played = if term.is_running() { @now - old @now } else { 0 }
    still_to_serve(@terms[index], @now) == still_to_serve(term, old @now) - played
  }

  claim cuts_none_short(old @terms, @terms)

  // While any time is owed, each second of play pays some of it off.
  claim @time_owed() <= max(0, (old self).time_owed() - (@now - old @now))

  var until = time
  for done, term in @terms {
    invariant every it in @terms[..done] {
      if it.stage is :running(start) { until <= start + it.length + time_paused(it) }
    }

    if term.stage is :running(start) { until = min(until, start + term.length_with_pauses()) }
  }

  proof history.play_stays_fair(@terms, @league, @now, until)
  @now = until
  end_those_served(edit @terms, until)
  take_turns(edit @terms, @league, until)
  proof history.past_stays_fair(old @terms, @terms, @league, until)
  proof sitters.stay_right(old @terms, @terms, @barred)
  proof play_pays_off(old @terms, @terms, @league, old @now, until)
}

fn end_those_served(edit terms: List<Term>, now: Int) {
  claim terms.size == old terms.size
  claim every index, term in old terms {
    if term.stage is :running(start) and start + term.length + time_paused(term) == now {
      terms[index] == Term { ..term, stage: :served(start, now) }
    } else {
      terms[index] == term
    }
  }

  claim every side: Side { clocks_in_use(terms, side) <= clocks_in_use(old terms, side) }

  for edit term in terms {
    if term.stage is :running(start) and start + term.length_with_pauses() == now {
      term.stage = :served(start, now)
    }
  }
}

// Takes the terms that were called at a stoppage, if any, and sets the teams up for the faceoff.
// `skaters` is how many a side has in this period when nobody is penalized, and `sent_off` has
// those who were sent off at this stoppage, even one who was barred already.
pub fn PenaltyBox.stop_play(
  edit self,
  take called: List<Term>,
  skaters: Skaters,
  sent_off: [Player] = [],
) {
  spec was = old self
  proved require every term in called { term.is_newly_called() }
  claim @now == was.now and @is_ready()

  // Earlier terms keep their times, unless it's their turn to run or to pause.
  claim @terms.size == was.terms.size + called.size
  claim every index, term in was.terms {
    after = @terms[index]
    is_same_or_switched(Term { ..term, seating: after.seating }, after, @now)
  }

  claim @barred == was.barred + sent_off
  claim sitters.leave_fairly(was.terms, @terms, @barred, @now)
  claim if called.is_empty() and sent_off.is_empty() { sitters.are_unchanged(was.terms, @terms) }

  // Each call is added once, with all of its time to serve.
  claim has_same_charges(@terms[was.terms.size..], called)
  claim every term in @terms[was.terms.size..] {
    term.called_at == @now and (term.stage == :waiting or term.stage == :running(@now))
  }

  claim matching.is_settled(
    @terms[was.terms.size..],
    called,
    @league.matching,
    skaters == 5 and every term in was.terms { term.is_over() or not term.costs_a_skater() },
  )

  // Matching minors that are played as 4 on 4 never leave a team with three.
  claim if @terms[was.terms.size..].any(term => term.effect == :four_on_four) {
    every side: Side { @skaters(side) >= 4 }
  }

  // Even in overtime, each of a team's first two penalties is worth one skater. Skaters are added
  // only to keep a team from dropping below three.
  claim if skaters == 5 { @full_strength == 5 }
  claim every side: Side { @skaters(side) == @full_strength - min(@short(side), 2) }
  claim @full_strength == skaters
    or (@full_strength > skaters and min(@skaters(:home), @skaters(:visitor)) == 3)

  // Just after a goal, a team may be short for a penalty that hasn't started yet.
  is_five_on_five =
    skaters == most_skaters and not @terms.any(term => term.costs_a_skater() and not term.is_over())
  queue = match_and_order(called, sent_off, @league, is_five_on_five)
  admit(edit @terms, queue, @now)
  spec admitted = @terms
  prove respects_turns(@terms, @league) and run_one_at_a_time(@terms)
  @barred.extend(sent_off)
  sitters.stand_down(edit @terms, @barred, @now)
  spec seated = @terms
  take_turns(edit @terms, @league, @now)
  proof sitters.stay_right(seated, @terms, @barred)
  proof sitters.still_left_fairly(was.terms, admitted, seated, @terms, @barred, @now)
  proof admitting_keeps_counts(@terms[was.terms.size..], queue)
  proof only_new_terms_run(@terms, was.terms.size)
  proof history.past_stays_fair(was.terms, @terms, @league, @now)

  // In 3 on 3 overtime a team has no skater to lose, so the other team adds one.
  most_short = max(clocks_in_use(@terms, :home), clocks_in_use(@terms, :visitor))
  @full_strength = min(most_skaters, max(skaters, fewest_skaters + most_short))
}

spec fn has_same_charges(added: [Term], called: [Term]) -> Bool {
  (every term in added {
    any it in called { term.has_charge_of(it) }
  }) and every id: Int { terms_for(added, id) == terms_for(called, id) }
}

pub spec fn terms_for(terms: [Term], call_id: Int) -> Int {
  terms.count(it => it.call_id == call_id)
}

fn match_and_order(
  take called: List<Term>,
  sent_off: [Player],
  league: League,
  is_five_on_five: Bool,
) -> List<Term> {
  proved require every term in called { term.is_newly_called() }
  claim result.size == called.size and has_same_charges(result, called)
  claim every term in result { term.has_first_sitter() }
  claim matching.is_settled(result, called, league.matching, is_five_on_five)
  claim every side: Side {
    minors_and_majors(result, side)
      == standing(called, side, :minor) + standing(called, side, :major)
  }

  matching.apply(edit called, sent_off, league.matching, is_five_on_five)
  proof matching_keeps_counts(old called, called)
  in_serving_order(called)
}

fn admit(edit terms: List<Term>, called: [Term], now: Int) {
  proved require every term in called { term.has_first_sitter() }
  proved require every term in terms { not term.costs_a_skater() or term.sitter() is not none }
  claim terms.size == old terms.size + called.size
  claim every index, term in old terms { terms[index] == term }
  claim every index in old terms.size..terms.size {
    terms[index] == Term {
      ..called[index - old terms.size],
      seating: terms[index].seating,
      called_at: now,
      stage: :waiting,
      pauses: [],
    }
  }

  claim every term in terms[old terms.size..] {
    term.has_first_sitter()
      or (term.costs_a_skater() and term.seating is :sub(_, since) and since == now)
  }

  for term in called {
    terms.push(Term {
      ..term,
      seating: sitters.first_seating(term, called, terms, now),
      called_at: now,
      stage: :waiting,
      pauses: [],
    })
  }
}

// Players who have only minors go first. One player's terms stay together, with the major first
// and the misconduct last.
fn in_serving_order(called: [Term]) -> List<Term> {
  claim is_permutation(result, called)

  called.sorted_by(
    term => (
      called.any(it => it.has_player_of(term) and it.kind == :major and it.costs_a_skater()),
      called.find_where(it => it.has_player_of(term)) else 0,
      term.kind != :major,
      term.kind == :misconduct,
    )
  )
}

pub data Goal { side: Side, is_penalty_shot: Bool = false }

// What a goal did to the other team's penalties, or why it did nothing.
pub type Relief =
  | ended(index: Size)
  | washed_out(call_id: Int)
  | not_short_handed
  | no_minor
  | penalty_shot
  | rule_is_off

// A goal is also a stoppage, so `stop_play` comes next, and starts any term that was waiting.
pub fn PenaltyBox.score(edit self, goal: Goal) -> Relief {
  spec was = old self
  spec scored_on = goal.side.other()

  // A goal is judged against every penalty that should be running.
  proved require @is_ready()
  claim @now == was.now and @terms.size == was.terms.size and @full_strength == was.full_strength

  // At most one term changes. It's a running minor of the team that was scored on.
  claim every index, term in was.terms {
    if result == :ended(index) {
      term.kind == :minor
        and term.side == scored_on
        and term.is_running()
        and @terms[index].end() == @now
    } else {
      @terms[index] == term
    }
  }

  claim every side: Side {
    every time: Int {
      ended_by_goals(@terms, side, time)
        == ended_by_goals(was.terms, side, time)
          + Int(result is :ended(_) and side == scored_on and time == @now)
    }
  }

  claim (result is :ended(_)) == was.is_relieved_by(goal)
  claim if result is :ended(ended) {
    every term in was.terms {
      not can_end_early(term, scored_on) or was.terms[ended].time_left(@now) <= term.time_left(@now)
    }
  }

  // Scoring never costs a team a skater, and never gives the other team more than one back.
  claim @skaters(goal.side) >= was.skaters(goal.side)
  claim @skaters(scored_on) <= was.skaters(scored_on) + 1

  side = goal.side.other()
  if @skaters(side) >= @skaters(goal.side) { return :not_short_handed }
  if goal.is_penalty_shot { return :penalty_shot }
  if not @league.goal_ends_minor { return :rule_is_off }
  index = @minor_with_least_left(side) else return :no_minor
  :running(start) = @terms[index].stage else panic("only a running minor is chosen")
  @terms[index].stage = :ended_by_goal(start, @now)
  proof history.past_stays_fair(was.terms, @terms, @league, @now)
  proof sitters.stay_right(was.terms, @terms, @barred)
  :ended(index)
}

pub spec fn PenaltyBox.is_relieved_by(self, goal: Goal) -> Bool {
  scored_on = goal.side.other()
  @league.goal_ends_minor
    and not goal.is_penalty_shot
    and @skaters(scored_on) < @skaters(goal.side)
    and @terms.any(term => can_end_early(term, scored_on))
}

// Lists a minor, or a double minor's first half, as over from the moment of its call. It takes no
// part in `stop_play`'s matching.
pub fn PenaltyBox.wash_out(edit self, call_id: Int, call: Call) {
  spec was = old self
  proved require call.sanction is :minor | :bench_minor | :double_minor
  claim @now == was.now and @full_strength == was.full_strength
  claim @terms.last() is some(added)
    and @terms == was.terms + [added]
    and added.call_id == call_id
    and added.is_for(call, @league)
    and added.is_washed_out()
    and added.called_at == @now
  claim every side: Side { @skaters(side) == was.skaters(side) }

  @terms.push(Term {
    ..call.terms(call_id, @league)[0],
    seating: :nobody,
    effect: :washed_out,
    called_at: @now,
    stage: :ended_by_goal(@now, @now),
    pauses: [],
  })

  proof history.past_stays_fair(was.terms, @terms, @league, @now)
}

fn can_end_early(term: Term, side: Side) -> Bool {
  term.side == side and term.kind == :minor and term.effect == :short_handed and term.is_running()
}

fn PenaltyBox.minor_with_least_left(self, side: Side) -> Size? {
  claim (result is none) == not @terms.any(term => can_end_early(term, side))
  claim if result is some(found) { found < @terms.size and can_end_early(@terms[found], side) }
  claim if result is some(found) {
    every term in @terms {
      not can_end_early(term, side) or @terms[found].time_left(@now) <= term.time_left(@now)
    }
  }

  var best: Size? = none
  for index, term in @terms {
    if not can_end_early(term, side) { continue }
    if best is some(found) and @terms[found].time_left(@now) <= term.time_left(@now) { continue }
    best = index
  }

  best
}
