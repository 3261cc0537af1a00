// A referee's calls, and the terms in the box that they turn into.
import ./league { League, Length }

pub type Side = home | visitor

pub fn Side.other(self) -> Side {
  claim result != self

  if self == :home { :visitor } else { :home }
}

// The number on a sweater.
pub type Number = Int where 0 <= it <= 99, "Use a sweater number from 0 to 99."

pub type Player = (Side, Number)

pub table Sanction | label: Str {
  minor            | "Minor"
  double_minor     | "Double minor"
  bench_minor      | "Bench minor"
  major            | "Major"
  misconduct       | "Misconduct"
  game_misconduct  | "Game misconduct"
  match_penalty    | "Match penalty"
}

// For a bench minor, `player` is whoever serves it.
pub data Call {
  side: Side,
  player: Number,
  sanction: Sanction,
  infraction: Text = "",
  served_by: Number? = none,
  is_delayed: Bool = false,  // Play went on with the referee's arm up.
}

pub type Kind = minor | major | misconduct

// A game misconduct sends the player to the dressing room, so it has no time in the box.
pub table kinds_of(sanction: Sanction) -> List<Kind> {
  :minor or :bench_minor   => [:minor]
  :double_minor            => [:minor, :minor]
  :major or :match_penalty => [:major]
  :misconduct              => [:misconduct]
  :game_misconduct         => []
}

pub fn Kind.length(self, league: League) -> Length {
  match self {
    :minor => league.minor
    :major => league.major
    :misconduct => league.misconduct
  }
}

pub fn Sanction.length(self, league: League) -> Int {
  kinds_of(self).sum(kind => Int(kind.length(league)))
}

// What a term does to its team's strength.
pub type Effect =
  | short_handed
  | four_on_four  // It costs a skater, but it's matched, so no goal ends it.
  | cancelled
  | personal    // A misconduct costs the team nothing.
  | washed_out  // A goal ended it as it was called.

// Times here are seconds of play since the opening faceoff.
pub type Stage =
  | waiting
  | running(start: Int)
  | paused(start: Int, since: Int)
  | served(start: Int, end: Int)
  | ended_by_goal(start: Int, end: Int)

pub data Pause { from: Int, to: Int }

// Someone who comes in for the player with this sweater. The page isn't told who, so `ordinal`
// tells apart those who are in the box for one player, from 1.
pub data Sub { replaces: Number, ordinal: Int }

// One person in a team's box.
pub type Sitter = sweater(Number) | sub(Sub)

// Who sits for a term. Its first sitter is its player or a teammate. If they have to leave it, a
// sub takes over one that costs a skater, and any other is excused.
pub type Seating =
  | player
  | teammate(Number)
  | sub(Sub, since: Int)
  | excused(first_sitter: Number, since: Int)
  | nobody  // It was washed out, so it never had a sitter.

// One stretch of penalty time. A double minor is two of them, so that a goal ends only one.
pub data Term {
  call_id: Int,
  side: Side,
  player: Number,
  seating: Seating,
  kind: Kind,
  length: Length,
  effect: Effect,
  called_at: Int = 0,  // The box sets this.
  stage: Stage = :waiting,
  pauses: List<Pause> = [],  // Only those that are over.
}

pub fn Call.terms(self, call_id: Int, league: League) -> List<Term> {
  claim result.size == term_count(@sanction)
  claim every term in result {
    term.call_id == call_id and term.is_for(self, league) and term.is_newly_called()
  }

  kinds_of(@sanction).map(kind => Term {
    call_id,
    side: @side,
    player: @player,
    seating: if @served_by is some(number) and number != @player {
      :teammate(number)
    } else {
      :player
    },
    kind,
    length: kind.length(league),
    effect: if kind == :misconduct { :personal } else { :short_handed },
  })
}

pub spec fn term_count(sanction: Sanction) -> Int {
  match sanction {
    :game_misconduct => 0
    :double_minor => 2
    else => 1
  }
}

// Whether this term has the call's team and player, and the kind and length that it carries.
pub spec fn Term.is_for(self, call: Call, league: League) -> Bool {
  @side == call.side and @player == call.player and match call.sanction {
    :minor | :double_minor | :bench_minor => @kind == :minor and @length == league.minor
    :major | :match_penalty => @kind == :major and @length == league.major
    :misconduct => @kind == :misconduct and @length == league.misconduct
    :game_misconduct => false
  }
}

// Until it's matched, every penalty but a misconduct leaves its team short.
pub spec fn Term.is_newly_called(self) -> Bool {
  @stage == :waiting
    and @has_first_sitter()
    and @effect == if @kind == :misconduct { :personal } else { :short_handed }
}

// Whether the two are the same penalty, whatever has become of it.
pub spec fn Term.has_charge_of(self, other: Term) -> Bool {
  @call_id == other.call_id
    and @side == other.side
    and @player == other.player
    and @kind == other.kind
    and @length == other.length
}

// Once a term is in the box only its progress changes, and no start, pause or end is rewritten.
// A sitter who has left it never comes back to it.
pub spec fn Term.continues(self, earlier: Term) -> Bool {
  self == Term { ..earlier, stage: @stage, pauses: @pauses, seating: @seating }
    and earlier.pauses.is_prefix_of(@pauses)
    and (@seating == earlier.seating or @is_left_by_sitter_of(earlier))
    and (earlier.stage == :waiting or @start() == earlier.start())
    and (not earlier.is_over() or self == earlier)
}

// Whether `earlier` still had its first sitter, who has left this.
pub spec fn Term.is_left_by_sitter_of(self, earlier: Term) -> Bool {
  earlier.has_first_sitter()
    and @left_at() is not none
    and @first_sitter() == earlier.first_sitter()
}

pub fn Term.has_player_of(self, other: Term) -> Bool {
  @side == other.side and @player == other.player
}

pub fn Term.costs_a_skater(self) -> Bool { @effect is :short_handed | :four_on_four }

pub fn Term.is_washed_out(self) -> Bool { @effect == :washed_out }

// Who has this term, or had it when it ended.
pub fn Term.sitter(self) -> Sitter? {
  match @seating {
    :player => :sweater(@player)
    :teammate(number) => :sweater(number)
    :sub(sub, _) => :sub(sub)
    :excused(_, _) | :nobody => none
  }
}

pub fn Term.has_sitter_of(self, other: Term) -> Bool {
  @side == other.side and @sitter() is some(sitter) and other.sitter() == sitter
}

pub fn Term.has_first_sitter(self) -> Bool { @seating is :player | :teammate(_) }

pub fn Term.is_excused(self) -> Bool { @seating is :excused(_, _) }

pub fn Term.needs_a_seat(self) -> Bool { not @is_over() and not @is_excused() }

// Who was picked to sit for this term, even if they've left it since.
pub fn Term.first_sitter(self) -> Number? {
  match @seating {
    :player => @player
    :teammate(number) | :excused(number, _) => number
    :sub(sub, _) => sub.replaces
    :nobody => none
  }
}

// When the first sitter left this term, if they have.
pub fn Term.left_at(self) -> Int? {
  if @seating is :sub(_, since) | :excused(_, since) { since } else { none }
}

// The first sitter, unless they left before any of this term was served.
pub fn Term.sat_by(self) -> Number? {
  left_at = @left_at() else return @first_sitter()
  if @start() is some(start) and start < left_at { @first_sitter() } else { none }
}

pub fn Term.is_running(self) -> Bool { @stage is :running(_) }

pub fn Term.is_paused(self) -> Bool { @stage is :paused(_, _) }

pub fn Term.is_over(self) -> Bool { @end() is not none }

pub fn Term.start(self) -> Int? {
  match @stage {
    :waiting => none
    :running(start) | :paused(start, _) | :served(start, _) | :ended_by_goal(start, _) => start
  }
}

pub fn Term.end(self) -> Int? {
  match @stage {
    :waiting | :running(_) | :paused(_, _) => none
    :served(_, end) | :ended_by_goal(_, end) => end
  }
}

pub spec fn time_paused(term: Term) -> Int { term.pauses.sum(pause => pause.to - pause.from) }

pub spec fn still_to_serve(term: Term, now: Int) -> Int {
  match term.stage {
    :waiting => term.length
    :running(start) => term.length - (now - start - time_paused(term))
    :paused(start, since) => term.length - (since - start - time_paused(term))
    else => 0
  }
}

pub fn Term.time_left(self, now: Int) -> Int {
  claim result == still_to_serve(self, now)

  match @stage {
    :waiting => @length
    :running(start) => start + @length_with_pauses() - now
    :paused(start, since) => start + @length_with_pauses() - since
    :served(_, _) | :ended_by_goal(_, _) => 0
  }
}

pub fn Term.length_with_pauses(self) -> Int {
  claim result == @length + time_paused(self)

  @length + @pauses.sum(pause => pause.to - pause.from)
}
