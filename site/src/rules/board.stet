// What the timekeeper needs to know right now: who's in the box, and who comes out next.
import ./door { Exit, Seat }
import ./penalty { Effect, Term }
import ./replay { Replay, Strength }
import ./turns

// A release during play is announced for this many seconds.
const announcement_length = 5

pub type Status =
  | serving
  | waiting_for_a_clock  // It's the team's third.
  | following_another    // It's behind its player's own, or another that the same person sits for.
  | paused(until: Int)
  | time_is_up

// `goes_on` is when they may step into the play, or none if they have to wait for a whistle.
pub data Occupant {
  seat: Seat,
  call_ids: List<Int>,
  effect: Effect,
  status: Status,
  left: Int,
  total: Int,
  starts: Int,
  time_up: Int,
  goes_on: Int?,
}

pub data Board {
  now: Int,
  strength: Strength,
  power_play_left: Int?,
  occupants: List<Occupant>,
  leaving: List<Exit>,
}

pub fn Board.new(present: Replay, future: Replay, is_running: Bool) -> Board {
  claim every exit in result.leaving { not present.has_ejected(exit.seat) }

  now = present.box.now
  occupants = present.door.seats.map(seat => occupant(seat, present, future))
  Board {
    now,
    strength: present.strength(),
    power_play_left: power_play_left(present, future),
    occupants: occupants.sorted_by(it => (not it.seat.costs_a_skater, it.time_up)),
    leaving: present.door.exits.filter(
      exit => is_announced(exit, now, is_running)
        and not present.has_ejected(exit.seat)
        and not present.door.seats.any(it => it.has_sitter_of(exit.seat))
    ),
  }
}

// Once the game is over, nobody is waiting to come out.
pub fn Board.cleared(self) -> Board {
  Board { ..self, power_play_left: none, occupants: [], leaving: [] }
}

pub fn Board.mentions(self, seat: Seat) -> Bool {
  @occupants.any(it => it.seat.has_sitter_of(seat))
    or @leaving.any(it => it.seat.has_sitter_of(seat))
}

fn is_announced(exit: Exit, now: Int, is_running: Bool) -> Bool {
  if is_running {
    exit.is_during_play and now - exit.at < announcement_length
  } else {
    exit.at == now
  }
}

fn power_play_left(present: Replay, future: Replay) -> Int? {
  side = try present.strength().power_play()
  end = try future.strengths.first_where(
    it => it.from > present.box.now and it.power_play() != side
  )
  end.from - present.box.now
}

fn occupant(seat: Seat, present: Replay, future: Replay) -> Occupant {
  terms = seat.terms.map(index => present.box.terms[index])
  starts = seat.terms.filter_map(index => future.box.terms[index].start()).min()
  exits_to_come = future.door.exits.filter(it => it.at > present.box.now)
  exit: read Exit? = exits_to_come.first_where(it => it.seat.has_sitter_of(seat))
  Occupant {
    seat,
    call_ids: Set.of(terms.map(term => term.call_id)).keys(),
    effect: terms[0].effect,
    status: status(seat, present.box.terms, future.box.terms),
    left: terms.sum(term => term.time_left(present.box.now)),
    total: terms.sum(term => Int(term.length)),
    starts: starts else panic("a forecast starts every term"),
    time_up: seat.finished_at(future.box.terms) else panic("a forecast ends every term"),
    goes_on: if exit is some(found) and found.is_during_play { found.at } else { none },
  }
}

fn status(seat: Seat, terms: [Term], expected: [Term]) -> Status {
  if seat.terms.any(index => terms[index].is_running()) { return :serving }
  next = seat.terms.first_where(index => not terms[index].is_over()) else return :time_is_up
  if terms[next].is_paused() {
    return :paused(expected[next].pauses[terms[next].pauses.size].to)
  }

  if turns.follows_another(terms, next) { :following_another } else { :waiting_for_a_clock }
}

// Those who come out together, and when.
pub data Release { at: Int, seats: List<Seat> }

pub fn Board.next_during_play(self) -> Release? {
  at = try @occupants.filter_map(it => it.goes_on).min()
  Release { at, seats: @occupants.filter(it => it.goes_on == at).map(it => it.seat) }
}

// The first who'd leave at a whistle, and the earliest that whistle could be.
pub fn Board.next_at_a_whistle(self) -> Release? {
  waiters = @occupants.filter(it => it.goes_on != it.time_up)
  at = max(@now, try waiters.map(it => it.time_up).min())
  Release { at, seats: waiters.filter(it => it.time_up <= at).map(it => it.seat) }
}
