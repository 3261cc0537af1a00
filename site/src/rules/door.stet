// Who sits in the box, and when each of them may leave. That isn't always when their time is up,
// since a player may step into the play only if the team is owed a skater.
import ./box
import ./penalty { Player, Side, Sitter, Term }
import ./sitters

part proofs/door

// `terms` has positions in the box's list. Either all of them cost a skater, or none does.
pub data Seat { side: Side, sitter: Sitter, costs_a_skater: Bool, terms: List<Size> }

pub data Exit { seat: Seat, at: Int, is_during_play: Bool }

pub type Door { pub readonly seats: List<Seat> = [], pub readonly exits: List<Exit> = [] }
  claim every seat in @seats { seat.terms.size > 0 }
  claim every method { (old @exits).is_prefix_of(@exits) }

// Everyone with time to serve is in their own team's box, and nobody has left before it was up or
// excused. Nobody sits or has sat for a washed-out minor. The box has just those whom the terms
// name.
pub spec fn Door.agrees_with(self, terms: [Term]) -> Bool {
  (every index, term in terms {
    if term.needs_a_seat() { is_seated(index, @seats) }
  })
    and (every seat in @seats { suits(seat, terms) and is_named_by(seat, terms) })
    and every exit in @exits {
      suits(exit.seat, terms)
        and (has_served_by(exit.seat, terms, exit.at) or was_excused(exit, terms))
    }
}

// Whether everyone who was in the box is still there, or has been let out or ejected.
pub spec fn Door.keeps_track_of(self, was: Door, barred: [Player]) -> Bool {
  every seat in was.seats {
    @accounts_for(seat, was.exits.size) or seat.is_barred(barred)
  }
}

// Whether whoever had this seat is in the box, or has been let out since there were `exits` exits.
spec fn Door.accounts_for(self, seat: Seat, exits: Int) -> Bool {
  (any it in @seats { it.has_sitter_of(seat) })
    or any index, exit in @exits { index >= exits and exit.seat.has_sitter_of(seat) }
}

// Whether one person is in the box for the terms at both of these positions.
pub spec fn Door.has_one_sitter_for(self, first: Int, second: Int) -> Bool {
  any a in @seats {
    any b in @seats {
      a.has_sitter_of(b) and is_seated(first, [a]) and is_seated(second, [b])
    }
  }
}

spec fn is_seated(index: Int, seats: [Seat]) -> Bool {
  any seat in seats {
    any it in seat.terms { it == index }
  }
}

spec fn suits(seat: Seat, terms: [Term]) -> Bool {
  every index in seat.terms {
    index < terms.size
      and terms[index].side == seat.side
      and terms[index].costs_a_skater() == seat.costs_a_skater
      and not terms[index].is_washed_out()
  }
}

spec fn has_served_by(seat: Seat, terms: [Term], time: Int) -> Bool {
  every index in seat.terms {
    index < terms.size and terms[index].end() is some(end) and end <= time
  }
}

// Whether this exit is at the stoppage that excused whatever its seat had left.
spec fn was_excused(exit: Exit, terms: [Term]) -> Bool {
  not exit.is_during_play and every index in exit.seat.terms {
    index < terms.size
      and ((terms[index].end() is some(end) and end <= exit.at)
        or (terms[index].is_excused() and terms[index].left_at() == exit.at))
  }
}

pub fn Door.new() -> Door { Door {} }

pub fn Seat.has_sitter_of(self, other: Seat) -> Bool {
  @side == other.side and @sitter == other.sitter
}

pub fn Seat.is_barred(self, barred: [Player]) -> Bool {
  @sitter is :sweater(number) and barred.has((@side, number))
}

// When the last of this seat's terms ended, or none if there's still time to serve.
pub fn Seat.finished_at(self, terms: [Term]) -> Int? {
  claim (result is not none) == (@terms.size > 0 and has_served(self, terms))
  claim if result is some(time) {
    has_served_by(self, terms, time) and not has_served_by(self, terms, time - 1)
  }

  if not @terms.all(index => terms[index].is_over()) { return none }
  @terms.filter_map(index => terms[index].end()).max()
}

spec fn has_served(seat: Seat, terms: [Term]) -> Bool {
  every index in seat.terms {
    index < terms.size and terms[index].stage is :served(_, _) | :ended_by_goal(_, _)
  }
}

// Call this when a team gets skaters back during play.
pub fn Door.send_on(edit self, side: Side, gained: Int, terms: [Term], now: Int) {
  spec was = old self
  claim @has_sent_on(was, side, gained, terms)
  claim @exit_count(side.other()) == was.exit_count(side.other())
  claim every seat in @seats { was.seats.has(seat) }
  claim every seat in was.seats { @accounts_for(seat, was.exits.size) }
  claim every exit in @exits[was.exits.size..] { was.seats.has(exit.seat) }
  claim if was.agrees_with(terms) and ended_by(terms, now) { @agrees_with(terms) }

  for _ in 0..gained { @send_one_on(side, terms, now) }
}

// Whether one player has gone on for each skater gained. It's fewer only if nobody else may go.
pub spec fn Door.has_sent_on(self, was: Door, side: Side, gained: Int, terms: [Term]) -> Bool {
  sent = @exit_count(side) - was.exit_count(side)
  sent == max(0, gained)
    or (sent < gained and not any seat in @seats { may_go_on(seat, side, terms) })
}

spec fn Door.exit_count(self, side: Side) -> Int { @exits.count(exit => exit.seat.side == side) }

// Whoever finished first goes.
fn Door.send_one_on(edit self, side: Side, terms: [Term], now: Int) {
  claim @exits.size <= old @exits.size + 1
  claim every at in old @exits.size..@exits.size {
    seat = @exits[at].seat
    seat.side == side and seat.costs_a_skater and has_served(seat, terms)
  }

  // Someone does go if anyone can, and everyone else stays.
  claim (@exits.size > old @exits.size) == any seat in old @seats { may_go_on(seat, side, terms) }
  claim if @exits.size == old @exits.size { @seats == old @seats }
  claim every exit in @exits[old @exits.size..] {
    exit.at == now
      and exit.is_during_play
      and (old @seats).has(exit.seat)
      and @seats == (old @seats).filter(it => it != exit.seat)
  }

  claim every exit in @exits[old @exits.size..] {
    every other in old @seats {
      if may_go_on(other, side, terms) and other.finished_at(terms) is some(time) {
        has_served_by(exit.seat, terms, time)
      }
    }
  }

  claim if (old self).agrees_with(terms) and ended_by(terms, now) { @agrees_with(terms) }

  ready =
    @seats.filter(it => it.side == side and it.costs_a_skater and it.finished_at(terms) is not none)
  seat = ready.min_by(it => it.finished_at(terms) else now) else return
  @seats.retain(it => it != seat)
  @exits.push(Exit { seat, at: now, is_during_play: true })
}

spec fn may_go_on(seat: Seat, side: Side, terms: [Term]) -> Bool {
  seat.side == side and seat.costs_a_skater and has_served(seat, terms)
}

spec fn ended_by(terms: [Term], now: Int) -> Bool {
  every term in terms {
    if term.end() is some(end) { end <= now }
  }
}

// At a stoppage, everyone whose time is up leaves.
pub fn Door.open_at_whistle(edit self, terms: [Term], now: Int) {
  claim every at in old @exits.size..@exits.size { has_served(@exits[at].seat, terms) }
  claim @seats == (old @seats).filter(seat => not has_served(seat, terms))
  claim @exits
    == old @exits + (old @seats)
      .filter(seat => has_served(seat, terms))
      .map(seat => Exit { seat, at: now, is_during_play: false })
  claim if (old self).agrees_with(terms) and ended_by(terms, now) { @agrees_with(terms) }
  claim every seat in old @seats { @accounts_for(seat, old @exits.size) }

  for seat in @seats {
    if seat.finished_at(terms) is not none {
      @exits.push(Exit { seat, at: now, is_during_play: false })
    }
  }

  @seats.retain(seat => seat.finished_at(terms) is none)
}

// Call this once a stoppage's calls are in the box. Whoever is left with nothing to sit has been
// excused, and is let out unless they're ejected.
pub fn Door.take_seats(edit self, terms: [Term], barred: [Player], now: Int) {
  spec was = old self
  proved require every term in terms { term.is_over() or not term.is_washed_out() }
  proved require sitters.are_right(terms, barred)
  claim every seat in @seats { not seat.is_barred(barred) }
  claim @has_seated(was, terms, barred, now)
  claim @keeps_track_of(was, barred)

  seats = seats_for(terms)
  for seat in @seats {
    if is_freed(seat, seats, barred) { @exits.push(Exit { seat, at: now, is_during_play: false }) }
  }

  @seats = seats
}

fn is_freed(seat: Seat, seats: [Seat], barred: [Player]) -> Bool {
  not seat.is_barred(barred) and not seats.any(it => it.has_sitter_of(seat))
}

// Whether the seats are right, and only those whom that has freed have been let out since `was`.
spec fn Door.has_seated(self, was: Door, terms: [Term], barred: [Player], now: Int) -> Bool {
  are_right_for(@seats, terms) and was.exits.is_prefix_of(@exits) and every index, exit in @exits {
    index < was.exits.size
      or (was.seats.has(exit.seat)
        and is_freed(exit.seat, @seats, barred)
        and exit.at == now
        and not exit.is_during_play)
  }
}

// Whether someone is seated for each term that's still to serve, and nobody has two seats.
spec fn are_right_for(seats: [Seat], terms: [Term]) -> Bool {
  (every index, term in terms {
    if term.needs_a_seat() { is_seated(index, seats) }
  })
    and (every seat in seats {
      seat.terms.size > 0 and suits(seat, terms) and is_serving(seat, terms)
    })
    and are_distinct(seats)
}

fn seats_for(terms: [Term]) -> List<Seat> {
  proved require every term in terms { term.is_over() or not term.is_washed_out() }
  proved require every term in terms { not term.needs_a_seat() or term.sitter() is not none }
  proved require every term in terms { term.seating is not :sub(_, _) or term.costs_a_skater() }
  proved require sitters.can_all_come_back(terms)
  claim are_right_for(result, terms)

  var seats = List<Seat>()
  for index, term in terms {
    // Each seat so far has only terms that are its sitter's to sit for.
    invariant every seat in seats {
      seat.terms.size > 0 and suits(seat, terms) and is_serving(seat, terms)
    }

    if term.is_over() { continue }
    sitter = term.sitter() else continue
    seat = Seat { side: term.side, sitter, costs_a_skater: term.costs_a_skater(), terms: [index] }

    if seats.find_where(it => it.has_sitter_of(seat)) is some(taken) {
      prove terms[seats[taken].terms[0]].costs_a_skater() == term.costs_a_skater()
      seats[taken].terms.push(index)
    } else {
      seats.push(seat)
    }
  }

  seats
}

// Whether each of this seat's terms is still to serve, and is this person's to sit for.
pub spec fn is_serving(seat: Seat, terms: [Term]) -> Bool {
  is_named_by(seat, terms)
    and every index in seat.terms { index < terms.size and not terms[index].is_over() }
}

spec fn is_named_by(seat: Seat, terms: [Term]) -> Bool {
  every index in seat.terms { index < terms.size and is_sitter_for(seat, terms[index]) }
}

spec fn is_sitter_for(seat: Seat, term: Term) -> Bool {
  match seat.sitter {
    :sweater(number) =>
      term.seating == :teammate(number) or (term.seating == :player and term.player == number)
    :sub(sub) => term.seating is :sub(it, _) and it == sub
  }
}

spec fn are_distinct(seats: [Seat]) -> Bool {
  every later in 0..seats.size {
    every earlier in 0..later { not seats[earlier].has_sitter_of(seats[later]) }
  }
}
