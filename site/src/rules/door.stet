// Who sits in the box, and when each of them may leave. That isn't always when their time is up,
// since a player may step into the play only if the team is owed a skater.
import ./penalty { Number, Side, Term }

// A teammate serves the time that costs a skater, for a player who can't come back after it.
pub type Sitter = player(Number) | teammate_of(Number)

// `terms` has positions in the box's list. Either all of them cost a skater, or none does.
pub data Seat { side: Side, sitter: Sitter, costs_a_skater: Bool, terms: List<Size> }

pub data Exit { seat: Seat, at: Int, is_during_play: Bool }

// `excused` has the positions of the terms that an ejection has left nobody to sit for.
pub type Door {
  ejected: List<(Side, Number)> = [],
  pub readonly seats: List<Seat> = [],
  pub readonly exits: List<Exit> = [],
  pub readonly excused: Set<Size> = Set(),
}
  claim every seat in @seats { seat.terms.size > 0 }
  claim every method { (old @exits).is_prefix_of(@exits) }

// Everyone with time to serve is in their own team's box, and nobody has left before it was up.
// Nobody sits or has sat for a washed-out minor.
pub spec fn Door.agrees_with(self, terms: [Term]) -> Bool {
  (every index, term in terms {
    if @needs_a_seat(term) { is_seated(index, @seats) }
  })
    and (every seat in @seats { suits(seat, terms) })
    and every exit in @exits {
      suits(exit.seat, terms) and has_served_by(exit.seat, terms, exit.at)
    }
}

pub spec fn Door.bars(self, player: (Side, Number)) -> Bool { @ejected.has(player) }

// Only an ejection excuses anyone, and never from time that costs a skater.
spec fn Door.needs_a_seat(self, term: Term) -> Bool {
  is_ejected = @ejected.has((term.side, term.player)) or @ejected.has((term.side, term.sitter))
  not term.is_over() and (term.costs_a_skater() or not is_ejected)
}

spec fn is_seated(index: Int, seats: [Seat]) -> Bool {
  any seat in seats {
    any it in seat.terms { it == index }
  }
}

spec fn suits(seat: Seat, terms: [Term]) -> Bool {
  every index in seat.terms {
    index < terms.size
      and terms[index].side == seat.side
      and terms[index].costs_a_skater() == seat.costs_a_skater
      and not terms[index].is_washed_out()
  }
}

spec fn has_served_by(seat: Seat, terms: [Term], time: Int) -> Bool {
  every index in seat.terms {
    index < terms.size and terms[index].end() is some(end) and end <= time
  }
}

pub fn Door.new() -> Door { Door {} }

pub fn Seat.has_sitter_of(self, other: Seat) -> Bool {
  @side == other.side and @sitter == other.sitter
}

// When the last of this seat's terms ended, or none if there's still time to serve.
pub fn Seat.finished_at(self, terms: [Term]) -> Int? {
  claim (result is not none) == (@terms.size > 0 and has_served(self, terms))
  claim if result is some(time) {
    has_served_by(self, terms, time) and not has_served_by(self, terms, time - 1)
  }

  if not @terms.all(index => terms[index].is_over()) { return none }
  @terms.filter_map(index => terms[index].end()).max()
}

spec fn has_served(seat: Seat, terms: [Term]) -> Bool {
  every index in seat.terms {
    index < terms.size and terms[index].stage is :served(_, _) | :ended_by_goal(_, _)
  }
}

pub fn Door.eject(edit self, players: [(Side, Number)]) { @ejected.extend(players) }

// Call this when a team gets skaters back during play.
pub fn Door.send_on(edit self, side: Side, gained: Int, terms: [Term], now: Int) {
  spec was = old self
  claim @has_sent_on(was, side, gained, terms)
  claim @exit_count(side.other()) == was.exit_count(side.other())
  claim every seat in @seats { was.seats.has(seat) }
  claim every exit in @exits[was.exits.size..] { was.seats.has(exit.seat) }
  claim if was.agrees_with(terms) and ended_by(terms, now) { @agrees_with(terms) }

  for _ in 0..gained { @send_one_on(side, terms, now) }
}

// Whether one player has gone on for each skater gained. It's fewer only if nobody else may go.
pub spec fn Door.has_sent_on(self, was: Door, side: Side, gained: Int, terms: [Term]) -> Bool {
  sent = @exit_count(side) - was.exit_count(side)
  sent == max(0, gained)
    or (sent < gained and not any seat in @seats { may_go_on(seat, side, terms) })
}

spec fn Door.exit_count(self, side: Side) -> Int { @exits.count(exit => exit.seat.side == side) }

// Whoever finished first goes.
fn Door.send_one_on(edit self, side: Side, terms: [Term], now: Int) {
  claim @exits.size <= old @exits.size + 1
  claim every at in old @exits.size..@exits.size {
    seat = @exits[at].seat
    seat.side == side and seat.costs_a_skater and has_served(seat, terms)
  }

  // Someone does go if anyone can, and everyone else stays.
  claim (@exits.size > old @exits.size) == any seat in old @seats { may_go_on(seat, side, terms) }
  claim if @exits.size == old @exits.size { @seats == old @seats }
  claim every exit in @exits[old @exits.size..] {
    exit.at == now
      and exit.is_during_play
      and (old @seats).has(exit.seat)
      and @seats == (old @seats).filter(it => it != exit.seat)
  }

  claim every exit in @exits[old @exits.size..] {
    every other in old @seats {
      if may_go_on(other, side, terms) and other.finished_at(terms) is some(time) {
        has_served_by(exit.seat, terms, time)
      }
    }
  }

  claim if (old self).agrees_with(terms) and ended_by(terms, now) { @agrees_with(terms) }

  ready =
    @seats.filter(it => it.side == side and it.costs_a_skater and it.finished_at(terms) is not none)
  seat = ready.min_by(it => it.finished_at(terms) else now) else return
  @seats.retain(it => it != seat)
  @exits.push(Exit { seat, at: now, is_during_play: true })
}

spec fn may_go_on(seat: Seat, side: Side, terms: [Term]) -> Bool {
  seat.side == side and seat.costs_a_skater and has_served(seat, terms)
}

spec fn ended_by(terms: [Term], now: Int) -> Bool {
  every term in terms {
    if term.end() is some(end) { end <= now }
  }
}

// At a stoppage, everyone whose time is up leaves.
pub fn Door.open_at_whistle(edit self, terms: [Term], now: Int) {
  claim every at in old @exits.size..@exits.size { has_served(@exits[at].seat, terms) }
  claim @seats == (old @seats).filter(seat => not has_served(seat, terms))
  claim @exits
    == old @exits + (old @seats)
      .filter(seat => has_served(seat, terms))
      .map(seat => Exit { seat, at: now, is_during_play: false })
  claim if (old self).agrees_with(terms) and ended_by(terms, now) { @agrees_with(terms) }

  for seat in @seats {
    if seat.finished_at(terms) is not none {
      @exits.push(Exit { seat, at: now, is_during_play: false })
    }
  }

  @seats.retain(seat => seat.finished_at(terms) is none)
}

// Seats someone for each term that's still to serve.
pub fn Door.take_seats(edit self, terms: [Term]) {
  proved require every term in terms { term.is_over() or not term.is_washed_out() }
  claim @exits == old @exits and @ejected == old @ejected
  claim every index, term in terms {
    if @needs_a_seat(term) { is_seated(index, @seats) }
  }

  claim every seat in @seats { suits(seat, terms) and is_serving(seat, terms) }

  // Nobody has two seats, and an ejected player has none.
  claim are_distinct(@seats)
  claim every seat in @seats {
    if seat.sitter is :player(number) { not @ejected.has((seat.side, number)) }
  }

  var seats = List<Seat>()
  for index, term in terms {
    invariant every seat in seats {
      suits(seat, terms)
        and is_serving(seat, terms)
        and seat.costs_a_skater == can_come_back(seat.side, seat.sitter, terms)
    }

    if term.is_over() { continue }
    sitter = @sitter_for(index, terms) else {
      @excused.add(index)
      continue
    }

    if seats.find_where(it => it.side == term.side and it.sitter == sitter) is some(taken) {
      seats[taken].terms.push(index)
    } else {
      seats.push(Seat {
        side: term.side,
        sitter,
        costs_a_skater: term.costs_a_skater(),
        terms: [index],
      })
    }
  }

  @seats = seats
}

// Whether each of this seat's terms is still to serve, and names the person who sits for it.
pub spec fn is_serving(seat: Seat, terms: [Term]) -> Bool {
  number = match seat.sitter {
    :player(it) | :teammate_of(it) => it
  }

  every index in seat.terms {
    index < terms.size
      and not terms[index].is_over()
      and (number == terms[index].player or number == terms[index].sitter)
  }
}

spec fn are_distinct(seats: [Seat]) -> Bool {
  every later in 0..seats.size {
    every earlier in 0..later { not seats[earlier].has_sitter_of(seats[later]) }
  }
}

// Nobody sits for an ejected player unless the team is short for it.
fn Door.sitter_for(self, index: Size, terms: [Term]) -> Sitter? {
  require index < terms.size
  claim if result is some(sitter) and not terms[index].is_over() {
    can_come_back(terms[index].side, sitter, terms) == terms[index].costs_a_skater()
  }

  term = terms[index]
  number = named_sitter(term, terms)
  is_gone = @ejected.has((term.side, number))
  if not term.costs_a_skater() {
    return if is_gone or @ejected.has((term.side, term.player)) { none } else { :player(number) }
  }

  has_teammate = @seats.any(seat => seat.sitter is :teammate_of(_) and seat.terms.has(index))
  needs_teammate = is_gone or has_teammate or sits_on(term.side, number, terms)
  if needs_teammate { :teammate_of(number) } else { :player(number) }
}

// Whether this player has time to sit that doesn't cost the team a skater.
fn sits_on(side: Side, number: Number, terms: [Term]) -> Bool {
  terms.any(
    it => it.side == side
      and not it.costs_a_skater()
      and not it.is_over()
      and named_sitter(it, terms) == number
  )
}

// Whether this person can step into the play when their time is up.
spec fn can_come_back(side: Side, sitter: Sitter, terms: [Term]) -> Bool {
  opaque

  match sitter {
    :player(number) => not sits_on(side, number, terms)
    :teammate_of(_) => true
  }
}

// When half of a double minor is cancelled, whoever was named to serve it takes only the other.
fn named_sitter(term: Term, terms: [Term]) -> Number {
  is_cancelled_half = not term.costs_a_skater()
    and terms.any(it => it.call_id == term.call_id and it.costs_a_skater())
  if is_cancelled_half { term.player } else { term.sitter }
}
