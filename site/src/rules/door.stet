// Who sits in the box, and when each of them may leave. That isn't always when their time is up,
// since a player may step into the play only if the team is owed a skater.
import ./penalty { Number, Side, Term }

// A teammate serves the time that costs a skater, for a player who can't come back after it.
pub type Sitter = player(Number) | teammate_of(Number)

// `terms` has positions in the box's list. Either all of them cost a skater, or none does.
pub data Seat { side: Side, sitter: Sitter, costs_a_skater: Bool, terms: List<Size> }

pub data Exit { seat: Seat, at: Int, is_during_play: Bool }

pub type Door {
  ejected: List<(Side, Number)> = [],
  pub readonly seats: List<Seat> = [],
  pub readonly exits: List<Exit> = [],
}

pub fn Door.new() -> Door { Door {} }

pub fn Seat.has_sitter_of(self, other: Seat) -> Bool {
  @side == other.side and @sitter == other.sitter
}

// When the last of this seat's terms ended, or none if there's still time to serve.
pub fn Seat.finished_at(self, terms: [Term]) -> Int? {
  if not @terms.all(index => terms[index].is_over()) { return none }
  @terms.filter_map(index => terms[index].end()).max()
}

spec fn has_served(seat: Seat, terms: [Term]) -> Bool {
  every index in seat.terms { terms[index].stage is :served(_, _) | :ended_by_goal(_, _) }
}

pub fn Door.eject(edit self, side: Side, player: Number) { @ejected.push((side, player)) }

// Call this for each skater that a team gets back during play. Whoever finished first goes.
pub fn Door.send_one_on(edit self, side: Side, terms: [Term], now: Int) {
  claim @exits.size <= old @exits.size + 1
  claim every at in old @exits.size..@exits.size {
    seat = @exits[at].seat
    seat.side == side and seat.costs_a_skater and has_served(seat, terms)
  }

  ready =
    @seats.filter(it => it.side == side and it.costs_a_skater and it.finished_at(terms) is not none)
  seat = ready.min_by(it => it.finished_at(terms) else now) else return
  @seats.retain(it => it != seat)
  @exits.push(Exit { seat, at: now, is_during_play: true })
}

// At a stoppage, everyone whose time is up leaves.
pub fn Door.open_at_whistle(edit self, terms: [Term], now: Int) {
  claim every at in old @exits.size..@exits.size { has_served(@exits[at].seat, terms) }

  for seat in @seats {
    if seat.finished_at(terms) is not none {
      @exits.push(Exit { seat, at: now, is_during_play: false })
    }
  }

  @seats.retain(seat => seat.finished_at(terms) is none)
}

// Seats someone for each term that's still to serve.
pub fn Door.take_seats(edit self, terms: [Term]) {
  var seats = List<Seat>()
  for index, term in terms {
    if term.is_over() { continue }
    sitter = @sitter_for(index, terms) else continue
    if seats.find_where(it => it.side == term.side and it.sitter == sitter) is some(taken) {
      seats[taken].terms.push(index)
    } else {
      seats.push(Seat {
        side: term.side,
        sitter,
        costs_a_skater: term.costs_a_skater(),
        terms: [index],
      })
    }
  }

  @seats = seats
}

// Nobody sits for an ejected player unless the team is short for it.
fn Door.sitter_for(self, index: Size, terms: [Term]) -> Sitter? {
  term = terms[index]
  number = named_sitter(term, terms)
  is_gone = @ejected.has((term.side, number))
  if not term.costs_a_skater() {
    return if is_gone or @ejected.has((term.side, term.player)) { none } else { :player(number) }
  }

  has_teammate = @seats.any(seat => seat.sitter is :teammate_of(_) and seat.terms.has(index))
  sits_on = terms.any(
    it => it.side == term.side
      and not it.costs_a_skater()
      and not it.is_over()
      and named_sitter(it, terms) == number
  )
  if is_gone or has_teammate or sits_on { :teammate_of(number) } else { :player(number) }
}

// When half of a double minor is cancelled, whoever was named to serve it takes only the other.
fn named_sitter(term: Term, terms: [Term]) -> Number {
  is_cancelled_half = not term.costs_a_skater()
    and terms.any(it => it.call_id == term.call_id and it.costs_a_skater())
  if is_cancelled_half { term.player } else { term.sitter }
}
