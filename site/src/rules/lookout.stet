// Notices who has dropped off the board without a word. A correction, an edit, an undo or a
// tablet's sleep can each jump over a release.
import ./board { Board }
import ./door { Exit, Seat }
import ./replay { Replay }

// An edit shifts the terms' positions, so a stay in the box is known by its calls.
data Stay { seat: Seat, call_ids: List<Int> }

fn Stay.new(seat: Seat, present: Replay) -> Stay {
  Stay { seat, call_ids: seat.terms.map(index => present.box.terms[index].call_id) }
}

// How this stay ended, if it has and the board doesn't say so. An ejected player isn't let out.
fn Stay.silent_exit(self, shown: Board, present: Replay) -> Exit? {
  if shown.mentions(@seat) or present.has_ejected(@seat) { return none }
  present.door.exits.last_where(
    exit => exit.seat.has_sitter_of(@seat)
      and Stay(exit.seat, present).call_ids.any(id => @call_ids.has(id))
  )
}

data Missed { stay: Stay, needs_a_whistle: Bool }

pub type Lookout {
  seated: List<Stay> = [],
  leaving_at_whistle: List<Stay> = [],
  missed: List<Missed> = [],
}

pub fn Lookout.new() -> Lookout { Lookout {} }

// Call this with each board that's shown.
pub fn Lookout.look(edit self, shown: Board, present: Replay, is_running: Bool) {
  @missed.retain(it => it.stay.silent_exit(shown, present) is not none)
  if is_running {
    // An announcement at a whistle is meant to last only until the faceoff.
    @leaving_at_whistle.clear()
  } else {
    for edit it in @missed { it.needs_a_whistle = false }
  }

  for stay in @seated + @leaving_at_whistle {
    exit = stay.silent_exit(shown, present) else continue
    @missed.push(Missed { stay, needs_a_whistle: is_running and not exit.is_during_play })
  }

  @seated = shown.occupants.map(it => Stay(it.seat, present))
  if not is_running {
    @leaving_at_whistle = shown.leaving.map(it => Stay(it.seat, present))
  }
}

pub fn Lookout.overdue(self) -> List<Seat> {
  @missed.filter(it => not it.needs_a_whistle).map(it => it.stay.seat)
}

// These missed a release at a whistle, and play is on, so they have to wait for another.
pub fn Lookout.awaiting_a_whistle(self) -> List<Seat> {
  @missed.filter(it => it.needs_a_whistle).map(it => it.stay.seat)
}

pub fn Lookout.dismiss(edit self) { @missed.clear() }
