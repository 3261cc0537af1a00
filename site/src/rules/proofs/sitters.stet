// Lemmas about the steps that change no sitter.
part of sitters

// Time that's served, or cut short, is never a reason for a sitter to leave.
pub proof fn stay_right(before: [Term], after: [Term], barred: [Player]) {
  require are_right(before, barred), are_unchanged(before, after)
  require every index, term in after {
    if index < before.size {
      term.continues(before[index])
    } else {
      term.is_over() and term.is_washed_out() and term.seating == :nobody
    }
  }

  claim are_right(after, barred)
}

// What holds of standing sitters down holds of the whole stoppage, with its calls and its turns.
pub proof fn still_left_fairly(
  before: [Term],
  admitted: [Term],
  seated: [Term],
  after: [Term],
  barred: [Player],
  now: Int,
) {
  require before.is_prefix_of(admitted), leave_fairly(admitted, seated, barred, now)
  require after.size == seated.size, are_unchanged(seated, after)
  require every index, term in seated {
    after[index].has_player_of(term) and after[index].is_over() == term.is_over()
  }

  claim leave_fairly(before, after, barred, now)
}
