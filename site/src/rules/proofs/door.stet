// Lemmas that follow the door through a stoppage.
part of door

// Nobody is lost over two steps, if nobody is lost in either.
pub proof fn still_accounts_for(first: Door, second: Door, third: Door, barred: [Player]) {
  require first.exits.is_prefix_of(second.exits), second.exits.is_prefix_of(third.exits)
  require second.keeps_track_of(first, barred), third.keeps_track_of(second, barred)
  claim third.keeps_track_of(first, barred)
}

// Whoever a stoppage's calls leave with no seat had only time that they've excused.
pub proof fn still_agrees(
  was: Door,
  door: Door,
  before: [Term],
  terms: [Term],
  barred: [Player],
  now: Int,
) {
  require was.agrees_with(before)
  require box.keeps_terms(before, terms), sitters.leave_fairly(before, terms, barred, now)
  require every index, term in before { terms[index].is_over() == term.is_over() }
  require ended_by(before, now), sitters.are_right(terms, barred)
  require door.has_seated(was, terms, barred, now)
  claim door.agrees_with(terms)
}
