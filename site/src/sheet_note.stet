// A penalty's Note on the game sheet: what became of it, and then any remarks.
part of sheet

fn note(game: Game, present: Replay, id: Int, call: Call, course: Course, terms: [Term]) -> Text {
  var parts = List<Text>()
  parts.push(match course {
    :timed => outcome(game, terms).label
    :washed_out(_) => "Washed out by a goal"
    :half_washed_out(_) =>
      half_washed_out(outcome(game, terms.filter(it => not it.is_washed_out())))
    :game_misconduct => return "Ejected"
  })

  if matching_remark(terms) is some(remark) { parts.push(remark) }
  if stand_in(call, terms) is some(number) { parts.push("#{number} sat") }
  if late_exit(present, terms) is some(at) {
    parts.push("let out at {game.schedule().ending_at(at).text()}")
  }

  if ejects_for(present, id, call) is some(ground) {
    parts.push("Ejected: {wording.reason(ground, game.league)}")
  }

  parts.join(", ")
}

table Outcome       | label: Str {
  excused           | "Excused"
  ended_by_goal     | "Ended by a goal"
  shortened_by_goal | "Shortened by a goal"
  served            | "Served"
  unfinished        | "Unfinished"
  paused            | "Paused"
  running           | "Running"
  waiting           | "Waiting"
}

// What has become of terms that weren't washed out.
fn outcome(game: Game, terms: [Term]) -> Outcome {
  if terms.any(term => term.is_excused()) { return :excused }
  cut_short = terms.count(term => term.stage is :ended_by_goal(_, _))
  if cut_short > 0 {
    return if cut_short == terms.size { :ended_by_goal } else { :shortened_by_goal }
  }

  if last_end(terms) is not none { return :served }
  if game.is_over { return :unfinished }
  if terms.any(term => term.is_paused()) { return :paused }
  if terms.any(term => term.is_running()) { :running } else { :waiting }
}

// The second half gets a mention only if something out of the ordinary has become of it.
fn half_washed_out(second_half: Outcome) -> Text {
  first_half = "First half washed out by a goal"
  match second_half {
    :excused | :paused => "{second_half.label}, {first_half}"
    :ended_by_goal => "{first_half}, second half ended by a goal"
    else => first_half
  }
}

fn matching_remark(terms: [Term]) -> Text? {
  matched = terms.count(term => term.effect is :cancelled | :four_on_four)
  if matched == 0 { none } else if matched == terms.size { "matching" } else { "half matching" }
}

// The teammate who sat for some of this penalty. A bench minor's `player` is its server.
fn stand_in(call: Call, terms: [Term]) -> Number? {
  for term in terms {
    number = term.sat_by() else continue
    if number != call.player or call.sanction == :bench_minor { return number }
  }

  none
}

// When the player left the box, if they had to stay after these terms were over.
fn late_exit(present: Replay, terms: [Term]) -> Int? {
  time_up = try last_end(terms)
  exit = try present.door.exits.first_where(
    it => it.seat.finished_at(present.box.terms) == time_up
      and it.seat.terms.any(index => terms.has(present.box.terms[index]))
  )
  if exit.at > time_up { exit.at } else { none }
}

// Why this call ejected its player, if it's the one that did.
fn ejects_for(present: Replay, id: Int, call: Call) -> Ground? {
  ejection = try present.conduct.ejections.get((call.side, call.player))
  if ejection.call_id == id { ejection.ground } else { none }
}
