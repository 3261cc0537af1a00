import ./penalty { Sanction }
import ./samples { home, visitor }

// Each list is one stoppage. A call's id is ten times its stoppage's position, plus its own.
fn booked(stoppages: [List<Call>], league: League = League {}) -> Conduct {
  var conduct = Conduct(league)
  for at, calls in stoppages {
    _ = conduct.book(List.filled_by(calls.size, index => (at * 10 + index, calls[index])), Place {
      at,
    })
  }

  conduct
}

// Home #4's penalties, stick infractions and misconducts.
fn counts(calls: List<Call>) -> (Int, Int, Int) {
  conduct = booked([calls])
  player: Player = (:home, 4)
  (
    conduct.count(player, :penalties),
    conduct.count(player, :stick_infractions),
    conduct.count(player, :misconducts),
  )
}

fn slash(sanction: Sanction = :minor) -> Call {
  Call { ..home(4, sanction), infraction: "Slashing" }
}

test counts {
  [slash(:minor)]                                 => (1, 1, 0)
  [slash(:double_minor)]                          => (2, 1, 0)
  [slash(:major)]                                 => (1, 1, 0)
  [slash(:match_penalty)]                         => (1, 1, 0)
  [slash(:misconduct)]                            => (1, 0, 1)
  [slash(:bench_minor)]                           => (0, 0, 0)
  [slash(:game_misconduct)]                       => (0, 0, 0)
  [visitor(4), Call { ..home(30), served_by: 4 }] => (0, 0, 0)
}

test "five infractions are with the stick, in capitals or not" {
  name = each("Butt-ending", "Cross-checking", "High-sticking", "Slashing", "Spearing")
  infraction: Text = each(name, name.lower_ascii(), name.upper_ascii())
  expect counts([Call { ..home(4), infraction }]) == (1, 1, 0)
}

test "no other infraction is" {
  infraction: Text =
    each("", "-", "Hooking", "Tripping", "Slash", "Slashing twice", "High stick", "High.sticking")
  expect counts([Call { ..home(4), infraction }]) == (1, 0, 0)
}

type Word = buttending | crosschecking | highsticking | slashing | spearing | hooking | highstick

// A phone's keyboard or a paste can give the last three.
table Gap         | text: Str {
  nothing         | ""
  space           | " "
  hyphen          | "-"
  spaced_hyphen   | " - "
  no_break_space  | "\u{a0}"
  true_hyphen     | "\u{2010}"
  no_break_hyphen | "\u{2011}"
}

test "spaces, hyphens and capitals never change whether a word counts" (
  word: Word,
  letters: [(Gap, Bool); 13],
) {
  var infraction = ""
  for index in 0..word.name.size {
    (gap, is_capital) = letters[index]
    letter = word.name[index..index + 1]
    infraction.add(gap.text)
    infraction.add(if is_capital { letter.upper_ascii() } else { letter })
  }

  expect counts([Call { ..home(4), infraction }]) == (1, Int(word is not :hooking | :highstick), 0)
}

// Why Home #4 is ejected, and by which call.
fn cause(stoppages: [List<Call>], league: League) -> (Ground, Int)? {
  ejection = try booked(stoppages, league).ejections.get((:home, 4))
  (ejection.ground, ejection.call_id)
}

test "the call that reaches a limit ejects, even if it jumps past, and later ones don't" {
  league = League { penalty_limit: 3 }
  expect cause([[home(4)], [home(4)]], league) is none
  expect cause([[home(4)], [home(4), home(4), home(4)]], league) == (:penalties, 11)
  expect cause([[home(4, :double_minor)], [home(4, :double_minor)]], league) == (:penalties, 10)
  expect cause([[home(4), home(4, :double_minor)], [home(4, :match_penalty)]], league)
    == (:penalties, 1)
}

test "within a stoppage, the reason goes by its kind and not by the order of entry" {
  league = League { penalty_limit: 3, stick_limit: 1, misconduct_limit: 1 }
  calls = [
    home(4, :misconduct), slash(), home(4), home(4, :game_misconduct), home(4, :match_penalty),
  ]
  grounds: List<Ground> = [
    :misconducts, :stick_infractions, :penalties, :game_misconduct, :match_penalty,
  ]
  last = each(0..5)
  entered = calls[..last + 1].list()
  expect cause([entered], league) == (grounds[last], last)
  expect cause([entered.reversed()], league)?.0 == grounds[last]
}
