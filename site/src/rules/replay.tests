import ./penalty { Sanction, Sub }
import ./samples { delayed, home, visitor }

fn Replay.whistle(edit self, at: Int, calls: [Call] = []) {
  var stoppage = Stoppage { place: Place { at } }
  for index, call in calls { stoppage.calls.push((at * 10 + index, call)) }
  @stop_at(stoppage)
}

fn after_calls(calls: [Call]) -> Replay {
  var replay = Replay(League {})
  replay.whistle(0, calls)
  replay
}

fn Replay.exits(self) -> List<Text> {
  @door.exits.map(exit => match exit.seat.sitter {
    :sweater(number) => "{number} at {exit.at}"
    :sub(sub) => "for {sub.replaces} at {exit.at}"
  })
}

fn three_stacked() -> Replay {
  var replay = after_calls([home(4)])
  replay.whistle(30, [home(7)])
  replay.whistle(60, [home(9)])
  replay
}

test "with three in the box, each goes on only when the next one's time is up" {
  expect three_stacked().forecast().exits() == ["4 at 150", "7 at 240"]
}

test "a whistle frees the first of three, and the others then leave on time" {
  var replay = three_stacked()
  replay.whistle(119)
  replay.whistle(125)
  expect replay.forecast().exits() == ["4 at 125", "7 at 150", "9 at 240"]
}

test "matching penalties and misconducts end at the first whistle after their time" {
  var replay = after_calls([home(4), visitor(20), home(7, :misconduct)])
  expect replay.forecast().exits() == []
  replay.whistle(140)
  replay.whistle(610)
  expect replay.exits() == ["4 at 140", "20 at 140", "7 at 610"]
}

test "a player with a matching penalty doesn't take a teammate's place on the ice" {
  var replay = after_calls([home(4), visitor(20)])
  replay.whistle(10, [home(7)])
  expect replay.forecast().exits() == ["7 at 130"]
}

test "a teammate serves for a player who also has a misconduct, or was ejected" {
  expect after_calls([home(4), home(4, :misconduct)]).forecast().exits() == ["for 4 at 120"]
  ejected = after_calls([home(4, :major), home(4, :game_misconduct)])
  expect ejected.door.seats.map(seat => seat.sitter) == [:sub(Sub { replaces: 4, ordinal: 1 })]
}

test "a match penalty is a major that a teammate serves, unless it's cancelled" {
  expect after_calls([home(4, :match_penalty)]).forecast().exits() == ["for 4 at 300"]
  matched = after_calls([home(4, :match_penalty), visitor(9, :major)])
  expect matched.door.seats.map(seat => (seat.sitter, seat.costs_a_skater))
    == [(:sweater(9), false)]
}

test "nobody sits for two fighters who are both ejected" {
  replay = after_calls([
    home(4, :major), home(4, :game_misconduct), visitor(20, :major), visitor(20, :game_misconduct),
  ])
  expect replay.door.seats.is_empty()
}

test "a named teammate serves only the half of a double minor that wasn't cancelled" {
  var replay = after_calls([Call { ..home(4, :double_minor), served_by: 15 }, visitor(20)])
  replay.whistle(250)
  expect replay.exits() == ["15 at 120", "4 at 250", "20 at 250"]
}

test "a misconduct pauses from the call of a minor, even one that waits its turn" {
  var replay = after_calls([home(4, :misconduct)])
  replay.whistle(590, [home(7), home(9), home(4)])
  replay.whistle(720)
  expect replay.box.terms[0].stage == :paused(0, 590)
  replay.whistle(839)
  replay.whistle(840)
  expect replay.exits() == ["7 at 710", "9 at 720", "for 4 at 830", "4 at 840"]
}

test "a misconduct doesn't pause for a cancelled minor, or for a teammate's" {
  var replay = after_calls([home(4, :misconduct)])
  replay.whistle(590, each([home(4), visitor(20)], [home(7), visitor(4, :major)]))
  expect replay.forecast().box.terms[0].stage == :served(0, 600)
}

test "a teammate stays to finish a minor after the named player's misconduct is over" {
  var replay = after_calls([home(4, :misconduct)])
  replay.whistle(590, [Call { ..home(30), served_by: 4 }])
  replay.whistle(610)
  expect replay.forecast().exits() == ["4 at 610", "for 4 at 710"]
}

test "a goal doesn't end a penalty that's called at the same stoppage" {
  var replay = Replay(League {})
  replay.stop_at(Stoppage {
    place: Place { at: 5 },
    calls: [(1, home(4))],
    goals: [(2, Goal { side: :visitor })],
  })

  expect replay.forecast().exits() == ["4 at 125"]
}

test "one minor each cancels at a goal that leaves half of a double minor to serve" {
  var replay = Replay(League { matching: :four_on_four })
  replay.whistle(0, [home(4, :double_minor)])
  replay.stop_at(Stoppage {
    place: Place { at: 30 },
    goals: [(1, Goal { side: :visitor })],
    calls: [(2, home(7)), (3, visitor(20))],
  })

  expect (replay.strength().home, replay.strength().visitor) == (4, 5)
}

// The visitors score at 30 seconds. The calls' ids count from 1, and the goals' from 100.
fn Replay.concede(edit self, calls: [Call], goals: Int = 1) {
  var stoppage = Stoppage { place: Place { at: 30 } }
  for index in 0..goals { stoppage.goals.push((100 + index, Goal { side: :visitor })) }
  for index, call in calls { stoppage.calls.push((index + 1, call)) }
  @stop_at(stoppage)
}

test "a goal washes out the first delayed minor against the other team, and no other call" {
  var replay = Replay(League {})
  replay.concede([home(7), delayed(visitor(9, :major)), delayed(home(4)), delayed(home(5))])
  expect replay.reliefs[100] == :washed_out(3)
  expect replay.forecast().exits() == ["7 at 150", "5 at 150", "9 at 330"]
}

test "only a minor, a bench minor or half of a double minor is washed out" (sanction: Sanction) {
  var replay = Replay(League {}), undelayed = Replay(League {})
  replay.concede([delayed(home(4, sanction))])
  undelayed.concede([home(4, sanction)])
  if sanction is :minor | :bench_minor {
    expect replay.box.terms.map(it => it.stage) == [:ended_by_goal(30, 30)]
    expect replay.door.seats.is_empty() and replay.forecast().exits() == []
  } else if sanction == :double_minor {
    expect replay.box.terms.map(it => it.stage) == [:ended_by_goal(30, 30), :running(30)]
    expect replay.forecast().exits() == ["4 at 150"]
  } else {
    expect replay == undelayed
  }
}

test "a goal that ends a running minor doesn't wash out a delayed one too" {
  var replay = after_calls([home(7)])
  replay.concede([delayed(home(4))])
  expect replay.reliefs[100] == :ended(0)
  expect replay.forecast().exits() == ["7 at 30", "4 at 150"]
}

test "a delayed minor is washed out beside a major, or at 4 on 4" {
  var replay = Replay(League { matching: :four_on_four })
  replay.whistle(0, each([home(4, :major), home(8, :misconduct)], [home(7), visitor(9)]))
  exits = replay.forecast().exits()
  replay.concede([delayed(home(4))])
  expect replay.reliefs[100] == :washed_out(1) and replay.forecast().exits() == exits
}

test "each of two goals at one stoppage is worth one minor" {
  var replay = after_calls([home(7)])
  replay.concede([delayed(home(4)), delayed(home(5))], goals: 2)
  expect replay.reliefs.values() == [:ended(0), :washed_out(1)]
  expect replay.forecast().exits() == ["7 at 30", "5 at 150"]
}

test "of several delayed calls a goal takes the first, and never a double minor's second half" {
  var replay = Replay(League {})
  (double, minor) = (delayed(home(4, :double_minor)), delayed(home(5)))
  (calls, goals, exits) = each(
    ([double, minor], 1, "4 at 150, 5 at 150"),
    ([minor, double], 1, "4 at 270"),
    ([double, minor], 2, "4 at 150"),
  )
  replay.concede(calls, goals: goals)
  expect replay.forecast().exits().join(", ") == exits
}

test "a washed-out minor doesn't pause or delay its player's misconduct, or need a sub" {
  var replay = after_calls([home(4, :misconduct)])
  replay.concede([delayed(home(4)), home(4, :misconduct)])
  expect replay.door.seats.map(seat => seat.sitter) == [:sweater(4)]
  expect replay.forecast().box.terms.map(it => it.end()) == [600, 30, 1200]
}

test "a washed-out minor doesn't keep one minor each from being 4 on 4" {
  var replay = Replay(League { matching: :four_on_four })
  replay.concede([delayed(home(4)), home(7), visitor(9)])
  expect (replay.strength().home, replay.strength().visitor) == (4, 4)
}

test "whoever serves a player's first penalty stays for the next" {
  replay = after_calls([home(2, :double_minor), home(1), Call { ..home(2), served_by: 1 }])
  expect replay.forecast().exits() == ["1 at 120", "2 at 360"]
}

test "a goalie's minor and misconduct are each served by whoever was named for it" {
  (minor, misconduct) =
    (Call { ..home(30), served_by: 15 }, Call { ..home(30, :misconduct), served_by: 16 })
  replay = after_calls(each([minor, misconduct], [misconduct, minor]))
  expect replay.door.seats.size == 2
  expect replay.door.seats.all(it => it.sitter == :sweater(if it.costs_a_skater { 15 } else { 16 }))
}

test "a penalty that's over has no say in who sits for the next" {
  var replay = after_calls([Call { ..home(30), served_by: 15 }, home(4, :misconduct)])
  replay.whistle(700, [Call { ..home(30), served_by: 16 }, home(4)])
  expect replay.door.seats.map(seat => seat.sitter) == [:sweater(16), :sweater(4)]
}

test "a named teammate doesn't sit out an ejected player's misconduct" {
  replay =
    after_calls([Call { ..home(30, :misconduct), served_by: 15 }, home(30, :game_misconduct)])
  expect replay.door.seats.is_empty()
}

type Sweater = Int where 1 <= it <= 3
type Calls = List<(Side, Sweater, Sanction, Sweater?)> where it.size <= 6
type Whistles = List<Calls> where it.size <= 6

// What becomes of each term and each player, when the visitors' numbers are raised by `offset`.
fn outcome(whistles: Whistles, offset: Int) -> List<Text> {
  var replay = Replay(League {})
  for index, calls in whistles {
    replay.whistle(index * 70, calls.map(((side, player, sanction, served_by)) => {
      extra = if side == :visitor { offset } else { 0 }
      Call { side, player: player + extra, sanction, served_by: served_by.map(it => it + extra) }
    }))
  }

  future = replay.forecast()
  terms = future.box.terms.map(it => "{it.call_id} {it.effect.name} from {it.start() else -1}")
  terms + future.door.exits.map(exit => match exit.seat.sitter {
    :sweater(number) => "{number % 10} at {exit.at}"
    :sub(sub) => "for {sub.replaces % 10} at {exit.at}"
  })
}

test "it makes no difference that an opponent wears the same number" (whistles: Whistles) {
  expect outcome(whistles, 0) == outcome(whistles, 10)
}

test "of a player's penalties at one stoppage, a major is served first and a misconduct last" (
  calls: Calls,
) {
  replay = after_calls(calls.map(((side, player, sanction, served_by)) => Call {
    side,
    player,
    sanction,
    served_by,
  }))

  terms = replay.forecast().box.terms
  for term in terms {
    for own in terms.filter(
      it => it.side == term.side and it.player == term.player and it.kind != term.kind
    ) {
      // A minor that costs a skater doesn't wait for a cancelled major.
      is_leading_major = term.kind == :major and (term.costs_a_skater() or not own.costs_a_skater())
      if is_leading_major or own.kind == :misconduct {
        expect (term.end(), own.start()) is (some(end), some(start)) and end <= start
      }
    }
  }
}

test "a sub who has taken over stays for that player's next, so someone can always go on" {
  var replay = after_calls([home(12, :misconduct)])
  replay.whistle(590, [Call { ..home(7, :major), served_by: 12 }])
  replay.whistle(600)
  replay.whistle(610, [home(12), home(7)])
  expect replay.forecast().exits() == ["12 at 600", "12 at 730", "for 12 at 1010"]
}
