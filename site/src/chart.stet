// One period's penalties, laid out along its clock. Times here are seconds into the period.
import ./rules/game { Game }
import ./rules/penalty { Side, Term }
import ./rules/periods { Period }
import ./rules/replay { Replay }

pub table Shade | label: Str {
  short_handed  | "Costs a skater"
  off_the_board | "Matching or misconduct"
  waiting       | "Waiting its turn"
}

pub data Span { from: Int, to: Int }
pub data Bar { span: Span, shade: Shade }
pub data Lane { key id: Int, side: Side, player: Int, bars: List<Bar> }

pub data Chart {
  start: Int,
  length: Int,
  lanes: List<Lane> = [],
  power_plays: List<(Side, Span)> = [],
  goals: List<(Side, Int)> = [],
}

pub fn Chart.new(game: Game, future: Replay, period: Period) -> Chart {
  schedule = game.schedule()
  var chart = Chart { start: schedule.start(period), length: schedule.length(period) }
  for entry in game.entries {
    at = schedule.elapsed(entry.time)
    match entry.event {
      :penalty(call) => {
        bars = chart.bars(at, future.box.terms.filter(term => term.call_id == entry.id))
        if not bars.is_empty() {
          chart.lanes.push(Lane { id: entry.id, side: call.side, player: call.player, bars })
        }
      }
      :goal(goal) if entry.time.period == period => chart.goals.push((goal.side, at - chart.start))
      else => {}
    }
  }

  chart.lanes.sort_by(lane => (Int(lane.side), lane.bars[0].span.from))
  chart.add_power_plays(future)
  chart
}

// The part of a stretch of play that falls in this period, if any does.
fn Chart.clip(self, from: Int, to: Int) -> Span? {
  span = Span { from: max(0, from - @start), to: min(@length, to - @start) }
  if span.from < span.to { span } else { none }
}

fn Chart.bars(self, called_at: Int, terms: [Term]) -> List<Bar> {
  var bars = List<Bar>(), waiting_since = called_at
  for term in terms.sorted_by(it => it.start() else 0) {
    (some(start), some(end)) = (term.start(), term.end()) else continue
    shade: Shade = if term.costs_a_skater() { :short_handed } else { :off_the_board }
    starts = [start] + term.pauses.map(pause => pause.to)
    stops = term.pauses.map(pause => pause.from) + [end]
    for index, from in starts {
      if @clip(waiting_since, from) is some(span) { bars.push(Bar { span, shade: :waiting }) }
      if @clip(from, stops[index]) is some(span) { bars.push(Bar { span, shade }) }
      waiting_since = stops[index]
    }
  }

  bars
}

fn Chart.add_power_plays(edit self, future: Replay) {
  for index, strength in future.strengths {
    side = strength.power_play() else continue
    next = future.strengths.get(index + 1) else continue
    if @clip(strength.from, next.from) is some(span) { @power_plays.push((side, span)) }
  }
}
