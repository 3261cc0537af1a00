// A picture of how a period's penalties overlap, to show a coach why a player is still sitting.
import widgets/tabs
import ../chart { Chart, Shade, Span }
import ../desk
import ../rules/clock
import ../rules/periods { Period, period_name }

const quarters = 4

pub view Timeline() {
  // The picture follows the game, unless an earlier period has been chosen.
  var chosen: Int? = none
  live period = min(@chosen else desk.reading.period, desk.reading.period)

  task follow_a_new_game {
    run while @period == desk.reading.period

    @chosen = none
  }

  <section class="panel timeline screen-only" aria-label="Timeline">
    <header>
      <h2>"Timeline"</h2>
      <tabs.Tabs
        id="periods"
        aria-label="Period to show"
        items={List.filled_by(desk.reading.period, index => Int(index) + 1)}
        selected={@period}
        on.select={@chosen = if value == desk.reading.period { none } else { value }}
      >
        view label(period) { {period_name(period)} }
      </tabs.Tabs>
    </header>
    <tabs.Panel id="periods"><Picture period={@period}/></tabs.Panel>
    <ul class="legend">
      for shade in Shade.all {
        <li><span class="swatch {shade.name}"></span>{shade.label}</li>
      }
      <li><span class="swatch power-play"></span>"Power play"</li>
    </ul>
  </section>
}

view Picture(period: Period) {
  live chart = Chart(desk.game, desk.future, period)
  live unplayed = Span { from: desk.board.now - @chart.start, to: @chart.length }

  <div class="picture" role="img" aria-label="This period's penalties, as on the game sheet">
    for index in 0..=quarters {
      at = @chart.length * index / quarters
      <Mark class="tick" span={Span { from: at, to: at }} length={@chart.length}>
        <span>{clock.format(@chart.length - at)}</span>
      </Mark>
    }
    for index, (side, span) in @chart.power_plays key index {
      <Mark class="power-play {side.name}" span={span} length={@chart.length}/>
    }
    for lane in @chart.lanes {
      <div class="lane {lane.side.name}">
        <strong>"#{lane.player}"</strong>
        for index, bar in lane.bars key index {
          <Mark class="bar {bar.shade.name}" span={bar.span} length={@chart.length}/>
        }
      </div>
    }
    if @unplayed.from < @unplayed.to {
      <Mark class="unplayed" span={@unplayed} length={@chart.length}/>
    }
    for index, (side, at) in @chart.goals key index {
      <Mark class="goal {side.name}" span={Span { from: at, to: at }} length={@chart.length}>
        <span>"Goal"</span>
      </Mark>
    }
    if @chart.lanes.is_empty() { <p class="muted">"No penalty time in this period."</p> }
  </div>
}

view Mark(span: Span, length: Int, children: view(), ...div) {
  <div
    class="mark"
    style.left="{percent(span.from, length)}%"
    style.width="{percent(span.to - span.from, length)}%"
    ...
  >
    children()
  </div>
}

fn percent(part: Int, whole: Int) -> F64 { F64(part * 100) / F64(whole) }
