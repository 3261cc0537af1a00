// The game clock and its controls.
import icons { Icon }
import ../desk
import ../dialogs/dialogs
import ../rules/clock
import ../rules/periods { period_name, regulation_periods }
import ./digits { Digits }

pub view ClockPanel() {
  <section class="panel clock-panel" class.running={desk.is_running} aria-label="Game clock">
    <header>
      <h2 class="caption period">{period_title(desk.reading.period)}</h2>
      <p class="caption clock-state">
        {state(desk.game.is_over, desk.is_running, desk.reading.left)}
      </p>
    </header>
    <div class="game-clock" role="timer">
      <Digits text={clock.format(desk.reading.left)} places={5}/>
    </div>
    <StartOrWhistle class="main-button"/>
    <Corrections/>
    <WhatNext/>
  </section>
}

table state(is_over: Bool, is_running: Bool, left: Int) -> Str {
  true | _    | _ => "Final"
  _    | true | _ => "Running"
  _    | _    | 0 => "Period over"
  _    | _    | _ => "Stopped"
}

// These have a row of their own, so that a late tap on Whistle can't land on one at the buzzer.
view WhatNext() {
  live period = desk.reading.period
  live is_at_buzzer = desk.reading.left == 0
  live is_tied = desk.game.score(:home) == desk.game.score(:visitor)
  live has_more = @period < regulation_periods or @is_tied
  live is_won_in_overtime = @period > regulation_periods and not @is_tied

  if desk.game.is_over {
    <button class="primary" on.click={dialogs.open(:new_game)}>"Set up the next game"</button>
    return
  }
  if @is_at_buzzer and @has_more {
    <button class="primary" on.click={desk.begin_next_period()}>
      "Set up {period_title(@period + 1)}"
    </button>
  }
  if @is_won_in_overtime or (@is_at_buzzer and @period >= regulation_periods) {
    <button class.primary={not @has_more} on.click={desk.finish()}>"End the game"</button>
  }
}

view Corrections() {
  <div class="corrections">
    <button
      aria-label="Take a second off"
      disabled={desk.reading.left == 0}
      on.click={desk.nudge_clock(-1)}
    >
      "−1 s"
    </button>
    <button on.click={dialogs.open(:correction)}>"Correct the clock"</button>
    <button
      aria-label="Put a second back"
      disabled={desk.reading.left >= desk.game.period_length()}
      on.click={desk.nudge_clock(1)}
    >
      "+1 s"
    </button>
  </div>
}

fn period_title(period: Int) -> Text {
  if period <= regulation_periods { "{period_name(period)} period" } else { period_name(period) }
}

// The second half of a double tap is ignored, since it would undo the first.
pub view StartOrWhistle(...button) {
  <button
    type="button"
    class="start-or-whistle"
    class.whistle={desk.is_running}
    disabled={desk.reading.left == 0 or desk.game.is_over}
    on.click={if event.click_count <= 1 { desk.start_or_whistle() }}
    ...
  >
    if desk.is_running {
      <Icon name={icons.pause}/>
      "Whistle"
    } else {
      <Icon name={icons.play}/>
      "Start clock"
    }
  </button>
}
