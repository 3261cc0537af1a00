// The game clock and its controls.
import icons { Icon }
import ../desk
import ../dialogs/dialogs
import ../rules/clock
import ../rules/periods { period_name, regulation_periods }
import ./digits { Digits }

pub view ClockPanel() {
  live state = if desk.is_running {
    "Running"
  } else if desk.reading.left == 0 {
    "Period over"
  } else {
    "Stopped"
  }

  <section class="panel clock-panel" class.running={desk.is_running} aria-label="Game clock">
    <header>
      <h2 class="caption period">{period_title(desk.reading.period)}</h2>
      <p class="caption clock-state">{@state}</p>
    </header>
    <div class="game-clock" role="timer">
      <Digits text={clock.format(desk.reading.left)} places={5}/>
    </div>
    <StartOrWhistle class="main-button"/>
    <Corrections/>
    if desk.reading.left == 0 {
      <button class="primary" on.click={desk.begin_next_period()}>
        "Set up {period_title(desk.reading.period + 1)}"
      </button>
    }
  </section>
}

view Corrections() {
  <div class="corrections">
    <button
      aria-label="Take a second off"
      disabled={desk.reading.left == 0}
      on.click={desk.nudge_clock(-1)}
    >
      "−1 s"
    </button>
    <button on.click={dialogs.open(:correction)}>"Correct the clock"</button>
    <button
      aria-label="Put a second back"
      disabled={desk.reading.left >= desk.game.period_length()}
      on.click={desk.nudge_clock(1)}
    >
      "+1 s"
    </button>
  </div>
}

fn period_title(period: Int) -> Text {
  if period <= regulation_periods { "{period_name(period)} period" } else { period_name(period) }
}

pub view StartOrWhistle(...button) {
  <button
    type="button"
    class="start-or-whistle"
    class.whistle={desk.is_running}
    disabled={desk.reading.left == 0}
    on.click={desk.start_or_whistle()}
    ...
  >
    if desk.is_running {
      <Icon name={icons.pause}/>
      "Whistle"
    } else {
      <Icon name={icons.play}/>
      "Start clock"
    }
  </button>
}
