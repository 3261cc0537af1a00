// Sets the clock to match the scoreboard, and first shows what that will do to each release.
import ../desk
import ../rules/board { Board }
import ../rules/clock
import ../rules/periods { Reading }
import ../wording
import ./dialogs
import ./parts { CancelButton, FormDialog, Problem, TypedTime }

pub view CorrectionDialog() {
  var left = ""
  var was_behind = false
  var problem = ""
  live typed = TypedTime { period: desk.reading.period, left: @left }
  live target: Reading? = some(parts.read_time(@typed)) catch _ { none }
  live recorded = desk.game.entries.filter(entry => entry.event != :whistle)

  fn save() {
    reading = parts.read_time(@typed) catch refusal {
      @problem = refusal.reason
      return
    }

    desk.correct_clock(reading.left, @was_behind)
    dialogs.close()
  }

  <FormDialog title="Clock correction" on.submit={save()}>
    <label>
      "The scoreboard shows"
      <input
        inputmode="decimal"
        autocomplete="off"
        placeholder="12:34 or 1234"
        autofocus
        value={edit @left}
        on.input={@problem = ""}
      />
    </label>
    if @target is some(target) {
      has_entries_here = not desk.is_running and @recorded.any(entry => entry.time == desk.reading)
      if has_entries_here and target.is_after(desk.reading) {
        <Cause was_behind={edit @was_behind}/>
      }
      overtaken = @recorded.count(entry => entry.time.is_after(target))
      if overtaken > 0 {
        <p class="alert warning">
          {overtaken.with_noun("later entry", "later entries")}
          " on the game sheet will move to {clock.format(target.left)}."
        </p>
      }
      <Preview target={target} moves_stoppage={@was_behind}/>
    }
    <Problem text={@problem}/>
    <footer><CancelButton/><button class="primary">"Set the clock"</button></footer>
  </FormDialog>
}

view Cause(edit was_behind: Bool) {
  <fieldset class="tiles" aria-label="What happened">
    <label>
      <input type="radio" name="cause" checked={not @was_behind} on.change={@was_behind = false}/>
      "Play went on"
      <small>"The clock wasn't started, so the penalties have served this time."</small>
    </label>
    <label>
      <input type="radio" name="cause" checked={@was_behind} on.change={@was_behind = true}/>
      "The clock was behind"
      <small>"What you entered at this whistle moves to the new time."</small>
    </label>
  </fieldset>
}

view Preview(target: Reading, moves_stoppage: Bool) {
  live game = desk.game_if_corrected(target.left, moves_stoppage)
  live board = Board(@game.replay(target), @game.forecast(), desk.is_running)

  <div class="preview">
    <h3 class="caption">
      "At {clock.format(target.left)} it will be " "{@board.strength.home} on {@board.strength.visitor}"
    </h3>
    <ul class="list">
      for index, occupant in @board.occupants key index {
        <li>
          <div>
            <span>{wording.names(@game, [occupant.seat])}</span>
            <small>{wording.release(@game, occupant)}</small>
          </div>
          <span>"{clock.format(occupant.left)} left"</span>
        </li>
      }
    </ul>
  </div>
}
