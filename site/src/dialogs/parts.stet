// The pieces that the dialogs' forms share.
import widgets/dialog
import ../desk
import ../rules/clock
import ../rules/penalty { Side }
import ../rules/periods { Period, Reading, period_name }
import ../views/clock_panel { StartOrWhistle }
import ../views/door_panel { UrgentRelease }
import ./dialogs

// The referee won't wait for a form, so each one has the clock's button. A stray tap outside
// doesn't throw away what's been typed.
pub view FormDialog(title: Str, on.submit, children: view()) {
  <dialog.AlertDialog class="form-dialog" aria-label={title} on.close={dialogs.close()}>
    <form on.submit={on.submit()}>
      <header>
        <h2>{title}</h2>
        <div class="row">
          <strong>{clock.format(desk.reading.left)}</strong>
          <StartOrWhistle/>
        </div>
      </header>
      <UrgentRelease/>
      children()
    </form>
  </dialog.AlertDialog>
}

pub view CancelButton() {
  <button type="button" on.click={dialogs.close()}>"Cancel"</button>
}

pub view RevisionButtons(entry_id: Int) {
  fn remove() {
    desk.remove(entry_id)
    dialogs.close()
  }

  <button type="button" class="danger" on.click={remove()}>"Remove"</button>
  <CancelButton/>
  <button class="primary">"Save"</button>
}

pub view Problem(text: Str) {
  if not text.is_empty() { <p class="alert danger" role="alert">{text}</p> }
}

pub view SidePicker(edit side: Side) {
  <fieldset class="tiles" aria-label="Team">
    for choice in Side.all {
      <label class={choice.name}>
        <input type="radio" name="side" checked={@side == choice} on.change={@side = choice}/>
        {desk.team(choice)}
      </label>
    }
  </fieldset>
}

pub data Refusal { reason: Text }

pub data TypedTime { period: Period, left: Text }

pub fn TypedTime.new(reading: Reading) -> TypedTime {
  TypedTime { period: reading.period, left: clock.format(reading.left) }
}

pub fn read_time(typed: TypedTime) -> Reading {
  length = desk.schedule.length(typed.period)
  if clock.parse(typed.left) is some(left) and left <= length {
    return Reading { period: typed.period, left }
  }

  if clock.is_ambiguous(typed.left) {
    fail Refusal { reason: "Type minutes and seconds, such as 15:00 or 0:15." }
  }

  fail Refusal { reason: "Type a time from 0:00 to {clock.format(length)}." }
}

pub fn read_past_time(typed: TypedTime) -> Reading {
  reading = read_time(typed)
  if reading.is_after(desk.reading) {
    fail Refusal { reason: "The clock hasn't counted down to {clock.format(reading.left)} yet." }
  }

  reading
}

pub view TimeFields(edit time: TypedTime) {
  <label>
    "Period"
    <select value={edit @time.period}>
      for period in 1..=desk.reading.period {
        <option value="{period}">{period_name(period)}</option>
      }
    </select>
  </label>
  <label>"Clock" <input inputmode="decimal" autocomplete="off" value={edit @time.left}/></label>
}
