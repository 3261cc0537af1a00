// The league's settings.
import ../desk
import ../rules/clock
import ../rules/league {
  League, Length, Limit, Matching, fewest_skaters, highest_limit, most_skaters,
}
import ./dialogs
import ./parts { CancelButton, FormDialog, Problem, Refusal }

pub view LeagueDialog() {
  var draft = if desk.game.is_over { desk.game.latest_league() } else { desk.game.league }
  var period = clock.format(@draft.period)
  var overtime = clock.format(@draft.overtime)
  var minor = clock.format(@draft.minor)
  var major = clock.format(@draft.major)
  var misconduct = clock.format(@draft.misconduct)
  var problem = ""

  fn save() {
    desk.adopt(League {
      ..@draft,
      minor: read_length(@minor, "a minor"),
      major: read_length(@major, "a major"),
      misconduct: read_length(@misconduct, "a misconduct"),
      period: read_length(@period, "a period"),
      overtime: read_length(@overtime, "overtime"),
    })

    dialogs.close()
  }

  <FormDialog
    title="League settings"
    on.submit={save() catch refusal { @problem = refusal.reason }}
  >
    <div class="fields">
      <LengthField label="Minor" text={edit @minor} autofocus/>
      <LengthField label="Major" text={edit @major}/>
      <LengthField label="Misconduct" text={edit @misconduct}/>
      <LengthField label="Period" text={edit @period}/>
      <LengthField label="Overtime" text={edit @overtime}/>
      <label>
        "OT skaters"
        <select value={edit @draft.overtime_skaters}>
          for count in fewest_skaters..=most_skaters {
            <option value="{count}">"{count} on {count}"</option>
          }
        </select>
      </label>
    </div>
    <Rules league={edit @draft}/>
    <fieldset>
      <legend>"Eject a player after this many"</legend>
      <div class="fields limits">
        <LimitField label="Penalties" limit={edit @draft.penalty_limit}/>
        <LimitField label="Stick infractions" limit={edit @draft.stick_limit}/>
        <LimitField label="Misconducts" limit={edit @draft.misconduct_limit}/>
      </div>
    </fieldset>
    <p class="muted">
      if desk.game.is_over {
        "These are for the next game. The one that has ended keeps its own."
      } else {
        "These apply to the whole game, so its sheet is worked out again. "
        "A period that's under way keeps its length."
      }
    </p>
    <Problem text={@problem}/>
    <footer><CancelButton/><button class="primary">"Save"</button></footer>
  </FormDialog>
}

fn read_length(typed: Str, what: Str) -> Length {
  if clock.parse_length(typed) is some(seconds) and seconds > 0 { return seconds }
  fail Refusal { reason: "Type the length of {what} as a time from 0:01 to 60:00." }
}

view LengthField(label: Str, edit text: Text, ...input) {
  <label>{label} <input inputmode="decimal" autocomplete="off" value={edit @text} .../></label>
}

view LimitField(label: Str, edit limit: Limit?) {
  <label>
    {label}
    <select value={edit @limit}>
      <option value="">"Off"</option>
      for count in 1..=highest_limit { <option value="{count}">"{count}"</option> }
    </select>
  </label>
}

view Rules(edit league: League) {
  <label>
    <input type="checkbox" role="switch" checked={edit @league.third_waits}/>
    "A third penalty waits its turn"
  </label>
  <label>
    <input type="checkbox" role="switch" checked={edit @league.goal_ends_minor}/>
    "A power-play goal ends a minor"
  </label>
  <fieldset>
    <legend>"Matching penalties"</legend>
    for rule in Matching.all {
      <label>
        <input
          type="radio"
          name="matching"
          checked={@league.matching == rule}
          on.change={@league.matching = rule}
        />
        {rule.label}
      </label>
    }
  </fieldset>
}
