// The form for a referee's call.
import text_search
import widgets/combobox
import ../desk
import ../rules/clock
import ../rules/conduct { without_gaps }
import ../rules/game { Entry }
import ../rules/penalty { Call, Number, Sanction, Side }
import ../rules/periods { Reading }
import ../rules/trial { Trial }
import ../wording
import ./dialogs
import ./parts {
  CancelButton, FormDialog, Problem, Refusal, RevisionButtons, SidePicker, TimeFields, TypedTime,
}

const infractions: List<Text> = [
  "Abuse of officials",
  "Boarding",
  "Butt-ending",
  "Charging",
  "Checking from behind",
  "Cross-checking",
  "Delay of game",
  "Elbowing",
  "Fighting",
  "Head contact",
  "High-sticking",
  "Holding",
  "Hooking",
  "Interference",
  "Kneeing",
  "Roughing",
  "Slashing",
  "Spearing",
  "Too many players",
  "Tripping",
  "Unsportsmanlike conduct",
]

// Given an entry and its call, this changes that one in place of adding another.
pub view PenaltyDialog(first_side: Side, entry: Entry? = none, call: Call? = none) {
  var side = first_side
  var player = (call?.player).map(number => "{number}") else ""
  var sanction = call?.sanction else Sanction.minor
  var infraction: Text = call?.infraction else ""
  var served_by = (call?.served_by).map(number => "{number}") else ""
  var is_delayed = call?.is_delayed else false
  var time = TypedTime(entry?.time else desk.reading)
  var problem = ""
  var added: List<Text> = []
  live is_bench = @sanction == :bench_minor

  // A bench minor counts for nobody. The rest of the form needn't be ready for a warning to show.
  live offender: Number? = if @is_bench { none } else { parse_number(@player) }
  live when = parts.read_past_time(@time) catch _ { entry?.time else desk.reading }

  fn read_call() -> Call {
    if @player.is_blank() { fail Refusal { reason: "Type the player's sweater number." } }
    number = parse_number(@player) else fail Refusal { reason: "A sweater number is from 0 to 99." }
    teammate = if @is_bench { none } else { read_teammate(@served_by) }
    Call {
      side: @side,
      player: number,
      sanction: @sanction,
      infraction: @infraction.trim(),
      served_by: if teammate == number { none } else { teammate },
      is_delayed: @is_delayed,
    }
  }

  fn check_server(typed: Call, reading: Reading) {
    server = (if @is_bench { some(typed.player) } else { read_teammate(@served_by) }) else return
    trial = Trial(desk.game, entry?.id, reading, typed)
    ejection = trial.ejection_by_then(server) else return
    name = wording.player_name(trial.game, (typed.side, server))
    cause = wording.when_and_why(trial.game, ejection)
    fail Refusal { reason: "{name} is ejected ({cause}), so can't serve this." }
  }

  fn read_form() -> (Call, Reading) {
    (typed, reading) = (read_call(), parts.read_past_time(@time))
    check_server(typed, reading)
    (typed, reading)
  }

  // Returns false, and says why, if the form isn't ready.
  fn save() -> Bool {
    (typed, reading) = read_form() catch refusal {
      @problem = refusal.reason
      return false
    }

    if entry is some(saved) {
      desk.revise(saved.id, reading, :penalty(typed))
    } else {
      desk.add_penalty(reading, typed)
      @added.push("{desk.team(typed.side)} #{typed.player}")
    }

    true
  }

  fn save_and_go_on() {
    if not save() { return }
    (@player, @served_by, @is_delayed, @problem) = ("", "", false, "")
    Window.focus("player")
  }

  <FormDialog title="Penalty" on.submit={if save() { dialogs.close() }}>
    <SidePicker side={edit @side}/>
    <div class="fields">
      <label>
        if @is_bench { "Served by" } else { "Player" }
        <input
          id="player"
          inputmode="numeric"
          autocomplete="off"
          placeholder="#"
          autofocus
          value={edit @player}
        />
      </label>
      <InfractionField infraction={edit @infraction}/>
    </div>
    if @offender is some(number) {
      draft = Call {
        side: @side,
        player: number,
        sanction: @sanction,
        infraction: @infraction.trim(),
      }
      <Standing changed_id={entry?.id} time={@when} call={draft}/>
    }
    <SanctionPicker sanction={edit @sanction}/>
    <label class="delayed">
      <input type="checkbox" role="switch" checked={edit @is_delayed}/>
      "Delayed call"
    </label>
    <div class="fields">
      <TimeFields time={edit @time}/>
      if not @is_bench {
        <label>
          "Served by"
          <input
            inputmode="numeric"
            autocomplete="off"
            placeholder="Optional"
            value={edit @served_by}
          />
        </label>
      }
    </div>
    <footer>
      <Problem text={@problem}/>
      if not @added.is_empty() {
        <p class="alert success" role="status">"Added {@added.join(", ")}."</p>
      }
      if entry is some(saved) {
        <RevisionButtons entry_id={saved.id}/>
      } else {
        if @added.is_empty() or not @player.is_blank() {
          <CancelButton/>
        } else {
          <button type="button" on.click={dialogs.close()}>"Done"</button>
        }
        <button type="button" on.click={save_and_go_on()}>"Add, then another"</button>
        <button class="primary">"Add penalty"</button>
      }
    </footer>
  </FormDialog>
}

// A field that's tied to a number couldn't tell a mistake from a blank.
fn parse_number(typed: Str) -> Number? { Number.of(try typed.trim().to_int()) }

fn read_teammate(typed: Str) -> Number? {
  if typed.is_blank() { return none }
  if parse_number(typed) is some(teammate) { return teammate }
  fail Refusal { reason: "For Served by, type a sweater number from 0 to 99, or nothing." }
}

// The player's counts so far, and a warning if this call would leave them ejected.
view Standing(changed_id: Int?, time: Reading, call: Call) {
  live player = (call.side, call.player)
  live trial = Trial(desk.game, changed_id, time, call)

  <div class="standing" role="status">
    <p class="muted counts">
      "{wording.player_name(desk.game, @player)} has {wording.counts(desk.conduct, @player)}."
    </p>
    if @trial.warning() is some(warning) {
      <p class="alert warning">{wording.warning(@trial.game, @player, warning)}</p>
    }
  </div>
}

view InfractionField(edit infraction: Text) {
  live typed = without_gaps(@infraction)

  <label class="double">
    "Infraction"
    <combobox.Combobox
      placeholder="Optional"
      maxlength="40"
      text={@infraction}
      options={infractions.filter(name => text_search.contains(without_gaps(name), @typed))}
      on.input={@infraction = value}
      on.pick={@infraction = value}
    >
      view row(name) { {name} }
    </combobox.Combobox>
  </label>
}

view SanctionPicker(edit sanction: Sanction) {
  <fieldset class="tiles sanctions" aria-label="Kind of penalty">
    for choice in Sanction.all {
      length = choice.length(desk.game.league)
      <label>
        <input
          type="radio"
          name="sanction"
          value={choice.name}
          checked={@sanction == choice}
          on.change={@sanction = choice}
        />
        {choice.label}
        <small>
          if length == 0 { "Rest of game" } else { {clock.format(length)} }
        </small>
      </label>
    }
  </fieldset>
}
