// Every penalty and goal of the game.
import browser
import icons { Icon }
import extra/data_table
import ../desk
import ../dialogs/dialogs
import ../rules/penalty { Side }
import ../sheet

// A sheet is read from top to bottom and printed whole, so it's one page, in the order of play.
const whole_sheet = data_table.Query { page_size: 1000 }

live penalty_rows = sheet.penalty_rows(desk.game, desk.present, desk.future)

fn download() {
  Files.download(File([sheet.to_csv(@penalty_rows)], "penalties.csv"))
}

fn column(field: Str, label: Str) -> data_table.Column {
  data_table.column(field, label, sortable: false)
}

pub view GameSheet() {
  <section class="game-sheet" aria-label="Game sheet">
    <header>
      <h2>"Game sheet"</h2>
      for side in Side.all {
        <p class="totals"><TeamName side={side}/>" {sheet.totals(desk.game, side)}"</p>
      }
      <div class="row exports screen-only">
        <button on.click={Window.print()}><Icon name={icons.printer}/>"Print"</button>
        <button disabled={@penalty_rows.is_empty()} on.click={download()}>
          <Icon name={icons.download}/>"Download CSV"
        </button>
      </div>
    </header>
    <h3 class="caption">"Penalties"</h3>
    <Penalties/>
    <h3 class="caption">"Goals"</h3>
    <Goals/>
    <h3 class="caption">"Players"</h3>
    <Players/>
  </section>
}

view TeamName(side: Side) {
  <strong class="team-name {side.name}">{desk.team(side)}</strong>
}

view ChangeButton(entry_id: Int, what: Str) {
  <button
    class="ghost icon screen-only"
    aria-label="Change {what}"
    data-tip="Change or remove"
    on.click={dialogs.open(:revision(entry_id))}
  >
    <Icon name={icons.pencil}/>
  </button>
}

view Penalties() {
  live columns = [
    column("team", "Team"),
    column("player", "Player"),
    column("penalty", "Penalty"),
    column("length", "Length"),
    column("called", "Called"),
    column("start", "Start"),
    column("end", "End"),
    column("note", "Note"),
    data_table.actions_column("Change"),
  ]
  live table = data_table.table(@penalty_rows, row => "{row.id}", @columns, whole_sheet)

  <data_table.Table table={@table} class="penalties" label="Penalties" empty="No penalties yet.">
    view cell(row, field) {
      text = @table.cell_text(row, field)
      match field {
        "team" => <TeamName side={row.side}/>
        "penalty" | "note" => <span class="wrapped">{text}</span>
        "start" | "end" => <span class="time" class.due={text.starts_with("due")}>{text}</span>
        "actions" => <ChangeButton
          entry_id={row.id}
          what="{row.team} {row.player} at {row.called}"
        />
        else => "{text}"
      }
    }
  </data_table.Table>
}

view Goals() {
  live columns = [
    column("team", "Team"),
    column("time", "Time"),
    column("score", "Score"),
    column("effect", "In the box"),
    data_table.actions_column("Change"),
  ]
  live rows = sheet.goal_rows(desk.game, desk.present)
  live table = data_table.table(@rows, row => "{row.id}", @columns, whole_sheet)

  <data_table.Table table={@table} class="goals" label="Goals" empty="No goals yet.">
    view cell(row, field) {
      match field {
        "team" => <TeamName side={row.side}/>
        "actions" => <ChangeButton entry_id={row.id} what="the goal at {row.time}"/>
        else => "{@table.cell_text(row, field)}"
      }
    }
  </data_table.Table>
}

view Players() {
  live columns = [
    column("team", "Team"),
    column("player", "Player"),
    column("penalties", "Penalties"),
    column("stick_infractions", "Stick infractions"),
    column("misconducts", "Misconducts"),
    column("time", "Time"),
    column("ejected", "Ejected"),
  ]
  live rows = sheet.player_rows(desk.game)
  live table = data_table.table(@rows, row => "{row.side.name} {row.player}", @columns, whole_sheet)

  <data_table.Table
    table={@table}
    class="players"
    label="Players"
    empty="No player has a penalty yet."
  >
    view cell(row, field) {
      match field {
        "team" => <TeamName side={row.side}/>
        "ejected" => <span class="wrapped">{row.ejected}</span>
        else => "{@table.cell_text(row, field)}"
      }
    }
  </data_table.Table>
}
