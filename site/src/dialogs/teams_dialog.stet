// Names the teams, for this game or for a new one.
import unicode
import ../desk
import ../rules/game { Teams }
import ./dialogs
import ./parts { CancelButton, FormDialog, Problem }

pub view TeamsDialog(is_new_game: Bool) {
  var draft = desk.game.teams
  var problem = ""

  fn save() {
    teams = Teams { home: unicode.trim(@draft.home), visitor: unicode.trim(@draft.visitor) }
    if teams.home.is_empty() or teams.visitor.is_empty() or teams.home == teams.visitor {
      @problem = "Give each team a name of its own."
      return
    }

    if is_new_game { desk.start_new_game(teams) } else { desk.rename(teams) }
    dialogs.close()
  }

  <FormDialog title={if is_new_game { "New game" } else { "Teams" }} on.submit={save()}>
    <label>"Home team" <input maxlength="24" autofocus value={edit @draft.home}/></label>
    <label>"Visiting team" <input maxlength="24" value={edit @draft.visitor}/></label>
    if is_new_game {
      <p class="alert warning">
        "This clears the clock and the game sheet. The league's settings stay."
      </p>
    }
    <Problem text={@problem}/>
    <footer>
      <CancelButton/>
      <button class="primary">
        if is_new_game { "Start the new game" } else { "Save" }
      </button>
    </footer>
  </FormDialog>
}
