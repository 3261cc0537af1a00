// Which dialog is open. There's never more than one.
import widgets/dialog
import widgets/shortcuts
import ../desk
import ../keys
import ../rules/penalty { Side }
import ../views/door_panel { UrgentRelease }
import ./correction_dialog { CorrectionDialog }
import ./goal_dialog { GoalDialog }
import ./league_dialog { LeagueDialog }
import ./penalty_dialog { PenaltyDialog }
import ./teams_dialog { TeamsDialog }

pub type Errand =
  | new_penalty(Side)
  | revision(entry_id: Int)
  | correction
  | league
  | team_names
  | new_game
  | keys

var errand: Errand? = none

pub fn open(chosen: Errand) { @errand = chosen }

pub fn close() { @errand = none }

// A penalty is called at a stoppage, so the clock stops at the tap, before anything is typed.
pub fn call_penalty(side: Side) {
  desk.whistle()
  open(:new_penalty(side))
}

pub view OpenDialog() {
  chosen = @errand else return

  match chosen {
    :new_penalty(side) => <PenaltyDialog first_side={side}/>
    :revision(id) => <RevisionDialog id={id}/>
    :correction => <CorrectionDialog/>
    :league => <LeagueDialog/>
    :team_names => <TeamsDialog is_new_game={false}/>
    :new_game => <TeamsDialog is_new_game={true}/>
    :keys => <KeysDialog/>
  }
}

view RevisionDialog(id: Int) {
  // Another tab may remove the entry, and a later one may then get its id.
  task close_when_gone {
    run while desk.game.entry(id) is none

    close()
  }

  entry = desk.game.entry(id) else return

  match entry.event {
    :penalty(call) => <PenaltyDialog first_side={call.side} key={id} entry={entry} call={call}/>
    :goal(goal) => <GoalDialog key={id} entry={entry} goal={goal}/>
    :whistle => {}
  }
}

view KeysDialog() {
  <dialog.Dialog aria-label="Keyboard shortcuts" on.close={close()}>
    <h2>"Keyboard shortcuts"</h2>
    <UrgentRelease/>
    <shortcuts.Sheet commands={keys.commands}/>
    <footer><button type="button" on.click={close()}>"Close"</button></footer>
  </dialog.Dialog>
}
