// Changes a goal that has been tapped.
import ../desk
import ../rules/box { Goal }
import ../rules/game { Entry }
import ./dialogs
import ./parts { FormDialog, Problem, RevisionButtons, SidePicker, TimeFields, TypedTime }

pub view GoalDialog(entry: Entry, goal: Goal) {
  var draft = goal
  var time = TypedTime(entry.time)
  var problem = ""

  fn save() {
    reading = parts.read_past_time(@time) catch refusal {
      @problem = refusal.reason
      return
    }

    desk.revise(entry.id, reading, :goal(@draft))
    dialogs.close()
  }

  <FormDialog title="Goal" on.submit={save()}>
    <SidePicker side={edit @draft.side}/>
    <div class="fields"><TimeFields time={edit @time}/></div>
    <label>
      <input type="checkbox" role="switch" autofocus checked={edit @draft.is_penalty_shot}/>
      "Scored on a penalty shot"
    </label>
    <Problem text={@problem}/>
    <footer><RevisionButtons entry_id={entry.id}/></footer>
  </FormDialog>
}
