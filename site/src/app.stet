import widgets/toasts
import ./dialogs/dialogs
import ./rules/penalty { Side }
import ./views/clock_panel { ClockPanel }
import ./views/door_panel { DoorPanel }
import ./views/rink { Rink }
import ./views/team_panel { TeamPanel }

view Page() {
  <div class="page dark">
    <header class="top-bar screen-only"><h1>"Penalty Box Clock"</h1></header>
    <main>
      <div class="bench screen-only">
        <div class="centre"><ClockPanel/><DoorPanel/><Rink/></div>
        for side in Side.all { <TeamPanel side={side}/> }
      </div>
    </main>
    <dialogs.OpenDialog/>
    <toasts.ToastList/>
  </div>
}
