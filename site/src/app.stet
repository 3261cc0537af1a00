import widgets/toasts
import widgets/tooltips
import ./beeper { Beeper, Speaker }
import ./dialogs/dialogs
import ./keys
import ./rules/penalty { Side }
import ./views/clock_panel { ClockPanel }
import ./views/door_panel { DoorPanel }
import ./views/game_sheet { GameSheet }
import ./views/rink { Rink }
import ./views/team_panel { TeamPanel }
import ./views/timeline { Timeline }
import ./views/top_bar { TopBar }

with Beeper = Speaker {}

view Page() {
  <div class="page dark" on.keydown={keys.press(event)}>
    <TopBar/>
    <main>
      <div class="bench screen-only">
        <div class="centre"><ClockPanel/><DoorPanel/><Rink/></div>
        for side in Side.all { <TeamPanel side={side}/> }
      </div>
      <Timeline/>
      <GameSheet/>
    </main>
    <dialogs.OpenDialog/>
    <toasts.ToastList/>
    <tooltips.Tooltips/>
  </div>
}
