// Tells whoever works the door who to let out now, and who's next.
import icons { Icon }
import ../alerts
import ../desk
import ../dialogs/dialogs
import ../rules/board { Release }
import ../rules/clock
import ../rules/door { Seat }
import ../rules/game { Entry }
import ../wording

// This many seconds before a release, it's time to put a hand on the latch.
const warning_length = 10

pub view DoorPanel() {
  live during_play = desk.board.next_during_play()
  live at_a_whistle = desk.board.next_at_a_whistle()
  live goals_here: List<Entry> = if desk.is_running { [] } else { desk.game.goals_at(desk.reading) }
  live other_wash_outs = desk.game.entries.filter(
    entry => desk.news.has_wash_out(entry.id, desk.present) and not @goals_here.has(entry)
  )

  <section class="panel" aria-label="The door">
    <div role="alert">
      for entry in @goals_here { <GoalNews entry={entry}/> }
      if not desk.board.leaving.is_empty() { <Leaving/> }
      for entry in @other_wash_outs { <GoalNews entry={entry} shows_time={true}/> }
      for index, player in desk.news.players key index {
        <p class="announcement" class.taken-back={not desk.conduct.ejections.has(player)}>
          {wording.announcement(desk.game, desk.conduct, player)}
        </p>
      }
    </div>
    <header><h2 class="caption">"Next out"</h2><SoundSwitch/></header>
    if @during_play is some(release) { <Countdown release={release}/> }
    if @at_a_whistle is some(release) {
      <p class="at-a-whistle">
        if @during_play?.seats == release.seats {
          "Or sooner,"
        } else {
          <strong>{names(release.seats)}</strong>
        }
        if release.at == desk.board.now {
          " at the next whistle"
        } else {
          " at the first whistle after {wording.time(desk.game, release.at)}"
        }
      </p>
    }
    if desk.board.occupants.is_empty() { <p class="muted">"Both boxes are empty."</p> }
    if not desk.game.has_begun() { <Welcome/> }
  </section>
}

// A dialog covers the panel, so it repeats whatever can't wait.
pub view UrgentRelease() {
  if not desk.board.leaving.is_empty() { <Leaving is_in_dialog={true}/> }
  if desk.is_running
      and desk.board.next_during_play() is some(release)
      and release.at - desk.board.now <= warning_length {
    <Countdown release={release}/>
  }
}

view Leaving(is_in_dialog: Bool = false) {
  <p class="leaving" class.pinned={is_in_dialog}>
    <Icon name={icons.door_open}/>
    "Let out {names(desk.board.leaving.map(exit => exit.seat))}"
  </p>
}

view SoundSwitch() {
  <label class="muted">
    <input
      type="checkbox"
      role="switch"
      checked={alerts.has_sound}
      on.change={alerts.toggle_sound()}
    />
    "Beep"
  </label>
}

view Welcome() {
  <div class="welcome">
    if desk.is_save_unreadable {
      <p class="alert warning">"The saved game couldn't be read, so this is a new one."</p>
    }
    <p>
      "Start the clock at each faceoff, and tap every whistle, goal and penalty. "
      "This will tell you who to let out, and when."
    </p>
    <button on.click={dialogs.open(:team_names)}>"Name the teams"</button>
    <button on.click={desk.load_sample()}>"Try a sample game"</button>
  </div>
}

view GoalNews(entry: Entry, shows_time: Bool = false) {
  :goal(goal) = entry.event else return
  when = if shows_time { " at {entry.time.text()}" } else { "" }

  <p class="goal-news {goal.side.name}">
    <strong>"{desk.team(goal.side)} goal{when}. "</strong>
    "{wording.relief(desk.game, desk.present, entry.id)}. "
    <button class="link" on.click={dialogs.open(:revision(entry.id))}>"Change"</button>
  </p>
}

view Countdown(release: Release) {
  live left = release.at - desk.board.now

  <p class="next-out" class.soon={@left <= warning_length}>
    <span>{names(release.seats)}</span>
    <span class="countdown">" in {clock.format(@left)}"</span>
  </p>
}

fn names(seats: [Seat]) -> Text { wording.names(desk.game, seats) }
