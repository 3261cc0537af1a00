// Lets the timekeeper watch the ice: a release is counted down aloud, one that was jumped over gets
// a warning, and the screen stays on.
import browser
import storage
import widgets/toasts
import ./beeper { Beeper, Cue }
import ./desk
import ./rules/board { Board }
import ./rules/lookout { Lookout }
import ./wording

const pips = 3

live saved = storage.slot("sound", false)
pub live has_sound = @saved.value

pub fn toggle_sound() { @saved.set(not @has_sound) }

fn cue_for(board: Board) -> Cue? {
  if board.leaving.any(exit => exit.at == board.now) { return :open_the_door }
  release = try board.next_during_play()
  if release.at - board.now <= pips { :get_ready } else { none }
}

task ask_for_sound {
  run while desk.is_running and @has_sound

  // If the browser refuses, this is tried again at the next faceoff.
  _ = await Beeper.warm_up()
}

task count_down_aloud {
  run while desk.is_running and @has_sound
  restart on desk.reading

  if cue_for(desk.board) is some(cue) { Beeper.sound(cue) }
}

var watch = Lookout()
live warning = wording.overdue(desk.game, @watch.overdue(), @watch.awaiting_a_whistle())

task watch_the_board {
  restart on desk.board, desk.is_running, desk.game

  if desk.game.is_over {
    @watch = Lookout()
  } else {
    @watch.look(desk.board, desk.present, desk.is_running)
  }
}

// The toast goes when this restarts, so it can't outlast an undo that puts the player back.
task warn_of_overdue {
  restart on @warning

  text = @warning else return

  // It doesn't time out before the whistle that it's waiting for.
  duration = if @watch.awaiting_a_whistle().is_empty() { 15s } else { 0s }
  _ = await toasts.show_with_button(text, "Done", kind: :warning, duration: duration)
  @watch.dismiss()
}

// The browser lets go of the screen whenever the tab is hidden, so this asks again each time.
task keep_screen_on {
  run while desk.game.has_begun() and not desk.game.is_over

  while window.supports("WakeLock") {
    // A hidden tab or a low battery is refused. The clock keeps time through a sleep anyway.
    _ = await navigator.wake_lock.request() catch _ {}
    await Window.wait_for(["visibilitychange"])
  }
}
