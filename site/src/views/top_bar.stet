// The page's name, and the controls that aren't part of play.
import icons { Icon }
import widgets/menus
import ../desk
import ../dialogs/dialogs
import ../keys

pub view TopBar() {
  live undo_label = if desk.can_undo { "Undo {desk.last_change}" } else { "Undo" }

  <header class="screen-only">
    <h1>"Penalty Box Clock"</h1>
    <button
      class="ghost"
      aria-label={@undo_label}
      disabled={not desk.can_undo}
      on.click={desk.undo_last()}
    >
      <Icon name={icons.undo_2}/>
      <span class="wide-only">{@undo_label}</span>
    </button>
    <button
      class="ghost icon"
      aria-label="Redo"
      data-tip="Redo"
      disabled={not desk.can_redo}
      on.click={desk.redo_last()}
    >
      <Icon name={icons.redo_2}/>
    </button>
    <button class="ghost" aria-label="League settings" on.click={dialogs.open(:league)}>
      <Icon name={icons.settings}/>
      <span class="wide-only">"League settings"</span>
    </button>
    // In the open menu the space bar chooses an item, so the clock's shortcut mustn't hear it.
    <div on.keydown={if event.key == " " { event.stop_propagation() }}>
      <GameMenu/>
    </div>
  </header>
}

view GameMenu() {
  // On the menu's own button, the space bar is still the clock's.
  <menus.Menu class="ghost" aria-label="Game" on.keydown.space={keys.press(event)}>
    view label() {
      <Icon name={icons.menu}/>
      <span class="wide-only">"Game"</span>
    }
    <menus.MenuItem on.click={dialogs.open(:new_penalty(:home))}>
      "Add a missed penalty"
    </menus.MenuItem>
    <menus.MenuItem on.click={dialogs.open(:team_names)}>"Name the teams"</menus.MenuItem>
    if desk.game.is_over {
      <menus.MenuItem on.click={desk.resume()}>"Resume the game"</menus.MenuItem>
    } else {
      <menus.MenuItem on.click={desk.finish()}>"End the game now"</menus.MenuItem>
    }
    <menus.MenuItem on.click={dialogs.open(:new_game)}>"New game"</menus.MenuItem>
    <hr/>
    <menus.MenuItem on.click={dialogs.open(:keys)}>"Keyboard shortcuts"</menus.MenuItem>
  </menus.Menu>
}
