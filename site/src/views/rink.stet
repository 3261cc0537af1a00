// How many skaters each side may have, as numbers and as players lined up for a faceoff.
import ../desk
import ../rules/clock
import ../rules/league { most_skaters }
import ../rules/penalty { Side }

// The drawing is in feet. These are the home team's places, in the order that they're filled.
const places = [(90, 42), (62, 27), (62, 58), (88, 15), (88, 70)]

pub view Rink() {
  live strength = desk.board.strength

  <section class="panel rink" aria-label="Skaters allowed">
    <header>
      <p class="strength">
        <span class="home">{@strength.home}</span>
        <small>" on "</small>
        <span class="visitor">{@strength.visitor}</span>
      </p>
      if desk.game.is_over {
        <p class="situation">"At the end of the game"</p>
      } else if @strength.power_play() is some(side) {
        <p class="situation {side.name}">
          "{desk.team(side)} power play"
          if desk.board.power_play_left is some(left) { ", {clock.format(left)}" }
        </p>
      } else {
        <p class="situation">
          if @strength.home == most_skaters { "Full strength" } else { "Even strength" }
        </p>
      }
    </header>
    <svg viewBox="0 0 200 85" aria-hidden="true">
      <rect class="ice" width="200" height="85" rx="24"/>
      <path class="red" d="M100 0V85" stroke-width="1.4"/>
      <circle class="blue" cx="100" cy="42.5" r="15"/>
      for side in Side.all { <RinkEnd side={side} skaters={@strength.skaters(side)}/> }
    </svg>
  </section>
}

view RinkEnd(side: Side, skaters: Int) {
  <g
    class={side.name}
    transform={if side == :home { "scale(1)" } else { "translate(200) scale(-1 1)" }}
  >
    <path class="red" d="M11 4V81"/>
    <path class="blue" d="M75 0V85" stroke-width="1.4"/>
    for y in [21, 64] { <circle class="red" cx="33" cy={y} r="14"/> }
    <path class="crease" d="M11 35.5a7 7 0 0 1 0 14z"/>
    <rect class="goalie" x="12" y="39" width="3.5" height="7" rx="1.2"/>
    for index, (x, y) in places key index {
      <circle class="place" class.skater={index < skaters} cx={x} cy={y} r="6"/>
    }
  </g>
}
