// One team's side of the desk: its buttons and its penalty box.
import icons { Icon }
import ../desk
import ../dialogs/dialogs
import ../rules/board { Occupant }
import ../rules/clock
import ../rules/penalty { Number, Side }
import ../wording
import ./digits { Digits }

pub view TeamPanel(side: Side) {
  <section class="team {side.name}" aria-label={desk.team(side)}>
    <Controls side={side}/>
    <Occupants side={side}/>
  </section>
}

view Controls(side: Side) {
  live name = desk.team(side)

  <div class="panel controls">
    <header>
      <h2>{@name}</h2>
      <p class="score">
        <span class="caption">"Goals "</span><Digits text="{desk.game.score(side)}" places={2}/>
      </p>
    </header>
    <div class="buttons">
      <button aria-label="Penalty to {@name}" on.click={dialogs.call_penalty(side)}>
        <Icon name={icons.hand}/>
        "Penalty"
      </button>
      <button aria-label="Goal for {@name}" on.click={desk.add_goal(side)}>
        <Icon name={icons.siren}/>
        "Goal"
      </button>
    </div>
  </div>
}

view Occupants(side: Side) {
  live occupants = desk.board.occupants.filter(it => it.seat.side == side)

  <div class="panel box">
    <h3 class="caption">"{desk.team(side)} box"</h3>
    if @occupants.is_empty() {
      <p class="vacant">"Nobody. Tap Penalty when the referee makes a call."</p>
    } else {
      <ul>
        for occupant in @occupants key occupant.seat.sitter {
          <OccupantCard occupant={occupant}/>
        }
      </ul>
    }
    <Offenders side={side}/>
  </div>
}

view Offenders(side: Side) {
  live ejected = desk.conduct.ejected(side)
  live one_short = desk.conduct.one_short(side)

  if not @ejected.is_empty() {
    <h3 class="caption">"Ejected"</h3>
    <ul class="offenders ejected">
      for number in @ejected {
        ejection = desk.conduct.ejections.get((side, number)) else continue
        <Offender number={number} why={wording.reason(ejection.ground, desk.conduct.league)}/>
      }
    </ul>
  }
  if not @one_short.is_empty() {
    <h3 class="caption">"One short of a limit"</h3>
    <ul class="offenders one-short">
      for number in @one_short {
        <Offender number={number} why={wording.near_limits(desk.conduct, (side, number))}/>
      }
    </ul>
  }
}

view Offender(number: Number, why: Str) {
  <li><strong>"#{number} "</strong><span>{why}</span></li>
}

view OccupantCard(occupant: Occupant) {
  <li
    class="occupant {occupant.status.name}"
    class.off-the-board={not occupant.seat.costs_a_skater}
  >
    <div class="headline">
      <strong class="who" class.sub={occupant.seat.sitter is :sub(_)}>
        {wording.sitter(occupant.seat.sitter)}
      </strong>
      <span class="time-left"><Digits text={clock.format(occupant.left)}/></span>
    </div>
    <p class="charges">
      for id in occupant.call_ids { <Charge entry_id={id}/> }
    </p>
    <div class="gauge"><div style.width="{occupant.left * 100 / occupant.total}%"></div></div>
    if wording.remark(desk.game, occupant) is some(remark) { <p class="remark">{remark}</p> }
    <p class="release">{wording.release(desk.game, occupant)}</p>
  </li>
}

view Charge(entry_id: Int) {
  some(:penalty(call)) = desk.game.entry(entry_id)?.event else return

  <button class="plain" data-tip="Change or remove" on.click={dialogs.open(:revision(entry_id))}>
    {wording.charge(call)}
    <Icon name={icons.pencil}/>
  </button>
}
