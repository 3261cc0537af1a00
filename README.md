# Penalty Box Clock

A hockey timekeeper's panel. You tap whistles, goals and penalties, and it shows how many skaters
each side may have, who comes out of the box next, and a game sheet with each penalty's actual start
and end. It has no server, and keeps the game in the browser.

It's written in Stet, whose pages are experimental. This one has been tried only in Chromium.

    stet run --watch    # serves it at http://127.0.0.1:8080 (needs Node 22.15 or later)
    stet test           # runs the tests
    stet prove          # proves the claims
    stet release        # writes the site to site/dist

## Using it

To see it at work, tap **Try a sample game** and start the clock.

- Tap **Start clock** at each faceoff and **Whistle** at each stoppage. **Goal** and **Penalty**
  stop the clock too. To enter a penalty without stopping it, use the **Game** menu.
- **Next out** counts down to each release, and says who to let out. It can beep.
- **Correct the clock** matches it to the scoreboard, and shows the new releases first.
- A pencil changes or removes a penalty or a goal. **Undo** takes back the last change.
- **League settings** has the lengths, and the rules for stacking, matching, goals and overtime.
- The game sheet can be printed, and its penalties downloaded. Press `?` for the keys.

## The rules that it keeps

1. Penalty time runs only while the game clock runs.
2. A team never has fewer than three skaters.
3. A goal ends at most one minor, and never a major.
4. Correcting the clock recalculates every pending release.
5. A team's third penalty waits its turn, unless the league says otherwise.
6. Matching penalties cancel for team strength, unless the league says otherwise.

A game is saved as its settings, its clock and a log of taps. Every release is worked out afresh
from those, so there's no stored release for a correction to miss.

### Where the brief is silent

These follow common practice, but weren't checked against any league's rule book. Check them
against yours.

- **Leaving the box.** A player goes on during play only if the team is owed a skater. So the first
  of three stacked waits for a whistle or for the second's time to end, and misconducts and
  cancelled penalties wait for a whistle. The end of a period counts as one.
- **Matching.** Penalties with the same clock time match in pairs, minor with minor and major with
  major. If there's a choice, the page tries to leave the team the fewest players short, and then
  cancels the one that was entered first. There's no way to enter a captain's choice.
- **Goals.** A goal against the team with fewer skaters ends its running minor with the least left,
  which may be half of a double minor. It doesn't end a cancelled or 4 on 4 minor, or one that's
  called at the same stoppage. A penalty shot ends nothing. A minor that runs out in the same second
  as a goal is over before it. A second tap on Goal at the same clock time is refused. If a goal
  washes out a delayed call, don't enter that minor.
- **Order.** One player's penalties run back to back, and one person sits for all that cost a
  skater. Of those at one stoppage, a player's major is first and their misconduct last. Teammates
  who have only minors start before one with a major.
- **Subs.** A teammate serves for a player who's ejected, or who also has a misconduct or a cancelled
  penalty. They show as "sub for #4" unless **Served by** names them. Use that for a goalie too.
  Enter a match penalty as a major and a game misconduct. An ejection adds no time to the totals.
- **Corrections** stay within the period. Putting time back brings any later entries to the new
  time. A one-second nudge moves what was entered at the present whistle, and putting a stopped
  clock further ahead asks whether it should.
- **Overtime** is offered after three periods if the game is tied. Where a penalty would leave a
  team below three, the other team adds a skater, until the first whistle after it's over.
- **Settings** apply to the whole game, including what's past. A period that's under way keeps its
  length.
- **Undoing a whistle** lets the clock catch up as if it had never stopped. Undo's history ends at a
  reload, or at a change from another tab. A running clock runs on while the page is closed.

## What's proved

The rules are in site/src/rules. These hold for every call that returns.

- A stopped clock shows the same time however long it waits, and a started one loses exactly the
  time that passes on the device, down to 0:00.
- When the box is given some playing time, each running penalty loses exactly that, and the others
  lose none. A penalty that's served ran its full length, and only a minor is ever cut short.
- Each team has from three to five skaters. Where five is full strength, it's one short for each
  running penalty that costs a skater, up to two.
- Where a third penalty waits, no team has more than two such penalties running.
- A goal ends at most one penalty, and it's a running minor of the short-handed team that was scored
  on. If that team has one that a goal may end, the one with the least left does end, unless it was
  a penalty shot or the rule is off.
- When one kind of penalty is cancelled, each team is left with just as many as it took more than
  the other.
- Nobody is let back to the ice, during play or at a whistle, until all the penalties that they're
  sitting for are over.
- After a correction the clock shows the time that was asked for, no entry is lost or is in the
  future, and those from before both the old time and the new haven't moved.

## What's only tested

- Playing the log through the box, which joins those parts and recalculates after a correction.
- How a call turns into penalties of the right kind and length, and how the settings choose what
  cancels.
- When a waiting penalty starts, which penalties are cancelled, who sits for whom, and who's next.
  Starts, ends and strength are compared with a separate second-by-second model on random games.
  Other random games check that each release that's forecast gains its team a skater.
- Overtime, the conversion of times between periods, the forms, undo, saving and two tabs at once.
- What the page shows. Page tests read back the clock, the boxes, the rink, the timeline and the
  sheet.

The tests check when a beep is asked for, but not the sound itself. Keeping the screen awake has
no test.

## Stet's parts

It uses the look, icons, extra/data_table, extra/undo, and the dialog, toasts, tabs, menus,
tooltips, shortcuts and combobox widgets. The tables' sorting and paging are off, since a game sheet
is read in the order of play. The rink and the timeline are drawn by hand, as there's no part for
charts.
