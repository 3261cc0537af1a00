# Penalty Box Clock

A hockey timekeeper's panel. You tap whistles, goals and penalties, and it shows how many skaters
each side may have, who comes out of the box next, and a game sheet with each penalty's actual start
and end. It has no server, and keeps the game in the browser.

It's written in Stet, whose pages are experimental. This one has been tried only in Chromium.

    stet run --watch    # serves it at http://127.0.0.1:8080 (needs Node 22.15 or later)
    stet test           # runs the tests
    stet prove          # proves the claims
    stet release        # writes the site to site/dist

## Using it

To see it at work, tap **Try a sample game** and start the clock.

- Tap **Start clock** at each faceoff and **Whistle** at each stoppage. **Goal** and **Penalty**
  stop the clock too. To enter a penalty without stopping it, use the **Game** menu.
- If the other team scores while the referee's arm is up, tap the goal and the penalty, in either
  order, and switch on **Delayed call**. The goal can then wash out the minor, or the first half of
  a double minor.
- **Next out** counts down to each release, and says who to let out. It can beep. Every form, and
  the list of keys, repeats "Let out", also while the clock is stopped. If a correction, a late
  entry, an edit or an undo jumps over a release, a warning says who's overdue. One who missed a
  release at a whistle waits for the next.
- **Correct the clock** matches it to the scoreboard, and shows the new releases first.
- A pencil changes or removes a penalty or a goal. **Undo** takes back the last change.
- **League settings** has the lengths, the rules for stacking, matching, goals and overtime, and the
  limits at which a player is ejected.
- The **Penalty** form shows a player's counts, and warns of an ejection. The panel announces each
  one, and each team's side lists who's ejected and who's one short of a limit.
- The game sheet can be printed, and its penalties downloaded. Press `?` for the keys.

## The rules that it keeps

1. Penalty time runs only while the game clock runs.
2. A team never has fewer than three skaters.
3. A goal ends or washes out at most one minor, and never a major. Half of a double minor is one.
4. Correcting the clock recalculates every pending release.
5. A team's third penalty waits its turn, unless the league says otherwise.
6. Matching penalties cancel for team strength, unless the league says otherwise.
7. The game sheet lists every penalty once, with its actual start and end.
8. A player is ejected just when their own penalties reach a limit, or they get a match penalty or a
   game misconduct, whatever order those were entered in.
9. An ejected player never sits in the box or is sent back on, and the team still serves all the
   time that costs a skater.
10. With the limits off and no match penalty, counting changes no start, end or strength.
11. A washed-out minor is on the sheet once, counts as any other does, and never puts anyone in the
    box.
12. With no delayed call, nothing is washed out, and a delayed call that isn't washed out is like any
    other penalty.
13. A penalty waits only as a third, behind its player's own, or behind time that its server is
    really sitting.
14. With the page open, the timekeeper is told of everyone who's let out, even in a form.

A game is saved as its settings, its clock and a log of taps. Every release and ejection is worked
out afresh from those, so there's none stored for a correction to miss.

### Where the brief is silent

These follow common practice, but weren't checked against any league's rule book. Check them
against yours.

- **Leaving the box.** A player goes on during play only if the team is owed a skater. So the first
  of three stacked waits for a whistle or for the second's time to end, and misconducts and
  cancelled penalties wait for a whistle. The end of a period counts as one.
- **Matching.** Penalties at one stoppage match in pairs, minor with minor and major with major.
  There's no way to enter a captain's choice.
- **Goals.** A goal against the team with fewer skaters ends its running minor with the least left,
  which may be half of a double minor. It doesn't end a cancelled or 4 on 4 minor, or one that's
  called at the same stoppage. A penalty shot ends nothing. A second tap on Goal at the same clock
  time is refused.
- **Half of a double minor.** Only the first half is ever washed out, even if a pencil puts two goals
  at its stoppage. The row's Start is the goal's time, even if the second half has to wait.
- **Order.** One player's penalties run back to back, and one person sits for all that cost a
  skater. Of those at one stoppage, a player's major is first and their misconduct last, but any
  that cost a skater go before any that are cancelled. Teammates who have only minors start before
  one with a major.
- **Subs.** A teammate serves for a player who's ejected, or who also has a misconduct or a
  cancelled penalty. They show as "sub for #4" unless **Served by** names them. Use that for a
  goalie too. An ejection adds no time to the totals.
- **A sub who takes over from a server** takes all that costs a skater and that the server had to sit
  at that stoppage. The sub also stays for those players' back-to-back penalties, even if the server
  is let out first. If the server needs another sub meanwhile, that's "sub 2 for #12". A server who's
  given a misconduct starts it at once, since the sub has the rest of what they were sitting for.
- **Corrections** stay within the period. Putting time back brings any later entries to the new
  time. A one-second nudge moves what was entered at the present whistle, and putting a stopped
  clock further ahead asks whether it should. Of bare whistles that share a time, the last moves.
- **Overtime** is offered after three periods if the game is tied. Where a penalty would leave a
  team below three, the other team adds a skater, until the first whistle after it's over.
- **Undoing a whistle** lets the clock catch up as if it had never stopped. Undo's history ends at a
  reload, or at a change from another tab. A running clock runs on while the page is closed.

### Settled by the owner

- **Stoppages stay separate,** and in their order, even when a correction brings them to one clock
  time. Their penalties don't match, and a goal at the later may end a minor from the earlier. A new
  entry, or one whose time is changed by its pencil, joins the last stoppage at that time that has a
  goal or a penalty. In a game that was saved before this rule, entries with one clock time are one
  stoppage.
- **Where stoppages share the clock's time,** only the last that has a goal or a penalty moves with
  "The clock was behind" or "−1 s". Putting time back still brings along all that would be in the
  future.
- **If the clock ran by mistake between two entries,** correcting it doesn't make them one stoppage.
  Correct it, remove the second entry, and enter that again.
- **A clock time needs minutes and seconds,** as in "0:15", "015" or "1500". One or two digits alone
  are refused, other than zero. In League settings they're whole minutes.
- **Settings** that are saved during a game apply to all of it, including what's past, but a period
  that's under way keeps its length. Once it has been ended they're for the next game, and the form
  says so. The ended game keeps its own, even if it's resumed. New game takes whichever were saved
  last.
- **A running misconduct or cancelled penalty pauses** when its player is given one that costs a
  skater, even if that has to wait its turn. It goes on with what it had left once all of those are
  over. The player stays in the box, and one sub sits for all of them. The box and the sheet say
  "Paused", and the sheet gives the first start and the real end.
- **Where there's a choice of what to cancel,** the page leaves the team the fewest players short,
  and then seats the fewest subs. That counts a sub for a player who has a misconduct or an ejection
  at that stoppage, but not at an earlier one. Then it avoids cancelling only some of a player's
  penalties, and then cancels those that were entered first.
- **Space** in the open Game menu chooses the highlighted item, and leaves the clock alone.
- **A sweater number** is from 0 to 99, and the form says so when it refuses one.
- **A minor that runs out in the second of a goal** is over before it. So a goal exactly two minutes
  into a double minor ends the second half.
- **New game keeps no old sheet.** It warns first, and after a reload it can't be undone.
- **A resumed game** is in play again. So League settings shows its own, and saving them changes
  that game and replaces any that were saved for the next.
- **Being named in Served by** doesn't pause a player's own misconduct, but a bench minor pauses its
  server's.
- **What's entered at the top of a period** joins the stoppage at the last buzzer.
- **The limits** are on Penalties, Stick infractions and Misconducts. Each is off, or from 1 to 9.
  They start off, in older saved games too.
- **Counting** is by team and sweater, through the whole game. A minor, major, match penalty or
  misconduct is one penalty and a double minor is two, even if cancelled, waiting or ended by a
  goal. Bench minors, game misconducts and sitting for a teammate count for nobody. A minor, double
  minor, major or match penalty is also one stick infraction if it's for Butt-ending,
  Cross-checking, High-sticking, Slashing or Spearing. Capitals, spaces and hyphens are ignored,
  there and in the form's list, and the sheet keeps what was typed. Other spellings, such as "High
  stick", don't count.
- **Ejection** comes at the stoppage where a player reaches a limit, in the order of play. For the
  box, subs and matching it's like a game misconduct there. Only the first counts. Within a stoppage
  the reason is the first of: match penalty, game misconduct, penalties, stick infractions and
  misconducts.
- **A match penalty** has one row. It's timed, matched and totalled as a major, and ejects.
- **The Penalty form** takes a penalty to an ejected player, with a warning. It refuses a server
  who's ejected by that stoppage. If a server is ejected afterwards, a sub takes over.
- **The panel** announces each new ejection, and each that's taken back, until the clock is next
  started. "One short" leaves out a count of zero. "Let out" never names an ejected player.
- **On the sheet,** the penalty that reaches a limit and ejects says "Ejected:" and why. A misconduct
  or cancelled penalty that an ejection excuses, wholly or partly, keeps its times and says
  "Excused". Players has each penalized player's counts, time as assessed, and ejection.
- **An ejection's reason** gives the limit, so it's "3 penalties" even if a double minor made it
  four. Of several penalties at one stoppage, the Note goes on the one that reached the limit, in the
  order they were entered. A match penalty that ejects says so too, and a game misconduct's Note is
  just "Ejected". A player who's ejected isn't also listed as one short.
- **Excused** also covers a misconduct or a cancelled penalty whose named server is ejected, since
  nobody sits for it then, and a double minor whose cancelled half is excused.
- **A teammate whose penalty is excused** is let out at that stoppage, though its time isn't up,
  unless they're ejected or have more to sit. If it's excused at the stoppage where it's called,
  nobody is let out.
- **Time that a server isn't sitting** neither delays their own penalty nor puts a sub in their
  place. That's an excused penalty, the cancelled half of a double minor, or one that a sub has. A
  Note says "#12 sat" only if #12 sits for some of that penalty.
- **A second game misconduct** still bears on the matching at its stoppage, as it did before there
  were limits. A match penalty or a limit does so only if it's the player's first ejection.
- **A server is refused** by the game as it would be with that penalty. So one who's ejected at the
  same stoppage is refused, by a pencil too, and so is a player who's named for the penalty that
  ejects them.
- **An announcement** outlasts a reload, and shows in every tab. It goes when a stopped clock runs
  again, even by an undo, or when the game is replaced by another. A player who stays ejected, but at
  another time or for another reason, isn't announced again.
- **Delayed call** is off for each new penalty, and in older saved games. The pencil can change it.
- **A goal can wash out** the other team's delayed minor or bench minor at its own stoppage,
  whichever was tapped first. A penalty shot can't, and no goal can where "A power-play goal ends a
  minor" is off. Any change to the game works that out afresh.
- **A washed-out minor** costs no skater and matches nothing, and nobody sits or is let out for it.
  It counts in the totals, in Players and toward the limits, so it can eject. Its Start and End are
  the goal's time, and its Note says "Washed out by a goal". The goal's row says which it washed out,
  and so does the panel, until the clock is next started.
- **A goal that ends no running minor** washes out a delayed one, whatever the teams' strength. One
  against a team that's already short ends its running minor, and the delayed one is served. Of
  several at its stoppage it takes the one that was entered first, and the rest are served. The Note
  names no server, though the form still asks who'd serve a bench minor. The timeline has no bar for
  it. The panel also tells of one that comes of a later entry, a pencil or a setting. It gives the
  goal's time unless the clock is stopped there.
- **A delayed double minor** has its first half washed out wherever a minor would be. The second half
  is then like any minor called at that stoppage. It keeps its one row, its counts and its totals,
  and its Note says "First half washed out by a goal".
- **On a phone** of 390 by 800, "Let out" and "Add penalty" show whole without scrolling, even with
  a warning.

## Limits, and what to do about them

All but the last of these came up in a review, and the owner chose to leave them.

- **The first of a player's back-to-back penalties decides who sits.** Served by on a later one is
  ignored, so name the teammate on the first, by its pencil if need be.
- **Served by on a game misconduct** names nobody. Put it on the penalty that has time to serve.
- **Served by takes a teammate who's already in the box,** and if they're sitting for a skater, the
  new penalty waits behind that. Check the number, and mend a slip with the pencil.
- **When only some of a player's minors are cancelled,** a teammate sits for whichever they're named
  on, even a cancelled one. Name them only on one whose Note doesn't say "matching". The cancelled
  half of a double minor is always the player's, so enter a goalie's as two minors, with a teammate
  for each and the infraction on just one.
- **A nudge at the top of a period** parts what was entered there from the last buzzer's stoppage,
  and nudging back doesn't join them. Use Undo, or change the entry's time to 0:00 with its pencil.
- **Correcting a stopped clock counts as a whistle,** so it can say "Let out". If play is on, start
  the clock first, and then correct it.
- **A whistle clears a "Let out"** from a second or two before. The sheet has the penalty's End, so
  look there if someone is sitting whom the box doesn't show.
- **After a reload** with the clock running, Beep is silent until the next faceoff, and a release
  that fell while the page was closed gets no warning. Compare who's sitting with the box.
- **A save that can't be read** is written over by the next tap, and one with an impossible time is
  taken as it is. Print the sheet or download its penalties at each intermission.
- **An ended game still takes a goal,** and the screen stays awake. Undo a stray tap, and close the
  tab when you're done.
- **A goal that ends a bench minor** names its server, as in "Ends #12's minor". The penalty's own
  row says "Bench".
- **A team's total counts rows,** so a double minor or a game misconduct is one penalty there.
  Players has the counts that the limits go by.
- **A change that means someone never sat** takes them out of the box with no "Let out". Removing
  their penalty does that, and so does a late ejection at its own stoppage. Send them back yourself
  at a whistle.

## What's proved

The rules are in site/src/rules, and the sheet is site/src/sheet.stet. Three things are only tested,
and they bear on all that follows:

- **Who's first picked to sit for a penalty:** the player, the teammate in Served by, or a sub. Where
  a rule below speaks of who's sitting, it means whoever the page has in the box for it.
- **What the panel shows,** including "Out at", "Next out", "Let out" and the overdue warning. The
  proofs are about the times and the box that those are worked out from.
- **That the page always reaches an answer,** and doesn't stop with an error.

**Of a whole game,** whatever was tapped, both at any clock time and as it's forecast:

- Each penalty that's been called is timed once, and no others are. It has its call's team, player,
  kind and time, and the league's length. A game misconduct has no time in the box.
- A penalty starts no sooner than it's called. It runs for exactly its length in playing time, not
  counting a pause, unless a goal ends it. No time is served during a stoppage.
- A penalty that costs a skater never pauses. Any other that's under way is paused just while its
  player has one to finish that does.
- Only a minor that wasn't matched is ever cut short or washed out. Each has a goal of its own, which
  the other team scored in that second, and not on a penalty shot. So no goal counts for two, or for
  both halves of a double minor.
- Only a delayed minor, bench minor or half of a double minor is ever washed out, by a goal at its
  own stoppage, and only where goals end minors. It starts and ends as it's called, and costs no
  skater. Nobody sits for it, or comes out of the box for it.
- Each team has from three to five skaters. Until there's an overtime, it's one short of five for
  each running penalty that costs a skater, up to two.
- No player ever has two penalties running that cost a skater. Where a third penalty waits its turn,
  no team has more than two.
- A penalty waits only as a third, behind its player's own, or behind another that the same person
  is in the box for. None waits for ever.
- Every penalty that isn't over has someone in its team's box, unless an ejection excuses it. None
  that costs a skater is excused.
- Nobody is let out until all that they're sitting for is over, or is excused at that stoppage.
- Each player's counts are those of their own penalties so far, in whatever order they were entered.
  They're ejected just if a count has reached its limit, or they have a match penalty or a game
  misconduct. Which words name a stick infraction is only tested.
- No ejected player is in the box.

**Of each step.** That a game takes all of these, in the right order, is only tested.

- A stopped clock shows the same time however long it waits. A started one loses exactly the time
  that passes on the device, down to 0:00.
- A goal ends a minor only if the team that was scored on has fewer skaters. Then, of the minors that
  it may end, it does end the one with the least left, unless it was a penalty shot or the rule is
  off. That it may end any running minor that wasn't matched is only tested.
- Every penalty whose turn has come is running before a goal is judged, even after another goal in
  the same second.
- A goal that ends no running minor does wash out a delayed one, if its stoppage has one that it may.
  The other calls there stand, and a double minor leaves one ordinary minor. That it takes the one
  that was entered first is only tested.
- Taking a stoppage's calls can start, pause, resume or excuse an earlier penalty, or hand it to a
  sub, and changes it in no other way. A sub takes over one of those only from someone who's ejected,
  or who stays in the box for another.
- Nobody just vanishes from the box. After any stoppage or stretch of play, whoever was there still
  is, or has been let out or ejected.
- A stoppage's calls match as the league says, apart from any that's washed out. Where they cancel,
  each team is left with just the minors and majors that it took more of than the other.
- One minor each is 4 on 4 only under that setting, and at five a side with nobody short or about to
  be. So it never leaves a team with three.
- At each faceoff, in overtime too, each of a team's first two penalties on the board is worth one
  skater. Skaters are added only to keep a team from dropping below three.
- At a whistle, everyone whose time is up leaves. During play, one player goes on for each skater
  that the team gets back, as long as anyone's time is up. It's whoever finished first.
- A stoppage never changes an earlier ejection, and a new one is for the first reason that holds.
  After that stoppage the player never comes out of the box, during play or at a whistle.

**Of corrections and edits:**

- After a correction the clock shows the time that was asked for. The box is at that time, and all
  of the above holds of the corrected game.
- A correction moves an entry to the new time in just two cases: it would otherwise be in the future,
  or it's at or after the present whistle and the timekeeper asked for that. Of the stoppages that
  share the clock's time, the present one is the last with a goal or a penalty, or else the last.
- A correction never joins two stoppages. It never splits one, or swaps two, except perhaps where a
  buzzer meets the top of the next period.
- A game's stoppages are played in order, and each has only its own calls.
- Changing or removing an entry touches no other. A pencil that leaves its time alone leaves it at
  its stoppage.
- Nothing else loses an entry, apart from replacing the whole game, as Undo and New game do.
- New settings leave the length and the clock of a period that's under way alone.
- Saving settings while a game is over changes nothing that its sheet is made from, and resuming it
  doesn't change its settings. Those that were saved last are always kept. That New game takes them
  is only tested.

**Of the game sheet:**

- Each penalty that was entered has one row, and there are no others.
- A row's Start and End are its penalty's first start and last end, to the second. Writing those as
  text is only tested.
- A time that hasn't come yet is the forecast's, marked "due". So is a start at the buzzer, until the
  next period is set up. Once the game is over, "Never" or "End of game" replaces it.
- A washed-out minor's Start and End are both the time of the goal that's credited with it. For a
  double minor only the Start is. That it's the right goal is only tested.

## What's checked as it runs

- A saved game is refused if a value is out of range or its entries' ids are out of order. Its
  entries' times aren't checked against its clock or its periods. Only the forms do that.
- A correction must be within the period's length. The form and the nudges see to that first.

## What's only tested

- That every goal, whistle and period's end in the log reaches the box, one stoppage at a time, and
  which stoppage a new or moved entry joins. Starts, ends and strength are compared with a separate
  second-by-second model on random games, through overtime and through corrections.
- That the forecast goes on from the box as it stands, that there's always someone to go on for a
  skater regained, and that each goal is credited with the right minor. Other random games check
  these, with corrections and edits.
- Which penalties are cancelled when there's a choice. The players short and the subs are compared
  with every other choice, on random scrums.
- That an ejection acts on matching and subs as a game misconduct does. Random games are compared
  with a count by hand, and with the same game with its limits off and game misconducts written in.
- That a washed-out minor changes nothing else in the box, and that a delayed call is otherwise like
  any other. Random games are compared with the same game with no delayed call, and with those minors
  left out, or a minor in place of a double.
- Which penalty is named as the one that ejects, who's one short, and the announcements of ejections
  and wash-outs.
- The order of the penalties at one stoppage, who sits for whom, and who's shown as next.
- The sheet's order, its other columns and notes, its goals, totals and Players, and the download.
- That a sub comes in for a new penalty only when needed, and that a Note says "#12 sat" only if #12
  did. Random games with servers and ejections are watched at each second.
- That everyone who leaves the box is announced, and nobody who's still in it or is ejected, in those
  games. Random taps check the overdue warning too, but with no server or ejection, so those have
  tests of their own. Each form is tried with a release in play, at a whistle and at a buzzer.
- The forms, with their warnings, refusals and fit on a phone, and undo, saving and two tabs at once.
- What the page passes to the rules, and what it shows. Page tests read back the clock, the boxes,
  the rink, the timeline and the sheet.

The tests check when a beep is asked for, but not the sound itself. Keeping the screen awake has
no test.

## Stet's parts

It uses the look, icons, extra/data_table, extra/undo, and the dialog, toasts, tabs, menus,
tooltips, shortcuts and combobox widgets. The tables' sorting and paging are off, since a game sheet
is read in the order of play. The rink and the timeline are drawn by hand, as there's no part for
charts.
