# Penalty Box Clock

This page is for a hockey timekeeper. You tap whistles, goals and penalties, and it shows how many
skaters each side may have, who comes out of the box next, and a game sheet with each penalty's
actual start and end. It has no server, and keeps the game in the browser.

It's written in Stet, whose pages are experimental, and it has been tried only in Chromium. To run
it, you need Stet and Node 22.15 or later. Type this in the project's folder, and then open
http://127.0.0.1:8080.

    stet run --watch

## A first game

Start from a new game on the usual settings.

1. Tap **Try a sample game**. It's 11:00 in the 2nd period, and 5 on 3. **Next out** says "Foam
   Lake #4 in 0:50".
2. Tap **Start clock**. At 10:10 the panel says "Let out Foam Lake #4", and it's 5 on 4.
3. At 10:00, tap Wadena's **Goal**. The clock stops, and it's 5 on 5. The panel says "Let out
   Wadena #11, Foam Lake #27, Foam Lake #7, Foam Lake #9".

The goal's row on the game sheet says "Ends #9's minor". The other three had served their time, and
were waiting for a whistle. Only Wadena #5 is left in the box, with a misconduct, until the first
whistle after 1:00.

## Timing a game

1. Choose **New game** from the **Game** menu, and name the teams. Check **League settings**, which
   has the lengths, the rules for stacking, matching, goals and overtime, and the limits at which a
   player is ejected.
2. Tap **Start clock** at each faceoff and **Whistle** at each stoppage. **Goal** and **Penalty**
   stop the clock too. To enter a penalty without stopping it, use the **Game** menu.
3. In the Penalty form, use **Served by** if a teammate sits, as for a goalie. If the other team
   scored while the referee's arm was up, switch on **Delayed call**, and tap the goal before or
   after.
4. Watch **Next out**, which counts down to each release and says who to let out. It can beep.
5. If the clock differs from the scoreboard, tap **Correct the clock**, which shows the new releases
   first. A pencil changes or removes a penalty or a goal, and **Undo** takes back the last change.
6. When a period is over, set up the next. At the end, print the game sheet or download its
   penalties.

Press `?` for the keys.

## The rules

Many of these follow common practice, but weren't checked against any league's rule book, so check
them against yours.

### The clock and stoppages

- Penalty time runs only while the game clock runs. A running clock runs on while the page is
  closed.
- The end of a period counts as a whistle, and what's entered at the top of the next joins that
  stoppage.
- Stoppages stay separate, and in their order, even when a correction brings them to one clock time.
  Their penalties don't match, and a goal at the later may end a minor from the earlier.
- A new entry, or one whose time is changed by its pencil, joins the last stoppage at that time that
  has a goal or a penalty.
- Overtime is offered after three periods if the game is tied.

### Strength, waiting and pausing

- A team never has fewer than three skaters. Where a penalty in overtime would leave it with fewer,
  the other team adds a skater, until the first whistle after it's over.
- A penalty waits for just three reasons. It's the team's third, unless the league lets those run.
  It's behind its player's own, since one player's penalties run back to back. Or it's behind
  another that its server is really sitting for.
- Of the penalties at one stoppage, a player's major is first and their misconduct last, but any
  that cost a skater go before any that are cancelled. Teammates who have only minors start before
  one with a major.
- A running misconduct or cancelled penalty pauses when its player is given one that costs a skater,
  even if that has to wait its turn. The player stays in the box, and one sub sits for all of those.
  Once they're over, it goes on with what it had left. The box and the sheet say "Paused".
- Being named in Served by doesn't pause a player's own misconduct, but a bench minor pauses its
  server's.

### Leaving the box

- A player goes on during play only if the team is owed a skater. So the first of three stacked
  waits for a whistle or for the second's time to end, and misconducts and cancelled penalties wait
  for a whistle.
- With the page open, you're told of everyone who's let out. Every form, and the list of keys,
  repeats "Let out", whether or not the clock is running.
- If a correction, a late entry, an edit or an undo jumps over a release, a warning says who's
  overdue. One who missed a release at a whistle waits for the next.

### Matching

- Penalties at one stoppage match in pairs, minor with minor and major with major. They cancel for
  team strength, unless the league says otherwise.
- There's no way to enter a captain's choice. Where there's a choice of what to cancel, the page
  leaves the team the fewest players short, and then seats the fewest subs. Then it avoids
  cancelling only some of a player's penalties, and then cancels those that were entered first.
- That counts a sub for a player who has a misconduct or an ejection at that stoppage, but not at an
  earlier one. A game misconduct counts even if its player was ejected before. A match penalty or a
  limit counts only if it's the player's first ejection.

### Goals

- A goal ends or washes out at most one minor, and never a major. Half of a double minor is one.
- A goal against the team with fewer skaters ends its running minor with the least left. It doesn't
  end a cancelled or 4 on 4 minor, or one that's called at the same stoppage.
- A minor that runs out in the second of a goal is over before it. So a goal exactly two minutes
  into a double minor ends the second half.
- A penalty shot ends and washes out nothing, and nor does any goal where "A power-play goal ends a
  minor" is off.
- A second tap on Goal at the same clock time is refused.

### Delayed calls and wash-outs

- Delayed call is off for each new penalty, and the pencil can change it. Only a delayed call is
  ever washed out, and one that isn't is like any other penalty.
- A goal that ends no running minor washes out the other team's delayed minor or bench minor at its
  own stoppage, whatever the teams' strength, and whichever was tapped first. Of several, it takes
  the one that was entered first, and the rest are served. If the goal does end a running minor, the
  delayed one is served.
- A washed-out minor costs no skater and matches nothing, and nobody sits or is let out for it,
  though the form still asks who'd serve a bench minor. It counts in the totals, in Players and
  toward the limits, so it can eject.
- Its one row has the goal's time as its Start and End. Its Note says "Washed out by a goal", and
  names no server. The timeline has no bar for it.
- A delayed double minor has its first half washed out wherever a minor would be, but never its
  second, even if a pencil puts two goals at its stoppage. The second half is like any minor called
  there.
- That double minor keeps its one row, its counts and its totals. Its Start is the goal's time, even
  if the second half has to wait. Its Note says "First half washed out by a goal", and adds "second
  half ended by a goal" if a later one does that.
- The goal's row says what it washed out. So does the panel, until the clock is next started, even
  if the wash-out comes of a later entry, a pencil or a setting. The panel gives the goal's time
  unless the clock is stopped there.

### Servers and subs

A server is a teammate who's named in Served by. A sub is one whom the page knows only as "sub
for #4".

- A teammate sits for the time that costs a skater if its player is ejected, or also has a
  misconduct or a cancelled penalty. That's a sub, unless Served by names someone.
- If it's the server who's ejected, or who has one of those, a sub takes over all that costs a
  skater and that the server had to sit at that stoppage. So a server who's given a misconduct
  starts it at once.
- That sub also stays for those players' back-to-back penalties, even if the server is let out
  first. If the server needs another sub meanwhile, that's "sub 2 for #12".
- One person sits for all of a player's back-to-back penalties that cost a skater.
- Time that a server isn't sitting neither delays their own penalty nor puts a sub in their place.
  That's an excused penalty, the cancelled half of a double minor, or one that a sub has. A Note
  says "#12 sat" only if #12 sits for some of that penalty.
- The form refuses a server who'd be ejected by that stoppage, in the game as it would be with that
  penalty. So it refuses one who's ejected at the same stoppage, by a pencil too, and a player who's
  named for the penalty that ejects them.

### Counting toward a limit

- The league can limit Penalties, Stick infractions and Misconducts. Each limit starts off, and can
  be from 1 to 9. With the limits off and no match penalty, counting changes no start, end or
  strength.
- Counting is by team and sweater, through the whole game. A minor, major, match penalty or
  misconduct is one penalty and a double minor is two, even if cancelled, waiting or ended by a
  goal. Bench minors, game misconducts and sitting for a teammate count for nobody.
- A minor, double minor, major or match penalty is also one stick infraction if it's for
  Butt-ending, Cross-checking, High-sticking, Slashing or Spearing. Capitals, spaces and hyphens are
  ignored, there and in the form's list, and the sheet keeps what was typed. Other spellings, such
  as "High stick", don't count.
- The Penalty form shows a player's counts, and warns of an ejection. Each team's side lists who's
  ejected, and who else is one short of a limit, leaving out a count of zero.

### Ejections

- A player is ejected just when their own penalties reach a limit, or they get a match penalty or a
  game misconduct. That goes by the order of play, whatever order they were entered in, and only the
  first ejection counts. For the box, subs and matching, it's like a game misconduct at that
  stoppage.
- A match penalty has one row, and is timed, matched and totalled as a major.
- An ejected player never sits in the box or is named in "Let out", and the team still serves all
  the time that costs a skater. The form takes a further penalty to them, with a warning.
- A misconduct or a cancelled penalty is excused when its player or its server is ejected, and
  nobody sits for it then. It keeps its times, and its Note says "Excused", even if only part of it
  was, or only the cancelled half of a double minor.
- A teammate whose penalty is excused is let out at that stoppage, though its time isn't up, unless
  they're ejected or have more to sit. If it's excused at the stoppage where it's called, nobody is
  let out.
- Within a stoppage, the reason for an ejection is the first of these: match penalty, game
  misconduct, penalties, stick infractions and misconducts. It gives the limit, so it's "3
  penalties" even if a double minor made it four.
- The Note of the penalty that ejects says "Ejected:" and why, but a game misconduct's is just
  "Ejected". Of several at one stoppage, it's the one that reached the limit, in the order they were
  entered.
- The panel announces each new ejection, and each that's taken back. A player who stays ejected, but
  at another time or for another reason, isn't announced again.
- An announcement outlasts a reload, and shows in every tab. It goes when a stopped clock runs
  again, even by an undo, or when the game is replaced by another.

### Corrections and undo

- Correcting the clock recalculates every pending release. So does any other change, along with each
  wash-out and ejection.
- A correction stays within the period. Putting time back brings along every entry that would be in
  the future.
- A one-second nudge moves what was entered at the present whistle. Putting a stopped clock further
  ahead asks whether it should, and "The clock was behind" says yes.
- Where stoppages share the clock's time, the present whistle is the last that has a goal or a
  penalty, or the last of all if none has.
- Undoing a whistle lets the clock catch up as if it had never stopped. Undo's history ends at a
  reload, or at a change from another tab.

### The game sheet

- The sheet lists every penalty once, with its actual start and end. For one that paused, those are
  its first start and its real end.
- Players has each penalized player's counts, time as assessed, and ejection. An ejection adds no
  time to the totals.

### Settings and saved games

- Settings that are saved during a game apply to all of it, including what's past, but a period
  that's under way keeps its length.
- Once a game has been ended, new settings are for the next, and the form says so. New game takes
  whichever were saved last.
- An ended game keeps its own settings, even if it's resumed. It's then in play again, so League
  settings shows its own, and saving them changes that game and replaces any for the next.
- New game keeps no old sheet. It warns first, and after a reload it can't be undone.
- A game that an older version saved still opens. If it has no limits, they're off, and if it
  doesn't say which calls were delayed, none was. If it doesn't keep stoppages apart, entries with
  one clock time are one stoppage.

### Forms and keys

- A clock time needs minutes and seconds, as in "0:15", "015" or "1500". One or two digits alone are
  refused, other than zero. In League settings they're whole minutes.
- A sweater number is from 0 to 99, and the form says so when it refuses one.
- Space in the open Game menu chooses the highlighted item, and leaves the clock alone.
- On a phone of 390 by 800, "Let out" and "Add penalty" show whole without scrolling, even with a
  warning.

## Limits, and what to do about them

- **The first of a player's back-to-back penalties decides who sits.** Served by on a later one is
  ignored, so name the teammate on the first, by its pencil if need be.
- **Served by on a game misconduct** names nobody. Put it on the penalty that has time to serve.
- **Served by takes a teammate who's already in the box,** and if they're sitting for a skater, the
  new penalty waits behind that. Check the number, and mend a slip with the pencil.
- **When only some of a player's minors are cancelled,** a teammate sits for whichever they're named
  on, even a cancelled one. Name them only on one whose Note doesn't say "matching". The cancelled
  half of a double minor is always the player's, so enter a goalie's as two minors, with a teammate
  for each and the infraction on just one.
- **If the clock ran by mistake between two entries,** correcting it doesn't make them one stoppage.
  Correct it, remove the second entry, and enter that again.
- **A nudge at the top of a period** parts what was entered there from the last buzzer's stoppage,
  and nudging back doesn't join them. Use Undo, or change the entry's time to 0:00 with its pencil.
- **Correcting a stopped clock counts as a whistle,** so it can say "Let out". If play is on, start
  the clock first, and then correct it.
- **A whistle clears a "Let out"** from a second or two before. The sheet has the penalty's End, so
  look there if someone is sitting whom the box doesn't show.
- **After a reload** with the clock running, Beep is silent until the next faceoff, and a release
  that fell while the page was closed gets no warning. Compare who's sitting with the box.
- **A save that can't be read** is written over by the next tap, and one with an impossible time is
  taken as it is. Print the sheet or download its penalties at each intermission.
- **An ended game still takes a goal,** and the screen stays awake. Undo a stray tap, and close the
  tab when you're done.
- **A goal that ends a bench minor** names its server, as in "Ends #12's minor". The penalty's own
  row says "Bench".
- **A team's total counts rows,** so a double minor or a game misconduct is one penalty there.
  Players has the counts that the limits go by.
- **A change that means someone never sat** takes them out of the box with no "Let out". Removing
  their penalty does that, and so does a late ejection at its own stoppage. Send them back yourself
  at a whistle.

## What's proved

A proof covers every game, where a test tries only some. Three things are only tested, and they bear
on all the proofs:

- **Who's first picked to sit,** whether the player, a server or a sub. Below, whoever is sitting
  means whoever the page has in the box.
- **What the panel shows,** including "Out at", "Next out", "Let out" and the overdue warning. The
  proofs are about the times and the box behind those.
- **That the page always reaches an answer,** and doesn't stop with an error.

**These hold of any whole game,** at any clock time and as it's forecast.

- Just the penalties that were called are timed, each once, with its call's team, player, kind and
  time, and the league's length. A game misconduct has no time in the box.
- A penalty starts no sooner than it's called, and runs for exactly its length in playing time, not
  counting a pause, unless a goal ends it.
- A penalty waits only for the three reasons above, and never for ever. One that costs a skater
  never pauses, and any other that's under way is paused just while its player has one of those to
  finish.
- Each team has from three to five skaters. Until there's an overtime, it's one short of five for
  each running penalty that costs a skater, up to two. No player has two of those running, and where
  a third waits its turn, no team has more than two.
- Only an unmatched minor is cut short or washed out, and each by a goal of its own, which the other
  team scored in that second and not on a penalty shot.
- Only a delayed minor, bench minor or half of a double minor is washed out, by a goal at its own
  stoppage, and only where goals end minors. It starts and ends as it's called, costs no skater, and
  puts nobody in the box or out of it.
- Every penalty that isn't over has someone in the box, unless an ejection excuses it, and none that
  costs a skater is excused. Nobody is let out until all that they're sitting for is over, or is
  excused at that stoppage.
- Each player's counts are those of their own penalties so far, in whatever order they were entered.
  They're ejected just if a count has reached its limit, or they have a match penalty or a game
  misconduct, and are then never in the box. Which words name a stick infraction is only tested.

**These hold of each step.** That a game takes all of the steps, in the right order, is only tested.

- A stopped clock keeps its time. A started one loses exactly the time that passes on the device,
  down to 0:00.
- Every penalty whose turn has come is running before a goal is judged, even after another goal in
  the same second.
- A goal ends a minor only against the team with fewer skaters. Of those that it may end, it then
  does end the one with the least left, unless it was a penalty shot or the rule is off. That it may
  end any running, unmatched minor is only tested.
- A goal that ends no running minor does wash out a delayed one, if it may. The other calls stand,
  and a double minor leaves one ordinary minor. That it takes the one that was entered first is only
  tested.
- Where calls cancel, each team is left with just the minors and majors that it took more of than
  the other, apart from any that's washed out. One minor each is 4 on 4 only under that setting, and
  at five a side with nobody short or about to be, so it never leaves a team with three.
- A stoppage's calls can only start, pause, resume or excuse an earlier penalty, or hand it to a
  sub. A sub takes over only from someone who's ejected, or who stays in the box for another.
- At each faceoff, in overtime too, each of a team's first two penalties on the board is worth one
  skater. Skaters are added only to keep a team from dropping below three.
- At a whistle, everyone whose time is up leaves. During play, whoever finished first goes on for
  each skater that the team gets back, as long as anyone's time is up.
- Nobody just vanishes from the box. Whoever was there still is, or has been let out or ejected.
- A stoppage never changes an earlier ejection, and a new one is for the first reason that holds.
  The player never comes out of the box after that stoppage.

**These hold of corrections, edits and settings.**

- After a correction, the clock and the box are at the time that was asked for, and all of the above
  holds. An entry moves just if it would be in the future, or it's at or after the present whistle
  and the timekeeper asked for that.
- A correction never joins two stoppages. It never splits one, or swaps two, except perhaps where a
  buzzer meets the top of the next period. Stoppages are played in order, each with only its own
  calls.
- Changing or removing an entry touches no other, and a pencil that leaves its time alone leaves it
  at its stoppage. Nothing else loses an entry, apart from replacing the whole game, as Undo and New
  game do.
- New settings leave the length and the clock of a period that's under way alone. They change
  nothing that an ended game's sheet is made from, and resuming it doesn't change its settings.
  Those that were saved last are always kept. That New game takes them is only tested.

**These hold of the game sheet.**

- Each penalty that was entered has one row, and there are no others. Its Start and End are the
  penalty's first start and last end, to the second. Writing those as text is only tested.
- A time that hasn't come yet is the forecast's, marked "due". So is a start at the buzzer, until
  the next period is set up. Once the game is over, "Never" or "End of game" replaces it.
- A washed-out minor's Start and End, and a half-washed-out double minor's Start, are the time of
  the goal that's credited with it. That it's the right goal is only tested.

## What's checked as it runs

- A saved game is refused if a value is out of range or its entries' ids are out of order. Its
  entries' times aren't checked against its clock or its periods. Only the forms do that.
- A correction must be within the period's length. The form and the nudges see to that first.

## What's only tested

All that isn't listed as proved is only tested. These are tried on random games:

- Starts, ends and strength are compared with a separate second-by-second model, through overtime
  and corrections. That checks which stoppage an entry joins, and that every goal, whistle and
  buzzer reaches the box.
- The forecast goes on from the box as it stands, there's always someone to go on for a skater
  regained, and each goal is credited with the right minor.
- The choice of what to cancel is compared with every other choice.
- Ejections are compared with a count by hand, and with the same game with game misconducts written
  in. Wash-outs are compared with the same game with those minors left out.
- A sub comes in only when needed, a Note says "#12 sat" only if #12 did, and just those who leave
  the box are announced. Random taps check the overdue warning too, but with no server or ejection,
  so those have tests of their own.

Worked examples check the order of the penalties at one stoppage, who sits for whom, who's next,
which penalty is named as ejecting, who's one short, and the announcements. They also cover the rest
of the sheet and its download, the forms and their fit on a phone, undo, saving, two tabs at once,
and what the page passes to the rules and shows.

The tests check when a beep is asked for, but not the sound itself. Keeping the screen awake has no
test.

## For a programmer

`stet test` runs the tests, `stet prove` proves the claims, and `stet release` writes the site to
site/dist.

A game is saved as its settings, its clock and a log of taps. Every release and ejection is worked
out afresh from those, so there's none stored for a correction to miss. The rules are in
site/src/rules, so start with game.stet and replay.stet there. The sheet is site/src/sheet.stet, and
the page tests share the helpers in site/src/timekeeper.tests.

Keep each spec function and slow model apart from the code that it checks, however alike they look.

Of Stet's parts, the page uses the look, icons, extra/data_table, extra/undo, and the dialog,
toasts, tabs, menus, tooltips, shortcuts and combobox widgets. The tables' sorting and paging are
off, since a game sheet is read in the order of play. The rink and the timeline are drawn by hand,
as there's no part for charts.
