# Reviews

Bugs 1, 2, 4, 5 and 6 below are fixed, and the owner has answered the questions. What was left as it
is, including bug 3, is under "Limits" in README.md.

## 2027-01-08, after wash-outs

I tried wash-outs against a running minor, a major, a minor that runs out in that second and a
buzzer, and then with pencils, removals, nudges, undo, a reload, a second tab, and a new game that
was undone. I tried named servers together with matching and ejections, the keys inside a form, full
storage and a damaged save. In Chromium I tried the form at 390 by 800 with the longest team names,
the print layout with odd names, 800 random taps, and a brawl of 132 penalties, where a tap took
under 0.1 s. 4,000 random games, through overtime, gave no panic in the box, the sheet or the
timeline.

I found no bug in wash-outs. All three bugs involve **Served by**. Each begins with a new game on the
usual settings, in the 1st period.

### Bugs, worst first

**1. A teammate who's named for an excused penalty is held too long for their own.**

- **Input.** At 19:00, a match penalty to Home #4, served by #12, and a major to Visitors #9. They
  cancel, #4's is "Excused", and Home's box is empty, so #12 plays on. At 18:00, a minor each to Home
  #12 and Visitors #7.
- **Right answer.** Both minors run from 18:00 to 16:00, as they do if Served by was left blank.
  Nobody sits for an excused penalty, so #12 has nothing to wait behind.
- **What it did.** #7's ends at 16:00, but #12's box says "Follows another, starts at 14:00" and "Out
  at the first whistle after 12:00". He sits six minutes for a minor, and the sheet gives 14:00 to
  12:00. #4's Note says "#12 sat", though he never sat for it.
- **Also.** Leave out #7's minor, and #12 isn't put in the box for his own. It shows "sub for #12",
  and at 16:00 "Let out Home sub for #12". He has no misconduct, cancelled penalty or ejection, so he
  should sit himself.
- **Also.** After bug 2's input, a misconduct to #12 at 17:00 should end at 7:00. It starts at 9:00
  and ends at 2nd 19:00, so he sits 18 minutes.

**2. A teammate who's sitting for a player is never let out, if that player is ejected.**

- **Input.** At 19:00, a misconduct to Home's goalie, #30, served by #12. At 18:00, a game misconduct
  to #30.
- **Right answer.** "Let out Home #12" at 18:00, since the misconduct is excused and #12 isn't
  ejected. README.md says that the panel says who to let out, and that everyone who leaves the box is
  announced.
- **What it did.** #12 vanishes from the box, and the panel says only "Home #30 is ejected: game
  misconduct". There's no "Let out" and no overdue warning, then or at a whistle after 9:00, when his
  time would have been up. The same happens when he sits for a cancelled minor and #30 reaches a
  limit.

**3. Served by is ignored without a word, if the player already has a penalty to finish.**

- **Input.** At 19:00, a minor to Home #4. At 18:30, a match penalty to #4, served by #12.
- **Right answer.** #4 is ejected, so #12 sits, and is let out at 12:00. README.md says that a
  teammate shows as "sub for #4" unless Served by names them. Nobody else was named.
- **What it did.** The box shows "sub for #4", and at 12:00 "Let out Home sub for #4". Neither Note
  says "#12 sat", though the pencil still shows 12. The same happens at one stoppage: with a
  Penalties limit of 2, give #4 two minors, and name #12 on the second, which is the one that ejects.

### For the owner to decide

- **Should Served by refuse someone who's already in the box?** A minor to Home #12 at 19:00, and one
  to #30 at 18:30, served by #12, are taken with no warning. The second waits until 17:00, so it's 4
  on 5 where any other server would make it 3 on 5. One slip of a number costs a two-man advantage.
- **Should "High sticking" and "Cross checking" count as stick infractions?** Typed without the
  hyphen they count as none, so at a limit of 2 a player with both isn't ejected.
- **Should a nudge at the top of a period part a call from the last buzzer?** A Visitors goal at 1st
  0:00 washes out a delayed Home minor that's entered at 2nd 20:00. Tap "−1 s" and then "+1 s". Every
  time is as it was, but the minor is now served, and it's 4 on 5.
- **Should a goal's row name a bench minor's server?** It says "Ends #12's minor", though #12 has no
  penalty. A wash-out says "the bench minor".
- **Should a save that can't be read be kept?** The page says that it couldn't read it, and the next
  tap on Start clock writes over it. A save that's readable but has an impossible time, such as 1st
  50:00, is shown and timed with no warning. I got those only by editing the save.
- README.md's two open questions still stand, and the page does as they say.

## 2027-01-08, a second look

I looked where the review above didn't. In Chromium I tried releases that fall while a form is open,
double taps on a phone, a tablet and a desktop, the space bar after its button has gone, the beep's
tones, the wake lock, and a reload with the clock running. I also tried stacked penalties carried
into overtime, the download with an odd team name, a second correction after one that overshot, and
Served by where only some of a player's minors are cancelled. I didn't listen to the beep, or try
another browser.

I found three more bugs, numbered on from those above, which are still open. Each begins with a new
game on the usual settings, in the 1st period.

### Bugs, worst first

**4. A release at a whistle is never seen, if the clock is started from the Penalty form.**

- **Input.** At 19:00, a misconduct to Home #4. Play past 9:00, so his box says "Out at the next
  whistle". At 8:31 tap Penalty for the Visitors, which stops the clock, and type 9. The puck drops,
  so tap the form's own "Start clock", and then "Add penalty".
- **Right answer.** The timekeeper is told to let #4 out at that whistle, or else warned that he
  missed it. README.md says that the panel says who to let out, and that everyone who leaves the box
  is announced. The form has a Start clock so that it can be used this way.
- **What it did.** #4 vanishes from the box as the form opens. "Let out Home #4" is wholly hidden
  behind the form, at 1280 by 800 and at 390 by 800, and the form doesn't repeat it. It's gone once
  the clock starts. There's no overdue warning then, or at the next whistle. So he's left sitting,
  while the page shows an empty box and the sheet says "let out at 1st 8:31".

**5. A teammate who served half of a double minor is held too long for their own penalty.**

- **Input.** At 19:00, a double minor to Home #4, served by #12, and a minor to Visitors #9. Half is
  cancelled. #12 sits for the other half and is let out at 17:00, and #4 sits on until 15:00. At
  16:30, a minor each to Home #12 and Visitors #7.
- **Right answer.** Both minors run from 16:30 to 14:30, as they do if Served by was left blank. #12
  has been let out, so he has nothing to wait behind.
- **What it did.** #7's ends at 14:30, but #12's box says "Follows another, starts at 15:00" and "Out
  at the first whistle after 13:00". He sits 3:30 for a minor, and the sheet gives 15:00 to 13:00. A
  misconduct to #12 at 16:30 likewise ends at 5:00, and not 6:30. This looks like bug 1, but nobody
  is ejected and nothing is excused.

**6. After a correction overshoots, the next one moves a penalty from an earlier stoppage.**

- **Input.** A minor to Home #4 at 19:30. Play to 19:25, tap a Visitors goal, and correct the clock to
  19:30, as in the ticket's case 8. That was a slip for 19:10, so correct it to 19:10, and choose "The
  clock was behind".
- **Right answer.** Only the goal moves, so #4's row is Called 19:30, Start 19:30 and End 19:10. The
  form says "What you entered at this whistle moves", and README.md says that the two stoppages stay
  separate. It also lists as proved that a correction moves only an entry that would be in the future
  or is at the present whistle.
- **What it did.** The minor moves too, with no warning, and its Called, Start and End are all 19:10.
- **Also.** A minor to Home #4 at 19:30, play to 19:29, and a minor to Visitors #9. Tap "+1 s" and
  then "−1 s". #4's is now called at 19:29, and he's out at 17:29, where it was 17:30.

### For the owner to decide

- **Who should sit when only some of a player's minors are cancelled?** Give Home #4 two minors and
  Visitors #9 one, and name #12 on #4's first. That's the one that's cancelled, so #4 is out after two
  minutes and #12 sits for four. Name #12 on both, and the box has #12 and "sub for #12", but no #4.
  And a goalie whose double minor is half cancelled is put in the box, though Served by names a
  teammate.
- **Should Served by on a game misconduct name the sub?** Give #4 a major, and then a game misconduct
  served by #12. The form takes it, but the box shows "sub for #4", and #12 is nowhere on the sheet.
- **Should correcting a stopped clock count as a whistle?** It does, so it says "Let out" for a
  cancelled minor whose time is up by then. If the clock was never started and play is still on, that
  sends on a sixth skater.
- **Should a whistle wipe a release that's a second old?** If #4 is out at 18:00 and the whistle goes
  at 17:59, "Let out Home #4" goes at once, and his box is empty. In play it stays for five seconds.
- **Should a reload say what it cost?** After one with the clock running, Beep is still on but is
  silent until the next faceoff, even after a tap on the page. A release that falls while the page is
  closed gets no overdue warning.
- **Should an ended game take a goal?** A stray tap on Goal changes the final score, with no Resume
  and no warning. The screen is also still kept awake after the game has ended.
- **Should a team's total count penalties as Players does?** A double minor is "1 penalty" in the
  total and 2 in Players. A game misconduct is one in the total and none in Players.
