# Reviews

## 2027-01-08, after wash-outs

I tried wash-outs against a running minor, a major, a minor that runs out in that second and a
buzzer, and then with pencils, removals, nudges, undo, a reload, a second tab, and a new game that
was undone. I tried named servers together with matching and ejections, the keys inside a form, full
storage and a damaged save. In Chromium I tried the form at 390 by 800 with the longest team names,
the print layout with odd names, 800 random taps, and a brawl of 132 penalties, where a tap took
under 0.1 s. 4,000 random games, through overtime, gave no panic in the box, the sheet or the
timeline.

I found no bug in wash-outs. All three bugs involve **Served by**. Each begins with a new game on the
usual settings, in the 1st period.

### Bugs, worst first

**1. A teammate who's named for an excused penalty is held too long for their own.**

- **Input.** At 19:00, a match penalty to Home #4, served by #12, and a major to Visitors #9. They
  cancel, #4's is "Excused", and Home's box is empty, so #12 plays on. At 18:00, a minor each to Home
  #12 and Visitors #7.
- **Right answer.** Both minors run from 18:00 to 16:00, as they do if Served by was left blank.
  Nobody sits for an excused penalty, so #12 has nothing to wait behind.
- **What it did.** #7's ends at 16:00, but #12's box says "Follows another, starts at 14:00" and "Out
  at the first whistle after 12:00". He sits six minutes for a minor, and the sheet gives 14:00 to
  12:00. #4's Note says "#12 sat", though he never sat for it.
- **Also.** Leave out #7's minor, and #12 isn't put in the box for his own. It shows "sub for #12",
  and at 16:00 "Let out Home sub for #12". He has no misconduct, cancelled penalty or ejection, so he
  should sit himself.
- **Also.** After bug 2's input, a misconduct to #12 at 17:00 should end at 7:00. It starts at 9:00
  and ends at 2nd 19:00, so he sits 18 minutes.

**2. A teammate who's sitting for a player is never let out, if that player is ejected.**

- **Input.** At 19:00, a misconduct to Home's goalie, #30, served by #12. At 18:00, a game misconduct
  to #30.
- **Right answer.** "Let out Home #12" at 18:00, since the misconduct is excused and #12 isn't
  ejected. README.md says that the panel says who to let out, and that everyone who leaves the box is
  announced.
- **What it did.** #12 vanishes from the box, and the panel says only "Home #30 is ejected: game
  misconduct". There's no "Let out" and no overdue warning, then or at a whistle after 9:00, when his
  time would have been up. The same happens when he sits for a cancelled minor and #30 reaches a
  limit.

**3. Served by is ignored without a word, if the player already has a penalty to finish.**

- **Input.** At 19:00, a minor to Home #4. At 18:30, a match penalty to #4, served by #12.
- **Right answer.** #4 is ejected, so #12 sits, and is let out at 12:00. README.md says that a
  teammate shows as "sub for #4" unless Served by names them. Nobody else was named.
- **What it did.** The box shows "sub for #4", and at 12:00 "Let out Home sub for #4". Neither Note
  says "#12 sat", though the pencil still shows 12. The same happens at one stoppage: with a
  Penalties limit of 2, give #4 two minors, and name #12 on the second, which is the one that ejects.

### For the owner to decide

- **Should Served by refuse someone who's already in the box?** A minor to Home #12 at 19:00, and one
  to #30 at 18:30, served by #12, are taken with no warning. The second waits until 17:00, so it's 4
  on 5 where any other server would make it 3 on 5. One slip of a number costs a two-man advantage.
- **Should "High sticking" and "Cross checking" count as stick infractions?** Typed without the
  hyphen they count as none, so at a limit of 2 a player with both isn't ejected.
- **Should a nudge at the top of a period part a call from the last buzzer?** A Visitors goal at 1st
  0:00 washes out a delayed Home minor that's entered at 2nd 20:00. Tap "−1 s" and then "+1 s". Every
  time is as it was, but the minor is now served, and it's 4 on 5.
- **Should a goal's row name a bench minor's server?** It says "Ends #12's minor", though #12 has no
  penalty. A wash-out says "the bench minor".
- **Should a save that can't be read be kept?** The page says that it couldn't read it, and the next
  tap on Start clock writes over it. A save that's readable but has an impossible time, such as 1st
  50:00, is shown and timed with no warning. I got those only by editing the save.
- README.md's two open questions still stand, and the page does as they say.
