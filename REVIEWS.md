# Reviews

## 2027-01-09, of d3db6b5
No bug was found.

### For the owner to decide
Each of these was seen in the built program. NOTES.md allows them all, but each could hurt a player or
the game. A row is given as panes, saves, bought.

1. **Too many presses of U can lose panes that G can't put back.** U goes on into earlier evenings,
   while G still sets only 4 tonight. Start from a FILE whose Monday is day 9 and ended with 30 saves,
   and with holes at the center and the inner panes from 12 to 8 o'clock. Buy 4, hold C through
   Tuesday, and buy 4 more, which makes 7 panes. Holding U then leaves 1, and G stops at 5 with "No
   more tonight". The saves do come back, but Wednesday is played with 2 panes fewer.
2. **A pane can earn saves for a day, and then be refunded in full.** With `--week w --seed 9`, hold C
   through Monday, buy the inner pane at 12 o'clock, hold C through Tuesday, and press U. The rows are
   6, 5, 0 and 3, 5, 0, with 10 in hand. With no purchase they're 6, 5, 0 and 3, 1, 0, with 6 in hand.
   So the window is the same and nothing was bought, but a pane that cost nothing earned 4 saves.
   This and 1 both bear on the second open question in NOTES.md.
3. **Q at "Not saved" drops what wasn't written, without trying again or asking.** Move FILE's folder
   away, buy a pane, put the folder back and press Q. The exit status is 0, nothing is printed, and
   FILE doesn't have the pane. No key just saves again.
4. **A run overwrites whatever FILE has become, without warning.** Leave a run at Monday evening,
   replace FILE with a finished week whose best is 13, as a second run would, and press G. FILE is
   back at Monday, with a best of 0. A FILE that was replaced by other text is overwritten too.

### What was tried
- **FILE:** links to a file and to a folder, a dangling link and a loop, `..`, long, odd and non-UTF-8
  names, a folder, and /dev/null. Contents that were cut short, doubled, wrapped, indented or deeply
  nested, or had a byte-order mark, an extra or repeated field, or a number out of range. Each was
  used correctly or refused by name. A named pipe with no writer just waits.
- **Keys and the terminal:** 300 presses of G and U in one burst, capitals, Esc and then U, Ctrl-U, a
  paste, stray keys at Q's question, and sizes from 1x1 to 500x22 and 72x200. A whole day took 160 s
  at 80x24 and 165 s at 380x100, with the same result.
- **Play:** 1,500 weeks (4,714 days) of random moves, purchases and U, through a caller that isn't
  committed. Every day ended, and nothing panicked. Each day's saves agreed with a separate count
  from the untouched flights, leaving aside ties within a tick. Every week came back the same from
  its JSON.

## 2027-01-09, a second review, of 5a2a939
One small bug was found, which takes a FILE that the game didn't write. None was found in play.

### Bug
1. **A FILE with more saves than a day can give is accepted.**
   - **Input:** `--week w`, where w says that Monday's 60 kicks made 60 saves and also broke 19 panes:

         {"monday":1,"rows":[{"panes":0,"saves":60,"bought":0}],"in_hand":60,"best":0,
          "rose":{"whole":[false,false,false,false,false,false,false,false,false,false,
          false,false,false,false,false,false,false,false,false]}}

   - **Right answer:** w is named on standard error and left untouched, with exit status 1. NOTES.md
     says so of a week whose totals don't add up, or that "breaks the rules above". By those rules a
     save breaks no pane, so this day needs 79 balls. And only 33 kicks are bound for a pane, so no
     day has more than 33 saves.
   - **What it did:** it showed 60 saves in hand, sold 4 panes for them, and wrote over w. A Monday
     with 19 panes and 34 saves is accepted too. One with 61 saves is refused.

### For the owner to decide
These were seen in the built program, and no rule forbids them. The four above are still open.

5. **Play goes on unseen while the terminal takes no output,** as over a stalled connection. With
   `--seed 2` in 24-bit color, stop reading the terminal 7 s into the day, for 40 s. The day goes from
   kick 1 to kick 12, and from 19 panes to 14. A terminal that's too small does pause it.
6. **Enter works at a final view that's too small to see.** Finish `--seed 2` without `--week`, shrink
   the terminal to 71x22 and press Enter. Nothing seems to happen, and the screen offers only Q. But on
   enlarging it the result has gone, and a new day is paused at its start.

### What was tried
- **Every day that can be chosen at random,** 0 to 99,999, and the 20,000 highest, through a caller
  that isn't committed. Each has 60 kicks, with 33 bound for a pane. No kick hits the tracery, each
  threat is within reach of the scaffolding for at least 7 ticks, and no untouched day lasts over 167 s.
- **Punches:** 3,000 days with a keeper who punches or dives at all that he can, which made 123,334
  punched balls. Every day ended, and nothing panicked, in play or in 144,744 frames of varied sizes.
- **The picture:** play and the week's window at 72x22 in 256 colors, and 16 settings of TERM,
  NO_COLOR and the like. In characters, the keeper and the ball can hide a shadow for over a second.
- **The process:** Ctrl-Z in play and at Q's question, SIGSTOP, four signals that end it, a hangup,
  Ctrl-S, and pipes in, out and into itself. No time passes while it's suspended, but `fg` plays on at
  once, with no pause.
- **Keys and options:** function and keypad keys, mouse and focus reports, half an escape sequence and
  bad UTF-8, at the week's view. None was taken for Q or G, though Alt-G buys, as Esc and then G.
  Empty, repeated and out-of-range options, and `-` for FILE.
- **FILE:** its mode is kept, and a second hard link keeps the old week. A write that hits a limit on
  file size says "Not saved", and leaves FILE whole and nothing beside it.
- **The week, on the built program:** the ticket's cases 2 to 6, and a Friday whose number wraps to 0,
  played through to B. Leaving a day that was begun by a second Enter gives the evening back.
