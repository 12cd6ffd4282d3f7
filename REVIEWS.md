# Reviews

## 2027-01-09, of d3db6b5
No bug was found.

### For the owner to decide
Each of these was seen in the built program. NOTES.md allows them all, but each could hurt a player or
the game. A row is given as panes, saves, bought.

1. **Too many presses of U can lose panes that G can't put back.** U goes on into earlier evenings,
   while G still sets only 4 tonight. Start from a FILE whose Monday is day 9 and ended with 30 saves,
   and with holes at the center and the inner panes from 12 to 8 o'clock. Buy 4, hold C through
   Tuesday, and buy 4 more, which makes 7 panes. Holding U then leaves 1, and G stops at 5 with "No
   more tonight". The saves do come back, but Wednesday is played with 2 panes fewer.
2. **A pane can earn saves for a day, and then be refunded in full.** With `--week w --seed 9`, hold C
   through Monday, buy the inner pane at 12 o'clock, hold C through Tuesday, and press U. The rows are
   6, 5, 0 and 3, 5, 0, with 10 in hand. With no purchase they're 6, 5, 0 and 3, 1, 0, with 6 in hand.
   So the window is the same and nothing was bought, but a pane that cost nothing earned 4 saves.
   This and 1 both bear on the second open question in NOTES.md.
3. **Q at "Not saved" drops what wasn't written, without trying again or asking.** Move FILE's folder
   away, buy a pane, put the folder back and press Q. The exit status is 0, nothing is printed, and
   FILE doesn't have the pane. No key just saves again.
4. **A run overwrites whatever FILE has become, without warning.** Leave a run at Monday evening,
   replace FILE with a finished week whose best is 13, as a second run would, and press G. FILE is
   back at Monday, with a best of 0. A FILE that was replaced by other text is overwritten too.

### What was tried
- **FILE:** links to a file and to a folder, a dangling link and a loop, `..`, long, odd and non-UTF-8
  names, a folder, and /dev/null. Contents that were cut short, doubled, wrapped, indented or deeply
  nested, or had a byte-order mark, an extra or repeated field, or a number out of range. Each was
  used correctly or refused by name. A named pipe with no writer just waits.
- **Keys and the terminal:** 300 presses of G and U in one burst, capitals, Esc and then U, Ctrl-U, a
  paste, stray keys at Q's question, and sizes from 1x1 to 500x22 and 72x200. A whole day took 160 s
  at 80x24 and 165 s at 380x100, with the same result.
- **Play:** 1,500 weeks (4,714 days) of random moves, purchases and U, through a caller that isn't
  committed. Every day ended, and nothing panicked. Each day's saves agreed with a separate count
  from the untouched flights, leaving aside ties within a tick. Every week came back the same from
  its JSON.
