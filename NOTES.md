# Notes

## Rules that must always hold
1. A ball never bends to beat me. Its flight follows from its kick, its spin and its bounces, and
   only my own hands can change it.
2. I get credit for a save only if the ball, left alone, would have broken glass. I get it once.
3. Each pane breaks only once, only when a ball hits it, and stays broken. A pane that I buy for its
   hole is a new one, and can itself break once.
4. A ball that I catch breaks nothing, but while I hold it I can't stop another.
5. A ball that I punch stays live, and can still break glass.
6. The final view shows exactly the panes that survived.
7. While I can see the game, an unfinished day is lost only if I answer Y to the question that Q
   asks, or press Ctrl-C.
8. Being asked costs me nothing: if I play on, the balls, the panes and the keeper are just as they
   were.
9. Every new pane is paid for. My saves in hand are always this week's saves less 3 for each pane
   bought, and never below 0, however I quit and come back. A pane that I take back no longer counts
   as bought, and one that has broken can't be taken back.
10. Within a week, a hole is filled only when I buy its pane, and never during a day.
11. Coming back gives me just the week that was last written, hole for hole.
12. A purchase, and then U straight after it, leave the week just as it was before the purchase.
13. One press of U takes back one pane at most.
14. A finished day's Panes and Saves never change, nor does an evening's Bought once the next day has
    begun. But leaving that day unfinished puts me back at the evening before, where G still works.
15. A run never overwrites a week that it hasn't read or written.
16. When I leave by a key, either my week as it stands has been written, or I'm told that it wasn't.

## Other rules
- A punch that comes back and breaks any pane is no save, so a punch is credited only once the ball
  is out of play.
- "The untouched ball" is the ball as it was kicked. So punching a harmless shot toward the glass
  and then catching it earns nothing.
- Whether a ball would have broken glass is judged at the moment when it would have arrived. If
  another ball breaks that pane first, the catch is no save. Two balls that are stopped on their way
  to one pane are two saves.
- If two balls reach a pane in the same tick, the one that was kicked first breaks it.
- A ball's center decides what it hits. The tracery is stone, and a broken pane lets a ball through
  into the nave. Balls don't hit the scaffolding, each other or the keeper's body.
- A ball is out of play when it lands, though a kick may skip off the yard once on its way in.
- The keeper reaches only a ball that's coming toward the wall, in his own story of the scaffolding.
  His hands stay up for 0.7 s, and a punch lasts for about half a second. Each stops one ball, which
  is the one that was kicked first if two are in reach.
- While his hands are free, C or X starts a catch or a punch afresh, and takes the place of one
  that's under way. So holding the key keeps his hands out. When a punch meets a ball or runs out,
  he can only run for 0.2 s.
- With a ball in his hands he can run, but can't start a climb, a punch or a dive. He throws it back
  by himself, and that throw is harmless.
- A dive ends any climb, on the nearest plank, where he lies still for 0.6 s.
- A punch goes to the side of him that the ball is on, or in a dive the way he's going. The further
  he stretches, the faster the ball keeps coming toward the wall. It keeps its spin, and can be
  caught or punched again. Meeting it ends his run or dive.
- A day has three periods, each faster than the last, and always runs to its end. Of its 60 kicks,
  33 are bound for a pane, whole or not. No kick is aimed at the tracery, or leaves the screen on
  its way in.
- The top bar has the latest news. But for a second a broken pane comes before anything else, and
  a ball that he touched comes before "Well left."
- No text covers the wall. A period's advice, the notice of a pause and Q's question go over the
  yard.
- Without `--week`, the final view offers the same day again, or the next, and no file is read or
  written.
- The shadow of a ball that's coming in has a bright rim, which no hole has. In characters, it's `%`
  and a hole is blank.
- Play pauses if the terminal becomes too small, or once a frame has waited a second for the terminal
  to take it. It stays paused until I play on, and pauses again at once if that frame is still waiting.
- During play or a pause, Q stops the day and asks "Leave this day unfinished?" Y then quits, with
  exit status 0 and no final view. P, Esc, Enter or N plays on. Every other key does nothing, Q
  included, and isn't remembered. Y and N do nothing anywhere else. Capitals count as small letters.
- Q quits at once from the opening view, the final view and the week's view, and while the terminal
  is too small. Ctrl-C quits from anywhere, with exit status 130.
- The question outlasts a resize. While the terminal is too small to show it, no key answers it.

### The week
- `--week FILE` plays Monday to Friday. Monday is day N of `--seed N`, or a random day, and has a
  whole window. Each later day has the next number, which after 4294967295 is 0, and the window as
  the evening left it. Stopping a ball that's bound for an old hole is no save.
- A day's final view names the weekday, and counts that day's saves alone. R does nothing there.
  Enter leads from it, and from the opening view, to the week's view, where Enter begins the next day.
- A day's saves go into my hand when it ends, and carry over. A pane costs 3, and the glazier sets 4
  an evening at most.
- The marker starts each evening, and each run, on the first hole. It goes from the center through
  the inner ring and then the outer, each clockwise from 12 o'clock, and wraps round. After a
  purchase it moves to the next hole.
- When G can't buy, the view gives the first of "No holes", "No more tonight" and "Not enough saves"
  that applies. The words stay until I move the marker, press U or begin a day.
- In the week's view, U takes back the last pane that I bought this evening. Its place is a hole
  again, with the marker on it, and its 3 saves come back. It no longer counts in Bought, or toward
  tonight's four. Beginning a day makes my purchases final, and so does quitting.
- With no such pane, U says "Nothing to take back", where G's reasons go. The words stay until I move
  the marker, press G or begin a day.
- The week is over after Friday, or when a day ends with no pane and fewer than 3 saves in hand. Its
  result is the panes that are left. G, U and Enter then do nothing and aren't offered, though the
  marker still moves. B, only there, sets up a new week from the number after the last day played, and
  keeps the best result.
- While the terminal is too small to show the week's view, only Q and Ctrl-C work there. Enter still
  works at the opening and final views, and R at a final view without `--week`.
- FILE is written when a week begins, the moment a day ends and after each pane that's bought or
  taken back, and at no other time but on leaving, as below. A write is all or nothing. An unfinished
  day counts for nothing. If FILE exists, `--seed` is ignored.
- If FILE can't be read or created, or doesn't hold a complete week whose totals add up, it's named
  on standard error and left untouched, and the exit status is 1. That includes a week that breaks
  the rules above, such as one with a pane that was bought before it could be paid for, or with more
  than 33 saves in a day.
- If a later write fails, play goes on, and the final view and the week's view say "Not saved" until
  one succeeds.
- A write fails, and leaves FILE untouched, if FILE holds anything but the week that this run last read
  or successfully wrote. Play goes on with this run's own week, and the warning is "Not saved: the file
  has changed". Each write checks afresh, and creates FILE if it's missing. It's the week that counts,
  and not how its JSON is laid out. A FILE that can't be read gets the plain "Not saved".
- Runs take turns to write, so of two that write different weeks at once, one succeeds and the other
  gets that warning. A write that has waited 10 s for its turn fails. Of two runs that both start with
  no FILE, the second carries on with the first one's week.
- If the last write failed, leaving by Q, Y or Ctrl-C tries once more, by the same rule, and asks
  nothing. If that fails too, standard error says that the week wasn't saved, with FILE's name and the
  reason, once the terminal is restored. The exit status is then 1, or still 130 for Ctrl-C.
- A signal doesn't try a failed write again.
- A write that reported an error doesn't count as this run's, even if it reached FILE.
