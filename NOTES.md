# Notes

FILE is the file that `--week` names.

## Rules that must always hold
1. A ball never bends to beat me. Its flight follows from its kick, its spin and its bounces, and
   only my own hands can change it.
2. I get credit for a save only if the ball, left alone, would have broken glass. I get it once.
3. Each pane breaks only once, only when a ball hits it, and stays broken. A pane that I buy for its
   hole is a new one, and can itself break once.
4. A ball that I catch breaks nothing, but while I hold it I can't stop another.
5. A ball that I punch stays live, and can still break glass.
6. The final view shows exactly the panes that survived.
7. While I can see the game, an unfinished day is lost only if I answer Y to the question that Q
   asks, or press Ctrl-C.
8. Being asked costs me nothing: if I play on, the balls, the panes and the keeper are just as they
   were.
9. Every new pane is paid for. My saves in hand are always this week's saves less 3 for each pane
   bought, and never below 0, however I quit and come back.
10. Within a week, a hole is filled only when I buy its pane, and never during a day.
11. Coming back gives me just the week that was last written, hole for hole.
12. One press of U takes back one pane at most, and never one that has broken. That pane no longer
    counts as bought, so a purchase, and then U straight after it, leave the week just as it was.
13. A run never overwrites a week that it hasn't read or written. A write that reported an error
    doesn't count as this run's, even if it reached FILE.
14. A finished day's Panes and Saves never change, nor does an evening's Bought once the next day has
    begun. But leaving that day unfinished puts me back at the evening before, where G still works.
15. When I leave by a key, either my week as it stands has been written, or I'm told that it wasn't.

## Other rules

### Play
- A punch that comes back and breaks any pane is no save, so a punch is credited only once the ball
  is out of play.
- "The untouched ball" is the ball as it was kicked. So punching a harmless shot toward the glass
  and then catching it earns nothing.
- Whether a ball would have broken glass is judged at the moment when it would have arrived. If
  another ball breaks that pane first, the catch is no save. Two balls that are stopped on their way
  to one pane are two saves.
- If two balls reach a pane in the same tick, the one that was kicked first breaks it.
- A ball's center decides what it hits. The tracery is stone, and a broken pane lets a ball through
  into the nave. Balls don't hit the scaffolding, each other or the keeper's body.
- A ball is out of play when it lands, though a kick may skip off the yard once on its way in.
- The keeper reaches only a ball that's coming toward the wall, in his own story of the scaffolding.
  His hands stay up for 0.7 s, and a punch lasts for about half a second. Each stops one ball.
- While his hands are free, C or X starts a catch or a punch afresh, and takes the place of one
  that's under way. So holding the key keeps his hands out. When a punch meets a ball or runs out,
  he can only run for 0.2 s.
- With a ball in his hands he can run, but can't start a climb, a punch or a dive. He throws it back
  by himself, and that throw is harmless.
- A dive ends any climb, on the nearest plank, where he lies still for 0.6 s.
- A punch goes to the side of him that the ball is on, or in a dive the way he's going. The further
  he stretches, the faster the ball keeps coming toward the wall. It keeps its spin, and can be
  caught or punched again. Meeting it ends his run or dive.
- A day has three periods, each faster than the last, and always runs to its end. Of its 60 kicks,
  33 are bound for a pane, whole or not. No kick is aimed at the tracery, or leaves the screen on
  its way in.
- After day 4294967295 comes day 0.

### The screen and the keys
- The top bar has the latest news. But for a second a broken pane comes before anything else, and
  a ball that he touched comes before "Well left."
- No text covers the wall. A period's advice, the notice of a pause and Q's question go over the
  yard.
- Capitals count as small letters.
- Q asks "Leave this day unfinished?" during play or a pause, and anywhere else quits at once. Y quits
  with exit status 0 and no final view. A key that doesn't answer does nothing, Q included, and isn't
  remembered. Y and N do nothing anywhere else. Ctrl-C's exit status is 130.
- While the terminal is too small, Q quits at once. No key answers the question, which outlasts the
  resize, and only Q and Ctrl-C work at the week's view. Enter still works at the opening and final
  views, and R at a final view without `--week`.
- If I play on while a frozen terminal is still keeping its frame waiting, play pauses again at once.

### The week
- Monday has a whole window. A day's final view names the weekday, and counts that day's saves alone.
  R does nothing there.
- The marker starts each evening, and each run, on the first hole. It goes from the center through
  the inner ring and then the outer, each clockwise from 12 o'clock, and wraps round. G moves it on to
  the next hole, and U puts it on the hole that it has opened.
- When G can't buy, the view gives the first of "No holes", "No more tonight" and "Not enough saves"
  that applies. When U has no pane, it says "Nothing to take back". The words stay until I move the
  marker, press the other of those keys or begin a day.
- Once the week is over, G, U and Enter do nothing and aren't offered, though the marker still moves.
  B's new week begins from the number after the last day played.

### FILE
- Without `--week`, no file is read or written. If FILE exists, `--seed` is ignored. Of two runs that
  both start with no FILE, the second carries on with the first one's week.
- FILE can't be used, and is named on standard error, if it can't be read or created, or doesn't hold
  a complete week whose totals add up. That includes a week that breaks the rules, such as one with a
  pane that was bought before it could be paid for, or with more than 33 saves in a day.
- A write is all or nothing, and creates FILE if it's missing. Each checks afresh whether FILE has
  changed, going by the week and not by how its JSON is laid out. If FILE can't be read, or the write
  has waited 10 s for its turn, it fails with the plain "Not saved".
- Leaving by a key asks nothing before it tries a failed write again. If that fails, standard error
  gives FILE's name and the reason, once the terminal is restored. A signal doesn't try a failed write
  again.
