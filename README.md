# Keeper of the Rose Window

A game for the terminal. Children are playing soccer beside a cathedral, and you're the caretaker,
up on the scaffolding. Keep as many of the window's 19 panes as you can through a school day of 60
kicks, which takes under three minutes.

    stet build
    tmp/main              # a day chosen at random
    tmp/main --seed 7     # day 7, which always has the same kicks

It needs a UTF-8 terminal of at least 72 by 22, and looks best on a larger one with 24-bit color.
With fewer than 256 colors, or with NO_COLOR, it's drawn in characters.

## Playing

| Key | |
|-|-|
| ← → or A D | Run one stride. Tap or hold to keep going |
| ↑ ↓ or W S | Climb to the next plank |
| C, L or Space | Raise your hands to catch. It's safe, but you then hold the ball for a second and a half |
| X or K | Punch. It's quick and reaches further, but the ball may come back off a buttress |
| Z or J | Dive the way you're facing, fists first |
| P or Esc | Pause |
| Q | Quit. During a day it asks first: Y quits, and P, Esc, Enter or N plays on |
| Ctrl-C | Quit at once, from anywhere |

The day stands still while you're asked, and no other key answers, not even a second Q. Q quits at
once from the opening and final views, and while the terminal is too small.

A ball shrinks as it flies in. Its **shadow** shows its true place against the wall, and the two meet
as it arrives, so get to where the shadow is going, and press just before then. A mark beside the
ball (`«` `<` `v` `>` `»`) shows which way its spin is bending it. Marta and Yusuf curl their shots,
Odile dips hers, Big Tom blasts his, and Pip plays them off the far buttress.

Many shots would hit only stone, or a pane that's already gone. Stopping one of those earns nothing.

## What's proved

- A ball is always where its planned kick, or your last punch, would put it. No key changes a kick,
  and the next ball is kicked when it's due, wherever you are.
- In each tick you stop the first ball that's in your reach, if you're catching, punching or diving.
  That may be one that you've punched before. Every other ball just flies on.
- A ball that comes to the wall hits whatever pane is there, and no other.
- A caught ball breaks nothing. It fills your hands for the whole of a hold, which no key shortens,
  and while you hold it you touch no other.
- While your hands are free, raising them or punching starts that move afresh, in place of any catch
  or punch that's under way.
- A punched ball flies on from where it was, with the same spin, and breaks any whole pane that it
  reaches.
- A shot counts as a save exactly when the untouched ball would have reached a pane that was still
  whole, and the real ball has ended without breaking one. A ball that you didn't touch never counts.
  A verdict never changes, and the total of saves counts each once.
- Each missing pane was broken by exactly one ball, which reached the wall at that pane. It stays
  broken, and the total of panes is 19 less the balls that broke one.
- No key throws a day away or ends it, apart from Y at the question, Q while the terminal is too
  small, and Ctrl-C. Only Q brings up the question.
- Being asked costs you nothing. From Q until you play on, no key or tick changes the balls, the
  panes or the keeper.
- The final view comes only when every ball has been kicked and has finished, and only R and Enter
  start a new day from there.
- During play, a pause and the final view, any glass that's painted is painted from the day's own
  window.
- You never leave the scaffolding, or lie down between its planks.
- The commentary picks nothing else over fresh news of a broken pane, and never picks "Well left"
  over fresh news of a ball that you touched.

The proofs stop at these, which are only tested:

- **The numbers of flight:** gravity, curl and bounces, that every flight and so every day ends, and
  which pane is where on the wall. Free flight is compared with a slow model.
- **The keeper's reach and timing:** which balls are in reach, how long a hold or any other pose
  lasts, and which way and how fast a punch goes.
- **What reaches the screen.** That play and the final view show exactly the surviving panes is
  tested by reading them back from the screen, in pixels and in characters, at several sizes. The
  totals as printed, the balls and their shadows are tested too, as is that no text covers the wall,
  and that the question is on the screen when you're asked.
- What counts as news for the commentary, and how long it's fresh.
- The choice of kicks, which key makes which move, that capitals count as small letters, the speed
  of the clock, and the terminal, including its size and Ctrl-C.

Indexes and arithmetic that aren't proved safe are checked at run time.

## The code

| In src/ | |
|-|-|
| window, cathedral, flight | The panes, the stonework, and how a ball flies |
| shot, yard | What comes of each kick, and who gets the credit |
| keeper, children, game | The player, the day's kicks, and a tick of play |
| app, news, view, main | The stages, the commentary, the keys and the terminal |
| picture, camera, scenery, stained_glass, sprites, effects, scene, cards | The drawing |

Two files only help the tests: players.tests has stand-ins for a person at the keys, and
screens.tests reads the panes back from a screen.
