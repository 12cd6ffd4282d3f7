# Keeper of the Rose Window

A game for the terminal. Children are playing soccer beside a cathedral, and you're the caretaker,
up on the scaffolding. Keep as many of the window's 19 panes as you can through a school day of 60
kicks, which takes under three minutes.

    stet build
    tmp/main              # a day chosen at random
    tmp/main --seed 7     # day 7, which always has the same kicks
    tmp/main --week FILE  # one window from Monday to Friday, kept in FILE

It needs a UTF-8 terminal of at least 72 by 22, and looks best on a larger one with 24-bit color.
With fewer than 256 colors, or with NO_COLOR, it's drawn in characters.

## Playing

| Key | |
|-|-|
| ← → or A D | Run one stride. Tap or hold to keep going |
| ↑ ↓ or W S | Climb to the next plank |
| C, L or Space | Raise your hands to catch. It's safe, but you then hold the ball for a second and a half |
| X or K | Punch. It's quick and reaches further, but the ball may come back off a buttress |
| Z or J | Dive the way you're facing, fists first |
| P or Esc | Pause |
| Q | Quit. During a day it asks first: Y quits, and P, Esc, Enter or N plays on |
| Ctrl-C | Quit at once, from anywhere |

The day stands still while you're asked, and no other key answers, not even a second Q. Q quits at
once from the opening, final and week's views, and while the terminal is too small.

If your terminal freezes, play pauses once a frame has waited a second for it, until you play on.
Output that a connection has buffered counts as taken, so over a stalled link the day goes on until
those buffers are full.

A ball shrinks as it flies in. Its **shadow** shows its true place against the wall, and the two meet
as it arrives, so get to where the shadow is going, and press just before then. A mark beside the
ball (`«` `<` `v` `>` `»`) shows which way its spin is bending it. Marta and Yusuf curl their shots,
Odile dips hers, Big Tom blasts his, and Pip plays them off the far buttress.

The shadow of a ball that's coming in has a bright rim, which a hole doesn't. In characters it's `%`.

Many shots would hit only stone, or a pane that's already gone. Stopping one of those earns nothing.

## A school week

With `--week FILE` you keep one window from Monday to Friday. Monday is `--seed`'s day or a random
one, and each later day has the next number. A day's saves go into your hand, and in the evening the
glazier sets up to 4 panes, for 3 saves each. Between the days you see the week's view:

| Key | |
|-|-|
| ← → or A D | Move the marker, `[X]`, to another hole |
| G | Buy a pane for the marked hole |
| U | Take back the last pane that you bought tonight, and get its 3 saves back |
| Enter | Begin the next day |
| B | Begin a new week, once this one is over |
| Q | Quit |

Each further U takes back the pane before, as far as the start of the evening. Beginning a day makes
your purchases final, and so does quitting.

The week is over after Friday, or when a day ends with no pane and fewer than 3 saves in hand. Your
result is the panes that are left, and FILE keeps the best one.

FILE is written, as JSON, when a week begins, when a day ends and after each pane that's bought or
taken back. Run the same command to carry on. A day that you leave unfinished is played again from its
start. If FILE can't be used, the program says why, leaves it alone and exits with status 1. If a later
write fails, the final and week's views say "Not saved" until one succeeds. Leaving by Q, Y or Ctrl-C
then tries once more. If that fails too, the program says why and exits with status 1, or 130 for
Ctrl-C. A signal ends it without that try.

A run writes FILE only if it's missing, or still holds the week that this run last read or wrote. If a
second run or anything else has changed it, it's left alone, and you play on with your own week under
"Not saved: the file has changed". Runs on one machine take turns, so of two that write at once, one
succeeds and the other is warned. Other programs don't take turns: a change that one makes in the
instant between the game's last check and its replacing FILE is lost.

## What's proved

- A ball is always where its planned kick, or your last punch, would put it. No key changes a kick,
  and the next ball is kicked when it's due, wherever you are.
- While you're catching, punching or diving, you stop a ball that's in your reach, even one that
  you've punched before. Of two, you stop the one that was kicked first. Every other ball flies on.
- A ball that comes to the wall hits whatever pane is there, and no other.
- A caught ball breaks nothing. It fills your hands for the whole of a hold, which no key shortens,
  and while you hold it you touch no other.
- While your hands are free, raising them or punching starts that move afresh, in place of any catch
  or punch that's under way.
- A punched ball flies on from where it was, with the same spin, and breaks any whole pane that it
  reaches.
- A shot counts as a save exactly when the untouched ball would have reached a pane that was still
  whole, and the real ball has ended without breaking one. A ball that you didn't touch never counts.
  A verdict never changes, and the total of saves counts each once.
- Each pane that's lost in a day was broken by exactly one ball, which reached the wall at that pane.
  No hole is filled during a day, and the total of panes is the morning's less the balls that broke
  one.
- No key throws a day away or ends it, apart from Y at the question, Q while the terminal is too
  small, and Ctrl-C. Only Q brings up the question.
- The day doesn't go on while the terminal is too small, or is known to be frozen. Noticing that it's
  frozen, and staying paused afterward, are only tested.
- Being asked costs you nothing. From Q until you play on, no key or tick changes the balls, the
  panes or the keeper.
- The final view comes only when every ball has been kicked and has finished. It stays until you
  quit, or press R or Enter. In a week R does nothing there, and Enter leads to the week's view.
- Play, a pause and the final view draw their glass from that day's window, and the week's view from
  the week's. That it comes out right on the screen is only tested.
- You never leave the scaffolding, or lie down between its planks.
- In the commentary, fresh news of a broken pane comes before anything else, and fresh news of a ball
  that you touched comes before "Well left".

And in a week:

- Your saves in hand are always the week's saves less 3 for each pane bought, and never below 0.
  That holds of any week that's accepted from a file, too, and no such week has more than 33 saves in
  a day. That play never gives more is tested, and checked as each day ends.
- G, U and B work only in the week's view, and only while the terminal is large enough to show it.
- Only G fills a hole, and only the marked one. It does so exactly when the week isn't over, there's
  a hole, you have at least 3 saves, and fewer than 4 panes were set that evening.
- A purchase, and then U straight after it, leave the week just as it was before the purchase.
- One U takes back one pane at most. Of those that you've bought this evening without quitting, it's
  the last that's still there. U marks its hole, gives back 3 saves and lowers tonight's Bought by one,
  and G straight after it puts the week back as it was. With no such pane, U leaves the week alone.
  That a new run starts with nothing to take back is only tested.
- No pane is refunded twice, or once the next day has begun.
- A finished day's Panes and Saves never change. Nor does an evening's Bought once the next day has
  begun, unless you leave that day unfinished, which puts you back at the evening.
- Each day has the next number, and begins with the window as the evening left it. It changes nothing
  in the week until it ends, and then adds one row, with its own panes and saves.
- The week is over exactly after Friday, or with no pane and fewer than 3 saves in hand. The best
  result is then at least this one. Only then does B begin a new week, which keeps the best.
- While the game is on the screen, it tries to write the week whenever that changes, and at no other
  time. A write that succeeds has the week as it then is. After one that fails, the week counts as
  unsaved until one succeeds.
- When you leave, the week as it stands gets one more try exactly if it's unsaved. If that fails, a
  message is printed and the exit status isn't 0. The message's words, and that leaving by a key isn't
  taken for a signal, are only tested.
- If FILE is as the game wrote it, coming back gives you just that week.
- Starting the game never overwrites a FILE that it can read, whatever that holds.
- A write goes ahead only if it finds FILE missing, or holding the week that this run last read or
  successfully wrote. That nothing comes between that check and the write is only tested.

The proofs stop at these, which are only tested:

- **The numbers of flight:** gravity, curl and bounces, that every flight and so every day ends, and
  which pane is where on the wall. Free flight is compared with a slow model.
- **The keeper's reach and timing:** which balls are in reach, how long a hold or any other pose
  lasts, and which way and how fast a punch goes.
- **What reaches the screen.** That play and the final view show exactly the surviving panes is
  tested by reading them back from the screen, in pixels and in characters, at several sizes. The
  totals as printed, the balls and their shadows are tested too, as is that no text covers the wall,
  and that the question is on the screen when you're asked. So is all that the week's view shows, with
  the order of the marker's holes, the reasons that G and U give, and "Not saved".
- **Whole weeks with U in them,** which are compared with a slow model.
- **The file itself:** that the game is given the file that `--week` names, without which it would
  write nothing. Also that a missing FILE is created at the start, that one which can't be read is
  left alone, that a write which is cut short leaves the week before or after, that two runs take turns,
  and the message and exit status for a FILE that can't be used.
- **The keys and the terminal:** that each press reaches the game, and just once, which key makes
  which move, and that capitals count as small letters. Also the terminal's size, and Ctrl-C.
- **The rest:** which kicks a day's number gives, the speed of the clock, what counts as news for the
  commentary, and how long it's fresh.

Indexes and arithmetic that aren't proved safe are checked at run time.

## The code

| In src/ | |
|-|-|
| window, cathedral, flight | The panes, the stonework, and how a ball flies |
| shot, yard | What comes of each kick, and who gets the credit |
| keeper, children, game | The player, the day's kicks, and a tick of play |
| week, week_file | The week, the glazier, and the file that keeps them |
| app, news, view, stall, main | The stages, the commentary, the keys and the terminal |
| picture, camera, scenery, stained_glass, sprites, effects, scene, cards | The drawing |

Three files only help the tests: players.tests has stand-ins for a person at the keys, screens.tests
reads the panes back from a screen, and weeks.tests stages weeks. runs.tests runs several copies of
the program on a simulated machine. saved/ records FILE's layout, and `stet accept` updates it.
