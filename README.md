# Keeper of the Rose Window

This is a game for the terminal. Children are playing soccer beside a cathedral, and you're the
caretaker, up on the scaffolding. Your job is to keep as many of the rose window's 19 panes as you can
through a school day of 60 kicks, which takes under three minutes.

Build it, and then start it in any of these ways:

    stet build
    tmp/main                   # Play a day that's chosen at random.
    tmp/main --seed 7          # Play day 7, which always has the same kicks.
    tmp/main --week week.json  # Keep one window from Monday to Friday, saved in week.json.

It needs a UTF-8 terminal of at least 72 by 22, and looks best on a larger one with 24-bit color.
With fewer than 256 colors, or with NO_COLOR, it's drawn in characters.

## Playing a day

Press Enter to begin. A ball shrinks as it flies in, and its **shadow** shows its true place against
the wall. The two meet as it arrives, so get to where the shadow is going, and catch or punch just
before then. The shadow of a ball that's coming in has a bright rim, which a hole doesn't. In
characters, that shadow is `%` and a hole is blank.

| Key | What it does |
|-|-|
| ← → or A D | You run one stride. Tap or hold the key to keep going. |
| ↑ ↓ or W S | You climb to the next plank. |
| C, L or Space | You raise your hands to catch. That's safe, but you then hold the ball for a second and a half. |
| X or K | You punch. That's quick and reaches further, but the ball may come back off a buttress. |
| Z or J | You dive the way you're facing, fists first. |
| P or Esc | The game pauses, or plays on. |
| Q | The game quits. During a day it stops and asks first: Y quits, and P, Esc, Enter or N plays on. |
| Ctrl-C | The game quits at once, from anywhere. |

A mark beside the ball (`«` `<` `v` `>` `»`) shows which way its spin is bending it. Marta and Yusuf
curl their shots, Odile dips hers, Big Tom blasts his, and Pip plays them off the far buttress.

You earn a **save** by stopping a ball that would have broken glass. Many shots would hit only stone,
or a pane that's already gone, and stopping one of those earns nothing. When the day ends, the final
view shows the panes that survived. Enter then plays the next day, and R plays the same one again.

Play pauses if your terminal becomes too small. If the terminal freezes, play pauses once a frame has
waited a second for it. Either way it stays paused until you play on. Output that a connection has
buffered counts as taken, so over a stalled link the day goes on until those buffers are full.

## Playing a week

With `--week week.json`, you keep one window from Monday to Friday. Monday is `--seed`'s day or a
random one, and each later day has the next number. A day's saves go into your hand when it ends, and
they carry over. In the evening the glazier sets up to 4 new panes, for 3 saves each.

Enter leads from the opening view, and from each day's final view, to the week's view:

| Key | What it does |
|-|-|
| ← → or A D | The marker, `[X]`, moves to another hole. |
| G | You buy a pane for the marked hole. |
| U | You take back the last pane that you bought tonight, and get its 3 saves back. |
| Enter | The next day begins. |
| B | A new week begins, once this one is over. |
| Q | The game quits. |

Each further U takes back the pane before, as far as the start of the evening. Beginning a day makes
your purchases final, and so does quitting.

The week is over after Friday, or when a day ends with no pane and fewer than 3 saves in hand. Your
result is the number of panes that are left, and the file keeps your best one.

### The week's file

The game writes week.json when a week begins, when a day ends, and after each pane that's bought or
taken back. Run the same command to carry on. A day that you leave unfinished is played again from its
start. If the file can't be used, the program says why, leaves it alone and exits with status 1.

If a later write fails, play goes on, and the final and week's views say "Not saved" until one
succeeds. Leaving by Q, Y or Ctrl-C then tries once more. If that fails too, the program says why and
exits with status 1, or 130 for Ctrl-C.

If a second run or anything else changes the file, it's left alone, and you play on with your own week
under "Not saved: the file has changed". Runs on one machine take turns, so of two that write at once,
one succeeds and the other is warned. Other programs don't take turns: a change that one makes in the
instant between the game's last check and its replacing the file is lost.

## What's proved

`stet prove` checks the claims in the code, which add up to these rules.

- **A ball never bends to beat you.** It's kicked when it's due, and is always where its planned kick,
  or your last punch, would put it.
- **Your hands work as they should.** While you're catching, punching or diving, you stop a ball
  that's in your reach, or the earlier kick of two. A caught ball breaks nothing, and fills your hands
  for a whole hold. A punched ball flies on, and can still break glass. You never leave the
  scaffolding.
- **A save is earned.** A shot is a save exactly when the untouched ball would have reached a whole
  pane, and the real ball has ended without breaking one. It counts once, and is never taken back.
- **A pane breaks once.** Each pane that's lost was broken by exactly one ball, which reached the wall
  at that pane. No hole is filled during a day.
- **A day isn't lost by accident.** No key ends it but Y at Q's question, Q while the terminal is too
  small, and Ctrl-C. It stands still while you're asked, and while the terminal is too small or is
  known to be frozen. The final view comes only when every ball has finished.
- **What's drawn is true.** The glass is drawn from that day's window, or from the week's in the week's
  view. The commentary puts fresh news of a broken pane before anything else.
- **Every new pane is paid for.** Your saves in hand are the week's saves less 3 for each pane bought,
  and never below 0. That holds of a week that's read from a file too, and no such week has more than
  33 saves in a day. Within a week only G fills a hole, and only the marked one. It does so exactly
  when the week isn't over, you have at least 3 saves, and fewer than 4 panes were set that evening.
- **U undoes a purchase, and no more.** It takes back just the last of this evening's panes, and no
  pane is refunded twice. G and then U leave the week just as it was, and so do U and then G, if U
  took a pane back.
- **A finished day stays finished.** Each day begins with the window as the evening left it, and adds
  its own row when it ends. Its Panes and Saves never change, and its Bought changes only while you're
  at that evening. B begins a new week only when this one is over, and keeps the best result.
- **Your week is written, or you're told.** The game tries to write the week exactly when it changes,
  and once more on leaving if it's unsaved. If that fails, there's a message and the exit status isn't
  0. Coming back to a file that the game wrote gives you just that week.
- **Nothing else is overwritten.** Starting the game never overwrites a file that it can read. A later
  write goes ahead only if it finds the file missing, or holding the week that this run last read or
  successfully wrote.

## What's only tested

`stet test --scripts` checks the rest on examples and generated inputs.

- **Flight.** The tests cover gravity, curl and bounces, which pane is where on the wall, which kicks a
  day's number gives, and that every flight and so every day ends. Free flight is compared with a slow
  model.
- **The keeper.** They cover which balls are in reach, how long each pose lasts, and which way and how
  fast a punch goes.
- **The screen.** They read the panes back from it, in pixels and in characters, at several sizes. They
  also cover the totals, the balls and shadows, the question, the week's view and "Not saved", that no
  text covers the wall, and what counts as fresh news.
- **The keys and the terminal.** They cover that each press reaches the game just once, which key makes
  which move, and capitals. They also cover the terminal's size, the speed of the clock, Ctrl-C,
  noticing that the terminal is frozen, and staying paused afterward.
- **Whole weeks.** Weeks with U in them are compared with a slow model. That a new run has nothing to
  take back is tested. So is that play never gives more than 33 saves in a day, which is also checked
  as each day ends.
- **The file.** The tests cover that the game uses the file that `--week` names, creates it if it's
  missing, and leaves it alone if it can't be read. They show that a write which is cut short leaves
  the week before or after, and that no other run comes between a write's check and the write. They
  also cover the words of each message, the exit status for a file that can't be used, and that leaving
  by a key isn't taken for a signal.

Indexes and arithmetic that aren't proved safe are checked at run time.

## The code

| In src/ | What it has |
|-|-|
| window, cathedral, flight | The panes, the stonework, and how a ball flies |
| shot, yard | What comes of each kick, and who gets the credit |
| keeper, children, game | The player, the day's kicks, and a tick of play |
| week, evening | The week's rules, and the marker, G and U at the week's view |
| app, news | The stages that the game goes through, and the commentary |
| saving, week_file | When the week is written and what came of it, and the file itself |
| main, view | The command line and the terminal, and each pass of the screen |
| keys, day_clock, stall | What each key does, when the day goes on, and noticing a frozen terminal |
| play_screen, cards | The screen during a day, and the opening, final and week's views |
| picture, camera, scenery, stained_glass, sprites, effects, scene | The drawing |

A module's tests are beside it. question.tests covers quitting a day, school_week.tests plays whole
weeks, runs.tests runs several copies of the program on a simulated machine, and test/run.stet types
into the built program.

Four files only help the tests. sessions.tests types at the view, screens.tests reads a screen back,
players.tests has stand-ins for a person at the keys, and weeks.tests stages weeks.

saved/ records the layout of the week's file, and `stet accept` updates it. NOTES.md has the rules that
must always hold, and the finer ones that this page leaves out.
