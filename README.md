# The Old Carpenter's Drawers

This is a terminal game. You've inherited a workshop where nothing is labeled but everything has its
place. It has five cabinets, A to E, with five drawers each. You open ten drawers, which are your *looks*,
work out the old man's system, and then find what six customers ask for. A find earns 3 points, a wrong
drawer costs 1, and reopening a drawer is free.

Every thing has five features: its material, use, length, wear and source. One feature sorts the cabinets,
and within each cabinet another sorts the drawers. Length and wear run up or down. Wherever he sorts by
the same feature he keeps the same order, so one cabinet can give away another.

## Build and play
You need Stet, and a terminal of at least 80 columns and 22 rows.

    stet build
    tmp/main                  # a new workshop
    tmp/main --workshop 7     # the same one every time. Its number stays at the top of the screen

The game opens with the carpenter's letter, which Enter closes. A notebook under the cabinets lists
everything that you've seen.

| Key | What it does |
|-|-|
| Arrows, Enter or Space | Choose a drawer, and open it |
| `m` `u` `l` `w` `s` | Filter what you've seen by material, use, length, wear or source. Press again for the next value, or with Shift for the one before. Drawers light up where things match |
| `x` | Clear the filter |
| `k` | Take up the chalk. At the end, swap between his labels and your marks, if you wrote any |
| `c` | Call a customer once your looks are used, or close up after the last one |
| `z` | Take back your last step |
| `n` | Start a new game, once this one is over |
| `?`, `q` | Read the carpenter's letter, or quit |

## An example
Start `tmp/main --workshop 7`, and press Enter to close the letter.

1. Press `→ → → Enter` to open D1, and `↓ Enter` to open D2. Everything in D1 is bone and 12 in long, and
   everything in D2 is bone and 9 in long. So D is the bone cabinet, and its drawers run down through the
   lengths: 12, 9, 6, 4 and 2 in.
2. Use the other eight looks. Press `→ ↑ Enter` to open E1, and `↓ Enter` four times for the rest of E.
   Then press `← ← Enter` for C5, `← Enter` for B5 and `← Enter` for A5.
3. Press `c`. The doctor comes in for a slide rule that's bone and 4 in long. Press `m` to filter by that
   material, and only D1 and D2 light up.
4. You've never seen it, but bone means cabinet D, and 4 in is the fourth length down. Press
   `→ → → ↑ Enter` to open D4. The game says "Found it!", and your score is 3.

## The chalk
You can chalk one guess, such as "gift" or "9 in", on each drawer and on each cabinet's top. Chalk costs
nothing. While you hold it, the keys change:

| Key | What it does |
|-|-|
| Arrows | Choose a drawer. Up from row 1 goes to the cabinets' tops |
| `m` `u` `l` `w` `s` | Write a material, use, length, wear or source. Press again for the next value, or with Shift for the one before |
| `x` | Rub out the mark |
| `k`, Enter or Space | Put the chalk down. So does `c`, which then works as usual |

    ╺━ gift ━━╸   a shut drawer
    ▪  gift   ▪   an opened one
    ▪  bone   ✗   flagged: you've seen a thing there that isn't bone

At the end, his own labels appear on the cabinets. If you wrote any mark, the game says how many of the 30
are right, and how many were when you called the first customer. Only his label for that place is right,
so "steel" on a drawer of the steel cabinet isn't, and nor is a blank. Press `k` there to see your marks,
with a flag on each that isn't right.

## If you slip
Press `z`, with or without the chalk, to be as you were just before your last step, with the same place
selected. Press it again for the step before. There's no redo. Moving, reading the letter and a key that
changed nothing aren't steps, and a mark that you take back counts as never written.

Three things are final, since you can't forget what they show you: opening a shut drawer, calling the
first customer and closing up. `z` goes back no further than the last of those.

Some keys ask first, on the second line under the cabinets. Press the key again to go ahead. Any other key
withdraws the question and does its own job. Asking isn't a step, and `z` never brings a question back.

- `q` asks at the cabinets. It quits at once in the letter and in too small a window, and Ctrl-C does
  anywhere.
- `n` asks once the day is over.
- Enter or Space asks if it would open a shut drawer, and the key just before was an Enter or Space that
  left the letter, or an Enter, Space or `z` that put down the chalk. Either of them then opens it.

## What's proved
`stet prove` shows that these hold in every workshop, whatever you do.

- **The system.** Every thing has exactly one drawer, and is in it. Nothing that you do during the day
  changes that. A drawer's things share the two features that put them there, and no third.
- **Fairness.** Ten well-chosen looks are enough, though not just any ten. A1, B2, C3, D4 and E5 show which
  features sort what, and at most five more drawers then leave only one possible place for everything.
- **The day.** You get ten looks, and then six customers, unless every drawer is opened first. Each asks
  for something in a drawer that you haven't opened, with at least three other things of the same rule.
  The score changes only as described above.
- **Secrets.** The game tells the screen what's in a drawer only once it's opened, and the system only at
  the end.
- **What's chosen to be shown.** The notebook has just the things that you've seen and that pass the
  filter. With a filter set, an opened drawer lights up fully just when all its things pass. Six turns of
  a filter, all one way from "any", show each value once and then "any". His labels at the end are true.
- **The chalk.** Writing or rubbing out changes only the selected mark, and never your looks, your score
  or a request. During the day, a mark that shows is flagged just when you've seen a thing there that
  doesn't fit it. The flags and both counts at the end are true.
- **Slips.** Taking a step back restores the game exactly, and never goes past something final. `q`, `n`
  and Enter ask just when this page says, and asking or withdrawing a question changes nothing else.
- **Crashes.** No index, sum or range check in the program's own code can fail.

## What's only tested
`stet test --scripts` checks the rest by playing the game. The terminal libraries are taken on trust.

- **The keys and the screen.** Which key does what, where the arrows go, the drawing and all the wording
  are only tested. Whole games are compared, screen by screen, with a separate, plain version of the
  rules. Other tests check that nothing is cut off, that the advice and the verdict are true, and that the
  example above plays as shown.
- **That the screen as a whole gives nothing away.** It's compared, colors and all, with the screen of a
  second game that differs in everything that you haven't seen.
- **That you can reason your way there.** A simulated player, who sees only the opened drawers, scores 18
  out of 18 in hundreds of workshops.
- **That requests can't be foretold.** Over thousands of games, each shut drawer is asked for about
  equally often, and the systems are spread evenly too.
- **Starting and stopping.** Making a workshop draws at random until the result is suitable, and it's only
  tested that this finishes. So are quitting and putting the terminal back.
