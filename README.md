# The Old Carpenter's Drawers

A terminal game. You've inherited a workshop where nothing is labeled but everything has its place.
Open ten of its 25 drawers, work out the old man's system, and then find what six customers ask for.
A find earns 3 points, a wrong drawer costs 1, and reopening a drawer is free.

    stet build
    tmp/main                  # a new workshop
    tmp/main --workshop 7     # the same one every time. Its number is at the top of the screen

It needs a terminal of at least 80 columns and 22 rows.

| Key | What it does |
|-|-|
| Arrows, Enter or Space | Choose a drawer, and open it |
| `m` `u` `l` `w` `s` | Filter what you've seen by material, use, length, wear or source. Press again for the next value, or with Shift for the one before. Drawers light up where things match |
| `x` | Clear the filter |
| `c` | Call a customer, once your looks are used |
| `n` | Start a new game, once this one is over |
| `?`, `q` | Read the carpenter's letter, or quit |

One feature sorts the cabinets, and within each cabinet another sorts the drawers. Wherever he sorts
by the same feature he keeps the same order, so one cabinet can give away another.

## What's proved
These hold for the game's rules, in every workshop and whatever the player does:
- The system has exactly one drawer for each thing, and everything is in that drawer.
- The system never changes during a game, and nothing moves.
- A customer's request is in the workshop, is in no drawer that you've opened, and shares its drawer
  with at least three other things that follow the same rule.
- The drawer that holds the request earns 3 points, any other new drawer costs 1, and reopening
  changes nothing.
- You get exactly ten looks. Then six customers come, unless every drawer has been opened first.
- The rules give out a drawer's contents only once it's opened, and the system only at the end.

## What's only tested
- Ten looks are enough: a simulated player, who sees only the opened drawers, scores 18 out of 18 in
  hundreds of workshops.
- A drawer's things share no third feature by chance, and length and wear run up or down.
- The filter, the keys and everything on the screen, including that it shows what the rules say.

That an invented system is well formed (each order has all five values, and no cabinet's drawers are
sorted by the cabinets' own feature) is checked as each game starts.
