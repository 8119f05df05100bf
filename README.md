# The Old Carpenter's Drawers

A terminal game. You've inherited a workshop where nothing is labeled but everything has its place.
Open ten of its 25 drawers, work out the old man's system, and then find what six customers ask for.
A find earns 3 points, a wrong drawer costs 1, and reopening a drawer is free.

    stet build
    tmp/main                  # a new workshop
    tmp/main --workshop 7     # the same one every time. Its number is at the top of the screen

It needs a terminal of at least 80 columns and 22 rows.

| Key | What it does |
|-|-|
| Arrows, Enter or Space | Choose a drawer, and open it |
| `m` `u` `l` `w` `s` | Filter what you've seen by material, use, length, wear or source. Press again for the next value, or with Shift for the one before. Drawers light up where things match |
| `x` | Clear the filter |
| `k` | Take up the chalk. At the end, swap between his labels and your marks, if you wrote any |
| `c` | Call a customer, once your looks are used |
| `z` | Take back your last step |
| `n` | Start a new game, once this one is over |
| `?`, `q` | Read the carpenter's letter, or quit |

One feature sorts the cabinets, and within each cabinet another sorts the drawers. Wherever he sorts
by the same feature he keeps the same order, so one cabinet can give away another.

## The chalk
Each drawer and each cabinet's top can bear one mark, such as "gift" or "9 in". Chalk costs nothing.
While you hold it, the keys change:

| Key | What it does |
|-|-|
| Arrows | Choose a drawer. Up from row 1 goes to the cabinets' tops |
| `m` `u` `l` `w` `s` | Write a material, use, length, wear or source, beginning with one that you've seen there. Press again for the next value, or with Shift for the one before |
| `x` | Rub out the mark |
| `z` | Take back your last step |
| `k`, Enter or Space | Put the chalk down. So does `c`, which then works as usual |

    ╺━ gift ━━╸   a shut drawer
    ▪  gift   ▪   an opened one
    ▪  bone   ✗   flagged: you've seen a thing there that isn't bone

If you wrote any mark, the end says how many of the 30 are right, and how many were when you called
the first customer. Only his label for that place is right, so "steel" on a drawer of the steel cabinet
isn't, and nor is a blank. Press `k` there to see your marks, with a flag on each that isn't right.

## Taking back a slip
Press `z`, with or without the chalk, to be as you were just before your last step, with the same place
selected. Press it again for the step before. There's no redo. One key is one step, but moving, reading
the letter and a key that changed nothing aren't steps. A mark that you take back counts as never written.

Three things are final, since you can't forget what they show you: opening a shut drawer, calling the
first customer and closing up. `z` goes back no further than the last of those.

## What's proved
These hold in every workshop, whatever the player does.

**The workshop**
- The system has exactly one drawer for each thing, and everything is in that drawer.
- A drawer holds at least four different things. They share the two features of its rule, and no third.
- Three features sort the drawers, each in at most two cabinets, and never the one that sorts the
  cabinets. At least one of them is length or wear, and those run up or down.
- Ten looks are enough. Five fixed drawers show which features sort what, and so which others to open,
  five at most. Any two workshops that look the same in those drawers put everything in the same place.

**The game**
- Opening a drawer or calling a customer never changes the system, moves a thing or crashes. Nor does
  any other action swap in another workshop before the day is over.
- A customer's request is in the workshop, is in no drawer that you've opened, and shares its drawer
  with at least three other things that follow the same rule.
- The score starts at 0. The drawer that holds the request earns 3 points, any other new drawer costs 1
  while a customer waits, and reopening changes nothing.
- You get exactly ten looks. Then exactly six customers come, unless every drawer has been opened first.
- Asked for a drawer's contents, the rules answer only once it's opened. They give out the system only
  at the end.
- Pulling opens the selected drawer and no other. Moving and filtering leave the game alone, and
  starting again does nothing until it's over.
- Pulling a drawer that stays shut leaves the game, the score and your filter as they were. That drawer
  is noted for the message, whatever is in it. Moving and filtering keep the note, and opening or
  reopening a drawer, calling a customer, closing up or starting again clears it.

**The chalk**
- Taking up the chalk, writing, rubbing out, putting it down and swapping the labels leave the game as it
  was, and so your looks, your score and what customers will ask for.
- Writing or rubbing out changes no mark but the selected one. Opening a drawer, calling a customer,
  moving and filtering change none. Once the day is over no mark changes, and a new game has none.
- The counts are given only at the end. The first is the number of the 30 places whose mark is his label.
  The second is the same for the marks as they stood when you called the first customer.

**Taking back**
- Any action that changes a mark, the filter, the chalk in hand or the labels, or calls a customer, is one
  step, unless it's one of the three that are final. Those leave nothing to take back, and so does a new
  game. Moving neither adds a step nor loses one.
- Taking a step back leaves everything exactly as it was just before it: the marks, whether any was
  written, the filter, the selection and the earlier steps. With none to take back, it changes nothing.
- It never shuts a drawer, changes your looks or your score, or returns to before the first customer or
  the end. A customer whose call is taken back wants the same thing when called again.

**What's chosen for the screen**
- The notebook has just the things that you've seen and that pass the filter.
- Unless his labels show, all shut drawers get the same color, and a face that depends only on your mark.
  A top then has its letter and your mark, and with no filter set, an opened drawer has your mark too.
- Until the end, a mark that shows is flagged just when you've seen a thing there that lacks its value,
  and such a mark is never right. At the end, it's flagged just when it isn't his label.
- With a filter set, even at the end, an opened drawer gets the full light just when all its things
  match, and the partial light just when only some do.
- At the end, unless you've swapped to your marks, each label on a cabinet or a drawer is true of
  everything that belongs there, and each base names the feature that sorts that cabinet's drawers.
  A cabinet's label follows the letter that begins its drawers' names, which the notebook uses.

No index, sum or range check in the program's own code can fail.

## Where the proofs stop
- They end where a text, a color, a flag or a count has been chosen. Drawing those in the right place,
  and which key does what, are only tested. The terminal libraries are taken on trust.
- The claims about labels use the same table of words as the notebook does. That table is only tested,
  including that it lists length and wear in their natural order.
- Making a workshop draws at random until the result is suitable. That it finishes is only tested.
- The proof about ten looks shows that the evidence is there. That a player can reason from it is tested.
- They cover today's ways of asking the rules. That nothing else on the screen gives a secret away is
  tested. Besides, the limits in package.stet stop the screen's code from building a workshop or a game
  itself, as the workshop's number would let it. They don't stop view.stet, which handles the keys, from
  trying a drawer in a copy of the game. Only the tests would catch it showing the answer.

## What's only tested
- The screen, with its colors, depends only on what you've seen. At each step of 15 games it's compared
  with a twin's, whose number, system and unopened drawers are made anew. That includes pulling a
  drawer that stays shut, in both. In four more games, both write marks all day, and in two they take
  steps back.
- Which value a key writes, how a mark is set on a drawer's face, and that all 25 fit whole on a drawer
  and on a top.
- The chalk is judged just when you wrote a mark and didn't take it back, even one since rubbed out.
- A key that changed nothing isn't a step, and a pull that only changed the message is one.
- When "Nothing to take back." shows and goes, and that it never hides a request.
- The words that say why a drawer stays shut, where they appear, and that they outlast the letter.
- Each cabinet's letter and label fit whole on its top, for all 25 labels and at four window sizes.
- The keys, the cursor, the filter, the score, the marks with their flags and counts, taking steps back,
  the notebook's order and paging, and what the game says agree with a plain model through whole games,
  at several window heights. Nothing in them is cut off.
- The letter has just the sentences in a list, where each is matched by hand with a claim or a test.
- The labels at the end, as read off the screen, lead to everything in all 25 drawers.
- Requests can't be foretold: over thousands of games, each shut drawer is asked for about equally
  often, whatever came before. The systems are spread evenly too.
- A simulated player, who sees only the opened drawers, scores 18 out of 18 in hundreds of workshops.
- A drawer holds at most five things, and things that differ never read the same.
- Starting, quitting and putting the terminal back.
