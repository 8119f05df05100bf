# The Old Carpenter's Drawers

A terminal game. You've inherited a workshop where nothing is labeled but everything has its place.
Open ten of its 25 drawers, work out the old man's system, and then find what six customers ask for.
A find earns 3 points, a wrong drawer costs 1, and reopening a drawer is free.

    stet build
    tmp/main                  # a new workshop
    tmp/main --workshop 7     # the same one every time. Its number is at the top of the screen

It needs a terminal of at least 80 columns and 22 rows.

| Key | What it does |
|-|-|
| Arrows, Enter or Space | Choose a drawer, and open it |
| `m` `u` `l` `w` `s` | Filter what you've seen by material, use, length, wear or source. Press again for the next value, or with Shift for the one before, in the same round wherever you move. Drawers light up where things match |
| `x` | Clear the filter |
| `k` | Take up the chalk. At the end, swap between his labels and your marks, if you wrote any |
| `c` | Call a customer, once your looks are used |
| `z` | Take back your last step |
| `n` | Start a new game, once this one is over |
| `?`, `q` | Read the carpenter's letter, or quit |

One feature sorts the cabinets, and within each cabinet another sorts the drawers. Wherever he sorts
by the same feature he keeps the same order, so one cabinet can give away another.

## The chalk
Each drawer and each cabinet's top can bear one mark, such as "gift" or "9 in". Chalk costs nothing.
While you hold it, the keys change:

| Key | What it does |
|-|-|
| Arrows | Choose a drawer. Up from row 1 goes to the cabinets' tops |
| `m` `u` `l` `w` `s` | Write a material, use, length, wear or source, beginning with one that you've seen there. Press again for the next value, or with Shift for the one before |
| `x` | Rub out the mark |
| `z` | Take back your last step |
| `k`, Enter or Space | Put the chalk down. So does `c`, which then works as usual |

    ╺━ gift ━━╸   a shut drawer
    ▪  gift   ▪   an opened one
    ▪  bone   ✗   flagged: you've seen a thing there that isn't bone

If you wrote any mark, the end says how many of the 30 are right, and how many were when you called
the first customer. Only his label for that place is right, so "steel" on a drawer of the steel cabinet
isn't, and nor is a blank. Press `k` there to see your marks, with a flag on each that isn't right.

## Taking back a slip
Press `z`, with or without the chalk, to be as you were just before your last step, with the same place
selected. Press it again for the step before. There's no redo. One key is one step, but moving, reading
the letter and a key that changed nothing aren't steps. A mark that you take back counts as never written.

Three things are final, since you can't forget what they show you: opening a shut drawer, calling the
first customer and closing up. `z` goes back no further than the last of those.

## When the game asks first
A key that you may have hit by mistake asks on the second line under the cabinets. Press it again to go
ahead. Any other key withdraws the question and does its own job. Asking isn't a step, and `z` never
brings a question back.

- `q` asks at the cabinets. It quits at once in the letter and in too small a window, and Ctrl-C does
  anywhere.
- `n` asks once the day is over.
- Enter or Space asks if it would open a shut drawer, and the key just before was an Enter or Space that
  left the letter, or an Enter, Space or `z` that put down the chalk. Either of them then opens it.

## What's proved
These hold in every workshop, whatever the player does.

**The workshop**
- The system has exactly one drawer for each thing, and everything is in that drawer.
- A drawer holds at least four different things. They share the two features of its rule, and no third.
- Three features sort the drawers, each in at most two cabinets, and never the one that sorts the
  cabinets. At least one of them is length or wear, and those run up or down.
- Ten well-chosen looks are enough, though not just any ten. A1, B2, C3, D4 and E5 show which features
  sort what. At most five more drawers then leave only one possible place for everything.

**The game**
- Nothing that you do during the day changes the system or moves a thing. Opening a drawer or calling a
  customer never crashes.
- A customer's request is in the workshop, is in no drawer that you've opened, and shares its drawer
  with at least three other things that follow the same rule.
- The score starts at 0. The drawer that holds the request earns 3 points, any other new drawer costs 1
  while a customer waits, and reopening changes nothing.
- You get exactly ten looks. Then exactly six customers come, unless every drawer has been opened first.
- The game tells the screen what's in a drawer only once it's opened, and the system only at the end.
- Pulling opens the selected drawer and no other. Moving and filtering cost nothing and open nothing.
  You can't start a new game until this one is over.
- Pulling a drawer that stays shut costs nothing and leaves your filter alone. The game remembers that
  drawer for its "stays shut" message, whatever is inside. Moving and filtering keep the message. Opening
  or reopening a drawer, calling a customer, closing up or starting again clears it.
- From "any", six turns of one filter, all forward or all backward, show each value once and then "any",
  wherever you move in between. Unless a turn comes to "any", one the other way undoes it.
- The game notes a wrong cabinet just when a wrong drawer's cabinet doesn't hold the request. The screen
  can only ask about that once the day is over. What he then says is only tested.

**The chalk**
- Nothing that you do with the chalk changes your looks, your score or what customers will ask for.
- Writing or rubbing out changes no mark but the selected one. Opening a drawer, calling a customer,
  moving and filtering change none. Once the day is over no mark changes, and a new game has none.
- The counts are given only at the end. The first is the number of the 30 places whose mark is his label.
  The second is the same for the marks as they stood when you called the first customer.

**Taking back**
- Changing a mark or the filter, taking up or putting down the chalk, swapping the labels and calling a
  later customer are each one step. Moving neither adds a step nor loses one.
- Opening a shut drawer, calling the first customer, closing up and starting a new game leave nothing to
  take back.
- Taking a step back leaves everything exactly as it was just before it: the marks, whether any was
  written, the filter, the selection and the earlier steps. With none to take back, it changes nothing.
- It never shuts a drawer, changes your looks or your score, or returns to before the first customer or
  the end. A customer whose call is taken back wants the same thing when called again.

**Asking first**
- Asking or withdrawing a question changes nothing else, and isn't a step.
- A request to quit, or to start again once the day is over, is held back just when that same question
  isn't already showing.
- A pull is held back just when it follows a key that's marked as coming back from the letter or the
  chalk, the chalk is down, and it would open a shut drawer. Which keys are so marked is only tested.

**What's chosen for the screen**
- The notebook has just the things that you've seen and that pass the filter.
- Until his labels show, all shut drawers look alike but for your own marks, and a top has just its letter
  and your mark. That holds again, flags aside, when you swap to your marks.
- While your marks show and no filter is set, an opened drawer's face is made from your mark, if it has one.
- Until the end, a mark that shows is flagged just when you've seen a thing there that lacks its value,
  and such a mark is never right. At the end, it's flagged just when it isn't his label.
- With a filter set, even at the end, an opened drawer lights up fully just when all its things match,
  and partly just when only some do.
- At the end, unless you've swapped to your marks, each label on a cabinet or a drawer is true of
  everything that belongs there, and each base names the feature that sorts that cabinet's drawers.
  Each cabinet keeps the letter that the notebook uses for it.

No index, sum or range check in the program's own code can fail.

## Where the proofs stop
- The keys are only tested: which does what, where the arrows go, and that one key is never two steps.
  So is that each key goes past the questions first, and does nothing more if it asks one.
- So is drawing the screen. That includes spelling out your mark on a drawer, the filter's dots, the
  notebook's pages, the messages, and showing the true request, looks and score. The terminal libraries
  are taken on trust.
- The words for the values are only tested, including that length and wear read in their natural order.
- Making a workshop draws at random until the result is suitable. That it finishes is only tested.
- Ten looks are proved to hold enough evidence. That a player can reason from it is only tested.
- That the screen as a whole gives no secret away is only tested. The limits in package.stet stop its code
  from rebuilding the workshop from its number. They don't stop view.stet, which handles the keys, from
  trying a drawer in a copy of the game.

## What's only tested
- The screen, with its colors, depends only on what you've seen. At each step of 15 games it's compared
  with a twin's, whose number, system and unopened drawers are made anew. That includes pulling a
  drawer that stays shut, in both. In four more games, both write marks all day, and in two they take
  steps back. In two others, both are asked each question.
- No single key at the cabinets ends the game, out of all the printable ones and eight more. Any other key
  withdraws a question and does its own job, and `z` doesn't bring it back. No question hides a request.
- Each sentence under the cabinets that names a key is followed, and the key does what it says.
- Which value a filter's round begins with.
- Which value a key writes, how a mark is set on a drawer's face, and that all 25 fit whole on a drawer
  and on a top.
- The chalk is judged just when you wrote a mark and didn't take it back, even one since rubbed out.
- A key that changed nothing isn't a step, and a pull that only changed the message is one.
- When "Nothing to take back." shows and goes, and that it never hides a request.
- The words that say why a drawer stays shut, where they appear, and that they outlast the letter.
- Each cabinet's letter and label fit whole on its top, for all 25 labels and at four window sizes.
- The keys, the cursor, the filter, the score, the marks with their flags and counts, taking steps back,
  the questions, his verdict, the notebook's order and paging, and what the game says agree with a plain
  model through whole games, at several window heights. Nothing in them is cut off.
- The letter has just the sentences in a list, where each is matched by hand with a claim or a test.
- The labels at the end, as read off the screen, lead to everything in all 25 drawers.
- Requests can't be foretold: over thousands of games, each shut drawer is asked for about equally
  often, whatever came before. The systems are spread evenly too.
- A simulated player, who sees only the opened drawers, scores 18 out of 18 in hundreds of workshops.
- A drawer holds at most five things, and things that differ never read the same.
- Starting, quitting and putting the terminal back.
