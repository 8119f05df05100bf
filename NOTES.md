# Notes

## Open questions about the spec
None.

## Rules that must always hold
1. Everything sits where the hidden system puts it, and the system has just one place for it. The system
   never changes during a game, and nothing moves.
2. A customer only asks for something that's in the workshop and that I haven't seen, and at least three
   other things share its rule and its drawer. A thing is unseen if any feature differs, even when I've
   seen another of its name.
3. I get ten looks, no more and no fewer, and ten well-chosen ones are always enough to find everything
   on the first try.
4. Each wrong drawer costs me exactly one point. Reopening a drawer costs nothing, even while a customer
   waits. Nor does pulling one that stays shut, which also leaves my filter alone. Chalk never changes my
   looks, my score or what customers ask for.
5. Nothing is given away. I never see inside a drawer that I haven't opened, or see the system before the
   day is over. Until then, only the opened drawers tell me where a request is or whether a mark is right.
   Nothing else hints at what a shut drawer holds: not a color, the order in which customers ask, a pull
   that's refused or a question.
6. What I'm shown is true: the notebook, the drawers that light up, both counts of my chalk, and what the
   game says about my keys and my mistakes. At the end, each cabinet has the letter that the notebook uses
   for it, and each of his labels is true of everything in its cabinet or drawer.
7. Only I change a mark. A mark or a filter that z brings back is exactly the one that I had, with the
   filter's round.
8. At the cabinets, no single key but Ctrl-C throws my game away. A question changes nothing in my game,
   and never hides a request.
9. From "any", six presses of one filter key show each value once and then "any", wherever I move in
   between.

## Other rules that a player would notice
**The workshop and the day**
- A drawer holds four or five different things.
- The five cabinets sort their drawers by three features, each in at most two cabinets, and at least one
  of the three is length or wear. The remaining feature means nothing.
- A wrong drawer shows its contents. A customer waits until their thing is found, or z takes back their
  call, so the score can go below zero. The thing stays in its drawer and in the notebook.
- Once every drawer is open the day ends early, and the score is still out of 18.
- His verdict goes by the wrong drawers: none, one or two, three to six, or more. With three to six, he
  says "You have the cabinets" only if each was in the cabinet that held the thing then asked for.
  Otherwise he says to be sure of the cabinet first.
- Nothing is saved.

**The lines under the cabinets**
- A shut drawer won't open after the last look, between customers or at the end, and the game says why,
  naming the drawer. Between customers that takes the place of the "Found it!" line, and at the end it
  goes before the words about n and q.
- That message stays while I move, filter, chalk, swap the labels or read the letter. Pulling another shut
  drawer names that one instead. Between customers and at the end, pulling an opened drawer brings the
  usual line back. Calling a customer, closing up or starting a new game clears it.
- While I hold the chalk and have looks left, the second line says how to write a guess and put the chalk
  down.
- When z can't take anything back, it changes nothing, and "Nothing to take back." stands in for the
  second line until my next key, even one that does nothing. It never hides a request.
- At the end, the line "Press n for a new workshop, or q to quit." stays under a question.

**The filter and the notebook**
- Opening or reopening a drawer, calling a customer, closing up or taking up the chalk clears the filter.
  Swapping the labels doesn't.
- A drawer turns green when all its things pass the filter, and its dots turn yellow when only some do.
  At the end the filter still lights up the drawers that were opened.
- A filter's first value is that of the customer's request, or else of the first thing in the selected
  drawer, if that has been opened. Its round is fixed when it leaves "any", forward or with Shift, and
  stays the same until it's back at "any".
- The notebook has no keys for scrolling: it follows the selected drawer. Where the page cuts another
  drawer short, an arrow points to the rest of it. While a top is selected, it turns to that cabinet's
  drawer 1, and points at no drawer.
- The notebook gives up a row to the chalk's keys while I hold it, and to its counts at the end.

**The chalk and the labels**
- A key writes the next value if the mark is already of its feature, wrapping around. Otherwise it writes
  the value of the first thing in the drawer, or for a top, in the cabinet's topmost opened drawer. If
  nothing has been seen there, it writes bone, fastening, 2 in, new or bought, even while a customer waits.
- The chalk stays in hand while the letter is read. c puts it down even when no customer can be called.
  Putting it down on a top selects that cabinet's drawer 1.
- A top has its letter, one space and its mark or label, as in "E leather". No letter, mark or label is
  ever cut short.
- With a filter set, an opened drawer shows its dots in place of its mark and flag. That goes for my marks
  at the end too. Tops and shut drawers keep theirs.
- At the end, his labels show first. While my marks show, the cabinets' bases are blank, and a place with
  no mark isn't flagged.
- A mark that I rubbed out is enough to have the chalk judged. If I wrote none, the end says nothing of
  chalk, and k does nothing there. A new game starts with no marks.

**Steps and keys**
- One key is one step, even if it does two things. Taking up the chalk, putting it down and swapping the
  labels are steps. So is reopening a drawer, or pulling one that stays shut, if it changed the message or
  the filter.
- Calling any customer but the first is a step. Called again, they ask for the same thing.
- z also brings back the message, and the chalk in hand if it was then. There's no limit to the steps, and
  a new game starts with none. A filter that was cleared by something final stays lost.
- z does nothing while I read the letter.
- In a window that's too small, only q works until it's made larger. Any other key there still counts as a
  key, so it withdraws a question, and an Enter after it isn't asked about. Resizing isn't a key.
