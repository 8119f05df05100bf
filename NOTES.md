# Notes

## Open questions about the spec
None.

## Rules that must always hold
1. Everything sits where the hidden system puts it, and the system has just one place for it.
2. The system never changes during a game, and nothing moves.
3. A customer only asks for something that's in the workshop, and that I haven't seen. A thing is
   unseen if any feature differs, even when I've seen another of its name.
4. Whatever I'm asked for, at least three other things follow the same rule, and share its drawer.
5. Each wrong drawer costs me exactly one point, and reopening a drawer costs me nothing, even while
   a customer waits.
6. I get ten looks, no more and no fewer. I never see inside a drawer that I haven't opened, or see
   the system before the game is over.
7. Ten well-chosen looks are always enough to find everything on the first try.
8. Only the system tells me which shut drawer holds a request. Nothing on the screen hints at it, not
   even a color, and nor does the order in which customers ask.
9. What I'm shown is true: the notebook, the drawers that light up, and the labels at the end.
10. Pulling a drawer that stays shut costs nothing, leaves my filter alone, and tells me nothing about
    what's inside.
11. At the end, each cabinet shows the letter that the notebook uses for it. While his labels show, it's
    beside one that's true of everything in the cabinet.
12. Until the day is over, nothing tells me whether a mark is right, beyond what I've seen in opened
    drawers.
13. Chalk never changes my looks, my score or what customers ask for, and only I change a mark.
14. Both counts of my chalk at the end are true.
15. A mark or a filter that z brings back is exactly the one that I had, and a filter keeps its round.
16. If I never press z, the game plays as it would without that key.
17. At the cabinets, no single key but Ctrl-C throws my game away.
18. A question changes nothing in my game, never hides a request, and tells me nothing about a shut
    drawer's contents.
19. What the game says about my keys and my mistakes is true.
20. From "any", six presses of one filter key show each value once and then "any", wherever I move in
    between.

## Other rules that a player would notice
- A drawer holds four or five different things. They share two features, and never a third.
- The five cabinets sort their drawers by three features, at least one of which is length or wear.
  The remaining feature means nothing.
- A shut drawer won't open after the last look, between customers or at the end, and the game says why,
  naming the drawer. Between customers that takes the place of the "Found it!" line, and at the end it
  goes before the words about n and q.
- That message stays while the player moves, filters, chalks or reads the letter. Pulling another shut
  drawer names that one instead. Between customers and at the end, pulling an opened drawer brings the
  usual line back. Calling a customer, closing up or starting a new game clears it.
- A wrong drawer shows its contents. Once every drawer is open the day ends early, and the score is
  still out of 18.
- His verdict goes by the wrong drawers: none, one or two, three to six, or more. With three to six, he
  says "You have the cabinets" only if each was in the cabinet that held the thing then asked for.
  Otherwise he says to be sure of the cabinet first.
- A customer waits until their thing is found, or z takes back their call, so the score can go below
  zero. The thing stays in its drawer and in the notebook.
- Opening or reopening a drawer, calling a customer or taking up the chalk clears the filter.
- A drawer turns green when all its things pass the filter, and its dots turn yellow when only some do.
- A filter's first value is that of the customer's request, or else of the first thing in the
  selected drawer, if that has been opened. Its round is fixed when it leaves "any", forward or with
  Shift, and stays the same until it's back at "any".
- The notebook has no keys for scrolling: it follows the selected drawer. Where the page cuts another
  drawer short, an arrow points to the rest of it.
- When the day is over, the cabinets and drawers are labeled with the system. A cabinet's top has its
  letter, one space and its label, as in "E leather", and neither is ever cut short. The filter still
  lights up the drawers that were opened.
- A key writes the next value if the mark is already of its feature, or with Shift the one before,
  wrapping around. Otherwise it writes the value of the first thing in the drawer, or for a top, in the
  cabinet's topmost opened drawer. If nothing has been seen there, it writes bone, fastening, 2 in, new
  or bought, even while a customer waits.
- While I hold the chalk and have looks left, the second line under the cabinets says how to write a
  guess and put the chalk down.
- The chalk stays in hand while the letter is read. c puts it down even when no customer can be called.
  Putting it down on a top selects that cabinet's drawer 1.
- While a top is selected, the notebook turns to that cabinet's drawer 1, and points at no drawer.
- No mark is ever cut short. A top has its letter, one space and its mark.
- With a filter set, an opened drawer shows its dots in place of its mark and flag. That goes for my
  marks at the end too. Tops and shut drawers keep theirs.
- At the end, his labels show first. While my marks show, the cabinets' bases are blank, and a place
  with no mark isn't flagged. Swapping leaves the filter and the message alone.
- The chalk is judged if I wrote any mark in this game, even one since rubbed out, but a mark that I took
  back counts as never written. Otherwise the end says nothing of it, and k does nothing there. A new
  game starts with no marks.
- Since z doesn't reach past opening a shut drawer, the first call or closing up, a filter that one of
  them cleared stays lost.
- z also brings back the message, and the chalk in hand if it was then. There's no limit to the steps.
- One key is one step, even if it does two things. Taking up the chalk, putting it down and swapping the
  labels are steps.
- Reopening a drawer, or pulling one that stays shut, is a step if it changed the message or the filter.
- Calling any customer but the first is a step. Called again, they ask for the same thing.
- When z can't take anything back, it changes nothing, and "Nothing to take back." stands in for the
  second line under the cabinets until my next key, even one that does nothing. It never hides a request.
- z does nothing while I read the letter. A new game starts with nothing to take back.
- The notebook gives up a row to the chalk's keys while I hold it, and to its counts at the end.
- The workshop's number stays on show throughout the game, and replaying a workshop is allowed.
- In a window that's too small, only q works until it's made larger. Any other key there still counts
  as a key, so it withdraws a question, and an Enter after it isn't asked about. Resizing isn't a key.
- At the end, the line "Press n for a new workshop, or q to quit." stays under a question.
- Nothing is saved.
