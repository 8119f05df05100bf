# Notes

## Open questions about the spec
- **What is "a rule with at least three other examples"?** It's read in the strictest way: the very
  drawer that holds the requested thing also holds three other things, filed there for the same
  reasons. Those three are unseen too, so the player finds the drawer from the pattern of the others.
- **Is reopening free while a customer waits?** Yes. The requested thing is unseen, so a drawer that
  has been opened before is never a guess, and doesn't count as a wrong drawer.
- **What if nothing unseen is left?** A wrong drawer shows its contents like any other, so enough
  wrong guesses can open them all. The day then ends early, and the remaining customers don't come.
  So from the tenth on, each wrong drawer also loses a customer's 3 points, and the score is still given
  out of 18. The alternative is for a wrong drawer to keep its contents hidden.
- **Is a thing unseen if another of the same name has been seen?** Yes, if any feature differs. A
  customer may want a chisel when the notebook has another chisel, from another drawer. The alternative
  is to ask only for names that haven't been seen.
- **Should a drawer that won't open say why?** It does after the last look, but between customers and at
  the end, Enter on a shut drawer changes nothing on the screen.
- **Should the cabinets keep their letters at the end?** The labels replace them, though the notebook
  still calls a drawer B3.

## Rules that must always hold
1. Everything sits where the hidden system puts it, and the system has just one place for it.
2. The system never changes during a game, and nothing moves.
3. A customer only asks for something that's in the workshop, and that I haven't seen.
4. Whatever I'm asked for, at least three other things follow the same rule.
5. Each wrong drawer costs me exactly one point, and reopening a drawer costs me nothing.
6. I get ten looks, no more and no fewer. I never see inside a drawer that I haven't opened, or see
   the system before the game is over.
7. Ten well-chosen looks are always enough to find everything on the first try.
8. Only the system tells me which shut drawer holds a request. Nothing on the screen hints at it, not
   even a color, and nor does the order in which customers ask.
9. What I'm shown is true: the notebook, the drawers that light up, and the labels at the end.

## Other rules that a player would notice
- A drawer holds four or five different things. They share two features, and never a third.
- The five cabinets sort their drawers by three features, at least one of which is length or wear.
  The remaining feature means nothing.
- A shut drawer won't open after the last look, or between customers, so a stray Enter costs nothing.
- A customer waits until their thing is found, so the score can go below zero. The thing stays in
  its drawer and in the notebook.
- Opening or reopening a drawer, or calling a customer, clears the filter.
- A drawer turns green when all its things pass the filter, and its marks turn yellow when only some do.
- A filter's first value is that of the customer's request, or else of the first thing in the
  selected drawer, if that has been opened.
- The notebook has no keys for scrolling: it follows the selected drawer. Where the page cuts another
  drawer short, an arrow points to the rest of it.
- When the day is over, the cabinets and drawers are labeled with the system. The filter still
  lights up the drawers that were opened.
- In a window that's too small, only q works until it's made larger.
- Nothing is saved, and q quits at once.
