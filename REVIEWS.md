# Reviews

## 2027-01-09, after z was added
**No bug found.**

### What I tried
All of it was typed into the built program, on a terminal.
- 40 games of 700 or 1,300 keys, mostly random, in windows from 80x22 to 200x60. 16 reached the end. Each z
  brought back the whole screen from before the last step, colors included. It said "Nothing to take back."
  just when the rules say that it should.
- 10 more without z, beside the build from before z. Only the row of chalk keys differed.
- At 20 endings, the first chalk count and the flags agreed with his labels, as read off the screen.
- A million steps in a row, and then opening a drawer or quitting. Nothing crashed, and it took 430 MB.
- Keys typed in one burst, a paste, function keys, Ctrl-Z and `fg`, NO_COLOR, and shrinking the window with
  steps to take back.
- Workshops 0 and -1, the largest and smallest numbers, and ones that are too large, empty or not numbers.

### For the owner to decide
None of these breaks a rule in NOTES.md, but each can cost a player something. All are in workshop 7.

1. **A slip onto c is final, and c is next to x.** Open A1 to A5 and B1 to B5, press k, write a mark, and
   press c in place of x. The first customer comes, and z says "Nothing to take back." The count "before the
   first customer" is now fixed, and a filter that c cleared is lost too. The letter warns only that "an
   opened drawer stays open". This is the open question in NOTES.md.
2. **Opening a drawer puts earlier slips out of reach.** Press k, move to C1 and press s three times, for
   "gift". Slip with m, for "bone". Press k, open A1 and press z: "Nothing to take back.", and C1 stays
   "bone". Bringing that mark back would refund nothing. This is part of the same question.
3. **q is next to w, and quits at once.** One slip while filtering or chalking wear loses the game and all
   its marks, and the workshop's number leaves the screen with them.
4. **n is next to m.** At the end, one slip while filtering starts a new game. The marks, the counts and
   the old number are gone, and z can't bring them back, as the ticket asks.
5. **A filter's next value depends on the selected drawer.** Open A1 and B1. On A1, press m: steel. Another
   m there would give wood, but move to B1 first and it gives "any". README.md says only "Press again for
   the next value".
