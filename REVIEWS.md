# Reviews

## 2027-01-09, after z was added
**No bug found.**

### What I tried
All of it was typed into the built program, on a terminal.
- 40 games of 700 or 1,300 keys, mostly random, in windows from 80x22 to 200x60. 16 reached the end. Each z
  brought back the whole screen from before the last step, colors included. It said "Nothing to take back."
  just when the rules say that it should.
- 10 more without z, beside the build from before z. Only the row of chalk keys differed.
- At 20 endings, the first chalk count and the flags agreed with his labels, as read off the screen.
- A million steps in a row, and then opening a drawer or quitting. Nothing crashed, and it took 430 MB.
- Keys typed in one burst, a paste, function keys, Ctrl-Z and `fg`, NO_COLOR, and shrinking the window with
  steps to take back.
- Workshops 0 and -1, the largest and smallest numbers, and ones that are too large, empty or not numbers.

### For the owner to decide
None of these breaks a rule in NOTES.md, but each can cost a player something. All are in workshop 7.

1. **A slip onto c is final, and c is next to x.** Open A1 to A5 and B1 to B5, press k, write a mark, and
   press c in place of x. The first customer comes, and z says "Nothing to take back." The count "before the
   first customer" is now fixed, and a filter that c cleared is lost too. The letter warns only that "an
   opened drawer stays open". This is the open question in NOTES.md.
2. **Opening a drawer puts earlier slips out of reach.** Press k, move to C1 and press s three times, for
   "gift". Slip with m, for "bone". Press k, open A1 and press z: "Nothing to take back.", and C1 stays
   "bone". Bringing that mark back would refund nothing. This is part of the same question.
3. **q is next to w, and quits at once.** One slip while filtering or chalking wear loses the game and all
   its marks, and the workshop's number leaves the screen with them.
4. **n is next to m.** At the end, one slip while filtering starts a new game. The marks, the counts and
   the old number are gone, and z can't bring them back, as the ticket asks.
5. **A filter's next value depends on the selected drawer.** Open A1 and B1. On A1, press m: steel. Another
   m there would give wood, but move to B1 first and it gives "any". README.md says only "Press again for
   the next value".

## 2027-01-09, a second look
**No bug found.**

### What I tried
This time I looked at the game itself, its endings and the terminal, in the built program.
- 300 whole games, five to a sitting with n between them, in six window sizes from 80x22 up. A script
  played them from the screen alone, with the letter's rules. Its ten looks always settled the system, and
  every request was unseen and in the drawer that it had worked out. In 124 games it played to win, and got
  18. In the rest it opened wrong drawers on purpose, down to -11, and 126 ended early with every drawer open.
- In each of those, the score after every drawer opened for a customer, his 30 labels, both chalk counts
  (with marks changed during the day) and the flags were right. So were the dots and the notebook under
  random filters at the end. A customer who was sent back with z asked for the same thing again.
- Five games begun with n played the same when started by their number. Workshops 1 to 999,999, which are
  all that n can draw, were made by a throwaway caller in 3 seconds, so none of them hangs.
- Ctrl-C, SIGTERM, SIGHUP, SIGINT and SIGQUIT each put the terminal back, and closing the terminal ends the
  program. With input or output redirected, or piped into itself, it says that it can't use the terminal.
- Six other settings of TERM, the C locale, windows from 1x1 to 1000x400, and one that reports no size.
- Control keys, Alt, the keypad's Enter, capitals, mouse reports, a terminal's replies and bytes that aren't
  UTF-8, in the letter, at the cabinets and with the chalk.

### For the owner to decide
None of these breaks a rule in NOTES.md. The examples are in workshop 7.

1. **Enter twice opens a drawer, for good.** Enter leaves the letter and puts down the chalk, and it also
   opens drawers. Two at the start spend a look on A1. Or open A1 to A5 and B1 to B5, press c, move to C1,
   and press k, m, Enter, Enter: C1 opens, the score is -1, and z says "Nothing to take back." So does ?,
   Enter, Enter there. So does k, m, z, z, Enter, where one z too many has already put the chalk down.
2. **Trying every cabinet is seldom enough.** Open rows 1 and 2 of each cabinet, and press c. The knotted
   line could be in E3, E4 or E5, and nothing seen tells which. With two random drawers in each cabinet, 186
   of 200 workshops left some order unsettled. README.md names this gap, and the letter says to "choose each
   look well", but nothing tells a player who lost points that they had to guess.
3. **His verdict can praise what went wrong.** Open A1 to A5 and B1 to B5, and press c. Look for the leather
   knotted line in C1, C3 and D1, all in the wrong cabinets, and then make no more mistakes. He says "You have
   the cabinets, I think. Now mind the drawers." The verdict goes by the score alone.
4. **Without color, a partial match doesn't show at the end.** With NO_COLOR set, finish a game and press s
   while his labels show. A drawer in which only some things match looks like one in which none do, and
   like a shut one. During the day the dots tell them apart.
