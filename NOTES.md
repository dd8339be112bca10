# Notes

## Rules that must always hold
1. A piece lifts exactly when it has no peg and its doves' combined strength covers its weight,
   counting the mouse if she's aboard.
2. The mouse only ever runs along a whole cord. A cut cord can't be walked, and stays cut.
3. Every net can be cleared in the time given.
4. A thicker cord takes longer to gnaw, and a move that's refused costs nothing.
5. I win exactly when every dove has flown, and a dove that has flown never comes back down.
6. I'm never told that I've lost while the net could still be cleared.
7. A number always gives the same net, with the same par and time, in later versions too.
8. Ctrl-C aside, no single key loses a try that's at stake: either I'm asked first, or u brings it
   back exactly. A try is unfinished when u has something to take back and the net isn't won. It's
   at stake when it's unfinished, and either isn't saved or "Not saving" shows.
9. Nothing that I type while the game is hidden changes my try, however slow the disk is.
10. My best on a net never gets worse, and is always a time in which I really cleared it.
11. Leaving a saved try and coming back changes nothing in it.
12. However the game is stopped, what's saved still opens.
13. Dropping a try changes no best, and no other net's try. A drop is saved as a move is, and so
    long as the game could save it, that try doesn't come back when I quit and start again.
14. The game never writes over a saved file that something else put there before that write began.
15. A move never waits for the disk, whatever the disk is slow at.

## Other rules
These are the ones that neither SPEC.md nor README.md gives.

### On the net
- If the mouse is aboard a piece that lifts, she flies off with it. That wins if it holds the last
  doves.
- The cords weigh nothing, so a scrap with no peg, dove, weight or mouse blows away.
- The mouse stays on her own knot while she gnaws, and a gnaw goes right through the cord.
- Crumbs never cover any part of a dove, a weight, a peg or the mouse.
- A gnaw that needs more time than is left is refused. Freeing the last dove on the last tick wins.
- A game is lost at once if she's carried off, loses her way to a trapped dove, leaves doves that
  together can't carry the weights on their own knots, or has no cord left at her knot. The first of
  those that applies is the reason given. Other hopeless games go on until the time runs out.
- Par is the time of the program's own solution, which isn't always the quickest. The time given is
  60% over par in the lessons, 45% from net 7, 35% from net 11, 28% from net 15, 22% from net 19 and
  16% from net 23 on, rounded up to a whole tick.

### Tries and bests
- Undo gives the time back, and works after a loss. It also takes back any number of restarts, each
  to the try just as it stood, even a lost or won one, but it never reaches into another net. A
  restart when the net already stands at its start leaves nothing more to take back.
- Watching the solution leaves my own try as it was, and earns no best.
- A try comes back even if it's lost, but a net that was left standing won opens afresh. A pending
  Space and the reason for a refused move aren't part of a try.
- A net is "waiting" in the list if its try is unfinished. x or X drops that try, even a lost one or
  the one that I'm on, and leaves the net with all of its time and nothing for u to take back. The
  list stays open, the mark stays where it was, and I stay on my own net. On a net that isn't
  waiting, x does nothing.
- A win earns three stars at or under par, two if it uses at most half of the time allowed over
  par, and otherwise one.
- A best counts from the moment of the win, and undo and a restart don't change it. The title line
  shows it, and leaves out the net's name if both don't fit. In the list, "par" begins in the same
  column on every row, for bests of one to three digits.
- A win says "New best!" if it was the first or a quicker one, and otherwise "Your best is 22." A
  win that u brings back says "New best!" again, unless it has been beaten since.

### Questions
- "Leave this try?" takes the message line, with the net still in view. From the page of rules, the
  list or the solution, the game goes back to the try to ask it. Leaving by y gives up only what
  isn't saved, so coming back finds that net's last saved try, unless I've dropped it.
- "Drop this try?" shows below the list, which stays open whatever the answer.
- y or Y answers either question, and does nothing at other times. Any other key only closes the
  question, though Ctrl-Z and Ctrl-L still suspend and redraw as they close it.
- p on net 1 and n on the last net do nothing, and don't ask. Nor does q ask about a best that isn't
  saved.

### Keys
- Ctrl-H counts as Backspace and Ctrl-J as Enter, since some terminals send those keys that way.
- Opening the list or a question cancels a pending Space.
- In the list, Shift makes no difference to a direction, and the mark stops at the ends.
- While "Enlarge to 80x24" shows, keys do nothing and aren't kept for later, except Ctrl-C, Ctrl-Z,
  and q when no try is at stake. The page of rules, the list, an open question or a pending Space is
  still there afterwards. A solution that's being watched plays on meanwhile. What counts is whether
  it showed when the key was typed, even if the key then has to wait for the disk.
- If Esc is followed by [ or O over 50 ms later, or the key's end comes that long after the [ or O,
  everything up to and including the next letter does nothing, however late that is. Ctrl-C, Ctrl-Z
  and Ctrl-L still work meanwhile. A whole arrow acts as usual, and ends the wait for a letter. A
  key whose front came while "Enlarge to 80x24" showed is lost in the same way.

### Saving
- The game saves as soon as it opens, so the page of rules only comes up by itself once. The screen
  is blank, and keys wait, until that first write has ended.
- n, p, q, Enter, Ctrl-Z and x on my own net in the list wait for the disk, so that a write that
  fails is known in time to ask. With an unfinished try they have the file checked too, since a try
  isn't saved once the file that held it has been replaced. Keys that I type behind one of them take
  effect after it, in order, apart from those behind Ctrl-Z, which were meant for the shell and do
  nothing. The screen goes on meanwhile, and can show "Enlarge to 80x24". A signal waits for the
  disk five seconds at most.
- A write that fails is tried again at the next move, undo, restart, drop or change of net, and on
  leaving. Once one works, "Not saving" goes, and the bests that were won and the drops that were
  made meanwhile are saved too.
- The game stops saving for good in three cases, and leaves the saved file as it is:
  - What's saved is damaged, can't be read, or holds moves that the rules don't allow, when the game
    starts. It then starts as new, and leaves the folder untouched. No earlier copy is kept.
  - Another game is using the folder, or has saved there since this one started. This one starts
    from what's saved, and doesn't save even once the other has ended.
  - The file that it reads before each write isn't, byte for byte, what it last read or wrote. It
    then leaves the folder free for a new game. Its own writes never count against it, even failed
    ones. A file that's been removed is written again. One that can't be read is left alone, and
    that counts as a write that failed.
- Making a net is slow, so as the game starts, each try is checked on a copy of its net that's saved
  with it. If a forged try passes that check, but fails on the real net, that net opens afresh.
- A game that can't save prints why as it ends, with the folder, and then the line about `--net`,
  even on net 1. A game that has saved everything prints nothing.
- With 500 nets cleared and a try of 2,000 steps, starting and opening the list each take under a
  second, and keys don't lag.
