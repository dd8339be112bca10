# Notes

## Open questions
None.

## Rules that must always hold
1. A piece lifts exactly when it has no peg and its doves' combined strength covers its weight,
   counting the mouse if she's aboard.
2. The mouse only ever runs along a whole cord. A cut cord can't be walked, and stays cut.
3. Every net can be cleared in the time given.
4. A thicker cord takes longer to gnaw, and a move that's refused costs nothing.
5. I win exactly when every dove has flown, and a dove that has flown never comes back down.
6. I'm never told that I've lost while the net could still be cleared.
7. A number always gives the same net, with the same par and time, in later versions too.
8. Ctrl-C aside, no single key loses a try that's at stake: either I'm asked first, or u brings it
   back exactly. A try is at stake whenever u has something to take back, unless the net stands won.
9. Nothing that I type while the game is hidden changes my try.

## Other rules
- The fowler walks only when the mouse runs or gnaws, and never while the player thinks.
- If the mouse is aboard a piece that lifts, she flies off with it. That wins if it holds the last
  doves, and loses if any are left behind.
- The cords weigh nothing, so a scrap with no peg, dove, weight or mouse blows away.
- The mouse stays on her own knot while she gnaws, and a gnaw goes right through the cord.
- A gnaw that needs more time than is left is refused. Freeing the last dove on the last tick wins.
- A game is lost at once if she's carried off, loses her way to a trapped dove, leaves doves that
  together can't carry the weights on their own knots, or has no cord left at her knot. The first of
  those that applies is the reason given. Other hopeless games go on until the time runs out.
- Par is the time of the program's own solution, which isn't always the quickest. The time given is
  60% over par in the lessons, 45% from net 7, 35% from net 11, 28% from net 15, 22% from net 19 and
  16% from net 23 on, rounded up to a whole tick.
- A win earns three stars at or under par, two if it uses at most half of the time allowed over
  par, and otherwise one.
- Undo gives the time back, and works after a loss. It also takes back any number of restarts, each
  to the try just as it stood, even a lost or won one, but it never reaches into another net. A
  restart when the net already stands at its start leaves nothing more to take back.
- Watching the solution leaves the player's own try as it was.
- The question "Leave this try?" takes the message line, with the net still in view, and cancels a
  pending Space. y or Y does what was asked, and does nothing at other times. Any other key only
  closes the question, though Ctrl-Z and Ctrl-L still suspend and redraw as they close it.
- On the page of rules, and while the solution plays, q with a try at stake goes back to that try
  and asks.
- p on net 1 and n on the last net do nothing, and don't ask.
- While "Enlarge to 80x24" shows, keys do nothing and aren't kept for later, except Ctrl-C, Ctrl-Z,
  and q when no try is at stake. The page of rules, an open question or a pending Space is still
  there afterwards. A solution that's being watched plays on meanwhile.
- Crumbs never cover any part of a dove, a weight, a peg or the mouse.
- Any net can be played without clearing those before it.
- Ctrl-H counts as Backspace and Ctrl-J as Enter, since some terminals send those keys that way.
