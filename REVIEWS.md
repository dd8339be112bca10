# Reviews

## 2027-01-09, at 4db54b1
**No bug found.** All of this ran in the built program on a terminal, apart from the scan of nets.
- About 55,000 random keys and 2,200 restarts, with writes failing and working again. After each
  key, the clock, ending, bests, waiting tries, questions and "Not saving" matched a separate model
  of NOTES.md.
- Nets 1 to 20,000 were all made and none starts ended. The slowest took half a second. Nets 1 to
  500 were won at par by their solutions. The last net opens, and its row in the list fits.
- With those 500 cleared and a full-length try waiting on each, or with one try of 30,000 steps, the
  game starts in under 0.2 s and keys don't lag.
- A drop followed by q, Ctrl-C, Ctrl-Z, a signal or a closed terminal stays dropped. A save from
  before x was added still opens.
- A saved file that's empty, cut short, doubled or forged. A folder that's linked, nested, deleted
  during play or used by two games.
- Odd arguments and settings, odd keys, a paste, a pipe, and resizing from 1x1 to 300x100 with a
  question open.

Not tried: a slow disk, a power cut, or a folder that two machines share.

### For the owner to decide
1. **Should a running game overwrite a `progress` file that was replaced under it?** Win net 1
   (`ddD`) with `--save B`, and quit. Start with `--save A --net 2`, copy `B/progress` over
   `A/progress`, and press q. The game prints nothing, and A then has "0 cleared". So a backup
   that's restored, or a file that's synced in, during play is lost without warning. NOTES.md has a
   game stop saving if it "finds that another has saved there since it started", but doesn't say
   whether a copy counts.
2. **Should q ask before it loses a best that isn't saved?** Start two games on one folder, and quit
   the first. In the second, `ddD` on net 1 gives "New best!" beside "Not saving", and q quits
   without asking. It prints why it couldn't save, and the best is gone at the next start. That
   follows NOTES.md, where only a try can be at stake, and a second game never saves.
3. **Should a game that can't save drop a try?** This is open in NOTES.md already. Play `sddA` on
   net 5, and start a second game on that folder. There, `mxy` clears "waiting", but the try is back
   at the next start.
4. **Should a damaged file cost every best?** With its last byte missing, the game starts as new and
   never saves. The README's only remedy is to remove the file, and no earlier copy is kept.
5. **Should `progress` be allowed to be a link?** If it links to a good file in another folder, the
   game starts as new with "Not saving", and ends with "access is denied". The file is unharmed, and
   a link to the whole folder works.

### What README.md calls proved
Each of these slips, tried in a scratch copy, left all 82 claims proved and failed a test. So
README.md now calls these jobs only tested.
- A write that failed is recorded as having worked.
- Going to a net opens it afresh, although a try waits there.
- What's sent for saving is the game as it was before the key.
- "Drop this try?" asks about the player's own net instead of the marked one, so y drops the wrong
  try.
