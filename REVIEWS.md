# Reviews
The owner has settled every question below, and NOTES.md and README.md have the answers. Both bugs
are fixed.

## 2027-01-09, at 4db54b1
**No bug found.** All of this ran in the built program on a terminal, apart from the scan of nets.
- About 55,000 random keys and 2,200 restarts, with writes failing and working again. After each
  key, the clock, ending, bests, waiting tries, questions and "Not saving" matched a separate model
  of NOTES.md.
- Nets 1 to 20,000 were all made and none starts ended. The slowest took half a second. Nets 1 to
  500 were won at par by their solutions. The last net opens, and its row in the list fits.
- With those 500 cleared and a full-length try waiting on each, or with one try of 30,000 steps, the
  game starts in under 0.2 s and keys don't lag.
- A drop followed by q, Ctrl-C, Ctrl-Z, a signal or a closed terminal stays dropped. A save from
  before x was added still opens.
- A saved file that's empty, cut short, doubled or forged. A folder that's linked, nested, deleted
  during play or used by two games.
- Odd arguments and settings, odd keys, a paste, a pipe, and resizing from 1x1 to 300x100 with a
  question open.

Not tried: a slow disk, a power cut, or a folder that two machines share.

### For the owner to decide
1. **Should a running game overwrite a `progress` file that was replaced under it?** Win net 1
   (`ddD`) with `--save B`, and quit. Start with `--save A --net 2`, copy `B/progress` over
   `A/progress`, and press q. The game prints nothing, and A then has "0 cleared". So a backup
   that's restored, or a file that's synced in, during play is lost without warning. NOTES.md has a
   game stop saving if it "finds that another has saved there since it started", but doesn't say
   whether a copy counts.
2. **Should q ask before it loses a best that isn't saved?** Start two games on one folder, and quit
   the first. In the second, `ddD` on net 1 gives "New best!" beside "Not saving", and q quits
   without asking. It prints why it couldn't save, and the best is gone at the next start. That
   follows NOTES.md, where only a try can be at stake, and a second game never saves.
3. **Should a game that can't save drop a try?** This is open in NOTES.md already. Play `sddA` on
   net 5, and start a second game on that folder. There, `mxy` clears "waiting", but the try is back
   at the next start.
4. **Should a damaged file cost every best?** With its last byte missing, the game starts as new and
   never saves. The README's only remedy is to remove the file, and no earlier copy is kept.
5. **Should `progress` be allowed to be a link?** If it links to a good file in another folder, the
   game starts as new with "Not saving", and ends with "access is denied". The file is unharmed, and
   a link to the whole folder works.

### What README.md calls proved
Each of these slips, tried in a scratch copy, left all 82 claims proved and failed a test. So
README.md now calls these jobs only tested.
- A write that failed is recorded as having worked.
- Going to a net opens it afresh, although a try waits there.
- What's sent for saving is the game as it was before the key.
- "Drop this try?" asks about the player's own net instead of the marked one, so y drops the wrong
  try.

## 2027-01-09, at f782837
**Two bugs found, both on a slow disk.** Neither showed at this disk's own speed. To slow it, run
the built program on a new folder like this, with CALL as given below:

    strace -f -o /dev/null -e inject=CALL:delay_enter=1s tmp/main --net 5 --save FOLDER

### Bugs
1. **Keys typed behind "Enlarge to 80x24" are kept for later, and can drop a try for good.** CALL is
   `fsync`, and the keys are 0.2 s apart.
   - Input: type `sddAm`, and shrink the terminal to 60 by 20. Once "Enlarge to 80x24" shows, type
     `xx`, and enlarge it half a second later.
   - Right answer: net 5 is still waiting, with 27 left. NOTES.md's rule 9 is "Nothing that I type
     while the game is hidden changes my try", and it says that such keys "aren't kept for later".
   - What it did: the try was dropped without a question. After q and a new start, net 5 is whole,
     with 32.
   - Outside the list it's the same. `sddA`, shrink, Enter, `d` and enlarge leave 26, and should
     leave 27. Hidden `nmx` drops the try. With 0.1 s for each sync, and keys 0.03 s apart, hidden
     `ndr` restarts the net. A hidden `x` alone, or `da`, rightly does nothing.
2. **Moves wait for the disk if it's slow at anything but syncing,** as a network folder can be.
   CALL is `renameat`.
   - Input: type `sddA`, each key 0.2 s after the last one shows.
   - Right answer: each move shows at once. NOTES.md says "Moves never wait for the disk".
   - What it did: each move after the first took about 0.8 s to show. With 50 ms for each `openat2`
     instead, each took 0.2 s. With only `fsync` slow, they show at once.

### For the owner to decide
The first review's five questions are still open.
1. **Should two machines be able to share a folder?** `stet doc io.lock` says that on NFS and SMB a
   folder's lock may only keep out games on the same machine. I imitated that by starting a second
   game with `inject=flock:retval=0`, and had no real share to try. Win net 1 (`ddD`) in the first
   game and quit, then move in the second and quit. Neither shows "Not saving" or prints anything,
   and the next start has "0 cleared". That goes against rule 10, if such folders count.
2. **On a slow disk, should Ctrl-C end the game at once, or lose nothing?** Both are promised, and
   it does the second. Just after two moves it took 3.6 s to end with 1 s for each sync, and 29 s
   with 12 s. From 3 s a sync it also printed "cleanup failed: …", although all was saved.
3. **Should the game say when saving has fallen behind?** A kill is to lose "the last second at
   most". With 0.5 s for each sync, a kill 1.1 s after `sddA` lost `ddA`. With 2 s, SIGTERM just
   after `sddA` lost `ddA` too, and printed "Couldn't save". "Not saving" doesn't show beforehand.
4. **Should an arrow that arrives in two parts be able to gnaw?** On a poor connection, Up can come
   as Esc and then `[A`. After `sd` on net 5, a gap of 45 ms runs up, but one of 80 ms is read as
   Shift-A, and gnaws left. u takes it back.

### Also tried, with nothing wrong
- Nets 27 to 126, and 100 random ones up to the last, read back from the screen and played at random
  until they were lost. After each of 3,749 moves, the knots, cords, clock, flock, sums and ending
  matched a separate model. A release build starts each with the same net, par and time.
- Watching the solution to its end on 13 nets, with a Space pending. Three minutes left idle.
- Function keys, mouse reports and terminal replies, 3,000 arrows at once, keys typed behind q or
  Ctrl-C, resizing while suspended, and a terminal that stops reading.
- A link at each level of the usual folder, odd names for `--save`, and a disk without locks.

A power cut still hasn't been tried. The system calls are in the right order for one: sync the new
file, rename it, and sync the folder.
