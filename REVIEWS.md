# Reviews

## 2027-01-08, at 9915175
One bug. All of this was seen in the built program, over sockets. "The small grid" is g, 2 × 2, with
each block on a drive of its own that has no room, such as d11 or d1p. The spares s and t have plenty.

### Bug: a successor that spoils what it takes holds up repairs for good
**Input.** On the small grid, with `--patience 2s`, send `RETIRE d11 t`. t is a faulty new drive with
an honest agent. Whenever it's offered the block, it sends `TAKE g 1 1.1`, can't read the copy back
and says `DAMAGED g 1 1.1`, then deletes it and at once sends `INVENTORY 1000 0`. s polls throughout.

**Right answer.** 1.1 is stored on s, after a few tries at most. The ticket, README.md and rule 10 in
NOTES.md all say that a block never waits for its successor while another drive may take it. With
plain `RETIRE d11`, and the same t as the roomiest spare, t fails once and s has the block in 0.2 s.

**What it did.** `STATUS g` shows `1.1 ready s` after each `DAMAGED`, and `1.1 ready t` again after
the inventory. So s sees the job only if it polls between the two. After 30 s, or 15 times the
patience, t had spoiled the block 141 times and s had never seen a job. t never went down, and nothing
was logged.

It stops other repairs too. With 64 such grids, and a 65th that then lost a block on another drive,
none had been repaired after 60 s and 2,048 spoiled copies, and the 65th was still `waiting`. With
plain `RETIRE`, all 65 were repaired in 3 s.

### For the owner to decide
Each of these follows README.md or NOTES.md, but could hurt a lab. The worst are first.
1. **An ordinary stop can lose footage, without warning.** With `1.1 ready s`, retire d1p and dp1, and
   send SIGTERM. The peer exits with 0 and logs nothing of it. After the restart, all three blocks are
   `unrecoverable`. README.md says to look for `unplaced` before stopping, but when d22 had room all
   three showed as `ready`. Should the peer say when it holds a last copy?
2. **An out-of-date inventory gets past the row and column rule.** Record the small grid and retire
   d11, with no spares. d12 then sends an empty inventory with room, as if made before the lab wrote
   1.2. 1.1 is stored on d12, beside 1.2. An agent can keep its inventories between its own jobs, as
   README.md asks, but nothing tells it when the lab is writing.
3. **Two successors can get each other's blocks.** 1.1 of g is on d11, 1.1 of h is on e, and both
   drives are down. The new drives u and then t send inventories, each with room for one block. After
   `RETIRE d11 t` and `RETIRE e u`, g's block is stored on u and h's on t. Neither had been taken, and
   both drives were empty, but each one's room was promised to the other's block.
4. **A successor can cost another grid its only drive.** t has room for one block, and s holds 1.2 of
   h. After `RETIRE d11 t`, h loses 1.1, which stays `unplaced`, though g's block could have gone to s
   and hadn't been taken. With plain `RETIRE`, both are repaired.
5. **A stuck successor gets its two chances again with every 64 grids.** Its agent answers each
   `ERR inventory` but never collects. With `--patience 2s`, 320 grids took 30 s and t went down ten
   times, against 0.3 s with plain `RETIRE`. At that rate, 10,000 grids at the default patience would
   take over two days, with a good spare waiting.
6. **A scrub that reads nothing still counts for the whole interval.** Under `--scrub-every 30d`, a
   grid that's due while its drives are down is `done` at once, with all its parity `unchecked`. It
   isn't scrubbed when they come back.
7. **Retiring a successor doesn't pass its blocks on.** After `RETIRE d11 t` and `RETIRE t u`, with
   nothing sent yet, 1.1 is stored on s. This is the third open question in NOTES.md.
8. **With too little memory, the peer blames a working drive.** Given 200 MB, far less than README.md
   asks, a repair of the largest grid had its `SEND`s reset. The sender was put down as quiet again
   and again, and a small grid's repair was still `waiting` after 40 s.
9. **Wrong parities that cancel out aren't used.** With the same bit wrong in 1.p and p.2, scrub, and
   then lose 1.1 and p.1. Both are `unrecoverable`, though row 1 and column 2 together give 1.1.

### What else was tried, with nothing found
- About 3,100 random runs of 120 steps against a separate model, with up to three grids on 5 to 12
  nearly full drives. They mixed successors, rot, wrong parity, unconfirmed `TAKE`s, rewrites, scrubs,
  `FORGET` and kills. The model checked bytes, neighbors, room, the move to a successor, and what's
  called missing, unplaced or unrecoverable.
- A successor that takes a block and never confirms it. The block goes to s.
- 10,000 of the widest grids with 1,000 drives, retiring all 17 holders for successors. Each `RETIRE`
  took 1.5 to 8 s, and `GRIDS` under 2 s. Replacing a 250,000-block inventory of the longest names
  took 3 s.
- 287 drives sending 16 MiB each at once, to a scrub and a repair. That took 4 s and 1.2 GiB.
- Strangers, an agent sending `RETIRE`, repeats, odd and overlong lines, and cells outside the grid.
- A second peer on the same data, which is refused. A journal cut short loses the change that was cut,
  and the log says that its end was removed.
