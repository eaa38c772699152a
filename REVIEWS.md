# Reviews

## 2027-01-08, at 9915175
One bug. All of this was seen in the built program, over sockets. "The small grid" is g, 2 × 2, with
each block on a drive of its own that has no room, such as d11 or d1p. The spares s and t have plenty.

### Bug: a successor that spoils what it takes holds up repairs for good
**Input.** On the small grid, with `--patience 2s`, send `RETIRE d11 t`. t is a faulty new drive with
an honest agent. Whenever it's offered the block, it sends `TAKE g 1 1.1`, can't read the copy back
and says `DAMAGED g 1 1.1`, then deletes it and at once sends `INVENTORY 1000 0`. s polls throughout.

**Right answer.** 1.1 is stored on s, after a few tries at most. The ticket, README.md and rule 10 in
NOTES.md all say that a block never waits for its successor while another drive may take it. With
plain `RETIRE d11`, and the same t as the roomiest spare, t fails once and s has the block in 0.2 s.

**What it did.** `STATUS g` shows `1.1 ready s` after each `DAMAGED`, and `1.1 ready t` again after
the inventory. So s sees the job only if it polls between the two. After 30 s, or 15 times the
patience, t had spoiled the block 141 times and s had never seen a job. t never went down, and nothing
was logged.

It stops other repairs too. With 64 such grids, and a 65th that then lost a block on another drive,
none had been repaired after 60 s and 2,048 spoiled copies, and the 65th was still `waiting`. With
plain `RETIRE`, all 65 were repaired in 3 s.

### For the owner to decide
Each of these follows README.md or NOTES.md, but could hurt a lab. The worst are first.
1. **An ordinary stop can lose footage, without warning.** With `1.1 ready s`, retire d1p and dp1, and
   send SIGTERM. The peer exits with 0 and logs nothing of it. After the restart, all three blocks are
   `unrecoverable`. README.md says to look for `unplaced` before stopping, but when d22 had room all
   three showed as `ready`. Should the peer say when it holds a last copy?
2. **An out-of-date inventory gets past the row and column rule.** Record the small grid and retire
   d11, with no spares. d12 then sends an empty inventory with room, as if made before the lab wrote
   1.2. 1.1 is stored on d12, beside 1.2. An agent can keep its inventories between its own jobs, as
   README.md asks, but nothing tells it when the lab is writing.
3. **Two successors can get each other's blocks.** 1.1 of g is on d11, 1.1 of h is on e, and both
   drives are down. The new drives u and then t send inventories, each with room for one block. After
   `RETIRE d11 t` and `RETIRE e u`, g's block is stored on u and h's on t. Neither had been taken, and
   both drives were empty, but each one's room was promised to the other's block.
4. **A successor can cost another grid its only drive.** t has room for one block, and s holds 1.2 of
   h. After `RETIRE d11 t`, h loses 1.1, which stays `unplaced`, though g's block could have gone to s
   and hadn't been taken. With plain `RETIRE`, both are repaired.
5. **A stuck successor gets its two chances again with every 64 grids.** Its agent answers each
   `ERR inventory` but never collects. With `--patience 2s`, 320 grids took 30 s and t went down ten
   times, against 0.3 s with plain `RETIRE`. At that rate, 10,000 grids at the default patience would
   take over two days, with a good spare waiting.
6. **A scrub that reads nothing still counts for the whole interval.** Under `--scrub-every 30d`, a
   grid that's due while its drives are down is `done` at once, with all its parity `unchecked`. It
   isn't scrubbed when they come back.
7. **Retiring a successor doesn't pass its blocks on.** After `RETIRE d11 t` and `RETIRE t u`, with
   nothing sent yet, 1.1 is stored on s. This is the third open question in NOTES.md.
8. **With too little memory, the peer blames a working drive.** Given 200 MB, far less than README.md
   asks, a repair of the largest grid had its `SEND`s reset. The sender was put down as quiet again
   and again, and a small grid's repair was still `waiting` after 40 s.
9. **Wrong parities that cancel out aren't used.** With the same bit wrong in 1.p and p.2, scrub, and
   then lose 1.1 and p.1. Both are `unrecoverable`, though row 1 and column 2 together give 1.1.

### What else was tried, with nothing found
- About 3,100 random runs of 120 steps against a separate model, with up to three grids on 5 to 12
  nearly full drives. They mixed successors, rot, wrong parity, unconfirmed `TAKE`s, rewrites, scrubs,
  `FORGET` and kills. The model checked bytes, neighbors, room, the move to a successor, and what's
  called missing, unplaced or unrecoverable.
- A successor that takes a block and never confirms it. The block goes to s.
- 10,000 of the widest grids with 1,000 drives, retiring all 17 holders for successors. Each `RETIRE`
  took 1.5 to 8 s, and `GRIDS` under 2 s. Replacing a 250,000-block inventory of the longest names
  took 3 s.
- 287 drives sending 16 MiB each at once, to a scrub and a repair. That took 4 s and 1.2 GiB.
- Strangers, an agent sending `RETIRE`, repeats, odd and overlong lines, and cells outside the grid.
- A second peer on the same data, which is refused. A journal cut short loses the change that was cut,
  and the log says that its end was removed.

## 2027-01-08, a second review, at c7e677b
Three more bugs, all seen in the built program with `--patience 2s`. The bug above is still open.

### Bug 1: a dying drive's inventory makes the peer drop the last good copy
**Input.** This is case 1 of the ticket on kept blocks (46dc77b), with a drive that comes back.
1. On the small grid, only s has room. d11 goes quiet, and `STATUS g` reaches `1.1 ready s`.
2. Retire d1p and dp1, and have s send `INVENTORY 0 0`. 1.1, 1.p and p.1 are `unplaced`.
3. d11 comes back, with an inventory that lists `g 1 1.1`. The file is there, but has rotted.
4. s and t report room. d11 is asked for 1.1, and says `DAMAGED`, or sends it and gets `ERR checksum`.

**Right answer.** All three are stored and `GRIDS` says `g 1 0 0`, as happens if d11 never comes back.
Rule 6 in NOTES.md says that the peer never drops the only means of recovering a block. README.md
speaks only of keeping a *missing* block, but rule 6 has no such limit, and the peer had never read
d11's copy.

**What it did.** All three are `unrecoverable`, and `GRIDS` says `g 1 3 3`. The peer had held a checked
copy of 1.1, and had never stopped. It logged nothing of the loss.

### Bug 2: two stuck spares pass a block back and forth for good
**Input.** On the small grid, the spares t, u and s have room for 3,000, 2,000 and 1,000 bytes. Send
plain `RETIRE d11`. t and u poll, and answer each `ERR inventory` at once, but never collect, as two
drives on one faulty machine might. s is sound, and polls throughout.

**Right answer.** 1.1 is stored on s, after a few tries at most. With t as the only stuck spare, that
takes 3 s. NOTES.md does trust a drive again when it's back, but the owner has already ruled out a
stuck source or successor that holds up a repair for good, and this does the same harm.

**What it did.** After 40 s, t and u had gone down 19 times between them, and s had never had a job.
`STATUS g` said `1.1 ready u`. If t and u spoil what they take, as in the first review's bug, the
result is the same with no successor named: 764 spoiled copies in 40 s, and no job for s.

It stops other repairs too. With 64 such grids, a 65th on other drives lost a block and was given s as
its successor. After 60 s none of them had been repaired, and the 65th was still `waiting`.

### Bug 3: a scrub puts a working drive down, if a block that it has sent is wanted again
**Input.** g is 16 × 16, with cell r.c on drive (r − c) mod 17, counting p as 0. s has more room than t.
1. d0 says `DAMAGED g 1 1.1`, and the lab sends `SCRUB g`.
2. d16's `POLL` lists the repair's `SEND g 1 1.2` and 16 scrub jobs. It does them in order, one each
   half second, and means to poll again at the end. The other drives do their jobs at once.
3. Once d16 has sent 1.2 and s has stored 1.1, send `RETIRE s`. The new repair wants 1.2 again.

**Right answer.** d16 stays up, and none of its copies is `unread`. It has passed over no job that it
was told of, and NOTES.md lets an agent work through its scrub jobs before it polls again. Rule 9 says
that a scrub never makes a sound block on a polling drive count as missing. Without the first repair,
d16 does stay up at the same pace.

**What it did.** After 3 s, d16's seventh `SEND` got `ERR inventory`, and the log said that it had gone
quiet. `GRIDS` said `g 1 18 0`, 16 blocks were stored on t, and the scrub called 11 copies `unread`.

### For the owner to decide
1. **A `SEND` that takes over two minutes is cut off, with no reply and nothing logged.** At a steady
   107 KiB/s, a block of 16 MiB was cut at 12.5 MiB each time, and then asked for again. README.md
   doesn't give this limit. Many drives that share one slow link could meet it.
2. **One bad delivery condemns a sound copy.** With 1.1 and p.1 lost, d1p's agent reads short, and sends
   half of 1.p with that size. Its retry with the right bytes is `ERR unwanted`, and `GRIDS` says
   `g 1 3 3`, even after an inventory and a restart. The copy counts again only once the agent has
   left it out of one inventory, and listed it in the next.
3. **A stuck source costs a whole patience for every 64 grids,** since only a copy becomes a last
   resort, and never a drive. With 320 grids that read from a stuck d12, it went down five times, and
   a grid on other drives waited all of the 15 s. At that rate, 10,000 grids at the default patience
   would take over a day.
4. **A repair can wait for a scrub after all,** if an agent finishes its list before it polls, as
   NOTES.md allows. In bug 3 without the first repair, 1.1 was still missing after 8 s, or four times
   the patience, while d16 did its scrub jobs. The column could have given it.

### What else was tried, with nothing found
- 2,860 drawn patterns of up to six losses, in shapes of up to 16 × 16. No chain of rows and columns
  read less than the peer's plan.
- Records from the releases before scrubs and before successors, opened by this one. Those releases
  refuse records that have a successor, and leave them whole.
- A data folder that's reached through a link or removed while in use, a changed bit in the middle of
  the journal, writes that fail for 8 s during a repair, and a peer that's paused for twice the patience.
  If the folder is swapped for a copy while in use, later changes are confirmed but aren't in the copy.
- 9,990 of the widest grids, all with `unplaced` blocks. A new repair waited 7 s at most behind them.
- Scrubbing 9,990 grids under `--scrub-every`, beside 200 `SEND`s of 16 MiB that stalled midway.
- `RETIRE` with a successor, for a drive with 340,000 blocks of two generations and the longest names.
  It took 13 s on a busy machine.
- The least and greatest generations, huge rooms and times, CRLF, pipelined and half-sent requests, and
  a connection that's idle for 280 s.
