# Notes

## Open questions
- **Should a drive fail if it confirms a replacement and then loses it?** By README.md's rule it
  doesn't, so two such drives could still pass a block back and forth.
- **Should a drive go down if it leaves a `TAKE` undone, but keeps doing other repairs' `SEND`s?** Each
  one shows that it's alive, so it doesn't fail until it has been a whole patience without one.

## Rules that must always hold
1. A rebuilt block is released only if it matches its recorded checksum.
2. Blocks from before and after a rewrite are never combined.
3. A replacement is never assigned to a drive that already holds another block from its row or
   column. Old copies and damaged copies count, and so do parities: the row parities share a column,
   and the column parities share a row.
4. Every lost block is either in the plan or named as unrecoverable, and a block that the parity can
   bring back is never given up on. That counts only on parity that's right, so the peer doesn't
   search for wrong lines whose mistakes cancel out.
5. What the peer has confirmed survives a crash, and an interrupted repair starts again by itself.
6. While it runs, the peer never drops the only means of recovering a block of a guarded grid's
   latest generation. So it keeps a block that only untried parity could give again, and no copy
   that's merely listed makes it drop a kept block.
7. Passing over a stuck drive never makes a block unrecoverable.
8. A scrub ends with no findings only if it has read a sound copy of every block of that generation,
   and every row and column adds up.
9. A scrub never makes a repair wait, and never makes a sound block on a polling drive count as
   missing.
10. A block never waits for its successor while another drive may take it.
11. Once the peer has answered `OK`, the choice of a successor survives a crash.
12. One out-of-date inventory never puts a replacement beside a recorded neighbor.
13. When `KEPT` lists nothing, a restart makes no block unrecoverable.
14. Drives that fail to store never keep a block for good from a sound drive that may take it.

## Other rules
- A generation covers the whole grid. After a rewrite, even an unchanged block counts only under the
  new number.
- A grid's generation numbers are never used again, even after `FORGET`.
- `RECORD` may name only drives that have sent an inventory. A block is taken to be on its drive
  until that drive's next inventory.
- A recorded block that no inventory has listed bars its neighbors even if it's found damaged, its
  drive is retired and comes back, or its grid is rewritten or forgotten. A listing from before the
  `RECORD` counts only if the copy is still on record then.
- A `RECORD` that repeats the latest generation and its checksums is a retry. It's answered `OK` and
  changes nothing, whatever drives it names.
- The lab makes the parity, and records a checksum for every block. The peer never makes one up.
- A grid that's badly laid out, with two blocks of a row or a column on one drive, is accepted.
- An inventory brings a retired drive back.
- The peer never asks a drive to delete anything, so a drive with leftovers may be passed over until
  it deletes them.
- A copy that was found to be damaged stays so until an inventory leaves it out, even if its drive is
  retired and comes back. Until then its drive doesn't get the replacement, and nor does a drive that
  has a later generation of the same cell.
- A drive counts as holding a replacement, and as having that much less room, from the moment that
  it takes it. But the block counts as missing until `STORED` or an inventory confirms it.
- A drive that has repair jobs is only heard from when it finishes one: it sends the block, confirms
  the replacement, or reports that either is damaged or that the block is gone. An inventory can do
  that too. If it only polls, or talks of other blocks, it goes down like a silent one.
- A drive is also heard from when it finishes a scrub job, unless it's passing over a repair job that
  its last `POLL` listed. So an agent may work through a long list of scrub jobs before it polls
  again, but can't hold up a repair by doing them in its place. A job that has ended and is given
  again is a new one, which that `POLL` didn't list.
- A drive that's down comes back with its next inventory. Apart from its last resorts and its
  failures, it's then trusted to do its jobs again.
- Going down is one failure, however many `TAKE`s it leaves. An inventory that lists a taken replacement
  confirms it, and so starts the count afresh. Being retired and coming back doesn't.
- Suspects get only the blocks that are left once the other drives have been assigned what they can,
  even if another arrangement would place more. The usual rules choose among those with as many
  failures. A suspect successor stays named, so its blocks move back if it's trusted again in time.
- If last resorts can't be avoided, those that have gone unsent the fewest times are tried first, so
  each way gets its turn. One stays a last resort even if its drive is retired and comes back.
- A last resort may be rebuilt on the way to a missing block, and then `STATUS` names it as a source
  although its drive isn't asked. It isn't replaced while its drive is up. It's asked for on a kept
  block's account only if neither other copies nor the assigned replacements would give that block.
- When the peer decides what to keep, it counts only on copies that were sent sound or confirmed as
  replacements during that repair, and have been on an up drive ever since. So a second copy has to be
  sent too, and so does a replacement that's first listed when its drive comes back.
- A kept block with a listed copy isn't missing, so it's offered to no drive.
- A `SEND` that a kept block depended on is withdrawn when none does any more. Wrong bytes for it still
  get `ERR checksum`, and the copy counts as damaged.
- A replacement goes to a drive that has taken it already, if there is one. Suspects apart, its
  successor is next. Otherwise, among those that README.md's rule on spares leaves, it goes to the one
  with the fewest of that grid's blocks, and then the most room. One with nowhere to go isn't rebuilt
  unless another needs it, and is tried again after each inventory.
- Rule 3 holds for a successor too, and room that it has promised to other grids counts as used. A
  block that was assigned elsewhere moves to it as soon as it may, until another drive takes it.
- If a successor's block and another of its grid can't both go on that drive, the other moves if it's
  only assigned. But the successor's block gives way if more blocks get a drive then, or more of those
  in hand.
- A replacement that the retired drive had only been assigned, or had taken but not confirmed, doesn't
  go to its successor.
- Under the rule on spares, a block that's going to its successor has a drive already.
- If a block is given a successor twice, the later one counts. `RETIRE x x` is `ERR bad` even if
  there's no such drive.
- Once the repairs have done what they can, a block is `unplaced` only if no drive may take it. The one
  exception is room that a `waiting` block of the same grid needs: the drive's last bytes, or its one
  place for a block of that row or column under rule 3.
- Placement needn't search every arrangement, so it may leave a block unplaced that another had room
  for.
- If sound blocks add up to the wrong checksum, that parity is avoided until the grid is rewritten or
  the peer restarts. The peer logs it, and tries another way.
- Parity that a scrub has found wrong is left out of every sum of lines, from the moment that its line
  is complete. That holds even where two mistakes would cancel out. If it's lost, it's unrecoverable.
- Damaged grids are repaired in the order that they were noticed, up to 64 at a time. Another starts
  only while those under way have been allowed less than 1 GiB, and less than an eighth of the memory
  limit. One whose plan grows shows as `waiting` until the same holds of the others, and then goes
  ahead of those that haven't started. It keeps its blocks meanwhile, unless kept blocks leave all
  the repairs waiting for each other. Then some drop what the drives can give again, and read it
  later.
- A missing block that's in hand has the first pick of the drives, and is offered however busy the
  peer is. The rest of its grid's repair waits for a place and for memory, ahead of those that haven't
  started unless it has given up its turn on account of suspects, and is promised no room until then.
- Footage is never saved on the peer, so after a restart it asks for a repair's blocks again.
- A scrub doesn't read a replacement that was unconfirmed when it started, or any copy that turns up
  later. A copy has one finding at most, and only if the scrub was still waiting for it.
- A scrub that starts again after a restart reads everything again, and forgets what was unread.
- A grid that's due under `--scrub-every` shows as `waiting`. Those that have never been scrubbed go
  in order of name. A due scrub that has started isn't interrupted by a `SCRUB`.
- `SCRUB` moves a grid that's waiting only because it's due ahead of the other due grids.
- Parity is known to be wrong only once a scrub has found it so. If a repair has tried it and failed,
  a scrub that can't check its line still calls it `unchecked`.
- A scrub keeps no block for a later repair, so a repair asks again for what the scrub has already
  read.
- While the disk is full, a scrub goes on reading, but stays `running` until its report can be saved.
