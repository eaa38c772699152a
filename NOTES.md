# Notes

## Rules that must always hold
1. A rebuilt block is released only if it matches its recorded checksum.
2. Blocks from before and after a rewrite are never combined.
3. A replacement is never assigned to a drive that already holds another block from its row or
   column. Old copies and damaged copies count, and so do parities: the row parities share a column,
   and the column parities share a row.
4. Every lost block is either in the plan or named as unrecoverable, and a block that the parity can
   bring back is never given up on. That counts only on parity that's right, so the peer doesn't
   search for wrong lines whose mistakes cancel out.
5. What the peer has confirmed survives a crash, and an interrupted repair starts again by itself.
6. While it runs, the peer never drops the only means of recovering a block of a guarded grid's
   latest generation. So it keeps a block that only untried parity could give again, and no copy
   that's merely listed makes it drop a kept block.
7. Passing over a stuck drive never makes a block unrecoverable.
8. A scrub ends with no findings only if it has read a sound copy of every block of that generation,
   and every row and column adds up.
9. A scrub never makes a repair wait, except while an agent finishes its list of scrub jobs, and never
   makes a sound block on a polling drive count as missing.
10. A block never waits for its successor while another drive may take it.
11. Once the peer has answered `OK`, the choice of a successor survives a crash.
12. One out-of-date inventory never puts a replacement beside a recorded neighbor.
13. When `KEPT` lists nothing, a restart makes no block unrecoverable.
14. Drives that fail, as README.md defines that under "Suspects", never keep a block for good from a
    sound drive that may take it.

## Other rules
These are the rules that neither SPEC.md nor README.md gives.

### Recording
- A generation covers the whole grid. After a rewrite, even an unchanged block counts only under the
  new number.
- `RECORD` may name only drives that have sent an inventory. It accepts a grid that's badly laid out,
  with two blocks of a row or a column on one drive.
- A `RECORD` that repeats the latest generation and its checksums is a retry. It's answered `OK` and
  changes nothing, whatever drives it names.
- A recorded block that no inventory has listed bars its neighbors even if it's found damaged, its
  drive is retired and comes back, or its grid is rewritten or forgotten. A listing from before the
  `RECORD` counts only if the copy is still on record then.

### Drives
- A drive with no repair jobs is heard from when it polls, sends an inventory or reports damage. One
  that has some is heard from only when it finishes a job: it sends the block, confirms the
  replacement, or reports that either is damaged or that the block is gone. An inventory can do that
  too. For any drive, finishing a scrub job counts unless it's passing over a repair job that its last
  `POLL` listed. A job that has ended and is given again is a new one, which that `POLL` didn't list.
- A drive that comes back, after being down or retired, still has its damaged copies, its last resorts
  and its failures.
- A drive counts as holding a replacement, and as having that much less room, from the moment that
  it takes it. But the block counts as missing until `STORED` or an inventory that lists it confirms
  it.

### Turns and memory
- Damaged grids are repaired in the order that they were noticed. Another starts only while there's a
  place, and those under way have been allowed less than the memory budget. One whose plan grows shows
  as `waiting` until the same holds of the others, and then goes ahead of those that haven't started.
  It keeps its blocks meanwhile, unless kept blocks leave all the repairs waiting for each other. Then
  some drop what the drives can give again, and read it later.
- A missing block that's in hand has the first pick of the drives, and is offered however busy the
  peer is. The rest of its grid's repair waits for a place and for memory, ahead of those that haven't
  started unless it has given up its turn on account of suspects, and is promised no room until then.

### Choosing what to read
- If sound blocks add up to the wrong checksum, the peer logs it and tries another way. It avoids that
  parity until the grid is rewritten or the peer restarts. But only a scrub marks parity as `wrong`,
  so one that can't check that line still calls it `unchecked`.
- Parity that a scrub has found wrong is left out of every sum of lines, from the moment that its line
  is complete. If it's lost, it's unrecoverable.
- If last resorts can't be avoided, those that have gone unsent the fewest times are tried first, so
  each way gets its turn. One may be rebuilt on the way to a missing block, and then `STATUS` names it
  as a source although its drive isn't asked. It isn't replaced while its drive is up.

### Choosing a drive
- The peer never asks a drive to delete anything, so a drive with leftovers may be passed over until
  it deletes them. Beyond rule 3, it gets no replacement for a cell of which it has a damaged copy or a
  later generation.
- Once the repairs have done what they can, a block is `unplaced` only if no drive may take it. The one
  exception is room that a `waiting` block of the same grid needs: the drive's last bytes, or its one
  place for a block of that row or column under rule 3.
- Suspects get only the blocks that are left once the other drives have been assigned what they can,
  even if another arrangement would place more. The other rules choose among those with as many
  failures.
- A successor isn't named for a replacement that the retired drive had only been assigned, or had taken
  but not confirmed. If a block is given a successor twice, the later one counts. `RETIRE x x` is
  `ERR bad` even if there's no such drive.
- A successor stays named while it's passed over, even as a suspect. Its block moves to it as soon as
  it may, until another drive takes that block. Room that it has promised to other grids counts as
  used, but a block of the same grid that's only assigned to it makes way. Under the rule on spares, a
  block that's going to its successor has a drive already.

### Kept blocks
- When the peer decides what to keep, it counts only on copies that were sent sound or confirmed as
  replacements during that repair, and have been on an up drive ever since. So a second copy has to be
  sent too, and so does a replacement that's first listed when its drive comes back. A kept block with
  a listed copy isn't missing, though, so it's offered to no drive.
- A `SEND` on a kept block's account asks for a last resort only if neither other copies nor the
  assigned replacements would give that block. It's withdrawn when no kept block depends on it any
  more. Wrong bytes for it then still get `ERR checksum`, and the copy counts as damaged.

### Scrubs
- A scrub doesn't read a replacement that was unconfirmed when it started, or any copy that turns up
  later. A copy has one finding at most, and only if the scrub was still waiting for it.
- A scrub that starts again after a restart reads everything again, and forgets what was unread.
- A grid that's due under `--scrub-every` shows as `waiting`, and `SCRUB` moves it ahead of the other
  due grids, but interrupts none that has started. Those that have never been scrubbed go in order of
  name.
- A scrub keeps no block for a later repair, so a repair asks again for what the scrub has already
  read.
- While the disk is full, a scrub goes on reading, but stays `running` until its report can be saved.
