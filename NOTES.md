# Notes

## Open questions
- **What counts as another block from the same row or column?** The brief doesn't say whether old
  or damaged copies count, or whether two row parities share a column. We take the cautious
  reading: they all do. The cost is that a drive with leftovers is passed over until it deletes them.
- **Who makes the parity?** The brief has the lab arrange its grids, so the lab records a checksum
  for every block, parity included. The peer never makes up a checksum of its own.

## Rules that must always hold
1. A rebuilt block is released only if it matches its recorded checksum.
2. Blocks from before and after a rewrite are never combined.
3. A replacement is never assigned to a drive that already holds another block from its row or
   column.
4. Every lost block is either in the plan or named as unrecoverable, and a block that the parity can
   bring back is never given up on.
5. What the peer has confirmed survives a crash, and an interrupted repair starts again by itself.
