// The changes that a drive's agent may make. Each edits a draft of the State, which is discarded if
// the request is rejected.
import ./manifest { BlockId, Name }
import ./rejection { Rejection }
import ./state { copy_key, Drive, max_drives, State }

// Replaces what the peer knows of a drive. Blocks of every grid and generation are noted, since the
// lab may record them later.
pub fn take_inventory(edit state: State, drive: Name, room: Size, blocks: Set<BlockId>) {
  if not state.drives.has(drive) and state.drives.size() >= max_drives { fail Rejection.full }
  state.drives.put(drive, Drive { room })

  for id in state.blocks_on(drive) {
    if not blocks.has(id) { state.copies.remove(copy_key(id, drive)) }
  }

  for id in blocks { state.note_copy(id, drive) }
}
