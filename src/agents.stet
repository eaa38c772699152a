// The changes that a drive's agent may make. Each edits a draft of the State, which is discarded if
// the request is rejected.
import ./blocks { Block, is_genuine }
import ./manifest { BlockId, Name }
import ./rejection { Rejection }
import ./repair { Job }
import ./scheduler
import ./scrubber
import ./state { copy_key, CopyKey, Drive, max_drives, State, Unlisted }

// ## Inventories

// Replaces what the peer knows of a drive. Blocks of every grid and generation are noted, since the
// lab may record them later.
pub fn take_inventory(edit state: State, drive: Name, room: Size, blocks: Set<BlockId>) {
  claim if succeeds and (old state).is_valid() { state.is_valid() }

  if not state.drives.has(drive) and state.drives.size() >= max_drives { fail Rejection.full }

  // These go by the copies that the drive had, and `replace_copies` would hide which of them were
  // unconfirmed replacements.
  was_up = state.is_up(drive)
  var changed = update_drive(edit state, drive, room)
  note_repair_progress(edit state, drive, blocks, was_up)

  note_unread_copies(edit state, drive, blocks)
  changed.extend(count_omissions(edit state, drive, blocks))
  replace_copies(edit state, drive, blocks, edit changed)

  // Planning comes last, as it needs all the news and may withdraw the jobs that were counted
  // above. The grids join the queue in the order that they were noticed.
  for grid in changed {
    invariant if (old state).is_valid() {
      every other: Name { _rest.has(other) or state.is_valid_for(other) }
    }

    scheduler.review(edit state, grid)
  }

  scheduler.retry_unplaced(edit state)
}

// Marks the drive as up, with this much room. Returns the grids whose plans that may change.
fn update_drive(edit state: State, drive: Name, room: Size) -> Set<Name> {
  var changed = Set<Name>()
  if state.drives.get(drive) is some(before) {
    if not before.is_up {
      changed = state.grids_relying_on(drive)
    } else if room < before.room {
      changed.extend(state.grids_assigned_to(drive))
    }
  }

  changed.extend(state.grids_awaiting(drive))
  state.drives.put(drive, Drive { room })
  changed
}

// As a sign of life, an inventory counts for the same as a poll, unless it finishes a job by
// leaving out a source or by listing a replacement.
fn note_repair_progress(edit state: State, drive: Name, listed: Set<BlockId>, was_up: Bool) {
  claim if (old state).is_valid() { state.is_valid() }

  jobs = state.check_in(drive)
  if jobs.any(job => job is :read(id) and not listed.has(id)) { state.note_repair_job_done(drive) }

  confirmed = listed.filter(id => state.has_taken(drive, id))
  if confirmed.is_empty() { return }
  state.note_repair_job_done(drive)
  scheduler.trust_again(edit state, drive)

  // What a drive took before it went down is as doubtful as the rest of what it lists.
  if not was_up { return }
  for id in confirmed { state.note_shown(id, drive) }
}

// The running scrub goes on without the copies that the inventory leaves out.
fn note_unread_copies(edit state: State, drive: Name, listed: Set<BlockId>) {
  for id in scrubber.blocks_wanted_from(state, drive) {
    if listed.has(id) { continue }
    state.note_scrub_job_done(drive)
    scrubber.note_fault(edit state, drive, id, :unread)
  }
}

// Returns the grids with a recorded block that no longer bars its neighbors for being unlisted.
fn count_omissions(edit state: State, drive: Name, listed: Set<BlockId>) -> List<Name> {
  claim if (old state).is_valid() { state.is_valid() }

  var freed = List<Name>()
  for key in state.unlisted.all_with_key(it => it.drive, drive).keys() {
    unlisted = state.unlisted.get(key) else panic("an index has only the keys of rows")
    (grid, generation, _) = key
    cells = unlisted.cells.filter(cell => not listed.has(BlockId { grid, generation, cell }))
    if unlisted.was_left_out { freed.push(grid) }
    if unlisted.was_left_out or cells.is_empty() {
      state.unlisted.remove(key)
    } else {
      state.unlisted.put(key, Unlisted { cells, was_left_out: true })
    }
  }

  freed
}

// Adds each grid that has gained or lost a copy to those that have `changed`.
fn replace_copies(edit state: State, drive: Name, listed: Set<BlockId>, edit changed: Set<Name>) {
  claim if (old state).is_valid() {
    every grid: Name { changed.has(grid) or state.is_valid_for(grid) }
  }

  for id in state.blocks_on(drive) {
    if listed.has(id) { continue }
    state.copies.remove(copy_key(id, drive))
    changed.add(id.grid)
  }

  for id in listed {
    invariant if (old state).is_valid() {
      every grid: Name { changed.has(grid) or state.is_valid_for(grid) }
    }

    if state.note_copy(id, drive) { changed.add(id.grid) }
  }
}

// ## Jobs

// Returns the drive's jobs, with those of the repairs first.
pub fn poll(edit state: State, drive: Name) -> List<Job> {
  // **Scrubs.** A drive that polls is heard from whatever it owes a scrub, if it owes repairs
  // nothing.
  claim if succeeds and (old state).jobs_for(drive).is_empty() { not state.quiet_since.has(drive) }

  check_up(state, drive)
  var jobs = state.check_in(drive)
  state.note_jobs_seen(drive, jobs)
  for id in scrubber.blocks_wanted_from(state, drive) { jobs.push_unique(:read(id)) }
  jobs
}

// Why a drive was asked for a block.
type Purpose =
  | repair  // If the scrub wants it too, one delivery serves both.
  | scrub
  | past_doubt  // A kept block depended on this copy, but none does any more.

fn purpose_of(state: State, drive: Name, id: BlockId) -> Purpose? {
  if state.repairs.read(id.grid, repair => repair.wants(drive, id.cell)) == true { return :repair }
  if scrubber.wants(state, drive, id) { return :scrub }
  if state.was_ever_doubted(drive, id) { :past_doubt } else { none }
}

// Takes a block that the drive was asked for. Returns false if it's damaged, and plans around it.
pub fn receive(edit state: State, drive: Name, block: Block) -> Bool {
  claim if succeeds and (old state).is_valid() { state.is_valid() }

  check_up(state, drive)
  check_generation(state, block.id)
  is_sound = block.matches(state.manifest(block.id.grid))
  purpose = purpose_of(state, drive, block.id) else fail Rejection.unwanted
  match purpose {
    :repair => {
      var repair = state.repairs.get(block.id.grid) else panic("a repair wants the block")
      _ = repair.receive(drive, block)
      state.repairs.put(block.id.grid, repair)
      state.note_repair_job_done(drive)
    }
    :scrub => {
      if is_sound { state.note_shown(block.id, drive) }
      state.note_scrub_job_done(drive)
    }
    // The job has been withdrawn, so only damage is still worth knowing of.
    :past_doubt => if is_sound { fail Rejection.unwanted }
  }

  if is_sound { scrubber.receive(edit state, drive, block) }
  was_last_resort = state.note_sent(block.id, drive)
  if not is_sound {
    report_damage(edit state, drive, block.id)
  } else if was_last_resort {
    scheduler.review(edit state, block.id.grid)  // The plan may now do without another one.
  } else {
    scheduler.review_kept(edit state, block.id.grid)
  }

  is_sound
}

pub fn report_damage(edit state: State, drive: Name, id: BlockId) {
  claim if succeeds and (old state).is_valid() { state.is_valid() }

  check_up(state, drive)
  if not state.copies.has(copy_key(id, drive)) { fail Rejection.missing }

  // As with an inventory, this counts for the same as a poll unless it finishes a job.
  jobs = state.check_in(drive)
  is_spoiled = state.has_taken(drive, id)
  if jobs.has(:read(id)) or is_spoiled {
    state.note_repair_job_done(drive)
  } else if scrubber.wants(state, drive, id) {
    state.note_scrub_job_done(drive)
  }

  scrubber.note_fault(edit state, drive, id, :damaged)
  if is_spoiled { state.note_failure(drive, [id]) }
  state.copies.put(copy_key(id, drive), :damaged)
  scheduler.review(edit state, id.grid)
  if is_spoiled and state.is_suspect(drive) {
    for grid in state.grids_assigned_to(drive) { scheduler.review(edit state, grid) }
  }
}

// From here on the drive counts as holding the block, and as having that much less room, even if
// the repair is called off or the peer crashes before it hears back.
pub fn release(edit state: State, drive: Name, id: BlockId) -> Block {
  claim if succeeds and (old state).is_valid() { state.is_valid() }

  // **Checksums.** What's handed over matches the manifest that the lab last recorded.
  claim if succeeds {
    result.id == id and state.manifests.get(id.grid) is some(latest) and is_genuine(result, latest)
  }

  // **Placement.** It's the only block of its row or its column that's on record for this drive.
  claim if succeeds and (old state).is_valid() {
    every key: CopyKey {
      if key.0 == id.grid and key.3 == drive and state.copies.row(key) is not none {
        key.2 == id.cell or (key.2.row != id.cell.row and key.2.column != id.cell.column)
      }
    }
  }

  check_up(state, drive)
  check_generation(state, id)
  repair = state.repairs.get(id.grid) else fail Rejection.unwanted
  block = repair.release(drive, id)
  manifest = state.manifest(id.grid)
  if not block.matches(manifest) { panic("a rewrite ends the repair of the generation before") }
  if not state.has_taken(drive, id) {
    _ = state.drives.update(drive, it => { it.room -= manifest.block_size })
  }

  state.copies.put(copy_key(id, drive), :released(manifest.block_size))
  block
}

// This is safe to repeat, and works even if the repair has been called off since the block was
// taken.
pub fn confirm_stored(edit state: State, drive: Name, id: BlockId) {
  claim if succeeds and (old state).is_valid() { state.is_valid() }

  check_up(state, drive)
  match state.copies.get(copy_key(id, drive)) {
    some(:released(_)) => {
      state.copies.put(copy_key(id, drive), :sound)
      state.note_repair_job_done(drive)
      state.note_shown(id, drive)
      scheduler.trust_again(edit state, drive)
      scheduler.note_stored(edit state, drive, id)
    }
    some(:sound) => {}
    some(:damaged) | none => fail Rejection.unwanted
  }
}

fn check_up(state: State, drive: Name) {
  if not state.is_up(drive) { fail Rejection.inventory }
}

fn check_generation(state: State, id: BlockId) {
  if id.generation != state.manifest(id.grid).generation { fail Rejection.generation }
}
