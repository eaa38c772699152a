// Decides which grid is being scrubbed, and which copies it's still waiting for.
import ./blocks { Block }
import ./manifest { BlockId, Manifest, Name }
import ./scheduler
import ./scrub { Fault, Finding, Scrub, Verdicts }
import ./state { Reader, Report, State }

// **Scrubs.** No drive has gone down or come closer to it, no copy has been lost or made a last
// resort, and no repair has been changed or held back.
pub spec fn spares_repairs(before: State, after: State) -> Bool {
  identical(after.manifests, before.manifests)
    and identical(after.drives, before.drives)
    and identical(after.quiet_since, before.quiet_since)
    and identical(after.copies, before.copies)
    and identical(after.unsent, before.unsent)
    and identical(after.repairs, before.repairs)
    and identical(after.queue, before.queue)
    and identical(after.retries, before.retries)
}

pub fn request(edit state: State, grid: Name) {
  claim spares_repairs(old state, state)

  _ = state.manifest(grid)
  state.enqueue_scrub(grid)
}

// Saves what the running scrub has found, ends it if it's finished, and starts the next.
pub fn advance(edit state: State, now: Moment) {
  claim if (old state).is_valid() { state.is_valid() }

  save_wrong_parity(edit state)
  if has_finished(state) { end(edit state, now) }
  if can_start(state) { start(edit state) }
}

pub fn can_advance(state: State) -> Bool {
  can_start(state) or has_finished(state) or unsaved_wrong_parity(state) is not none
}

pub fn has_news_to_save(state: State, grid: Name) -> Bool {
  state.scrubs.has(grid) and can_advance(state)
}

fn can_start(state: State) -> Bool { state.scrubs.size() == 0 and state.scrub_queue.size() > 0 }

fn has_finished(state: State) -> Bool {
  state.scrubs.size() > 0 and state.readers.size() == 0 and next_block(state) is none
}

fn start(edit state: State) {
  claim spares_repairs(old state, state)

  grid = state.first_to_scrub() else panic("the queue isn't empty")
  manifest = state.manifests.get(grid) else panic("FORGET ends a grid's scrub")

  // After a restart, the damage that the scrub had found stands, but the rest gets another chance.
  for (key, fault) in state.faults.all().to_list() {
    if fault is :unread { state.faults.remove(key) }
  }

  var readers = Map<Name, Reader>()
  for row in state.copies.all().under((grid, manifest.generation)) {
    (_, _, cell, drive) = row.key()
    if row.value() is :sound and state.is_up(drive) and manifest.shape.has(cell) {
      readers.get_or_insert(drive, Reader()).blocks.push(manifest.id_of(cell))
    }
  }

  for drive, reader in readers { state.readers.put(drive, reader) }
  state.scrubs.put(grid, Scrub(manifest))
}

fn end(edit state: State, now: Moment) {
  claim spares_repairs(old state, state)

  (grid, scrub) = copy state.scrubs.all().to_list().first() else panic("a scrub is running")
  var findings = List<Finding>()
  for ((cell, drive), fault) in state.faults.all().to_list() {
    findings.push(:faulty(cell, fault, drive))
  }

  findings.append(scrub.parity_findings(state.wrong_parity.get(grid) else []))
  state.reports.put(grid, Report { ended: now, findings })
  stop(edit state, grid)
}

// Call this when a generation is no longer the latest, or its grid is no longer guarded.
pub fn drop_grid(edit state: State, grid: Name) {
  stop(edit state, grid)
  state.reports.remove(grid)
  state.wrong_parity.remove(grid)
}

fn stop(edit state: State, grid: Name) {
  if state.first_to_scrub() == grid {
    state.scrubs.remove(grid)
    state.readers.clear()
    state.faults.clear()
  }

  state.dequeue_scrub(grid)
}

// ## Regular scrubs
//
// A due grid joins the queue only when that's empty, so it never goes ahead of the lab's requests.

pub fn request_if_due(edit state: State, interval: Duration, now: Moment) {
  claim spares_repairs(old state, state)

  grid = next_in_line(state) else return
  if time_until_due(state, grid, interval, now) <= 0s { state.enqueue_scrub(grid) }
}

// Returns the grid that will be due first, unless a scrub is running.
pub fn next_in_line(state: State) -> Name? {
  if state.scrub_queue.size() > 0 { return none }
  if state.reports.size() < state.manifests.size() {
    return state.manifests.all().keys().first_where(grid => not state.reports.has(grid))
  }

  state.reports.all_by(it => it.ended).limit(1).keys().first()
}

pub fn time_until_due(state: State, grid: Name, interval: Duration, now: Moment) -> Duration {
  ended = state.reports.read(grid, report => report.ended) else return 0s
  interval - (now - ended)
}

// ## Reading

pub fn blocks_wanted_from(state: State, drive: Name) -> List<BlockId> {
  state.readers.get(drive)?.blocks else []
}

pub fn wants(state: State, drive: Name, id: BlockId) -> Bool {
  state.readers.read(drive, reader => reader.blocks.has(id)) == true
}

// Takes a sound block, if the scrub is waiting for this drive's copy of it.
pub fn receive(edit state: State, drive: Name, block: Block) {
  if stop_waiting(edit state, drive, block.id) {
    _ = state.scrubs.update(block.id.grid, scrub => scrub.receive(block))
  }
}

// The scrub goes on without the copy, if it was waiting for it.
pub fn note_fault(edit state: State, drive: Name, id: BlockId, fault: Fault) {
  if stop_waiting(edit state, drive, id) { record_fault(edit state, drive, id, fault) }
}

// The scrub goes on without the copies that the drive has yet to send.
pub fn give_up_on(edit state: State, drive: Name) {
  for id in blocks_wanted_from(state, drive) { record_fault(edit state, drive, id, :unread) }
  state.readers.remove(drive)
}

// A copy that was damaged before a restart may have been replaced on the same drive since.
fn record_fault(edit state: State, drive: Name, id: BlockId, fault: Fault) {
  if not state.faults.has((id.cell, drive)) { state.faults.put((id.cell, drive), fault) }
}

fn stop_waiting(edit state: State, drive: Name, id: BlockId) -> Bool {
  if not wants(state, drive, id) { return false }
  _ = state.readers.update(drive, reader => reader.blocks.retain(other => other != id))
  if blocks_wanted_from(state, drive).is_empty() { state.readers.remove(drive) }
  true
}

// ## Adding up

pub fn next_block(state: State) -> (Manifest, Block)? {
  for row in state.scrubs.all() {
    if row.value().next_block() is some(block) { return (row.value().manifest, block) }
  }

  none
}

pub fn holds(state: State, id: BlockId) -> Bool {
  state.scrubs.read(id.grid, scrub => scrub.holds(id)) == true
}

// If it hasn't, any sums are left over from a scrub that has ended.
pub fn has_added_any(state: State) -> Bool {
  state.scrubs.all().any(row => row.read(scrub => scrub.has_added_any()))
}

// This saves nothing, so a full disk can't hold up the SENDs that wait for it.
pub fn note_added(edit state: State, id: BlockId, verdicts: Verdicts) {
  claim spares_repairs(old state, state)

  if not holds(state, id) { return }  // The grid has been rewritten meanwhile.
  _ = state.scrubs.update(id.grid, scrub => scrub.note_added(id, verdicts))
}

// Returns a parity that the running scrub is the first to find wrong.
fn unsaved_wrong_parity(state: State) -> BlockId? {
  for row in state.scrubs.all() {
    known = state.wrong_parity.get(row.key()) else []
    parity =
      copy row.value().wrong_parity().first_where(found => not known.has(found)) else continue
    return row.value().manifest.id_of(parity)
  }

  none
}

fn save_wrong_parity(edit state: State) {
  claim if (old state).is_valid() { state.is_valid() }

  while unsaved_wrong_parity(state) is some(id) {
    state.wrong_parity.put(id.grid, (state.wrong_parity.get(id.grid) else []) + [id.cell])
    scheduler.review(edit state, id.grid)
  }
}
