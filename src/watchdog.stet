// Notices drives that have gone quiet, since a dead drive can't call to say so.
import ./manifest { Name }
import ./repair { Job }
import ./scheduler
import ./scrubber
import ./state { Reader, State }

// Call this regularly. It starts the clock for each drive that has been heard from since the last
// call, and returns those whose time is up. So after a restart, every drive gets the full time.
//
// Each comes with the jobs that it owes to repairs. They're listed now, since marking one drive
// down can withdraw another's jobs.
pub fn overdue_drives(
  edit state: State,
  now: MonotonicTime,
  patience: Duration,
) -> Map<Name, List<Job>> {
  var overdue = Map<Name, List<Job>>()
  for (name, drive) in state.drives.all().to_list() {
    if not drive.is_up { continue }
    match state.quiet_since.get(name) {
      some(since) => if now - since >= patience { overdue[name] = state.jobs_for(name) }
      none => state.quiet_since.put(name, now)
    }
  }

  overdue
}

// The drive's blocks count as missing until it sends an inventory, and those that it left unsent
// are a last resort after that. Returns false if it has called since it was found to be overdue.
pub fn mark_down(edit state: State, name: Name, undone: [Job] = []) -> Bool {
  claim if (old state).is_valid() { state.is_valid() }

  if not state.quiet_since.has(name) { return false }
  var unstored = state.blocks_on(name).filter(id => state.has_taken(name, id))
  for job in undone {
    match job {
      :read(id) => state.note_unsent(id, name)
      :collect(id) => unstored.push(id)
    }
  }

  if not unstored.is_empty() { state.note_failure(name, unstored) }
  _ = state.drives.update(name, drive => { drive.is_up = false })
  scrubber.give_up_on(edit state, name)
  for grid in state.grids_relying_on(name) { scheduler.review(edit state, grid) }

  true
}

// Call this regularly too. A drive that does no job for the whole of its time only loses its part
// in the scrub, and stays up if it's polling.
pub fn pass_over_idle_readers(edit state: State, now: MonotonicTime, patience: Duration) {
  claim scrubber.spares_repairs(old state, state)

  for (name, reader) in state.readers.all().to_list() {
    match reader.idle_since {
      some(since) => if now - since >= patience { scrubber.give_up_on(edit state, name) }
      none => state.readers.put(name, Reader { ..reader, idle_since: now })
    }
  }
}
