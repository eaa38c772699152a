// Deals with drives that have gone quiet, since a dead drive can't call to say so. quiet.stet says
// when that is.
import ./manifest { Name }
import ./repair { Job }
import ./scheduler
import ./scrubber
import ./state { State }

// Call this regularly. It returns the drives that have been quiet for the whole patience.
//
// Each comes with the jobs that it owes to repairs. They're listed now, since marking one drive
// down can withdraw another's jobs.
pub fn overdue_drives(
  edit state: State,
  now: MonotonicTime,
  patience: Duration,
) -> Map<Name, List<Job>> {
  Map.of(state.run_quiet_clocks(now, patience), name => (name, state.jobs_for(name)))
}

// The drive's blocks count as missing until it sends an inventory, and those that it left unsent
// are a last resort after that. If it leaves any TAKEs undone or unconfirmed, they count as one
// failure, which may make it suspect. Returns false, and changes nothing, if it has been heard from
// since it was found to be overdue.
pub fn mark_down(edit state: State, name: Name, undone: [Job] = []) -> Bool {
  claim if (old state).is_valid() { state.is_valid() }

  if not state.quiet_since.has(name) { return false }
  var unstored = state.blocks_on(name).filter(id => state.has_taken(name, id))
  for job in undone {
    match job {
      :read(id) => state.note_unsent(id, name)
      :collect(id) => unstored.push(id)
    }
  }

  if not unstored.is_empty() { state.note_failure(name, unstored) }
  _ = state.drives.update(name, drive => { drive.is_up = false })
  scrubber.give_up_on(edit state, name)
  for grid in state.grids_relying_on(name) { scheduler.review(edit state, grid) }

  true
}

// Call this regularly too. A drive that does no job for the whole of its time only loses its part
// in the scrub, and stays up if it's polling.
pub fn pass_over_idle_readers(edit state: State, now: MonotonicTime, patience: Duration) {
  claim scrubber.spares_repairs(old state, state)

  for name in state.run_idle_clocks(now, patience) { scrubber.give_up_on(edit state, name) }
}
