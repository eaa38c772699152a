// Notices drives that have gone quiet, since a dead drive can't call to say so.
import ./manifest { Name }
import ./scheduler
import ./state { State }

// Call this regularly. It starts the clock for each drive that has been heard from since the last
// call, and returns those whose time is up. So after a restart, every drive gets the full time.
pub fn overdue_drives(edit state: State, now: MonotonicTime, patience: Duration) -> List<Name> {
  var overdue = List<Name>()
  for (name, drive) in state.drives.all().to_list() {
    if not drive.is_up { continue }
    match state.quiet_since.get(name) {
      some(since) => if now - since >= patience { overdue.push(name) }
      none => state.quiet_since.put(name, now)
    }
  }

  overdue
}

// The drive's blocks count as missing until it sends an inventory. Returns false if it has called
// since it was found to be overdue.
pub fn mark_down(edit state: State, name: Name) -> Bool {
  claim if (old state).is_valid() { state.is_valid() }

  if not state.quiet_since.has(name) { return false }
  _ = state.drives.update(name, drive => { drive.is_up = false })
  for grid in state.grids_relying_on(name) { scheduler.review(edit state, grid) }

  true
}
