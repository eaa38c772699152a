// Decides when a drive counts as quiet. It has up to two clocks, each good for the patience:
// - `State.quiet_since` runs for every drive that's up. If it runs out, the drive goes down.
// - `Reader.idle_since` runs while a scrub waits for it. If it runs out, the scrub moves on.
//
// A sign of life only clears a clock, and the watchdog's next round starts it again. So requests
// needn't know the time, and after a restart every drive gets the whole patience.
part of state

// A drive that the running scrub is waiting for.
pub type Reader {
  pub blocks: List<BlockId> = [],  // what it has yet to send
  idle_since: MonotonicTime? = none,
  repair_jobs: List<Job> = [],  // what its last POLL listed ahead of the scrub's jobs
}

pub fn Reader.new() -> Reader { Reader {} }

// ## Signs of life

pub fn State.clear_quiet_clock(edit self, drive: Name) { @quiet_since.remove(drive) }

fn State.clear_idle_clock(edit self, drive: Name) {
  _ = @readers.update(drive, reader => { reader.idle_since = none })
}

// Call this when a drive polls, sends an inventory or reports damage. Returns its repair jobs. If
// it has some, it's only heard from when it does one, so that an agent that's stuck can't hold up a
// repair by polling.
pub fn State.check_in(edit self, drive: Name) -> List<Job> {
  jobs = @jobs_for(drive)
  if jobs.is_empty() { @clear_quiet_clock(drive) }
  jobs
}

pub fn State.note_repair_job_done(edit self, drive: Name) {
  @clear_quiet_clock(drive)
  @clear_idle_clock(drive)
}

// ## Scrub jobs
//
// An agent that's working through a scrub's jobs may not have seen a repair's yet. But once it has,
// it can't hold up the repair by doing the scrub's in their place.

pub fn State.note_scrub_job_done(edit self, drive: Name) {
  seen = @readers.get(drive)?.repair_jobs else []
  if not @jobs_for(drive).any(job => seen.has(job)) { @clear_quiet_clock(drive) }
  @clear_idle_clock(drive)
}

pub fn State.note_jobs_seen(edit self, drive: Name, repair_jobs: [Job]) {
  _ = @readers.update(drive, reader => { reader.repair_jobs = repair_jobs })
}

// Call this before a grid is planned. A job that has ended may be given again, and its drive won't
// know of that until it polls.
pub fn State.forget_ended_jobs(edit self, grid: Name) {
  told = @readers.all().filter(row => {
    row.read(reader => reader.repair_jobs.any(job => job.block().grid == grid))
  })

  for drive in told.map(row => copy row.key()) {
    left = @repairs.read(grid, repair => repair.jobs_for(drive)) else []
    _ = @readers.update(drive, reader => {
      reader.repair_jobs.retain(job => job.block().grid != grid or left.has(job))
    })
  }
}

// ## The watchdog's rounds
//
// Each of these starts the clocks that have been cleared, and returns the drives whose time is up.

pub fn State.run_quiet_clocks(edit self, now: MonotonicTime, patience: Duration) -> List<Name> {
  var quiet = List<Name>()
  for (name, drive) in @drives.all().to_list() {
    if not drive.is_up { continue }
    match @quiet_since.get(name) {
      some(since) => if now - since >= patience { quiet.push(name) }
      none => @quiet_since.put(name, now)
    }
  }

  quiet
}

pub fn State.run_idle_clocks(edit self, now: MonotonicTime, patience: Duration) -> List<Name> {
  var idle = List<Name>()
  for (name, reader) in @readers.all().to_list() {
    match reader.idle_since {
      some(since) => if now - since >= patience { idle.push(name) }
      none => @readers.put(name, Reader { ..reader, idle_since: now })
    }
  }

  idle
}
