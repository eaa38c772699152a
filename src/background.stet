// The work that goes on beside the requests.
import cores
import runtime
import tasks
import server/rules
import ./manifest { BlockId }
import ./scheduler
import ./scrub { Sums }
import ./scrubber
import ./state { database, State }
import ./watchdog

pub fn run(patience: Duration, scrub_every: Duration?) {
  _ = tasks.all(
    start_repairs,
    rebuild_blocks,
    advance_scrubs,
    check_parity,
    () => if scrub_every is some(interval) { scrub_regularly(interval) },
    () => watch_drives(patience),
  )
}

// The rest of the memory is for the records, the blocks in transit, and the repair that goes over.
fn repair_budget() -> Int {
  limit = runtime.read(:memory_limit) else return scheduler.max_budget
  min(limit / 8, scheduler.max_budget)
}

fn start_repairs() {
  budget = repair_budget()
  _ = change(state => scheduler.review_all(edit state))
  while wait_until(state => scheduler.can_start_repair(state, budget)) {
    _ = change(state => scheduler.start_repairs(edit state, budget))
  }
}

// Blocks are combined on another thread, so that requests don't wait for it.
fn rebuild_blocks() {
  while wait_until(state => scheduler.next_work(state) is not none) {
    work = scheduler.next_work(database.state()) else continue
    rebuilt = cores.compute(() => work.run()) else continue
    if rebuilt is none {
      id = work.manifest.id_of(work.step.target)
      Log.line("withheld {id.name()}: its parity gave a block with the wrong checksum")
    }

    _ = change(state => scheduler.finish_work(edit state, work, rebuilt))
  }
}

fn advance_scrubs() {
  while wait_until(state => scrubber.can_advance(state)) {
    now = Clock.now()
    _ = change(state => scrubber.advance(edit state, now))
  }
}

fn scrub_regularly(interval: Duration) {
  while wait_until(state => scrubber.next_in_line(state) is not none) {
    grid = scrubber.next_in_line(database.state()) else continue
    now = Clock.now()
    delay = scrubber.time_until_due(database.state(), grid, interval, now)
    if delay <= 0s {
      _ = change(state => scrubber.request_if_due(edit state, interval, now))
    } else {
      // It looks again each second, in case the date has been set.
      _ = wait_until(state => scrubber.next_in_line(state) != grid, timeout: min(delay, 1s))
    }
  }
}

// Adding a block in place takes about as long as reading it from its socket, so it's done here.
fn check_parity() {
  var sums = Sums()
  loop {
    if not scrubber.has_added_any(database.state()) { sums = Sums() }
    if scrubber.next_block(database.state()) is some((manifest, block)) {
      verdicts = sums.add(manifest, block)
      _ = change(state => scrubber.note_added(edit state, block.id, verdicts))
    }

    has_sums = not sums.is_empty()
    is_running = wait_until(state => {
      scrubber.next_block(state) is not none or (has_sums and not scrubber.has_added_any(state))
    })

    if not is_running { return }
  }
}

// A SEND is answered only once a scrub has let go of its block, so that blocks can't pile up. It
// also waits for what the block showed to be saved, but not for long, as the disk may be full.
pub fn wait_for_scrub(id: BlockId) {
  while scrubber.holds(database.state(), id) {
    if not wait_until(state => not scrubber.holds(state, id)) { return }
  }

  if scrubber.has_news_to_save(database.state(), id.grid) {
    _ = wait_until(state => not scrubber.has_news_to_save(state, id.grid), timeout: 1s)
  }
}

fn watch_drives(patience: Duration) {
  while tasks.sleep(1s) is :woke {
    now = Clock.monotonic()
    overdue = change(state => {
      watchdog.pass_over_idle_readers(edit state, now, patience)
      watchdog.overdue_drives(edit state, now, patience)
    }) else return

    for drive, undone in overdue {
      if change(state => watchdog.mark_down(edit state, drive, undone)) == true {
        Log.line("drive {drive} has gone quiet, so its blocks count as missing")
      }
    }
  }
}

// Returns false once the server is stopping, or the time is up.
fn wait_until(is_due: pure fn(State) -> Bool, timeout: Duration = forever) -> Bool {
  // Connections get a turn even if there's always more to do.
  if tasks.sleep(0s) is not :woke { return false }
  news = database.watch(is_due) catch e { panic("a table in memory can't be read: {e}") }
  news.key.wait_until(timeout, () => news.is_due())
}

// Keeps trying until the change is made. Returns none if the server is stopping.
fn change<T: Copy + Owned>(apply: pure fn(edit State) -> T uses nothing) -> T? {
  loop {
    result = database.change(rules.no_caller(), (state, _) => apply(edit state)) catch e {
      if tasks.is_canceled() { return none }
      Log.line("can't save a change, and will try again: {e}")
      if tasks.sleep(1s) is :woke { continue } else { return none }
    }

    return result
  }
}
