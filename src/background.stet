// The work that no request waits for.
import cores
import runtime
import tasks
import server/rules
import ./scheduler
import ./state { database, State }
import ./watchdog

pub fn run(patience: Duration) {
  _ = tasks.all(start_repairs, rebuild_blocks, () => watch_drives(patience))
}

// The rest of the memory is for the records, the blocks in transit, and the repair that goes over.
fn repair_budget() -> Int {
  limit = runtime.read(:memory_limit) else return scheduler.max_budget
  min(limit / 8, scheduler.max_budget)
}

fn start_repairs() {
  budget = repair_budget()
  _ = change(state => scheduler.review_all(edit state))
  while wait_until(state => scheduler.can_start_repair(state, budget)) {
    _ = change(state => scheduler.start_repairs(edit state, budget))
  }
}

// Blocks are combined on another thread, so that requests don't wait for it.
fn rebuild_blocks() {
  while wait_until(state => scheduler.next_work(state) is not none) {
    work = scheduler.next_work(database.state()) else continue
    rebuilt = cores.compute(() => work.run()) else continue
    if rebuilt is none {
      id = work.manifest.id_of(work.step.target)
      Log.line("withheld {id.name()}: its parity gave a block with the wrong checksum")
    }

    _ = change(state => scheduler.finish_work(edit state, work, rebuilt))
  }
}

fn watch_drives(patience: Duration) {
  while tasks.sleep(1s) is :woke {
    now = Clock.monotonic()
    overdue = change(state => watchdog.overdue_drives(edit state, now, patience)) else return
    for drive, unsent in overdue {
      if change(state => watchdog.mark_down(edit state, drive, unsent)) == true {
        Log.line("drive {drive} has gone quiet, so its blocks count as missing")
      }
    }
  }
}

// Returns false once the server is stopping.
fn wait_until(is_due: pure fn(State) -> Bool) -> Bool {
  // Connections get a turn even if there's always more to do.
  if tasks.sleep(0s) is not :woke { return false }
  news = database.watch(is_due) catch e { panic("a table in memory can't be read: {e}") }
  news.key.wait_until(forever, () => news.is_due())
}

// Keeps trying until the change is made. Returns none if the server is stopping.
fn change<T: Copy + Owned>(apply: pure fn(edit State) -> T uses nothing) -> T? {
  loop {
    result = database.change(rules.no_caller(), (state, _) => apply(edit state)) catch e {
      if tasks.is_canceled() { return none }
      Log.line("can't save a change, and will try again: {e}")
      if tasks.sleep(1s) is :woke { continue } else { return none }
    }

    return result
  }
}
