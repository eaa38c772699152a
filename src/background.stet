// The work that no request waits for.
import cores
import tasks
import server/rules
import ./scheduler
import ./state { database, State }

pub fn run() { _ = tasks.all(start_repairs, rebuild_blocks) }

fn start_repairs() {
  change(state => scheduler.review_all(edit state))
  while wait_until(state => scheduler.can_start_repair(state)) {
    change(state => scheduler.start_repairs(edit state))
  }
}

// Blocks are combined on another thread, so that requests don't wait for it.
fn rebuild_blocks() {
  while wait_until(state => scheduler.next_work(state) is not none) {
    work = scheduler.next_work(database.state()) else continue
    rebuilt = cores.compute(() => work.run()) else continue
    if rebuilt is none {
      id = work.manifest.id_of(work.step.target)
      Log.line("withheld {id.name()}: its parity gave a block with the wrong checksum")
    }

    change(state => scheduler.finish_work(edit state, work, rebuilt))
  }
}

// Returns false once the server is stopping.
fn wait_until(is_due: pure fn(State) -> Bool) -> Bool {
  // Connections get a turn even if there's always more to do.
  if tasks.sleep(0s) is not :woke { return false }
  news = database.watch(is_due) catch e { panic("a table in memory can't be read: {e}") }
  news.key.wait_until(forever, () => news.is_due())
}

// Keeps trying until the change is made, or the server is stopping.
fn change(apply: pure fn(edit State) uses nothing) {
  loop {
    return database.change(rules.no_caller(), (state, _) => apply(edit state)) catch e {
      if tasks.is_canceled() { return }
      Log.line("can't save a change, and will try again: {e}")
      if tasks.sleep(1s) is :woke { continue } else { return }
    }
  }
}
