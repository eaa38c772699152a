// The peer's tables, and the rules that every change to them has to follow.
import server/saved_state
import server/store
import ./manifest { Manifest, Name }

pub const max_grids = 10_000

pub type State {
  // The latest generation of each grid.
  pub manifests: store.Table<Name, Manifest> = store.Table(max_rows: max_grids),
}

pub State is store.Tables

pub const database = saved_state.Database<State>.new()

pub fn State.new() -> State { State {} }

pub State is saved_state.Stored {
  // This runs after every change, and nothing is saved if a rule is broken.
  fn rules(before: State, after: State, edit tx: saved_state.Tx) {
    tx.guard_rule("a manifest only gives way to a later one", generations_rise(before, after))
  }
}

fn generations_rise(before: State, after: State) -> Bool {
  after.manifests.all_changes(before.manifests, (_, earlier, later) => match (earlier, later) {
    (some(was), some(now)) => now.generation > was.generation
    else => true
  })
}
