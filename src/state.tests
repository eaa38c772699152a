// These tests break each rule in `State.rules` on purpose, which the requests never do.
import ./footage { cell, Footage, square }

// Returns whether the rules allow this edit, starting from a State with one grid in generation 1,
// and another that was forgotten in generation 1.
fn is_allowed(make_edit: fn(edit State)) -> Bool {
  var before = State.new()
  before.manifests.put("reel", Footage(square).manifest())
  before.forgotten.put("gone", 1)

  var after = copy before, tx = saved_state.fake_tx("", Moment.epoch())
  make_edit(edit after)
  saved_state.run_rules(before, after, edit tx)
  tx.broken_rule is none
}

test "a manifest can't be changed within its generation, or go back" {
  expect is_allowed(state => state.manifests.put("reel", Footage(square, 2).manifest()))
  expect not is_allowed(state => state.manifests.put("reel", Footage(square, 0).manifest()))
  expect not is_allowed(state => {
    _ = state.manifests.update("reel", manifest => { manifest.block_size = 9 })
  })
}

test "a manifest can't be removed without its generation being kept" {
  expect not is_allowed(state => state.manifests.remove("reel"))
  expect is_allowed(state => {
    state.manifests.remove("reel")
    state.forgotten.put("reel", 1)
  })
}

test "a forgotten grid can come back only in a later generation" {
  generation: Generation = each(0, 1, 2)
  manifest = Footage(square, generation, "gone").manifest()
  expect is_allowed(state => state.manifests.put("gone", manifest)) == (generation == 2)
}

fn may_release(generation: Generation, beside: Str) -> Bool {
  is_allowed(state => {
    state.copies.put(("reel", 0, cell(beside), "x"), :damaged)
    state.copies.put(("reel", generation, cell("1.1"), "x"), :released(8))
  })
}

test "a replacement can't be released beside a neighbor, or from another generation" {
  expect may_release(1, beside: each("2.2", "1.1"))
  expect not may_release(1, beside: each("1.2", "2.1", "1.p", "p.1"))
  expect not may_release(2, beside: "2.2")
}
