// Only a large block has several windows, and only a crowd has several routes, so these tests ask
// for tiny ones.

import ./core/routes { Allowance }
import ./tests/scenarios { check }

fn with_windows_of(size: Size, description: Layout, block: [u8]) -> Watcher {
  Watcher { ..Watcher(description, block), windows: Windows(size) }
}

test "the events are the model's wherever the windows' edges fall" (seed: u32) {
  check(
    :any_layout,
    seed,
    (description, block) => with_windows_of(1 + seed % 23, description, block),
  )
}

test "events in long arrays are the model's wherever the windows' edges fall" (seed: u32) {
  check(
    :long_arrays,
    seed,
    (description, block) => with_windows_of(40 + seed % 200, description, block),
  )
}

test "events by key are the model's wherever the windows' edges fall" (seed: u32) {
  check(
    :moving_elements,
    seed,
    (description, block) => with_windows_of(1 + seed % 150, description, block),
  )
}

fn with_routes_of(per_step: u32, description: Layout, block: [u8]) -> Watcher {
  watcher = Watcher(description, block)
  allowance = Allowance { per_step: u8(per_step), in_all: 0 }
  Watcher {
    ..watcher,
    subscribers: Subscribers(proof_only(watcher.root), allowance),
    followers: Followers(allowance),
  }
}

test "the events are the model's however the subscribers are shared among routes" (seed: u32) {
  check(:any_layout, seed, (description, block) => with_routes_of(seed % 3, description, block))
  check(:long_arrays, seed, (description, block) => with_routes_of(seed % 2, description, block))
}

test "events by key are the model's however the followers are shared among routes" (seed: u32) {
  check(
    :moving_elements,
    seed,
    (description, block) => with_routes_of(seed % 2, description, block),
  )
}

test "the events are the model's when too many groups get through a sieve to be asked" (seed: u32) {
  set_time_limit(120s)
  check(:crowd(300, 6), seed, (description, block) => with_routes_of(0, description, block))
}

test "a part of no size is reported once, at a window's edge or at the block's end" {
  state = Layout.union("is_on", 0, [Alternative(0, "off"), Alternative(1, "on")])
  inner = Layout.record(2, [Field("first", 0, state), Field("x", 0, :u16), Field("last", 2, state)])
  description = Layout.record(6, [
    Field("is_on", 0, :flag),
    Field("a", 2, :union("always", 3, [Alternative(0, "inner", inner)])),
    Field("always", 1, :u8),
    Field("end", 6, state),
  ])

  var watcher = with_windows_of(each(1..8), description, [0; 6])
  _ = watcher.subscribe("")
  expect watcher.update([1, 0, 0, 1, 0, 0]).map(event => "{event.path}")
    == ["is_on", "a.inner.first", "a.inner.x", "a.inner.last", "end"]
}

test "the first bad count is the one that's named, whichever window has it" {
  row = Layout.record(3, [Field("xs", 0, :counted("n", 2, :u8)), Field("n", 2, :u8)])
  var watcher = with_windows_of(each(1..10), :array(3, row), [0; 9])
  expect watcher.update([0, 0, 0, 0, 0, 7, 0, 0, 8]) fails BadCount { path: "[1].xs", .. }
}

test "storage that changed while it was inactive comes back with its new contents" {
  description = Layout.record(201, [Field("n", 0, :u8), Field("xs", 1, :counted("n", 200, :u8))])
  var watcher = with_windows_of(each(7, 64, 500), description, [0; 201])
  _ = watcher.subscribe("xs[199]")
  var block = List.filled(201, u8(5))
  expect watcher.update(block).is_empty()

  block[0] = 200
  expect "{watcher.update(block)[0]}" == "xs[199] added: inactive -> 5"
  expect watcher.read("xs[..]").all(reading => reading.value == :int(5))
}
