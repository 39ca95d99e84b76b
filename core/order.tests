import fieldwatch { Alternative, Field, Layout, Watcher }
import random
import ./node as nodes
import /tests/random_layouts { Generator, size_of }

// Deals the events into two lists, shuffles one, and merges them again.
fn check_merge(layout: Layout, block: [u8], events: [Event], edit rng: random.Rng) {
  var in_order = List<Event>(), others = List<Event>()
  for event in events {
    if rng.below(2) == 0 { in_order.push(event) } else { others.push(event) }
  }

  rng.shuffle(edit others)
  expect merge(nodes.compile(layout), block, in_order, others, proof_only(Map()))
      .map(event => "{event.subscription} {event}")
    == events.map(event => "{event.subscription} {event}")
}

test "merging events by key with the others gives the walk's order" (seed: u32) {
  var generator = Generator(seed), rng = random.stream(seed, 1)
  layout = generator.record(2 + rng.below(4), [])
  var block = List.filled(size_of(layout), u8(0))
  var watcher = Watcher(layout, block)
  for _ in 0..2 { _ = watcher.subscribe("") }
  for _ in 0..10 {
    var next = copy block
    generator.disturb(layout, edit next)
    events = watcher.update(next) catch _ { continue }
    check_merge(layout, next, events, edit rng)
    block = next
  }
}

test "a union comes first, then its old alternative, and then its new one" (seed: u32) {
  mode = Layout.union("tag", 1, [Alternative(0, "a", :u8), Alternative(1, "b", :u8)])
  layout = Layout.record(2, [Field("tag", 0, :u8), Field("mode", 1, mode)])
  var watcher = Watcher(layout, [0, 0]), rng = random.new(seed)
  for selector in ["mode.a", "mode.b", ""] { _ = watcher.subscribe(selector) }
  for tag in [u8(1), 0] {
    check_merge(layout, [tag, 0], watcher.update([tag, 0]), edit rng)
  }
}
