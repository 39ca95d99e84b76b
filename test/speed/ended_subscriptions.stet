// Subscriptions that have ended mustn't slow a later update.

import fieldwatch { Field, Layout, Subscription }
import random
import ./timing { check_watchers, watcher_for }

pub fn check() {
  changes_under_closed_panes()
  for seed in 0..60 { changes_after_any_have_ended(u32(seed)) }
}

// A pane on one array is opened and closed 10,000 times, beside as many gauges in the other.
fn changes_under_closed_panes() {
  zeros = List.filled(2 * 50_000 * 4, u8(0))
  gauges = List.filled_by(10_000, i => "[1][{i}]")
  never_opened = watcher_for(:array(2, :array(50_000, :u32)), zeros, gauges)
  var watcher = copy never_opened
  for _ in 0..10_000 {
    pane = watcher.subscribe("[0]")
    _ = watcher.update(zeros)
    _ = watcher.unsubscribe(pane)
  }

  for _ in 0..1000 { _ = watcher.update(zeros) }
  var block = copy zeros
  for i in 0..50_000 { block[4 * i] = 1 }
  check_watchers("a change under 10,000 closed panes", watcher, never_opened, block)
}

const field_count = 20

// What one kind of subscriber picks in a bank, which has 4 racks of 4,000 channels.
type Pane = rack | channel | field | range | key

fn Pane.pick(self, edit rng: random.Rng, bank: Str) -> Text {
  (rack, index, field) = (rng.below(4), rng.below(4000), rng.below(field_count))
  match self {
    :rack => "{bank}[{rack}]"
    :channel => "{bank}[{rack}][{index}]"
    :field => "{bank}[{rack}][{index}].f{field}"
    :range => "{bank}[{rack}..][{index}..].f{field}"
    :key => "{bank}[{rack}][f0=*].f{field}"
  }
}

// One field changes in every channel of a bank, where few or many subscriptions of one kind have
// ended. That has to cost what it does for a watcher that only ever had those that stay.
fn changes_after_any_have_ended(seed: u32) {
  var rng = random.new(seed)
  channel = Layout.record(field_count, List.filled_by(field_count, i => Field("f{i}", i, :u8)))
  (bank, size) = (Layout.array(4, :array(4000, channel)), 16_000 * field_count)
  layout = Layout.record(2 * size, [Field("live", 0, bank), Field("spare", size, bank)])
  zeros = List.filled(2 * size, u8(0))

  (busy, field) = (rng.below(2), 1 + rng.below(field_count - 1))
  name = ["live", "spare"][busy]
  var block = copy zeros
  for i in 0..16_000 { block[busy * size + i * field_count + field] = 1 }

  var staying = List.filled_by(8000, i => "live[{i % 4}][{i / 4 * 2}].f0")
  if rng.below(2) == 0 { staying.push("{name}[..][..].f{field}") }

  var watcher = watcher_for(layout, zeros, []), ended = List<Subscription>()
  pane = Pane.all[seed % Pane.all.size]
  for _ in 0..[1, 100, 4000][rng.below(3)] {
    ended.push(watcher.subscribe(pane.pick(edit rng, name)))
  }

  for selector in staying { _ = watcher.subscribe(selector, threshold: 2.0) }
  _ = watcher.update(zeros)
  for subscription in ended { _ = watcher.unsubscribe(subscription) }

  work = "a change after {ended.size} on a {pane.name} have ended, with seed {seed},"
  check_watchers(work, watcher, watcher_for(layout, zeros, staying), block)
}
