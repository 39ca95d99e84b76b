// What the tests with fixed answers share.

import fieldwatch { Layout, Reading, Subscription, Watcher }

// Returns a watcher with one subscription.
pub fn watching(layout: Layout, block: [u8], selector: Str = "", threshold: F64 = 0.0) -> Watcher {
  var watcher = Watcher(layout, block)
  _ = watcher.subscribe(selector, threshold)
  watcher
}

// Gives the watcher a block, and returns its events on one line.
pub fn feed(edit watcher: Watcher, block: [u8]) -> Text { on_one_line(watcher.update(block)) }

// The same for the events that a new threshold gives.
pub fn zoom(edit watcher: Watcher, subscription: Subscription, threshold: F64) -> Text {
  on_one_line(watcher.set_threshold(subscription, threshold))
}

// For a watcher with several subscriptions. It returns each event after the one that heard it.
pub fn heard(edit watcher: Watcher, block: [u8]) -> List<Text> {
  watcher.update(block).map(event => "{event.subscription}: {event}")
}

pub fn shown(readings: [Reading]) -> Text {
  on_one_line(readings.map(reading => "{reading.path}: {reading.value}"))
}

fn on_one_line<T: Shown>(items: [T]) -> Text { items.map(item => "{item}").join("; ") }
