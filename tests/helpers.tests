import fieldwatch { Layout, Subscription, Watcher }

// Returns a watcher with one subscription.
pub fn watching(layout: Layout, block: [u8], selector: Str = "", threshold: F64 = 0.0) -> Watcher {
  var watcher = Watcher(layout, block)
  _ = watcher.subscribe(selector, threshold)
  watcher
}

// Gives the watcher a block, and returns its events on one line.
pub fn feed(edit watcher: Watcher, block: [u8]) -> Text {
  watcher.update(block).map(event => "{event}").join("; ")
}

// The same for the events that a new threshold gives.
pub fn zoom(edit watcher: Watcher, subscription: Subscription, threshold: F64) -> Text {
  watcher.set_threshold(subscription, threshold).map(event => "{event}").join("; ")
}
