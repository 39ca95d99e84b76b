// A catch-up or a new threshold has to be cheap, and mustn't slow the next update.

import fieldwatch { Field, Layout }
import ./timing { check_times, watcher_for }

pub fn check() {
  catching_up()
  zooming()
}

// A catch-up and the update after it have to cost about what a read and that update do, even beside
// a crowd, or in a large part of which little is active.
fn catching_up() {
  channel = Layout.record(64, [Field("level", 0, :f32), Field("bands", 16, :array(4, :u8))])
  layout = Layout.record(4 + 65_536 * 64, [
    Field("count", 0, :u32),
    Field("channels", 4, :counted("count", 65_536, channel)),
  ])

  for count in [u32(20), 20_000] {
    var block = List.filled(4 + 65_536 * 64, u8(0))
    block.store_le32(0, count)
    var watcher = watcher_for(layout, block, List.filled_by(1000, i => "channels[{i}..{i + 50}]"))
    for selector in ["", "channels[..].level", "channels[..].bands"] {
      subscription = watcher.subscribe(selector, threshold: 2.0)
      check_times("catching up with '{selector}' in {count} channels", is_usual => {
        for _ in 0..20_000 / count {
          _ = if is_usual { watcher.read(selector) } else { watcher.catch_up(subscription) }
          _ = watcher.update(block)
        }
      })
    }
  }
}

// A new threshold mustn't make the next update rebuild an index, whichever its subscription is in.
fn zooming() {
  job = Layout.record(64, [Field("id", 0, :u32), Field("level", 8, :u32)])
  block = List.filled(20_000 * 64, u8(0))
  crowd = List.filled_by(15_000, i => "[{["{i}..{i + 50}", "id={i}", "{i}"][i % 3]}].level")
  var watcher = watcher_for(:array(20_000, job), block, crowd)
  for selector in ["[7..9].level", "[id=7].level", "[7].level"] {
    gauge = watcher.subscribe(selector)
    check_times("an update after a new threshold for '{selector}'", is_usual => {
      for threshold in [5.0, 9.0, 2.0, 0.0] {
        if not is_usual { _ = watcher.set_threshold(gauge, threshold) }
        _ = watcher.update(block)
      }
    })
  }
}
