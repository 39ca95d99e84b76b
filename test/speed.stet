// Compares the times of calls that should cost about the same. Each is the best of many tries,
// taken in turn, so that a busy machine slows both alike.

import fieldwatch { Field, Layout, Watcher }

const tries = 60
const max_ratio = 3

data TooSlow { work: Text, actual: Duration, usual: Duration }

TooSlow is Shown {
  fn text(self) -> Text {
    "{@work} took {@actual}, which is over {max_ratio} times {@usual}"
  }
}

data UnexpectedEvent { event: Text }

// Goes from a block of zeros to this one and back, which nobody should hear of.
fn time_silent_updates(edit watcher: Watcher, zeros: [u8], block: [u8]) -> Duration {
  start = Clock.monotonic()
  events = watcher.update(block) + watcher.update(zeros)
  if events.first() is some(event) { fail UnexpectedEvent { event: "{event}" } }
  Clock.monotonic() - start
}

fn watcher_for(layout: Layout, zeros: [u8], selectors: [Text]) -> Watcher {
  var watcher = Watcher(layout, zeros)
  for selector in selectors { _ = watcher.subscribe(selector) }
  watcher
}

// The whole crowd has to cost about what its first 200 do.
fn check_crowd(work: Str, layout: Layout, crowd: [Text], block: [u8]) {
  zeros = List.filled(block.size, u8(0))
  var all = watcher_for(layout, zeros, crowd), few = watcher_for(layout, zeros, crowd[..200])
  var actual = forever, usual = forever
  for _ in 0..tries {
    actual = min(actual, time_silent_updates(edit all, zeros, block))
    usual = min(usual, time_silent_updates(edit few, zeros, block))
  }

  if actual > usual * max_ratio { fail TooSlow { work, actual, usual } }
}

fn changes_beyond_sliding_ranges() {
  channel = Layout.record(64, [Field("level", 0, :f32)])
  layout = Layout.record(65_536 * 64, [Field("channels", 0, :array(65_536, channel))])
  var block = List.filled(65_536 * 64, u8(0))
  for i in 35_536..65_536 { block.store_le32(i * 64, F32(1).bits()) }

  for (count, step, length) in [(10_000, 1, 50), (10_000, 3, 50), (3000, 1, 3000)] {
    crowd = List.filled_by(count, i => "channels[{i * step}..{i * step + length}].level")
    check_crowd("a change beyond {count} ranges of {length}, {step} apart,", layout, crowd, block)
  }
}

fn main() { changes_beyond_sliding_ranges() }
