// Times updates of a 4 MiB block, which holds 65,536 channels of 64 bytes.

import fieldwatch { Alternative, Field, Layout, Watcher }

const channels = 65_536
const channel_size = 64
const rounds = 200

fn new_watcher() -> Watcher {
  sources = [Alternative(0, "line", :u32), Alternative(1, "tone", :f32)]
  channel = Layout.record(channel_size, [
    Field("level", 0, :f32),
    Field("source_tag", 4, :u8),
    Field("band_count", 5, :u8),
    Field("source", 8, :union("source_tag", 4, sources)),
    Field("bands", 16, :counted("band_count", 12, :f32)),
  ])

  Watcher(:array(channels, channel), block_with(0))
}

// Returns a block in which this many channels, evenly spread, have a level of 1 and not 0.
fn block_with(raised: Size) -> List<u8> {
  var block = List.filled(channels * channel_size, u8(0))
  for i in 0..channels { block[i * channel_size + 5] = 12 }
  for i in 0..raised {
    block.store_le32(i * (channels / raised) * channel_size, F32(1).bits())
  }

  block
}

fn time_updates(title: Str, edit watcher: Watcher, changed: Size) {
  blocks = [block_with(changed), block_with(0)]
  _ = watcher.update(blocks[1])
  var events = 0
  start = Clock.monotonic()
  for round in 0..rounds { events += watcher.update(blocks[round % 2]).size }
  report(title, start, events)
}

fn report(title: Str, start: MonotonicTime, events: Int) {
  micros = (Clock.monotonic() - start).micros() / rounds
  Console.print("{title}: {micros} us and {events / rounds} events an update")
}

fn main() {
  var whole = new_watcher()
  _ = whole.subscribe("")
  time_updates("nothing changes", edit whole, 0)
  time_updates("100 levels change", edit whole, 100)
  time_updates("every level changes", edit whole, channels)

  var filtered = new_watcher()
  _ = filtered.subscribe("[..].level", threshold: 2.0)
  time_updates("every level moves by less than its threshold", edit filtered, channels)

  var crowded = new_watcher()
  for i in 0..channels { _ = crowded.subscribe("[{i}].level") }
  time_updates("100 levels change, with a subscription for each channel", edit crowded, 100)

  block = block_with(0)
  var events = 0
  start = Clock.monotonic()
  for round in 0..rounds {
    visible = crowded.subscribe("[{round}..{round + 50}].bands")
    events += crowded.update(block).size
    _ = crowded.unsubscribe(visible)
  }

  report("beside those, a range is subscribed to afresh for each update", start, events)
}
