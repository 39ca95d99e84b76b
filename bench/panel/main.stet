// Times a control panel's run of 3,000 copies of a 4 MiB block, and prints a digest of its events.
// With the argument `copied`, each copy is first written whole into a buffer, as a socket would.

import fieldwatch { FieldPath, Value, Watcher }
import ./device as devices { Device }

const capacity = 65_536
const active = 60_000
const copies = 3000
const view_size = 50
const single_fields: [Str; 4] = ["level", "source", "name", "bands"]

// Stands for the drawing. Its digest depends on every index and value, and on their order.
type Screen { drawn: Int = 0, digest: u64 = 0 }

inline fn Screen.draw(edit self, path: FieldPath, value: Value) {
  var mark = summary(value)
  for index in path.indexes() { mark = mark *% 31 +% u64(index) }
  @digest = @digest *% 1_000_003 +% mark
  @drawn += 1
}

inline fn summary(value: Value) -> u64 {
  match value {
    :float(number) => number.bits()
    :int(number) => u64.wrap(number)
    :flag(is_set) => u64(Int(is_set))
    :string(text) | :alternative(text, _) => u64(text.size)
    :record(fields) => u64(fields.size)
    else => 0
  }
}

fn main() {
  is_copied = Env.args() is ["copied"]
  var device = Device(capacity, active), buffer = List<u8>(), screen = Screen {}

  start = Clock.monotonic()
  var watcher = Watcher(devices.layout(capacity), device.block)
  _ = watcher.subscribe("channels[..].level", threshold: 1.0)
  _ = watcher.subscribe("channels[..].status")
  for i in 0..10_000 {
    _ = watcher.subscribe("channels[{i * 7919 % active}].{single_fields[i % 4]}")
  }

  var view = watcher.subscribe("channels[0..{view_size}]")
  setup = Clock.monotonic() - start

  var usual = 0s, busy = 0s
  for number in 0..copies {
    device.advance(number)
    if is_copied {
      buffer.clear()
      buffer.extend(device.block)
    }

    received = Clock.monotonic()
    if number % 10 == 5 {
      top = number * 17 % (active - view_size)
      selector = "channels[{top}..{top + view_size}]"
      _ = watcher.unsubscribe(view)
      view = watcher.subscribe(selector)
      for reading in watcher.read(selector) { screen.draw(reading.path, reading.value) }
    }

    for event in watcher.update(if is_copied { buffer[..] } else { device.block[..] }) {
      screen.draw(event.path, event.new_value)
    }

    spent = Clock.monotonic() - received
    if number % 50 == 49 { busy += spent } else { usual += spent }
  }

  Console.print("drew {screen.drawn} values, with digest {screen.digest}")
  Log.line(
    "{(setup + usual + busy).ms()} ms: {setup.ms()} to subscribe, {busy.ms()} when every level moves, and {usual.ms()} otherwise"
  )
}
