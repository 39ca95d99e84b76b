// A control panel for a pumping station, which sends this C struct many times a second:
//
//     struct Tank { float level; bool is_open; };
//     struct Station {
//       uint8_t tank_count, mode_tag;
//       union { uint16_t manual_rpm; uint16_t auto_target; } mode;
//       struct Tank tanks[4];
//     };

import fieldwatch { Alternative, Field, Layout, Watcher }

fn station_layout() -> Layout {
  tank = Layout.record(8, [Field("level", 0, :f32), Field("is_open", 4, :flag)])
  modes = [Alternative(0, "manual_rpm", :u16), Alternative(1, "auto_target", :u16)]
  :record(36, [
    Field("tank_count", 0, :u8),
    Field("mode_tag", 1, :u8),
    Field("mode", 2, :union("mode_tag", 2, modes)),
    Field("tanks", 4, :counted("tank_count", 4, tank)),
  ])
}

fn set_level(edit block: [u8], tank: Size, level: F32) {
  block.store_le32(4 + 8 * tank, level.bits())
}

fn receive(edit watcher: Watcher, block: [u8], caption: Str) {
  Console.print(caption)
  events = watcher.update(block) catch error {
    Console.print("  skipped, because {error}")
    return
  }

  if events.is_empty() { Console.print("  nothing to redraw") }
  for event in events { Console.print("  {event}") }
}

fn main() {
  var block = List.filled(36, u8(0))
  block[0] = 1
  block.store_le16(2, 900)
  set_level(edit block, 0, 10.0)

  var watcher = Watcher(station_layout(), block)
  _ = watcher.subscribe("mode")
  _ = watcher.subscribe("tanks[..].level", threshold: 0.5)
  for reading in watcher.read("tanks[..]") { Console.print("{reading.path} is {reading.value}") }

  block[9] = 0xff
  set_level(edit block, 1, 3.0)
  receive(edit watcher, block, "Some padding and an unused tank change.")

  set_level(edit block, 0, 10.25)
  receive(edit watcher, block, "The first tank rises by 0.25.")

  set_level(edit block, 0, 10.5)
  receive(edit watcher, block, "It rises by 0.25 again.")

  block[0] = 2
  block[1] = 1
  receive(edit watcher, block, "The count and the tag change, and nothing else.")

  block[0] = 200
  receive(edit watcher, block, "A damaged block arrives.")
}
