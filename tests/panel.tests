// The benchmark's control panel, on a small device, against the model.

import fieldwatch { Watcher }
import ../bench/panel/device as devices { Device }
import ./model { Step, Trial }

fn channels(start: Int, end: Int, fields: [Str] = []) -> List<Step> {
  [Step.member("channels"), :range(start, end)] + fields.map(name => Step.member(name))
}

test "a control panel hears what the model says" {
  set_time_limit(120s)
  (capacity, active) = (80, 70)
  layout = devices.layout(capacity)
  var device = Device(capacity, active)
  var trial = Trial(layout, device.block, Watcher(layout, device.block))
  trial.subscribe(channels(0, capacity, ["level"]), threshold: 1.0)
  trial.subscribe(channels(0, capacity, ["status"]))
  for i, field in ["level", "source", "name", "bands"].repeat(3) {
    trial.subscribe(channels(5 * i, 5 * i + 1, [field]))
  }

  trial.subscribe(channels(0, 5))
  for number in 0..100 {
    device.advance(number)
    if number % 10 == 5 {
      trial.unsubscribe(14)
      trial.subscribe(channels(number % active, number % active + 5))
    }

    expect trial.update(device.block)
  }
}
