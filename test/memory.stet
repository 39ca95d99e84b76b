// Measures what a caller's history of events takes, counting room that's reserved and never
// touched.

import fieldwatch { Event, Field, Layout, Watcher }
import runtime
import tasks
import ./support/answers { check_events }

const job_count = 60_000
const updates = 1000
const max_history = 10_000_000

data HistoryTooLarge { bytes: Int }

fn memory_left() -> Int {
  runtime.read(:memory_left) else panic("this unit of work has a limit")
}

// In each update the threshold holds back every level but job 0's.
fn keep_history(take watcher: Watcher, take block: List<u8>) {
  var history = List<List<Event>>()
  for k in 1..=updates {
    for i in 0..job_count {
      block.store_le32(8 * i + 4, u32(if i == 0 { 10 * k } else { k % 2 }))
    }

    history.push(watcher.update(block))
  }

  left_with_history = memory_left()
  for i, events in take history {
    check_events(events, "[id=0].level changed: {10 * i} -> {10 * (i + 1)}")
  }

  bytes = memory_left() - left_with_history
  if bytes >= max_history { fail HistoryTooLarge { bytes } }
}

fn main() {
  job = Layout.record(8, [Field("id", 0, :u32), Field("level", 4, :u32)])
  var block = List.filled(8 * job_count, u8(0))
  for i in 0..job_count { block.store_le32(8 * i, u32(i)) }
  var watcher = Watcher(:array(job_count, job), block)
  _ = watcher.subscribe("[id=*].level", threshold: 5.0)
  check_events(watcher.update(block), "")

  tasks.isolated(limits: tasks.Limits { memory: 1 << 40 }, () => keep_history(watcher, block))
}
