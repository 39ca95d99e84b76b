// Subscriptions by key have to cost no more than a few times what the same ones by index do.

import fieldwatch { Field, Layout }
import ./timing { check_times, watcher_for }

const job_count = 60_000
const max_ratio_by_key = 5

pub fn check() {
  job = Layout.record(64, [Field("id", 0, :u32), Field("level", 8, :u32)])
  layout = Layout.record(64 + job_count * 64, [
    Field("count", 0, :u32),
    Field("jobs", 64, :counted("count", job_count, job)),
  ])

  first = block_of_jobs(0)
  for (work, next) in [
    ("nothing changes", first),
    ("1,000 levels change", block_of_jobs(0, raised: 1000, rise: 9)),
    ("1,000 levels change by less than the threshold", block_of_jobs(0, raised: 1000, rise: 1)),
    ("every job moves up", block_of_jobs(1)),
  ] {
    var by_key = watcher_for(layout, first, ["jobs[id=*].level"])
    var by_index = watcher_for(layout, first, ["jobs[..].level"])
    for i in 0..10_000 {
      _ = by_key.subscribe("jobs[id={id_of(i * 7919 % job_count)}].level")
      _ = by_index.subscribe("jobs[{i * 7919 % job_count}].level")
    }

    check_times("by key, an update in which {work}", is_usual => {
      edit watcher = if is_usual { by_index } else { by_key }
      for _ in 0..3 {
        _ = watcher.update(next)
        _ = watcher.update(first)
      }
    }, max_ratio_by_key)
  }
}

// Job k has an id that's far from the others', and a level that's far from its neighbors'.
fn block_of_jobs(first: Int, raised: Int = 0, rise: u32 = 0) -> List<u8> {
  var block = List.filled(64 + job_count * 64, u8(0))
  block.store_le32(0, job_count)
  for i in 0..job_count {
    block.store_le32(64 + i * 64, id_of(first + i))
    block.store_le32(72 + i * 64, u32((first + i) % 100 * 10))
  }

  for i in 0..raised {
    at = 72 + i * (job_count / raised) * 64
    block.store_le32(at, block.load_le32(at) + rise)
  }

  block
}

fn id_of(job: Int) -> u32 { u32(job) *% 2_654_435_761 }
