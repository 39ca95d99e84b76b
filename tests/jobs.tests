// The layouts that the tests of keys share.

import fieldwatch { Alternative, Field, Layout, Watcher }

// Returns the block for a list such as "7:10 8:20", in which job 7 has a level of 10.
pub fn jobs(list: Str) -> List<u8> {
  var block = List.filled(18, u8(0))
  for i, (id, level) in pairs(list) {
    block[0] += 1
    block[2 + 4 * i] = u8(id)
    block.store_le16(4 + 4 * i, u16(level))
  }

  block
}

pub fn three_jobs() -> Watcher {
  job = Layout.record(4, [Field("id", 0, :u8), Field("level", 2, :u16)])
  fields = [Field("count", 0, :u8), Field("jobs", 2, :counted("count", 4, job))]
  Watcher(:record(18, fields), jobs("7:10 8:20 9:30"))
}

// README.md's device. A block is a count, and then an id and a level for each job.
pub fn device(block: [u8]) -> Watcher {
  job = Layout.record(2, [Field("id", 0, :u8), Field("level", 1, :u8)])
  Watcher(:record(7, [Field("count", 0, :u8), Field("jobs", 1, :counted("count", 3, job))]), block)
}

// Returns the bytes of one bus, whose alarms are listed as jobs are.
pub fn bus(alarms: Str, kind: u8 = 0) -> List<u8> {
  var bytes = [u8(pairs(alarms).size), kind].list()
  for (id, level) in pairs(alarms) { bytes.extend([u8.wrap(id), u8(level)]) }
  bytes.grow_to(6, 0)
  bytes
}

pub fn two_buses() -> Watcher {
  head = Layout.record(1, [Field("id", 0, :i8)])
  alarm = Layout.record(2, [Field("head", 0, head), Field("level", 1, :u8)])
  mode = Layout.union("kind", 4, [Alternative(0, "alarms", :counted("n", 2, alarm))])
  one = Layout.record(6, [Field("n", 0, :u8), Field("kind", 1, :u8), Field("mode", 2, mode)])
  Watcher(:record(12, [Field("buses", 0, :array(2, one))]), bus("-1:10 5:20") + bus(""))
}

fn pairs(list: Str) -> List<(Int, Int)> {
  list.words().map(word => {
    [id, level] = word.split(':').filter_map(digits => digits.to_int()) else panic("not a pair")
    (id, level)
  })
}
