// Compares the times of calls that should cost about the same. Each is the best of many tries,
// taken in turn, so that a busy machine slows both alike.

import fieldwatch { Alternative, BitField, Field, Layout, Subscription, Watcher }
import random

const tries = 20
const max_ratio = 3

data TooSlow { work: Text, actual: Duration, ratio: Int, usual: Duration }

TooSlow is Shown {
  fn text(self) -> Text {
    "{@work} took {@actual}, which is over {@ratio} times {@usual}"
  }
}

data UnexpectedEvent { event: Text }

// `run` does the work, or the usual work that it's compared with.
fn check_times<E>(work: Str, run: fn(Bool) fails E, ratio: Int = max_ratio) fails E | TooSlow {
  var actual = forever, usual = forever
  for _ in 0..tries {
    start = Clock.monotonic()
    run(false)
    middle = Clock.monotonic()
    run(true)
    actual = min(actual, middle - start)
    usual = min(usual, Clock.monotonic() - middle)
  }

  if actual > usual * ratio { fail TooSlow { work, actual, ratio, usual } }
}

// The threshold lets a subscriber cover a change, and still not hear of it.
fn watcher_for(layout: Layout, zeros: [u8], selectors: [Text], threshold: F64 = 2.0) -> Watcher {
  var watcher = Watcher(layout, zeros)
  for selector in selectors { _ = watcher.subscribe(selector, threshold) }
  watcher
}

// Takes both watchers from zeros to the block and back, which nobody should hear of.
fn check_watchers(
  work: Str,
  take actual: Watcher,
  take usual: Watcher,
  block: [u8],
  ratio: Int = max_ratio,
) {
  zeros = List.filled(block.size, u8(0))
  check_times(work, is_usual => {
    edit watcher = if is_usual { usual } else { actual }
    events = watcher.update(block) + watcher.update(zeros)
    if events.first() is some(event) { fail UnexpectedEvent { event: "{event}" } }
  }, ratio)
}

// The whole crowd has to cost about what its first 200 do.
fn check_crowd(
  work: Str,
  layout: Layout,
  crowd: [Text],
  block: [u8],
  threshold: F64 = 2.0,
  ratio: Int = max_ratio,
) {
  zeros = List.filled(block.size, u8(0))
  all = watcher_for(layout, zeros, crowd, threshold)
  check_watchers(work, all, watcher_for(layout, zeros, crowd[..200], threshold), block, ratio)
}

fn changes_beyond_sliding_ranges() {
  channel = Layout.record(64, [Field("level", 0, :f32)])
  layout = Layout.record(65_536 * 64, [Field("channels", 0, :array(65_536, channel))])
  var block = List.filled(65_536 * 64, u8(0))
  for i in 35_536..65_536 { block.store_le32(i * 64, F32(1).bits()) }

  for (count, step, length) in [(10_000, 1, 50), (10_000, 3, 50), (3000, 1, 3000)] {
    crowd = List.filled_by(count, i => "channels[{i * step}..{i * step + length}].level")
    check_crowd("a change beyond {count} ranges of {length}, {step} apart,", layout, crowd, block)
  }
}

// How one kind of subscriber picks among 4,000 elements.
type Habit = short | long | any_range | from_the_start | centered

fn Habit.pick(self, edit rng: random.Rng, first: Int) -> Text {
  (a, b) = (rng.below(2000), rng.below(2000))
  (start, end) = match self {
    :short => (a, a + 50)
    :long => (a, a + 2000)
    :any_range => (2 * min(a, b), 2 * max(a, b) + 1)
    :from_the_start => (0, 2 * a + 1)
    :centered => (a, 4000 - a)
  }

  "[{first + start}..{first + end}]"
}

// The levels change in one stretch of 4,000 channels of each rack. The crowd keeps off that
// stretch, but may be on both sides of it, or at its indexes in another array. One subscriber may
// cover it.
fn changes_beside_any_crowd(seed: u32) {
  var rng = random.new(seed)
  (racks, stretches) = (1 + rng.below(4), 2 + rng.below(4))
  channel = Layout.record(16, [Field("level", 0, :u32), Field("gain", 8, :u32)])
  bank = Layout.array(racks, :array(stretches * 4000, channel))
  bank_size = racks * stretches * 4000 * 16
  layout = Layout.record(2 * bank_size, [Field("live", 0, bank), Field("spare", bank_size, bank)])

  busy = rng.below(stretches)
  var block = List.filled(2 * bank_size, u8(0))
  for rack in 0..racks {
    for i in 0..4000 { block[((rack * stretches + busy) * 4000 + i) * 16] = 1 }
  }

  habits = List.filled_by(1 + rng.below(2), _ => Habit.all[rng.below(Habit.all.size)])
  var crowd = List.filled_by(6000, _ => {
    (stretch, rack) = (rng.below(stretches), rng.below(racks))
    name = if stretch == busy or rng.below(4) == 0 { "spare" } else { "live" }
    range = habits[rng.below(habits.size)].pick(edit rng, stretch * 4000)
    "{name}[{rack}..]{range}{["", ".level", ".gain"][rng.below(3)]}"
  })

  if rng.below(2) == 0 { crowd.sort() }
  if rng.below(2) == 0 {
    crowd[rng.below(200)] = "live[..][..].{["level", "gain"][rng.below(2)]}"
  }

  check_crowd("a change beside the crowd of seed {seed}", layout, crowd, block)
}

// A catch-up and the update after it have to cost about what a read and that update do, even beside
// a crowd, or in a large part of which little is active.
fn catching_up() {
  channel = Layout.record(64, [Field("level", 0, :f32), Field("bands", 16, :array(4, :u8))])
  layout = Layout.record(4 + 65_536 * 64, [
    Field("count", 0, :u32),
    Field("channels", 4, :counted("count", 65_536, channel)),
  ])

  for count in [u32(20), 20_000] {
    var block = List.filled(4 + 65_536 * 64, u8(0))
    block.store_le32(0, count)
    var watcher = watcher_for(layout, block, List.filled_by(1000, i => "channels[{i}..{i + 50}]"))
    for selector in ["", "channels[..].level", "channels[..].bands"] {
      subscription = watcher.subscribe(selector, threshold: 2.0)
      check_times("catching up with '{selector}' in {count} channels", is_usual => {
        for _ in 0..20_000 / count {
          _ = if is_usual { watcher.read(selector) } else { watcher.catch_up(subscription) }
          _ = watcher.update(block)
        }
      })
    }
  }
}

// A new threshold mustn't make the next update rebuild an index, whichever its subscription is in.
fn zooming() {
  job = Layout.record(64, [Field("id", 0, :u32), Field("level", 8, :u32)])
  block = List.filled(20_000 * 64, u8(0))
  crowd = List.filled_by(15_000, i => "[{["{i}..{i + 50}", "id={i}", "{i}"][i % 3]}].level")
  var watcher = watcher_for(:array(20_000, job), block, crowd)
  for selector in ["[7..9].level", "[id=7].level", "[7].level"] {
    gauge = watcher.subscribe(selector)
    check_times("an update after a new threshold for '{selector}'", is_usual => {
      for threshold in [5.0, 9.0, 2.0, 0.0] {
        if not is_usual { _ = watcher.set_threshold(gauge, threshold) }
        _ = watcher.update(block)
      }
    })
  }
}

const job_count = 60_000
const max_ratio_by_key = 5

// Job k has an id that's far from the others', and a level that's far from its neighbors'.
fn block_of_jobs(first: Int, raised: Int = 0, rise: u32 = 0) -> List<u8> {
  var block = List.filled(64 + job_count * 64, u8(0))
  block.store_le32(0, job_count)
  for i in 0..job_count {
    block.store_le32(64 + i * 64, id_of(first + i))
    block.store_le32(72 + i * 64, u32((first + i) % 100 * 10))
  }

  for i in 0..raised {
    at = 72 + i * (job_count / raised) * 64
    block.store_le32(at, block.load_le32(at) + rise)
  }

  block
}

fn id_of(job: Int) -> u32 { u32(job) *% 2_654_435_761 }

// Subscriptions by key have to cost no more than a few times what the same ones by index do.
fn following_jobs() {
  job = Layout.record(64, [Field("id", 0, :u32), Field("level", 8, :u32)])
  layout = Layout.record(64 + job_count * 64, [
    Field("count", 0, :u32),
    Field("jobs", 64, :counted("count", job_count, job)),
  ])

  first = block_of_jobs(0)
  for (work, next) in [
    ("nothing changes", first),
    ("1,000 levels change", block_of_jobs(0, raised: 1000, rise: 9)),
    ("1,000 levels change by less than the threshold", block_of_jobs(0, raised: 1000, rise: 1)),
    ("every job moves up", block_of_jobs(1)),
  ] {
    var by_key = watcher_for(layout, first, ["jobs[id=*].level"])
    var by_index = watcher_for(layout, first, ["jobs[..].level"])
    for i in 0..10_000 {
      _ = by_key.subscribe("jobs[id={id_of(i * 7919 % job_count)}].level")
      _ = by_index.subscribe("jobs[{i * 7919 % job_count}].level")
    }

    check_times("by key, an update in which {work}", is_usual => {
      edit watcher = if is_usual { by_index } else { by_key }
      for _ in 0..3 {
        _ = watcher.update(next)
        _ = watcher.update(first)
      }
    }, max_ratio_by_key)
  }
}

// Ranges on either side of a key, and keys that other elements have, mustn't slow a change either.
fn changes_beside_keys() {
  job = Layout.record(1024, [Field("id", 0, :u32), Field("xs", 4, :array(1020, :u8))])
  layout = Layout.array(2000, :array(2, job))
  var block = List.filled(4000 * 1024, u8(0))
  for bus in 1000..2000 { block[bus * 2048 + 1020] = 1 }

  before_key = List.filled_by(6000, i => "[{i % 900}..{i % 900 + i / 60}][id={i % 7}].xs")
  after_key =
    List.filled_by(6000, i => "[..][id={["*", "0"][i % 2]}].xs[{i % 900}..{i % 900 + i / 60}]")
  other_keys = List.filled_by(6000, i => "[..][id={i + 1}].xs[{i % 900}..]")
  for crowd in [before_key, after_key, other_keys] {
    check_crowd("a change beside {crowd[1]} and others", layout, crowd, block)
  }
}

// A pane on one array is opened and closed 10,000 times, beside as many gauges in the other.
fn changes_under_closed_panes() {
  zeros = List.filled(2 * 50_000 * 4, u8(0))
  gauges = List.filled_by(10_000, i => "[1][{i}]")
  never_opened = watcher_for(:array(2, :array(50_000, :u32)), zeros, gauges)
  var watcher = copy never_opened
  for _ in 0..10_000 {
    pane = watcher.subscribe("[0]")
    _ = watcher.update(zeros)
    _ = watcher.unsubscribe(pane)
  }

  for _ in 0..1000 { _ = watcher.update(zeros) }
  var block = copy zeros
  for i in 0..50_000 { block[4 * i] = 1 }
  check_watchers("a change under 10,000 closed panes", watcher, never_opened, block)
}

const field_count = 20

// What one kind of subscriber picks in a bank, which has 4 racks of 4,000 channels.
type Pane = rack | channel | field | range | key

fn Pane.pick(self, edit rng: random.Rng, bank: Str) -> Text {
  (rack, index, field) = (rng.below(4), rng.below(4000), rng.below(field_count))
  match self {
    :rack => "{bank}[{rack}]"
    :channel => "{bank}[{rack}][{index}]"
    :field => "{bank}[{rack}][{index}].f{field}"
    :range => "{bank}[{rack}..][{index}..].f{field}"
    :key => "{bank}[{rack}][f0=*].f{field}"
  }
}

// One field changes in every channel of a bank, where few or many subscriptions of one kind have
// ended. That has to cost what it does for a watcher that only ever had those that stay.
fn changes_after_any_have_ended(seed: u32) {
  var rng = random.new(seed)
  channel = Layout.record(field_count, List.filled_by(field_count, i => Field("f{i}", i, :u8)))
  (bank, size) = (Layout.array(4, :array(4000, channel)), 16_000 * field_count)
  layout = Layout.record(2 * size, [Field("live", 0, bank), Field("spare", size, bank)])
  zeros = List.filled(2 * size, u8(0))

  (busy, field) = (rng.below(2), 1 + rng.below(field_count - 1))
  name = ["live", "spare"][busy]
  var block = copy zeros
  for i in 0..16_000 { block[busy * size + i * field_count + field] = 1 }

  var staying = List.filled_by(8000, i => "live[{i % 4}][{i / 4 * 2}].f0")
  if rng.below(2) == 0 { staying.push("{name}[..][..].f{field}") }

  var watcher = watcher_for(layout, zeros, []), ended = List<Subscription>()
  pane = Pane.all[seed % Pane.all.size]
  for _ in 0..[1, 100, 4000][rng.below(3)] {
    ended.push(watcher.subscribe(pane.pick(edit rng, name)))
  }

  for selector in staying { _ = watcher.subscribe(selector, threshold: 2.0) }
  _ = watcher.update(zeros)
  for subscription in ended { _ = watcher.unsubscribe(subscription) }

  work = "a change after {ended.size} on a {pane.name} have ended, with seed {seed},"
  check_watchers(work, watcher, watcher_for(layout, zeros, staying), block)
}

// Each of 10,000 ranges is a stretch of an even column, and every odd column changes.
fn changes_between_columns() {
  crowd = List.filled_by(10_000, k => "[{k % 499}..{k % 499 + 500}][{2 * (k * 37 % 512)}]")
  var block = List.filled(1024 * 1024 * 4, u8(0))
  for i in 1..1024 * 1024 by 2 { block[4 * i] = 1 }
  check_crowd("a change between 10,000 ranges", :array(1024, :array(1024, :u32)), crowd, block)
}

// How a crowd lies in a grid. Each of its ranges is a long stretch of one column or one row.
type Weave = columns | rows | columns_and_rows | staggered_columns

data Stretch { start: Int, end: Int }

fn Stretch.along(edit rng: random.Rng, first: Int, length: Int) -> Stretch {
  start = first + rng.below(length / 2)
  Stretch { start, end: start + length / 2 + 1 }
}

fn Stretch.across(edit rng: random.Rng, first: Int, length: Int, gap: Int) -> Stretch {
  start = first + gap * rng.below(length / gap)
  Stretch { start, end: start + 1 }
}

// Returns the rows and the columns of one range. The lines that have any are `gap` apart.
fn Weave.pick(self, edit rng: random.Rng, height: Int, width: Int, gap: Int) -> (Stretch, Stretch) {
  half = rng.below(2)
  if self is :staggered_columns {
    rows = Stretch.along(edit rng, half * height / 2, height / 2)
    return (rows, Stretch.across(edit rng, half, width, gap))
  }

  if self is :columns or (self is :columns_and_rows and half == 0) {
    (Stretch.along(edit rng, 0, height), Stretch.across(edit rng, 0, width, gap))
  } else {
    (Stretch.across(edit rng, 0, height, gap), Stretch.along(edit rng, 0, width))
  }
}

// 200 ranges leave a subscriber who covers the whole grid long runs of cells, which the walk takes
// as streaks. A whole crowd leaves none, whatever its index.
const max_ratio_if_covered = 8

// Every cell changes that none of the crowd covers. The grid may be inside an element that's
// followed by key, and one more subscriber may cover all of it.
fn changes_amid_any_crowd(seed: u32) {
  var rng = random.new(seed)
  height = [64, 256, 512, 4096][rng.below(4)]
  (width, gap, weave) = ((1 << 18) / height, 2 << rng.below(2), Weave.all[seed % Weave.all.size])
  cell = Layout.record(4, [Field("level", 0, :u16), Field("gain", 2, :u16)])
  size = 4 + 4 * height * width
  device = Layout.record(size, [
    Field("id", 0, :u8),
    Field("grid", 4, :array(height, :array(width, cell))),
  ])
  (prefix, suffix) = (["[0]", "[id=*]"][rng.below(2)], ["", ".level"][rng.below(2)])

  var block = List.filled(size, u8(0)), crowd = List<Text>()
  for i in 0..height * width { block[4 + 4 * i] = 1 }
  for _ in 0..6000 {
    (rows, columns) = weave.pick(edit rng, height, width, gap)
    crowd.push("{prefix}.grid[{rows.start}..{rows.end}][{columns.start}..{columns.end}]{suffix}")
    for row in rows.start..rows.end {
      block[4 + 4 * (row * width + columns.start)..4 + 4 * (row * width + columns.end)].fill(0)
    }
  }

  is_covered = rng.below(4) == 0
  if is_covered { crowd[0] = "{prefix}.grid[..]" }
  work = "a change amid the {weave.name} of seed {seed}"
  ratio = if is_covered { max_ratio_if_covered } else { max_ratio }
  check_crowd(work, :array(1, device), crowd, block, ratio: ratio)
}

// Byte 4 of a tank is its head's padding, and byte 20 is after the end of its name.
fn noise_under_sliding_ranges() {
  head = Layout.record(8, [Field("level", 0, :u32)])
  tanks = Layout.array(65_536, :record(64, [Field("head", 0, head), Field("name", 8, :text(16))]))
  crowd = List.filled_by(10_000, k => "[{3 * k}..{3 * k + 30_000}]")
  for byte in [4, 20] {
    var block = List.filled(65_536 * 64, u8(0))
    for i in 0..65_536 { block[64 * i + byte] = 1 }
    check_crowd("noise in byte {byte} under 10,000 ranges", tanks, crowd, block, threshold: 0.0)
  }
}

// Each of these has 4 bytes, and its last is padding or inactive storage while `zero` is 0.
type Hideout = record | text | short_alternative | unknown_tag | counted_array | bit_fields

fn Hideout.layout(self) -> Layout {
  match self {
    :record => :record(4, [Field("level", 0, :u16)])
    :text => :text(4)
    :short_alternative => :union("zero", 4, [Alternative(0, "a", :u8), Alternative(1, "b", :u32)])
    :unknown_tag => :union("zero", 4, [Alternative(1, "b", :u32)])
    :counted_array => :counted("zero", 4, :u8)
    :bit_fields => :bit_fields(4, [BitField("on", 0, :flag), BitField("mode", 1, :unsigned(3))])
  }
}

// How a crowd covers the slots of 16,000 tanks.
type Cover = ranges | ranges_of_parts | ranges_after_key | ranges_before_key | single_elements

fn Cover.pick(self, edit rng: random.Rng) -> Text {
  range = "[{rng.below(8000)}..{8000 + rng.below(8000)}]"
  match self {
    :ranges => "[0].tanks{range}"
    :ranges_of_parts => "[0].tanks{range}.slots{["", "[0]", "[..].x"][rng.below(3)]}"
    :ranges_after_key => "[id=*].tanks{range}"
    :ranges_before_key => "[0].tanks{range}.slots[id=*]"
    :single_elements => if rng.below(2) == 0 { "[0]" } else { "[0].tanks[{rng.below(16_000)}]" }
  }
}

// There's noise in every tank, at any depth, under a crowd that would hear of a real change there.
fn noise_under_any_crowd(hideout: Hideout, cover: Cover, edit rng: random.Rng) {
  var contents = hideout.layout()
  for _ in 0..rng.below(3) {
    contents = if rng.below(2) == 0 {
      :array(1, contents)
    } else {
      :record(4, [Field("y", 0, contents)])
    }
  }

  slot = Layout.record(8, [Field("id", 0, :u8), Field("x", 4, contents)])
  tank = Layout.record(64, [Field("zero", 0, :u8), Field("slots", 8, :array(2, slot))])
  size = 64 + 16_000 * 64
  device = Layout.record(size, [Field("id", 0, :u8), Field("tanks", 64, :array(16_000, tank))])

  var block = List.filled(size, u8(0))
  for i in 0..16_000 { block[64 + 64 * i + 15] = 1 }
  crowd = List.filled_by(6000, _ => cover.pick(edit rng))
  work = "noise in a {hideout.name} under {cover.name}"
  check_crowd(work, :array(1, device), crowd, block, threshold: 0.0)
}

fn main() {
  noise_under_sliding_ranges()
  var rng = random.new(0)
  for hideout in Hideout.all {
    for cover in Cover.all { noise_under_any_crowd(hideout, cover, edit rng) }
  }

  changes_between_columns()
  for seed in 0..16 { changes_amid_any_crowd(u32(seed)) }
  changes_under_closed_panes()
  for seed in 0..60 { changes_after_any_have_ended(u32(seed)) }
  following_jobs()
  changes_beside_keys()
  catching_up()
  zooming()
  for seed in 0..16 { changes_beside_any_crowd(u32(seed)) }
  changes_beyond_sliding_ranges()
}
