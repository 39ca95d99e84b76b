// Ranges that don't cover what changed mustn't make an update slow.

import fieldwatch { Field, Layout }
import random
import ./timing { check_crowd, max_ratio }

pub fn check() {
  changes_beyond_sliding_ranges()
  for seed in 0..16 { changes_beside_any_crowd(u32(seed)) }
  changes_beside_keys()
  changes_between_columns()
  for seed in 0..16 { changes_amid_any_crowd(u32(seed)) }
}

fn changes_beyond_sliding_ranges() {
  channel = Layout.record(64, [Field("level", 0, :f32)])
  layout = Layout.record(65_536 * 64, [Field("channels", 0, :array(65_536, channel))])
  var block = List.filled(65_536 * 64, u8(0))
  for i in 35_536..65_536 { block.store_le32(i * 64, F32(1).bits()) }

  for (count, step, length) in [(10_000, 1, 50), (10_000, 3, 50), (3000, 1, 3000)] {
    crowd = List.filled_by(count, i => "channels[{i * step}..{i * step + length}].level")
    check_crowd("a change beyond {count} ranges of {length}, {step} apart,", layout, crowd, block)
  }
}

// How one kind of subscriber picks among 4,000 elements.
type Habit = short | long | any_range | from_the_start | centered

fn Habit.pick(self, edit rng: random.Rng, first: Int) -> Text {
  (a, b) = (rng.below(2000), rng.below(2000))
  (start, end) = match self {
    :short => (a, a + 50)
    :long => (a, a + 2000)
    :any_range => (2 * min(a, b), 2 * max(a, b) + 1)
    :from_the_start => (0, 2 * a + 1)
    :centered => (a, 4000 - a)
  }

  "[{first + start}..{first + end}]"
}

// The levels change in one stretch of 4,000 channels of each rack. The crowd keeps off that
// stretch, but may be on both sides of it, or at its indexes in another array. One subscriber may
// cover it.
fn changes_beside_any_crowd(seed: u32) {
  var rng = random.new(seed)
  (racks, stretches) = (1 + rng.below(4), 2 + rng.below(4))
  channel = Layout.record(16, [Field("level", 0, :u32), Field("gain", 8, :u32)])
  bank = Layout.array(racks, :array(stretches * 4000, channel))
  bank_size = racks * stretches * 4000 * 16
  layout = Layout.record(2 * bank_size, [Field("live", 0, bank), Field("spare", bank_size, bank)])

  busy = rng.below(stretches)
  var block = List.filled(2 * bank_size, u8(0))
  for rack in 0..racks {
    for i in 0..4000 { block[((rack * stretches + busy) * 4000 + i) * 16] = 1 }
  }

  habits = List.filled_by(1 + rng.below(2), _ => Habit.all[rng.below(Habit.all.size)])
  var crowd = List.filled_by(6000, _ => {
    (stretch, rack) = (rng.below(stretches), rng.below(racks))
    name = if stretch == busy or rng.below(4) == 0 { "spare" } else { "live" }
    range = habits[rng.below(habits.size)].pick(edit rng, stretch * 4000)
    "{name}[{rack}..]{range}{["", ".level", ".gain"][rng.below(3)]}"
  })

  if rng.below(2) == 0 { crowd.sort() }
  if rng.below(2) == 0 {
    crowd[rng.below(200)] = "live[..][..].{["level", "gain"][rng.below(2)]}"
  }

  check_crowd("a change beside the crowd of seed {seed}", layout, crowd, block)
}

// Ranges on either side of a key, and keys that other elements have, mustn't slow a change either.
fn changes_beside_keys() {
  job = Layout.record(1024, [Field("id", 0, :u32), Field("xs", 4, :array(1020, :u8))])
  layout = Layout.array(2000, :array(2, job))
  var block = List.filled(4000 * 1024, u8(0))
  for bus in 1000..2000 { block[bus * 2048 + 1020] = 1 }

  before_key = List.filled_by(6000, i => "[{i % 900}..{i % 900 + i / 60}][id={i % 7}].xs")
  after_key =
    List.filled_by(6000, i => "[..][id={["*", "0"][i % 2]}].xs[{i % 900}..{i % 900 + i / 60}]")
  other_keys = List.filled_by(6000, i => "[..][id={i + 1}].xs[{i % 900}..]")
  for crowd in [before_key, after_key, other_keys] {
    check_crowd("a change beside {crowd[1]} and others", layout, crowd, block)
  }
}

// Each of 10,000 ranges is a stretch of an even column, and every odd column changes.
fn changes_between_columns() {
  crowd = List.filled_by(10_000, k => "[{k % 499}..{k % 499 + 500}][{2 * (k * 37 % 512)}]")
  var block = List.filled(1024 * 1024 * 4, u8(0))
  for i in 1..1024 * 1024 by 2 { block[4 * i] = 1 }
  check_crowd("a change between 10,000 ranges", :array(1024, :array(1024, :u32)), crowd, block)
}

// How a crowd lies in a grid. Each of its ranges is a long stretch of one column or one row.
type Weave = columns | rows | columns_and_rows | staggered_columns

data Stretch { start: Int, end: Int }

fn Stretch.along(edit rng: random.Rng, first: Int, length: Int) -> Stretch {
  start = first + rng.below(length / 2)
  Stretch { start, end: start + length / 2 + 1 }
}

fn Stretch.across(edit rng: random.Rng, first: Int, length: Int, gap: Int) -> Stretch {
  start = first + gap * rng.below(length / gap)
  Stretch { start, end: start + 1 }
}

// Returns the rows and the columns of one range. The lines that have any are `gap` apart.
fn Weave.pick(self, edit rng: random.Rng, height: Int, width: Int, gap: Int) -> (Stretch, Stretch) {
  half = rng.below(2)
  if self is :staggered_columns {
    rows = Stretch.along(edit rng, half * height / 2, height / 2)
    return (rows, Stretch.across(edit rng, half, width, gap))
  }

  if self is :columns or (self is :columns_and_rows and half == 0) {
    (Stretch.along(edit rng, 0, height), Stretch.across(edit rng, 0, width, gap))
  } else {
    (Stretch.across(edit rng, 0, height, gap), Stretch.along(edit rng, 0, width))
  }
}

// 200 ranges leave a subscriber who covers the whole grid long runs of cells, which the walk takes
// as streaks. A whole crowd leaves none, whatever its index.
const max_ratio_if_covered = 8

// Every cell changes that none of the crowd covers. The grid may be inside an element that's
// followed by key, and one more subscriber may cover all of it.
fn changes_amid_any_crowd(seed: u32) {
  var rng = random.new(seed)
  height = [64, 256, 512, 4096][rng.below(4)]
  (width, gap, weave) = ((1 << 18) / height, 2 << rng.below(2), Weave.all[seed % Weave.all.size])
  cell = Layout.record(4, [Field("level", 0, :u16), Field("gain", 2, :u16)])
  size = 4 + 4 * height * width
  device = Layout.record(size, [
    Field("id", 0, :u8),
    Field("grid", 4, :array(height, :array(width, cell))),
  ])
  (prefix, suffix) = (["[0]", "[id=*]"][rng.below(2)], ["", ".level"][rng.below(2)])

  var block = List.filled(size, u8(0)), crowd = List<Text>()
  for i in 0..height * width { block[4 + 4 * i] = 1 }
  for _ in 0..6000 {
    (rows, columns) = weave.pick(edit rng, height, width, gap)
    crowd.push("{prefix}.grid[{rows.start}..{rows.end}][{columns.start}..{columns.end}]{suffix}")
    for row in rows.start..rows.end {
      block[4 + 4 * (row * width + columns.start)..4 + 4 * (row * width + columns.end)].fill(0)
    }
  }

  is_covered = rng.below(4) == 0
  if is_covered { crowd[0] = "{prefix}.grid[..]" }
  work = "a change amid the {weave.name} of seed {seed}"
  ratio = if is_covered { max_ratio_if_covered } else { max_ratio }
  check_crowd(work, :array(1, device), crowd, block, ratio: ratio)
}
