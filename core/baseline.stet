// The bytes that one subscriber watches, as they were last reported to it.

import ./node { Node, Span }
import ./scalar { Scalar }

// A range of elements that are `stride` bytes apart in the block, and `packed` in the baseline.
type Level { stride: Size, packed: Size } where stride > 0

// The selected parts are packed end to end, so "tanks[..].level" costs no more than the levels.
pub type Baseline {
  bytes: List<u8>,
  origin: Size,         // Where the first selected part is in the block.
  levels: List<Level>,  // The ranges that have gaps to squeeze out, outermost first.
}

pub fn Baseline.new(root: Node, steps: [Span], block: [u8]) -> Baseline {
  var baseline = Baseline { bytes: [], origin: 0, levels: [] }
  size = baseline.add_levels(root, steps)
  baseline.bytes.reserve_exact(size)
  baseline.add_parts(root, 0, steps, block)
  baseline
}

// Returns how many bytes the steps select in one instance of the node.
fn Baseline.add_levels(edit self, node: Node, steps: [Span]) -> Size {
  [step, ..] = steps else return node.size
  child = node.child(step.start)
  packed = @add_levels(child, steps[1..])
  count = step.end - step.start
  if count > 1 and packed < child.size { @levels.insert(0, Level { stride: child.size, packed }) }
  count * packed
}

// Inactive parts are copied too, to hold their places. Each is reported when it becomes active,
// which overwrites what's copied here.
fn Baseline.add_parts(edit self, node: Node, shift: Size, steps: [Span], block: [u8]) {
  [step, ..] = steps else {
    offset = node.offset + shift
    if @bytes.is_empty() { @origin = offset }
    @bytes.extend(block[offset..offset + node.size])
    return
  }

  for index in step.start..step.end {
    @add_parts(node.child(index), node.child_shift(shift, index), steps[1..], block)
  }
}

spec fn position_among(levels: [Level], distance: Int) -> Int {
  [level, ..] = levels else return distance
  distance / level.stride * level.packed + position_among(levels[1..], distance % level.stride)
}

// The bits that it has for the scalar at this offset of the block.
pub spec fn Baseline.bits_at(self, scalar: Scalar, offset: Int) -> u64 {
  scalar.bits_in(@bytes, position_among(@levels, offset - @origin))
}

// Returns where the baseline keeps the block's byte at `offset`, which has to be a selected one.
inline fn Baseline.position(self, offset: Int) -> Int {
  claim result == position_among(@levels, offset - @origin)

  var position = 0, rest = offset - @origin
  for done, level in @levels {
    invariant position + position_among(@levels[done..], rest)
      == position_among(@levels, offset - @origin)

    index = rest / level.stride
    position += index * level.packed
    rest -= index * level.stride
  }

  position + rest
}

// One field of some elements in a row, as the baseline has it.
pub type Column { bytes: [u8], start: Int, step: Int }

pub fn Column.empty() -> Column { Column { bytes: [], start: 0, step: 0 } }

pub spec fn Column.bits_at(self, scalar: Scalar, index: Int) -> u64 {
  scalar.bits_in(@bytes, @start + index * @step)
}

pub inline fn Column.load(self, scalar: Scalar, index: Int) -> u64 {
  claim result == @bits_at(scalar, index) and scalar.can_hold(result)

  scalar.load(@bytes, @start + index * @step)
}

// Returns the field at `offset`, and those that follow it `stride` bytes apart in the block.
// They're evenly spaced here too if they're selected elements of one array, and otherwise it's
// none.
pub fn Baseline.column(self, offset: Int, stride: Size, count: Size) -> Column? {
  from self
  claim if result is some(column) {
    every scalar: Scalar {
      every k in 0..count {
        column.bits_at(scalar, k) == @bits_at(scalar, offset + k * stride)
      }
    }
  }

  step = try step_among(@levels, offset - @origin, stride, count)
  Column { bytes: @bytes, start: @position(offset), step }
}

fn step_among(levels: [Level], distance: Int, stride: Size, count: Size) -> Size? {
  claim if result is some(step) {
    every k in 0..count { spacing(levels, distance, k * stride) == k * step }
  }

  if distance < 0 { return none }
  var rest = distance
  for done, level in levels {
    invariant rest >= 0 and every k in 0..count {
      spacing(levels, distance, k * stride) == spacing(levels[done..], rest, k * stride)
    }

    if level.stride == stride {
      prove every k in 0..count {
        (rest + k * stride) / stride == rest / stride + k
          and (rest + k * stride) % stride == rest % stride
      }

      return level.packed
    }

    inner = rest % level.stride
    if inner + (count - 1) * stride >= level.stride { return none }
    prove every k in 0..count {
      (rest + k * stride) / level.stride == rest / level.stride
        and (rest + k * stride) % level.stride == inner + k * stride
    } by {
      prove k * stride <= (count - 1) * stride
    }

    rest = inner
  }

  stride
}

// How far apart the baseline keeps two bytes that are `gap` apart in the block.
spec fn spacing(levels: [Level], distance: Int, gap: Int) -> Int {
  position_among(levels, distance + gap) - position_among(levels, distance)
}

pub inline fn Baseline.load(self, scalar: Scalar, offset: Int) -> u64 {
  claim result == @bits_at(scalar, offset) and scalar.can_hold(result)

  scalar.load(@bytes, @position(offset))
}

pub inline fn Baseline.store(edit self, scalar: Scalar, offset: Int, bits: u64) {
  claim @bits_at(scalar, offset) == bits

  scalar.store(edit @bytes, @position(offset), bits)
}

// Notes that a part has been reported with the value that it has in this block.
pub fn Baseline.record(edit self, node: Node, shift: Size, block: [u8]) {
  offset = node.offset + shift
  if node.kind is :scalar(scalar) {
    @store(scalar, offset, scalar.load(block, offset))
  } else if node.size > 0 {
    position = @position(offset)
    @bytes[position..position + node.size].copy_from(block[offset..offset + node.size])
  }
}
