// The bytes that one subscriber watches, as they were last reported to it.

part proofs/baseline

import ./node { Node, Span }
import ./parts { Part, are_steps_of, steps_from }
import ./scalar as scalars { Scalar }

// A range of elements that are `stride` bytes apart in the block, and `packed` in the baseline.
type Level { stride: Size, packed: Size } where stride > 0

// The selected parts are packed end to end, so "tanks[..].level" costs no more than the levels.
pub type Baseline {
  bytes: List<u8>,
  origin: Size,         // Where the first selected part is in the block.
  levels: List<Level>,  // The ranges that have gaps to squeeze out, outermost first.
}

// The bits that it has for the scalar at this offset of the block.
pub spec fn Baseline.bits_at(self, scalar: Scalar, offset: Int) -> u64 {
  scalar.bits_in(@bytes, position_among(@levels, offset - @origin))
}

// Whether it has a place of their own for these bytes of the block.
pub spec fn Baseline.covers(self, offset: Int, size: Int) -> Bool {
  size == 0 or has_place(@levels, offset - @origin, size, @bytes.size)
}

pub spec fn Baseline.covers_all(self, part: Part, steps: [Span]) -> Bool {
  every target: Part {
    not part.selects(steps, target) or @covers(target.start(), target.node.size)
  }
}

pub spec fn Baseline.matches(self, block: [u8], scalar: Scalar, offset: Int) -> Bool {
  0 <= offset <= block.size - scalar.size
    and @covers(offset, scalar.size)
    and @bits_at(scalar, offset) == scalar.bits_in(block, offset)
}

// Whether it has each number in the part as the block does.
pub spec fn Baseline.has(self, block: [u8], part: Part) -> Bool {
  if part.node.kind is :scalar(own) { return @matches(block, own, part.start()) }
  every scalar: Scalar {
    every offset in part.start()..part.end() - scalar.size + 1 { @matches(block, scalar, offset) }
  }
}

// Whether it's laid out as it was, and still has every number that it had as the block does.
pub spec fn Baseline.keeps_up(self, was: Baseline, block: [u8]) -> Bool {
  @origin == was.origin
    and @levels == was.levels
    and @bytes.size == was.bytes.size
    and every scalar: Scalar {
      every offset: Int {
        not was.matches(block, scalar, offset) or @matches(block, scalar, offset)
      }
    }
}

// Whether only the numbers that share a byte with the part may differ from what they were.
pub spec fn Baseline.differs_only_in(self, was: Baseline, part: Part) -> Bool {
  every scalar: Scalar {
    every offset: Int {
      not was.covers(offset, scalar.size)
        or part.overlaps(offset, scalar.size)
        or @bits_at(scalar, offset) == was.bits_at(scalar, offset)
    }
  }
}

pub fn Baseline.new(root: Node, steps: [Span], block: [u8]) -> Baseline {
  spec whole = Part(root, 0)
  proved require whole.is_in(block.size), are_steps_of(root, steps)
  claim result.covers_all(whole, steps)
  claim every part: Part { not whole.selects(steps, part) or result.has(block, part) }

  Packing { origin, levels, size } = pack(root, 0, steps, proof_only(block.size))
  var baseline = Baseline { bytes: List.filled(size, 0), origin, levels }
  baseline.add_parts(root, 0, steps, block)
  baseline
}

// How the parts that some steps select in one instance of a node are packed.
type Packing { origin: Size, levels: List<Level>, size: Size }

fn pack(node: Node, shift: Size, steps: [Span], block_size: ProofOnly<Size>) -> Packing {
  spec part = Part(node, shift)
  proved require part.is_in(block_size), are_steps_of(node, steps)
  claim result.suits(part, steps)

  whole = Packing { origin: node.offset + shift, levels: [], size: node.size }
  [step, ..] = steps else {
    proof pack_whole(whole, part, block_size)
    return whole
  }

  count = step.end - step.start
  if count == 0 { return Packing { ..whole, size: 0 } }

  proof parts.child_is_in(part, block_size, step.start)
  child = node.child(step.start)
  inner = pack(child, node.child_shift(shift, step.start), steps[1..], block_size)
  if count == 1 { return inner }

  // The packed elements take no more room than their array.
  prove count * inner.size <= count * child.size <= node.size
  gaps: List<Level> = if inner.size < child.size {
    [Level { stride: child.size, packed: inner.size }]
  } else {
    []
  }

  spec element = inner
  packing = Packing { origin: inner.origin, levels: gaps + inner.levels, size: count * inner.size }
  proof pack_range(packing, element, part, steps, block_size)
  packing
}

// Inactive parts are copied too, to hold their places. Each is reported when it becomes active,
// which overwrites what's copied here.
fn Baseline.add_parts(edit self, node: Node, shift: Size, steps: [Span], block: [u8]) {
  spec part = Part(node, shift)
  proved require part.is_in(block.size), are_steps_of(node, steps), @covers_all(part, steps)
  claim @keeps_up(old self, block)
  claim every target: Part { not part.selects(steps, target) or @has(block, target) }

  [step, ..] = steps else {
    @record(node, shift, block)
    prove every target: Part {
      if part.selects(steps, target) { @has(block, target) }
    } by {
      parts.selected_is_in(part, block.size, steps, target)
    }

    return
  }

  for index in step.start..step.end {
    invariant every done in step.start..index {
      every target: Part {
        not part.child(done).selects(steps[1..], target) or @has(block, target)
      }
    }

    proof parts.child_is_in(part, block.size, index)
    prove every target: Part {
      not part.child(index).selects(steps[1..], target) or part.selects(steps, target)
    }

    @add_parts(node.child(index), node.child_shift(shift, index), steps[1..], block)
  }
}

// Whether it has each active number that the steps select as the block does.
pub spec fn Baseline.is_caught_up(self, part: Part, steps: [Span], block: [u8]) -> Bool {
  every number: Part {
    if number.node.kind is :scalar(scalar) and part.shows(block, steps, number) {
      @matches(block, scalar, number.start())
    }
  }
}

// Copying this many bytes costs less than putting one value in a reading.
const bytes_per_value = 64

// Notes that all that the steps select has been reported. It copies a part whole only if that's
// cheap beside reading it, since the part may be nearly all padding or inactive storage.
pub fn Baseline.catch_up(edit self, node: Node, shift: Size, steps: [Span], block: [u8]) {
  spec part = Part(node, shift)
  proved require part.is_in(block.size), part.counts_fit(block), @covers_all(part, steps)
  proved require are_steps_of(node, steps)
  claim @keeps_up(old self, block) and @is_caught_up(part, steps, block)
  decreases part.height()

  active = node.active(block, shift)
  if steps.is_empty() and node.size / bytes_per_value <= active.end - active.start {
    @record(node, shift, block)
    prove every number: Part {
      if part.shows(block, steps, number) { @has(block, number) }
    } by {
      parts.shown_is_selected(part, block, steps, number)
      parts.selected_is_in(part, block.size, steps, number)
    }

    return
  }

  picked = if steps is [step, ..] { step.intersection(active) } else { active }
  rest = steps[min(1, steps.size)..]
  for index in picked.start..picked.end {
    invariant every done in picked.start..index { @is_caught_up(part.child(done), rest, block) }

    proof parts.child_is_in(part, block.size, index)
    prove every target: Part {
      not part.child(index).selects(rest, target) or part.selects(steps, target)
    }

    @catch_up(node.child(index), node.child_shift(shift, index), rest, block)
  }
}

// Returns where the baseline keeps these bytes of the block.
inline fn Baseline.position(self, offset: Size, size: ProofOnly<Size>) -> Size {
  proved require size > 0, @covers(offset, size)
  claim result == position_among(@levels, offset - @origin) and result + size <= @bytes.size

  var position = 0, rest = offset - @origin
  spec var room: Int = @bytes.size
  for done, level in @levels {
    invariant has_place(@levels[done..], rest, size, room)
      and 0 <= position
      and position + room <= @bytes.size

    index = rest / level.stride
    position += index * level.packed
    rest -= index * level.stride
    spec room = level.packed
  }

  position + rest
}

pub inline fn Baseline.load(self, scalar: Scalar, offset: Size) -> u64 {
  proved require @covers(offset, scalar.size)
  claim result == @bits_at(scalar, offset) and scalar.can_hold(result)

  scalar.load(@bytes, @position(offset, proof_only(scalar.size)))
}

// Notes that a number has been reported with these bits, which it has in the block.
pub inline fn Baseline.store(
  edit self,
  scalar: Scalar,
  offset: Size,
  bits: u64,
  part: ProofOnly<Part>,
  block: ProofOnly<List<u8>>,
) {
  proved require part.node.kind == :scalar(scalar),
    offset == part.start(),
    part.end() <= block.size <= Size.max_items()
  proved require @covers(offset, scalar.size), bits == part.bits_in(block), scalar.can_hold(bits)
  claim @has(block, part) and @keeps_up(old self, block) and @differs_only_in(old self, part)

  position = @position(offset, proof_only(scalar.size))
  scalar.store(edit @bytes, position, bits)
  proof scalar.store_comes_closer(old @bytes, @bytes, position, block, offset)
  proof @after_write(old self, block, part)
}

// Notes that a part has been reported with the value that it has in this block.
pub fn Baseline.record(edit self, node: Node, shift: Size, block: [u8]) {
  spec part = Part(node, shift)
  proved require part.end() <= block.size, @covers(part.start(), node.size)
  claim @has(block, part) and @keeps_up(old self, block) and @differs_only_in(old self, part)

  offset = node.offset + shift
  if node.kind is :scalar(scalar) {
    @store(scalar, offset, scalar.load(block, offset), proof_only(part), proof_only(block))
  } else if node.size > 0 {
    position = @position(offset, proof_only(node.size))
    @bytes[position..position + node.size].copy_from(block[offset..offset + node.size])
    proof @after_copy(old self, block, part)
  }
}

// One field of some elements in a row, as the baseline has it.
pub type Column { bytes: [u8], start: Size, step: Size }

pub fn Column.empty() -> Column { Column { bytes: [], start: 0, step: 0 } }

pub spec fn Column.reaches(self, scalar: Scalar, index: Int) -> Bool {
  index >= 0 and @start + index * @step + scalar.size <= @bytes.size
}

pub spec fn Column.bits_at(self, scalar: Scalar, index: Int) -> u64 {
  scalar.bits_in(@bytes, @start + index * @step)
}

pub inline fn Column.load(self, scalar: Scalar, index: Int) -> u64 {
  proved require @reaches(scalar, index)
  claim result == @bits_at(scalar, index) and scalar.can_hold(result)

  scalar.load(@bytes, @start + index * @step)
}

// Returns the scalar at `offset`, and those that follow it `stride` bytes apart in the block.
// They're evenly spaced here too if they're selected elements of one array, and otherwise it's
// none.
pub fn Baseline.column(self, scalar: Scalar, offset: Size, stride: Size, count: Size) -> Column? {
  from self
  proved require count > 0,
    count * stride <= 1 << 56,
    every k in 0..count { @covers(offset + k * stride, scalar.size) }
  claim if result is some(column) {
    every k in 0..count {
      column.reaches(scalar, k)
        and column.bits_at(scalar, k) == @bits_at(scalar, offset + k * stride)
    }
  }

  prove every k in 0..count {
    position_among(@levels, offset + k * stride - @origin) + scalar.size <= @bytes.size
  } by {
    place_is_inside(@levels, offset + k * stride - @origin, scalar.size, @bytes.size)
  }

  step = try step_among(@levels, offset - @origin, stride, count)
  Column { bytes: @bytes, start: @position(offset, proof_only(scalar.size)), step }
}

fn step_among(levels: [Level], distance: Int, stride: Size, count: Size) -> Size? {
  proved require count > 0, count * stride <= 1 << 56
  claim if result is some(step) {
    every k in 0..count { spacing(levels, distance, k * stride) == k * step }
  }

  if distance < 0 { return none }
  var rest = distance
  for done, level in levels {
    invariant rest >= 0 and every k in 0..count {
      spacing(levels, distance, k * stride) == spacing(levels[done..], rest, k * stride)
    }

    if level.stride == stride {
      prove every k in 0..count {
        (rest + k * stride) / stride == rest / stride + k
          and (rest + k * stride) % stride == rest % stride
      }

      return level.packed
    }

    inner = rest % level.stride
    if inner + (count - 1) * stride >= level.stride { return none }
    prove every k in 0..count {
      (rest + k * stride) / level.stride == rest / level.stride
        and (rest + k * stride) % level.stride == inner + k * stride
    }

    rest = inner
  }

  stride
}
