// Why each selected byte has a place of its own in a baseline.

part of baseline

spec fn position_among(levels: [Level], distance: Int) -> Int {
  [level, ..] = levels else return distance
  distance / level.stride * level.packed + position_among(levels[1..], distance % level.stride)
}

// How far apart the baseline keeps two bytes that are `gap` apart in the block.
spec fn spacing(levels: [Level], distance: Int, gap: Int) -> Int {
  position_among(levels, distance + gap) - position_among(levels, distance)
}

// Whether these bytes are inside what the levels pack into `room` bytes, and not in a gap.
spec fn has_place(levels: [Level], distance: Int, size: Int, room: Int) -> Bool {
  if distance < 0 { return false }
  [level, ..] = levels else return distance + size <= room
  distance / level.stride * level.packed + level.packed <= room
    and distance % level.stride + size <= level.stride
    and has_place(levels[1..], distance % level.stride, size, level.packed)
}

proof fn place_is_inside(levels: [Level], distance: Int, size: Int, room: Int) {
  require has_place(levels, distance, size, room)
  claim 0 <= position_among(levels, distance) <= room - size

  if levels is [level, ..] {
    place_is_inside(levels[1..], distance % level.stride, size, level.packed)
  }
}

proof fn place_is_unbroken(
  levels: [Level],
  distance: Int,
  size: Int,
  room: Int,
  k: Int,
  less: Int,
) {
  require has_place(levels, distance, size, room), 0 <= k, 0 < less <= size - k
  claim has_place(levels, distance + k, less, room) and spacing(levels, distance, k) == k

  if levels is [level, ..] {
    place_is_unbroken(levels[1..], distance % level.stride, size, level.packed, k, less)
  }
}

proof fn places_are_apart(levels: [Level], a: Int, b: Int, room: Int) {
  require has_place(levels, a, 1, room), has_place(levels, b, 1, room)
  require position_among(levels, a) == position_among(levels, b)
  claim a == b

  if levels is [level, ..] {
    place_is_inside(levels[1..], a % level.stride, 1, level.packed)
    places_are_apart(levels[1..], a % level.stride, b % level.stride, level.packed)
  }
}

spec fn Packing.suits(self, part: Part, steps: [Span]) -> Bool {
  @size <= part.node.size
    and (@size < part.node.size or @size == 0 or (@levels.is_empty() and @origin == part.start()))
    and part.start() <= @origin
    and every target: Part {
      target.node.size == 0 or not part.selects(steps, target) or @places(target)
    }
}

spec fn Packing.places(self, target: Part) -> Bool {
  has_place(@levels, target.start() - @origin, target.node.size, @size)
}

proof fn pack_whole(packing: Packing, part: Part, block_size: Int) {
  require part.is_in(block_size),
    packing.origin == part.start(),
    packing.levels.is_empty(),
    packing.size == part.node.size
  claim packing.suits(part, [])

  prove every target: Part {
    if part.selects([], target) { packing.places(target) }
  } by {
    parts.selected_is_in(part, block_size, [], target)
  }
}

proof fn pack_range(packing: Packing, inner: Packing, array: Part, steps: [Span], block_size: Int) {
  require array.is_in(block_size), array.node.kind is :array(_), steps.size > 0

  spec step = steps[0]
  spec stride = array.node.children[0].size

  require step.start + 1 < step.end <= array.child_count(),
    inner.suits(array.child(step.start), steps[1..])
  require packing.origin == inner.origin, packing.size == (step.end - step.start) * inner.size
  require packing.levels
    == if inner.size < stride {
      [Level { stride, packed: inner.size }] + inner.levels
    } else {
      inner.levels
    }

  claim packing.suits(array, steps)

  spec (first, count) = (array.child(step.start), step.end - step.start)
  parts.child_is_in(array, block_size, step.start)
  prove every index in step.start..step.end {
    every target: Part {
      if target.node.size > 0 and array.child(index).selects(steps[1..], target) {
        packing.places(target)
      }
    }
  } by {
    spec k = index - step.start
    spec twin = Part(target.node, target.shift - k * stride)
    selection_moves(array.child(index), steps[1..], target, k * stride)
    parts.selected_is_in(first, block_size, steps[1..], twin)
    spec distance = twin.start() - inner.origin
    prove inner.places(twin) and 0 <= distance and distance + target.node.size <= stride
    prove (distance + k * stride) / stride == k and (distance + k * stride) % stride == distance
  }
}

// The same steps select the same parts of every element.
proof fn selection_moves(part: Part, steps: [Span], target: Part, gap: Int) {
  decreases part.height()
  require part.selects(steps, target)

  spec moved = Part(part.node, part.shift - gap)
  claim moved.selects(steps, Part(target.node, target.shift - gap))

  prove every index in 0..part.child_count() {
    if part.child(index).selects(steps_from(steps, 1), target) {
      moved.child(index).selects(steps_from(steps, 1), Part(target.node, target.shift - gap))
    }
  } by {
    selection_moves(part.child(index), steps_from(steps, 1), target, gap)
  }
}

// Whether only the part's bytes were written, and no bit that matched the block's has stopped
// matching.
spec fn Baseline.is_written(self, was: Baseline, block: [u8], part: Part) -> Bool {
  position = position_among(@levels, part.start() - @origin)
  @origin == was.origin
    and @levels == was.levels
    and @bytes.size == was.bytes.size
    and part.node.size > 0
    and was.covers(part.start(), part.node.size)
    and 0 <= part.start()
    and part.end() <= block.size
    and @bytes.size <= Size.max_items()
    and block.size <= Size.max_items()
    and every at, byte in @bytes {
      if position <= at < position + part.node.size {
        scalars.is_closer(byte, was.bytes[at], block[part.start() + at - position])
      } else {
        byte == was.bytes[at]
      }
    }
}

proof fn Baseline.after_write(self, was: Baseline, block: [u8], part: Part) {
  require @is_written(was, block, part)
  claim @keeps_up(was, block) and @differs_only_in(was, part)

  prove every scalar: Scalar {
    every offset: Int {
      if was.covers(offset, scalar.size) {
        (part.overlaps(offset, scalar.size)
            or @bits_at(scalar, offset) == was.bits_at(scalar, offset))
          and (not was.matches(block, scalar, offset) or @matches(block, scalar, offset))
      }
    }
  } by {
    spec at = position_among(@levels, offset - @origin)
    prove every k in 0..scalar.size {
      if part.overlaps(offset + k, 1) {
        scalars.is_closer(@bytes[at + k], was.bytes[at + k], block[offset + k])
      } else {
        @bytes[at + k] == was.bytes[at + k]
      }
    } by {
      @byte_after_write(was, block, part, offset, scalar.size, k)
    }

    if not part.overlaps(offset, scalar.size) {
      prove every i in at..at + scalar.size { @bytes[i] == was.bytes[i] }
    } else if was.matches(block, scalar, offset) {
      scalar.still_matches(was.bytes, @bytes, at, block, offset)
    }
  }
}

proof fn Baseline.byte_after_write(
  self,
  was: Baseline,
  block: [u8],
  part: Part,
  offset: Int,
  size: Int,
  k: Int,
) {
  require @is_written(was, block, part), was.covers(offset, size), 0 <= k < size

  spec at = position_among(@levels, offset - @origin) + k
  claim 0 <= at < @bytes.size
  claim if part.overlaps(offset + k, 1) {
    scalars.is_closer(@bytes[at], was.bytes[at], block[offset + k])
  } else {
    @bytes[at] == was.bytes[at]
  }

  spec (start, room) = (part.start() - @origin, @bytes.size)
  spec position = position_among(@levels, start)
  place_is_inside(@levels, offset - @origin, size, room)
  place_is_unbroken(@levels, offset - @origin, size, room, k, 1)
  if part.overlaps(offset + k, 1) {
    place_is_unbroken(@levels, start, part.node.size, room, offset + k - part.start(), 1)
  } else if position <= at < position + part.node.size {
    place_is_unbroken(@levels, start, part.node.size, room, at - position, 1)
    places_are_apart(@levels, offset - @origin + k, start + (at - position), room)
  }
}

proof fn Baseline.after_copy(self, was: Baseline, block: [u8], part: Part) {
  spec position = position_among(@levels, part.start() - @origin)

  require @is_written(was, block, part),
    part.node.kind is not :scalar(_),
    0 <= position <= @bytes.size - part.node.size
  require @bytes[position..position + part.node.size] == block[part.start()..part.end()]

  claim @has(block, part) and @keeps_up(was, block) and @differs_only_in(was, part)

  @after_write(was, block, part)
  prove every scalar: Scalar {
    every offset in part.start()..part.end() - scalar.size + 1 { @matches(block, scalar, offset) }
  } by {
    spec k = offset - part.start()
    place_is_unbroken(@levels, part.start() - @origin, part.node.size, @bytes.size, k, scalar.size)
  }
}
