// The walk's fastest path. In a long array most changes are usually to one field, such as a level,
// that one subscriber watches throughout. A streak looks up all that's the same for those changes
// once, and deals with them until it meets one of any other kind.

import ./changes { Cursor }
import ./findings { Findings }
import ./node { Node }
import ./scalar { Scalar }
import ./shortcuts { Shortcuts }
import ./singles { LineSet, Singles }
import ./subscribers { Subscriber }
import ./threshold { Threshold }

pub type Streak {
  record: read Node,
  shortcuts: read Shortcuts,
  field: read Node,
  scalar: Scalar,
  start: Size,  // Where its first record starts in the block.
  pub readonly end: Size,
  listener: Size,
  record_singles: LineSet,
  field_singles: LineSet,
  threshold: Threshold? = none,
  baseline: [u8] = [],  // This starts with the first record's number.
  baseline_stride: Int = 0,
}

// The listener has to be the only one that the route gives for the field, in all of these records.
pub fn Streak.new(
  record: Node,
  shortcuts: Shortcuts,
  field: Node,
  scalar: Scalar,
  start: Size,
  end: Size,
  listener: Size,
  subscriber: Subscriber,
  singles: Singles,
) -> Streak {
  from record, shortcuts, field, subscriber, singles

  var streak = Streak {
    record,
    shortcuts,
    field,
    scalar,
    start,
    end,
    listener,
    record_singles: singles.lines_of(record),
    field_singles: singles.lines_of(field),
  }

  if subscriber.filter is some(filter) and not field.is_control {
    (streak.baseline, streak.baseline_stride) =
      filter.baseline.column(start + field.offset - record.offset, record.size)
    streak.threshold = filter.threshold
  }

  streak
}

// Deals with changes from `offset` on, and returns the offset of the first that it couldn't.
pub fn Streak.follow(
  self,
  before: [u8],
  after: [u8],
  offset: Size,
  edit cursor: Cursor,
  edit findings: Findings,
) -> Size {
  @scalar.specialize(
    scalar => @follow_as(scalar, before, after, offset, edit cursor, edit findings)
  )
}

inline fn Streak.follow_as(
  self,
  scalar: Scalar,
  before: [u8],
  after: [u8],
  first: Size,
  edit cursor: Cursor,
  edit findings: Findings,
) -> Size {
  stride = @record.size
  field_start = @field.offset - @record.offset
  var offset = first
  while cursor.seek(offset) is some(changed) and changed < @end {
    index = (changed - @start) / stride
    start = @start + index * stride
    at = start + field_start
    if @shortcuts.may_have_new_controls(before, after, start) or @record_singles.has(start) {
      return changed
    }

    if not at <= changed < at + scalar.size {
      if @shortcuts.field_at(changed - start) is not none { return changed }
      offset = changed + 1
      continue
    }

    if @field_singles.has(at) { return changed }
    offset = at + scalar.size
    current = scalar.load(after, at)
    var reported: u64 = 0
    if @threshold is some(threshold) {
      reported = scalar.load(@baseline, index * @baseline_stride)
      if not threshold.is_reached(scalar, reported, current) { continue }
    } else {
      reported = scalar.load(before, at)
      if not scalar.differs(reported, current) { continue }
    }

    findings.add_number(@listener, @field, scalar, start - @record.offset, reported, current)
  }

  @end
}
