// The walk's fastest path. In a long array most changes are usually to one field, such as a level,
// that one subscriber watches throughout. A streak looks up all that's the same for those changes
// once, and deals with them until it meets one of any other kind.

import ./baseline { Column }
import ./changes { Cursor }
import ./findings { Findings }
import ./news { Note, Scene }
import ./node { Node }
import ./parts { Part }
import ./scalar { Scalar }
import ./shortcuts { Shortcuts }
import ./singles { LineSet, Singles }
import ./subscribers { Subscriber }
import ./threshold { Threshold }

pub type Streak {
  record: read Node,
  shortcuts: read Shortcuts,
  field: read Node,
  scalar: Scalar,
  pub readonly start: Size,  // Where its first record starts in the block.
  pub readonly end: Size,
  listener: Size,
  record_singles: LineSet,
  field_singles: LineSet,
  threshold: Threshold? = none,
  baseline: Column,
  count: ProofOnly<Size>,
}
  claim @record.offset <= @start and @end == @start + @count * @record.size
  claim @record.offset <= @field.offset
    and @field.offset + @field.size <= @record.offset + @record.size
  claim @field.kind == :scalar(@scalar)

spec fn Streak.field_in(self, index: Int) -> Part {
  Part(@field, @start - @record.offset + index * @record.size)
}

// Whether its fields are active, and it has its subscriber's threshold and last reported values.
pub spec fn Streak.suits(self, scene: Scene, subscribers: [Subscriber]) -> Bool {
  opaque

  subscriber = subscribers.get(@listener) else return false
  filter = if @field.is_control { none } else { subscriber.filter }
  not subscriber.has_left
    and identical(@threshold, filter?.threshold)
    and every index in 0..@count {
      scene.has(@field_in(index))
        and if filter is some(own) {
          @baseline.bits_at(@scalar, index)
            == own.baseline.bits_at(@scalar, @field_in(index).start())
        }
    }
}

// The listener has to be the only one that the route gives for the field, in all of these records.
pub fn Streak.new(
  scene: ProofOnly<Scene>,
  record: Node,
  shortcuts: Shortcuts,
  field: Node,
  scalar: Scalar,
  shift: Size,
  count: Size,
  listener: Size,
  subscribers: [Subscriber],
  singles: Singles,
) -> Streak? {
  from record, shortcuts, field, subscribers, singles
  proved require field.kind == :scalar(scalar)
  proved require record.offset <= field.offset,
    field.offset + field.size <= record.offset + record.size
  proved require every index in 0..count { scene.has(Part(field, shift + index * record.size)) }
  claim if result is some(streak) {
    streak.suits(scene, subscribers) and streak.start == record.offset + shift
  }

  claim if result is some(streak) { streak.end == streak.start + count * record.size }

  subscriber = subscribers[listener]
  if subscriber.has_left { return none }
  start = record.offset + shift
  var streak = Streak {
    record,
    shortcuts,
    field,
    scalar,
    start,
    end: start + count * record.size,
    listener,
    record_singles: singles.lines_of(record),
    field_singles: singles.lines_of(field),
    baseline: Column.empty(),
    count: proof_only(count),
  }

  if subscriber.filter is some(filter) and not field.is_control {
    streak.baseline = try filter.baseline.column(field.offset + shift, record.size, count)
    streak.threshold = filter.threshold
  }

  streak
}

// Deals with changes from `offset` on, and returns the offset of the first that it couldn't.
pub fn Streak.follow(
  self,
  scene: ProofOnly<Scene>,
  subscribers: ProofOnly<List<Subscriber>>,
  before: [u8],
  after: [u8],
  first: Size,
  edit cursor: Cursor,
  edit findings: Findings,
) -> Size {
  proved require scene.before == before, scene.after == after, @start <= first <= @end
  proved require @suits(scene, subscribers), scene.are_true(findings.notes, subscribers)
  claim scene.are_true(findings.notes, subscribers) and first <= result <= @end

  @scalar.specialize(scalar => {
    stride = @record.size
    field_start = @field.offset - @record.offset
    var offset = first
    while cursor.seek(offset) is some(changed) and changed < @end {
      invariant scene.are_true(findings.notes, subscribers) and first <= offset <= @end
      decreases @end - offset

      index = (changed - @start) / stride
      start = @start + index * stride
      at = start + field_start
      prove 0 <= index < @count and start <= changed < start + stride <= @end
      if @shortcuts.may_have_new_controls(before, after, start) or @record_singles.has(start) {
        return changed
      }

      if not at <= changed < at + scalar.size {
        if @shortcuts.field_at(changed - start) is not none { return changed }
        offset = changed + 1
        continue
      }

      if @field_singles.has(at) { return changed }
      offset = at + scalar.size
      @report(scene, subscribers, scalar, before, after, index, at, edit findings)
    }

    @end
  })
}

inline fn Streak.report(
  self,
  scene: ProofOnly<Scene>,
  subscribers: ProofOnly<List<Subscriber>>,
  scalar: Scalar,
  before: [u8],
  after: [u8],
  index: Int,
  at: Int,
  edit findings: Findings,
) {
  proved require scene.before == before, scene.after == after, scalar == @scalar
  proved require @suits(scene, subscribers), 0 <= index < @count, at == @field_in(index).start()
  spec part = @field_in(index)
  claim scene.has(part)
    and subscribers.get(@listener) is some(subscriber)
    and not subscriber.has_left
    and identical(
      findings.notes,
      old findings.notes + match scene.news_of(part, subscriber) {
        some(news) => [Note { listener: @listener, part, news }]
        none => []
      },
    )

  prove scene.has(part) and part.node.has_own_links()
  current = scalar.load(after, at)
  var reported: u64 = 0
  if @threshold is some(threshold) {
    reported = @baseline.load(scalar, index)
    if not threshold.is_reached(scalar, reported, current) { return }
    if not scalar.differs(scalar.load(before, at), current) { return }
  } else {
    reported = scalar.load(before, at)
    if not scalar.differs(reported, current) { return }
  }

  findings.add_number(@listener, @field, scalar, at - @field.offset, reported, current)
}
