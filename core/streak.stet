// The walk's fastest path. In a long array most changes are usually to one field, such as a level,
// that one subscriber watches throughout. A streak looks up all that's the same for those changes
// once, and deals with them until it meets one of any other kind.

import ./audience { Audience }
import ./baseline { Column }
import ./bitmaps { LineSet }
import ./changes { Cursor }
import ./findings { Findings }
import ./news { has_all }
import ./node { Node, Span }
import ./proofs/rows { Rows, Run }
import ./routes { Trail }
import ./scalar { Scalar }
import ./shortcuts { Shortcuts }
import ./singles { Singles }
import ./subscribers { Subscriber }
import ./threshold { Threshold }

// A streak of fewer records wouldn't repay the work of starting it.
const min_streak = 8

// One field in some elements of an array of small records. The array starts at `base` in the block.
pub data Stripe { record: read Node, position: Size, base: Size, elements: Span }

// Whether it's a field in some of the rows.
spec fn Stripe.is_in(self, rows: Rows) -> Bool {
  identical(@record, rows.node())
    and @position < @record.children.size
    and @base == rows.stop.part.start()
    and rows.elements.start <= @elements.start < @elements.end <= rows.elements.end
}

spec fn Stripe.is_of(self, run: Run) -> Bool {
  @is_in(run.rows)
    and @position == run.position
    and @elements.start == run.first
    and @elements.end == run.first + run.count
}

// Returns a streak from its first record on, if its field is a number that one subscriber alone
// watches in enough records in a row. The trail is the array's, and the audience is that of the
// field in the first record.
pub inline fn Stripe.start_streak(
  self,
  rows: ProofOnly<Rows>,
  trail: Trail,
  audience: Audience,
  subscribers: [Subscriber],
  singles: Singles,
) -> Streak? {
  from self, subscribers, singles
  spec plan = rows.stop.job.plan
  proved require rows.is_ready(), @is_in(rows), identical(trail.place(), rows.stop.place)
  proved require identical(
    audience.trail.place(),
    trail.place().for_child(@elements.start).for_child(@position),
  )
  proved require audience.singles() == rows.stop.singles
  proved require identical(plan.subscribers, subscribers), identical(plan.singles, singles)
  claim if result is some(streak) {
    identical(streak.run.rows, rows) and streak.start == rows.edge(@elements.start)
  }

  listener = try audience.only_listener()
  if @record.children[@position].kind is not :scalar(_) { return none }
  first = @elements.start
  end = min(trail.same_until(first), @elements.end)
  if end - first < min_streak { return none }

  spec run = Run { rows, first, count: end - first, position: @position, listener }
  alike = Stripe { ..self, elements: Span { start: first, end } }
  Streak(proof_only(run), alike, listener, subscribers, singles)
}

pub type Streak {
  record: read Node,
  shortcuts: read Shortcuts,
  field: read Node,
  scalar: Scalar,
  pub readonly start: Size,  // Where its first record starts in the block.
  pub readonly end: Size,
  listener: Size,
  record_singles: LineSet,
  field_singles: LineSet,
  threshold: Threshold?,
  baseline: Column,
  pub readonly run: ProofOnly<Run>,
}
  claim @run.is_ready()
    and @run.is_of(@record, @shortcuts, @field, @scalar)
    and @run.listener == @listener
  claim @start == @run.rows.edge(@run.first) and @end == @run.rows.edge(@run.first + @run.count)
  claim identical(@record_singles, @run.plan().singles.lines_of(@record))
  claim identical(@field_singles, @run.plan().singles.lines_of(@field))
  claim has_terms(@run, @scalar, @threshold, @baseline)

// Whether these are the subscriber's threshold, and the values that it was last told.
spec fn has_terms(run: Run, scalar: Scalar, threshold: Threshold?, baseline: Column) -> Bool {
  opaque

  subscriber = run.plan().subscribers.get(run.listener) else return false
  filter = if run.field(0).node.is_control { none } else { subscriber.filter }
  not subscriber.has_left
    and identical(threshold, filter?.threshold)
    and if filter is some(own) {
      every k in 0..run.count {
        baseline.reaches(scalar, k)
          and baseline.bits_at(scalar, k) == own.baseline.bits_at(scalar, run.field(k).start())
      }
    }
}

// The field has to be a number, and the listener the only one that the route gives for it in all of
// these records.
fn Streak.new(
  run: ProofOnly<Run>,
  stripe: Stripe,
  listener: Size,
  subscribers: [Subscriber],
  singles: Singles,
) -> Streak? {
  from stripe, subscribers, singles
  proved require run.is_ready(), stripe.is_of(run), run.listener == listener
  proved require run.field(0).node.kind is :scalar(_)
  proved require identical(run.plan().subscribers, subscribers),
    identical(run.plan().singles, singles)
  claim if result is some(streak) { identical(streak.run, run) }

  proof run.has_field(0)
  proof run.has_field(run.count - 1)
  Stripe { record, position, base, elements } = stripe
  (start, count) = (base + elements.start * record.size, elements.end - elements.start)
  field = record.children[position]
  :scalar(scalar) = field.kind else never
  shortcuts = record.shortcuts else never
  prove every k in 0..count {
    run.field(k).start() == start + field.offset - record.offset + k * record.size
      and run.plan().covers(listener, run.field(k))
  } by {
    run.has_field(k)
  }

  subscriber = subscribers[listener]
  var threshold: Threshold? = none, baseline = Column.empty()
  if subscriber.filter is some(filter) and not field.is_control {
    threshold = filter.threshold
    baseline =
      try filter.baseline.column(scalar, start + field.offset - record.offset, record.size, count)
  }

  Streak {
    record,
    shortcuts,
    field,
    scalar,
    start,
    end: start + count * record.size,
    listener,
    record_singles: singles.lines_of(record),
    field_singles: singles.lines_of(field),
    threshold,
    baseline,
    run,
  }
}

// Deals with changes from `first` on, and returns the offset up to which it could.
pub fn Streak.follow(
  self,
  before: [u8],
  after: [u8],
  first: Size,
  edit cursor: Cursor,
  edit findings: Findings,
) -> Size {
  spec rows = @run.rows
  proved require rows.stop.job.is_of(before, after, cursor.lines), @start <= first
  proved require rows.has_come_to(first, cursor, findings.notes)
  claim rows.has_come_to(result, cursor, findings.notes) and result >= first
  claim has_all(findings.notes, old findings.notes)

  @scalar.specialize(scalar => @follow_as(scalar, before, after, first, edit cursor, edit findings))
}

inline fn Streak.follow_as(
  self,
  scalar: Scalar,
  before: [u8],
  after: [u8],
  first: Size,
  edit cursor: Cursor,
  edit findings: Findings,
) -> Size {
  spec rows = @run.rows
  proved require rows.stop.job.is_of(before, after, cursor.lines),
    @start <= first,
    scalar == @scalar
  proved require rows.has_come_to(first, cursor, findings.notes)
  claim rows.has_come_to(result, cursor, findings.notes) and result >= first
  claim has_all(findings.notes, old findings.notes)

  stride = @record.size
  field_start = @field.offset - @record.offset
  var offset = first
  while cursor.seek(offset) is some(changed) and changed < @end {
    invariant rows.has_come_to(offset, cursor, findings.notes) and offset >= first
    invariant has_all(findings.notes, old findings.notes)
    decreases max(@end - offset, 0)

    proof @run.locate(changed)
    spec earlier = findings.notes
    index = (changed - @start) / stride
    start = @start + index * stride
    at = start + field_start
    prove index == rows.index_of(changed) - @run.first
      and start == rows.edge(rows.index_of(changed))
    prove at == @run.field(index).start() and at + scalar.size == @run.field(index).end()
    if @shortcuts.may_have_new_controls(before, after, start) or @record_singles.has(start) {
      break
    }

    if not at <= changed < at + scalar.size {
      if @shortcuts.field_at(changed - start) is not none { break }
      proof rows.advance(earlier, earlier, offset, changed)
      offset = changed + 1
      continue
    }

    if @field_singles.has(at) { break }
    @report(scalar, before, after, index, at, edit findings)
    proof @run.finish_field(changed, findings.notes)
    proof rows.advance(earlier, findings.notes, offset, changed)
    offset = at + scalar.size
  }

  offset
}

inline fn Streak.report(
  self,
  scalar: Scalar,
  before: [u8],
  after: [u8],
  index: Int,
  at: Int,
  edit findings: Findings,
) {
  spec plan = @run.plan()
  spec part = @run.field(index)
  proved require plan.scene.before == before, plan.scene.after == after, scalar == @scalar
  proved require 0 <= index < @run.count,
    plan.scene.has(part),
    plan.covers(@listener, part),
    at == part.start()
  proved require plan.scene.are_true(findings.notes, plan.subscribers)
  claim plan.scene.are_true(findings.notes, plan.subscribers)
    and has_all(findings.notes, old findings.notes)
  claim plan.has_told(@listener, part, findings.notes)

  current = scalar.load(after, at)
  var reported: u64 = 0
  if @threshold is some(threshold) {
    reported = @baseline.load(scalar, index)
    if not threshold.is_reached(scalar, reported, current) { return }
    if not scalar.differs(scalar.load(before, at), current) { return }
  } else {
    reported = scalar.load(before, at)
    if not scalar.differs(reported, current) { return }
  }

  findings.add_number(@listener, @field, scalar, at - @field.offset, reported, current)
}
