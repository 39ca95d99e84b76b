// Why the paths through an array of small records miss nothing. They cut the array into *units*,
// and deal with each that has a changed byte. A unit is a field, or a byte of padding, or else a
// whole record that may have new controls or a single of its own.

import ../changes { Cursor, is_marked }
import ../news { Note, has_all }
import ../node { Node, Span }
import ../parts { Part }
import ../scalar { Scalar }
import ../shortcuts { Shortcuts }
import ./duties { Plan, Stop }

pub spec data Rows { stop: Stop, elements: Span, shortcuts: Shortcuts }

pub spec fn Rows.is_ready(self) -> Bool {
  array = @stop.part
  array.node.kind is :array(capacity)
    and @elements.start < @elements.end <= capacity
    and identical(array.node.children[0].shortcuts, some(@shortcuts))
    and @stop.can_seek(@elements)
    and @stop.is_right()
}

pub spec fn Rows.node(self) -> Node { @stop.part.node.children.first() else @stop.part.node }
pub spec fn Rows.edge(self, index: Int) -> Int { @stop.part.start() + index * @node().size }
pub spec fn Rows.start(self) -> Int { @edge(@elements.start) }
pub spec fn Rows.end(self) -> Int { @edge(@elements.end) }

pub spec fn Rows.index_of(self, at: Int) -> Int {
  opaque

  if @node().size > 0 { (at - @stop.part.start()) / @node().size } else { 0 }
}

pub spec fn Rows.record(self, index: Int) -> Stop {
  Stop {
    ..@stop,
    part: Part(@node(), @stop.part.shift + index * @node().size),
    place: @stop.place.for_child(index),
  }
}

pub spec fn Rows.is_plain(self, index: Int) -> Bool {
  scene = @stop.scene()
  @shortcuts.are_quiet(scene.before, scene.after, @edge(index))
    and not @stop.job.plan.singles.lines_of(@node()).includes(@edge(index))
}

// The unit that has this byte of the record, or none for padding.
pub spec fn Rows.unit(self, index: Int, at: Int) -> Stop? {
  record = @record(index)
  if not @is_plain(index) { return record }
  position = @shortcuts.owner_of(at - @edge(index)) else return none
  if position < record.part.child_count() { record.child(position) } else { none }
}

pub spec fn Rows.unit_start(self, index: Int, at: Int) -> Int {
  if @unit(index, at) is some(unit) { unit.part.start() } else { at }
}

pub spec fn Rows.unit_end(self, index: Int, at: Int) -> Int {
  if @unit(index, at) is some(unit) { unit.part.end() } else { at + 1 }
}

pub spec fn Rows.is_unit_done(self, notes: [Note], index: Int, at: Int) -> Bool {
  if @unit(index, at) is some(unit) { unit.is_done(notes) } else { true }
}

// The offset is between two units, and those before it that changed have been dealt with.
pub spec fn Rows.is_done_to(self, notes: [Note], offset: Int) -> Bool {
  opaque

  @start() <= offset <= @end() and every at in @start()..@end() {
    if at >= offset {
      @unit_start(@index_of(at), at) >= offset
    } else {
      not is_marked(@stop.job.lines, at) or @is_unit_done(notes, @index_of(at), at)
    }
  }
}

pub spec fn Rows.has_come_to(self, offset: Int, cursor: Cursor, notes: [Note]) -> Bool {
  @is_done_to(notes, offset)
    and cursor.is_before(offset)
    and @start() <= offset
    and @stop.scene().are_true(notes, @stop.job.plan.subscribers)
}

proof fn Rows.has_record(self, index: Int) {
  require @is_ready(), @elements.start <= index < @elements.end

  spec record = @record(index)
  claim identical(record, @stop.child(index))
    and @stop.scene().has(record.part)
    and @stop.shows_its_changes(record.part)
  claim @shortcuts.describe(@node())
    and @start() <= @edge(index)
    and @edge(index) + @node().size <= @end()
  claim every at in @edge(index)..@edge(index) + @node().size { @index_of(at) == index }
}

// A byte of the rows is in one of the records, and in its unit.
pub proof fn Rows.locate(self, at: Int) {
  require @is_ready(), @start() <= at < @end()

  spec index = @index_of(at)
  claim @node().size > 0
    and index == (at - @stop.part.start()) / @node().size
    and @elements.start <= index < @elements.end
  claim @start()
    <= @edge(index)
    <= @unit_start(index, at)
    <= at
    < @unit_end(index, at)
    <= @edge(index) + @node().size
    <= @end()
  claim @shortcuts.describe(@node()) and @stop.scene().has(@record(index).part)
  claim if @unit(index, at) is some(unit) { @stop.scene().has(unit.part) and unit.is_right() }
  claim @record(index).is_right()

  @has_record(index)
  @stop.child_is_right(index)

  @stop.scene().enter(@record(index).part, Span { start: 0, end: @node().children.size })
}

proof fn Rows.units_are_apart(self, at: Int, other: Int) {
  require @is_ready(), @start() <= at <= other < @end()

  spec (index, other_index) = (@index_of(at), @index_of(other))
  claim if other < @unit_end(index, at) {
    identical(@unit(other_index, other), @unit(index, at))
  } else {
    @unit_start(other_index, other) >= @unit_end(index, at)
  }

  @locate(at)
  @locate(other)
  @has_record(index)
  if other < @edge(index) + @node().size { prove other_index == index }
}

pub proof fn Rows.begin(self, notes: [Note]) {
  require @is_ready()
  claim @is_done_to(notes, @start())
}

pub proof fn Rows.resume(self, notes: [Note], offset: Int, changed: Int) {
  require @is_done_to(notes, offset), offset <= changed < @end()
  claim @start() <= offset <= @unit_start(@index_of(changed), changed)
}

pub proof fn Rows.advance(self, earlier: [Note], notes: [Note], offset: Int, changed: Int) {
  require @is_ready(),
    @is_done_to(earlier, offset),
    has_all(notes, earlier),
    offset <= changed < @end()
  require every at in offset..changed { not is_marked(@stop.job.lines, at) }
  require @is_unit_done(notes, @index_of(changed), changed)

  spec next = @unit_end(@index_of(changed), changed)
  claim @is_done_to(notes, next)

  @locate(changed)
  prove every at in @start()..offset {
    not is_marked(@stop.job.lines, at) or @is_unit_done(notes, @index_of(at), at)
  }

  prove every at in changed..@end() {
    if at < next {
      @is_unit_done(notes, @index_of(at), at)
    } else {
      @unit_start(@index_of(at), at) >= next
    }
  } by {
    @units_are_apart(changed, at)
  }
}

pub proof fn Rows.finish(self, notes: [Note], offset: Int) {
  require @is_ready(), @is_done_to(notes, offset)
  require every at in offset..@end() { not is_marked(@stop.job.lines, at) }
  claim @stop.are_children_done(notes, @elements.start, @elements.end) and offset <= @end()

  prove every index in @elements.start..@elements.end { @stop.is_child_done(notes, index) } by {
    @has_record(index)
    spec record = @record(index)
    prove every at in record.part.start()..record.part.end() {
      not is_marked(@stop.job.lines, at) or @is_unit_done(notes, index, at)
    } by {
      prove @index_of(at) == index
    }

    if @is_plain(index) {
      @finish_plain(notes, index)
    } else if every at in record.part.start()..record.part.end() {
      not is_marked(@stop.job.lines, at)
    } {
      @stop.skip_unmarked(@elements, index, notes)
    }
  }
}

proof fn Rows.finish_plain(self, notes: [Note], index: Int) {
  require @is_ready(), @elements.start <= index < @elements.end, @is_plain(index)

  spec record = @record(index)

  require every at in record.part.start()..record.part.end() {
    not is_marked(@stop.job.lines, at) or @is_unit_done(notes, index, at)
  }

  claim record.is_done(notes)

  spec (scene, fields) = (@stop.scene(), Span { start: 0, end: @node().children.size })
  @has_record(index)
  scene.enter(record.part, fields)
  @shortcuts.miss_no_control(record.part, scene.before, scene.after)
  prove every position in 0..fields.end {
    record.shows_its_changes(record.part.child(position))
  } by {
    parts.child_is_in(record.part, scene.after.size, position)
  }

  prove every position in 0..fields.end { record.is_child_done(notes, position) } by {
    spec field = record.child(position)
    if every at in field.part.start()..field.part.end() { not is_marked(@stop.job.lines, at) } {
      record.skip_unmarked(fields, position, notes)
    } else {
      prove every at in field.part.start()..field.part.end() {
        identical(@unit(index, at), some(field))
      }
    }
  }

  record.finish(record.singles, notes)
}

// One field in some records in a row, for which the route has just one listener.
pub spec data Run { rows: Rows, first: Int, count: Int, position: Int, listener: Size }

pub spec fn Run.is_ready(self) -> Bool {
  @rows.is_ready()
    and @rows.stop.singles.is_empty()
    and 0 <= @position < @rows.node().children.size
    and @rows.elements.start <= @first <= @first + @count <= @rows.elements.end
    and every index in @first..@first + @count {
      @rows.stop.place.for_child(index).for_child(@position).listeners() == [@listener]
    }
}

pub spec fn Run.plan(self) -> Plan { @rows.stop.job.plan }

// The field in its kth record.
pub spec fn Run.field(self, k: Int) -> Part {
  record = @rows.record(@first + k).part
  Part(record.node.children.get(@position) else record.node, record.shift)
}

pub spec fn Run.is_of(
  self,
  record: Node,
  shortcuts: Shortcuts,
  field: Node,
  scalar: Scalar,
) -> Bool {
  identical(record, @rows.node())
    and identical(shortcuts, @rows.shortcuts)
    and identical(field, @field(0).node)
    and field.kind == :scalar(scalar)
}

pub proof fn Run.locate(self, at: Int) {
  require @is_ready(), @rows.edge(@first) <= at < @rows.edge(@first + @count)

  spec (index, stride) = (@rows.index_of(at), @rows.node().size)
  spec (k, field) = (index - @first, @field(index - @first))
  claim field.start() == @rows.edge(index) + field.node.offset - @rows.node().offset
  claim @plan().covers(@listener, field)
  claim stride > 0 and k == (at - @rows.edge(@first)) / stride and 0 <= k < @count
  claim @rows.edge(index)
    == @rows.edge(@first) + k * stride
    <= at
    < @rows.edge(index) + stride
    <= @rows.end()
  claim @plan().scene.has(field)
    and @plan().scene.has(@rows.record(index).part)
    and @rows.shortcuts.describe(@rows.node())
  claim if @rows.is_plain(index) and field.start() <= at < field.end() {
    identical(@rows.unit(index, at), some(@rows.record(index).child(@position)))
  }

  @rows.locate(at)
  @rows.record(index).child_is_right(@position)
  prove @rows.record(index).child(@position).place.listeners() == [@listener]
  @plan().scene.enter(@rows.record(index).part, Span { start: @position, end: @position + 1 })
  prove @plan().scene.has(@rows.record(index).part.child(@position))
}

pub proof fn Run.finish_field(self, at: Int, notes: [Note]) {
  require @is_ready(), @rows.edge(@first) <= at < @rows.edge(@first + @count)

  spec index = @rows.index_of(at)
  spec field = @field(index - @first)

  require @rows.is_plain(index), field.start() <= at < field.end(), field.node.kind is :scalar(_)
  require not @plan().singles.lines_of(field.node).includes(field.start()),
    @plan().has_told(@listener, field, notes)

  claim @rows.is_unit_done(notes, index, at)

  @locate(at)
  spec stop = @rows.record(index).child(@position)
  stop.finish_scalar(@listener, notes)
}

pub proof fn Run.has_field(self, k: Int) {
  require @is_ready(), 0 <= k < @count
  claim @plan().covers(@listener, @field(k)) and @plan().scene.has(@field(k)) and @plan().is_ready()
  claim @field(k).start() == @rows.edge(@first + k) + @field(0).node.offset - @rows.node().offset
  claim @rows.edge(@first + k + 1) <= @plan().scene.after.size and @rows.edge(@first) >= 0

  @rows.has_record(@first + k)
  @locate(@rows.edge(@first + k))
}
