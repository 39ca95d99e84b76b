// Why the walks miss nothing. All that an update owes is shared out as *duties*, each of which goes
// with one byte of the block. So it falls to the walk of the window that has that byte.

import ../changes { ChangedLine, are_in_order, is_marked }
import ../news { Note, Scene, has_note }
import ../node { Node, Span }
import ../parts { Part, picks, steps_from }
import ../route_tree { steps_inside }
import ../routes { Place }
import ../singles { Single, Singles, lists }
import ../subscribers { Subscriber, Subscribers, routed_steps, steps_of }
import ../transition { Transition }

// To make the note, or if there's none, to refuse the block for a bad count.
pub spec data Duty { byte: Int, note: Note? }

pub spec fn Duty.is_for(self, singles: [Single]) -> Bool {
  @note is some(note) and lists(singles, note.listener)
}

// What all the walks of one update have in common.
pub spec data Plan { scene: Scene, subscribers: List<Subscriber>, singles: Singles }

pub spec fn Plan.is_ready(self) -> Bool {
  @singles.is_tidy() and @singles.reaches(@scene.after.size) and every subscriber in @subscribers {
    if subscriber.filter is some(filter) {
      filter.baseline.covers_all(@scene.root, subscriber.steps)
    }
  }
}

pub spec fn Plan.has_single_at(self, part: Part, duty: Duty) -> Bool {
  duty.note is some(note) and 0 <= note.listener <= 1 << 56 and @singles.files(part, note.listener)
}

pub spec fn Plan.subscriber_for(self, note: Note, place: Place, is_single: Bool) -> Subscriber? {
  subscriber = @subscribers.get(note.listener) else return none
  is_listed = is_single or any listener in place.listeners() { listener == note.listener }
  if is_listed { subscriber } else { none }
}

// Whether a visit to the part has the duty. `is_single` says that its listener has a single around
// it.
pub spec fn Plan.has(self, part: Part, place: Place, is_single: Bool, duty: Duty) -> Bool {
  opaque

  decreases part.height()

  is_heard = is_single or @has_single_at(part, duty)
  (duty.note is none or place.is_watched() or is_single or @singles.may_be_within(part.node))
    and (@has_own(part, place, is_heard, duty) or any index in 0..part.child_count() {
      @scene.keeps_child(part, index)
        and part.shares_with(part.child(index), duty.byte)
        and @has(part.child(index), place.for_child(index), is_heard, duty)
    })
}

pub spec fn Plan.has_in_child(
  self,
  part: Part,
  place: Place,
  is_single: Bool,
  index: Int,
  duty: Duty,
) -> Bool {
  @scene.keeps_child(part, index)
    and part.shares_with(part.child(index), duty.byte)
    and @has(part.child(index), place.for_child(index), is_single, duty)
}

// The duties that don't come from a child that's active in both blocks.
pub spec fn Plan.has_own(self, part: Part, place: Place, is_single: Bool, duty: Duty) -> Bool {
  if part.node.kind is :array(_) {
    return (duty.note is none and part.has_bad_count(@scene.after))
      or any index in 0..part.child_count() {
        @has_for_element(part, place, is_single, index, duty)
      }
  }

  duty.byte <= part.start() and part.differs(@scene.before, @scene.after) and match duty.note {
    some(note) => @subscriber_for(note, place, is_single) is some(subscriber)
      and identical(note.part, part)
      and @scene.news_of(part, subscriber) == note.news
    none => part.node.kind is :union(_) and not part.counts_fit(@scene.after)
  }
}

// Those for an element that's been added or removed.
pub spec fn Plan.has_for_element(
  self,
  array: Part,
  place: Place,
  is_single: Bool,
  index: Int,
  duty: Duty,
) -> Bool {
  require 0 <= index < array.child_count()

  element = array.child(index)
  duty.byte == element.start() and match duty.note {
    some(note) => @scene.adds_or_removes(array, index, note.part, note.news)
      and @subscriber_for(note, place.for_child(index), is_single or @has_single_at(element, duty))
        is not none
    none => @scene.switches(array, index, Transition { kind: :added, presence: :after })
      and not element.counts_fit(@scene.after)
  }
}

// A part that hasn't changed needs no visit.
pub proof fn Plan.has_none_if_same(self, part: Part, place: Place, is_single: Bool, duty: Duty) {
  decreases part.height()
  require part.is_same(@scene.before, @scene.after), part.counts_fit(@scene.before)
  claim not @has(part, place, is_single, duty)

  spec is_heard = is_single or @has_single_at(part, duty)
  prove every index in 0..part.child_count() {
    if @scene.keeps_child(part, index) {
      not @has(part.child(index), place.for_child(index), is_heard, duty)
    }
  } by {
    @has_none_if_same(part.child(index), place.for_child(index), is_heard, duty)
  }
}

// Nor does it need one for its counts, if it has none.
pub proof fn Plan.refuses_only_bad_counts(
  self,
  part: Part,
  place: Place,
  is_single: Bool,
  duty: Duty,
) {
  decreases part.height()
  require duty.note is none, part.counts_fit(@scene.after)
  claim not @has(part, place, is_single, duty)

  prove every index in 0..part.child_count() {
    if @scene.keeps_child(part, index) {
      not @has(part.child(index), place.for_child(index), is_single, duty)
    }
  } by {
    @refuses_only_bad_counts(part.child(index), place.for_child(index), is_single, duty)
  }
}

// Whether it's a duty with some byte of the part. If it has no bytes, either neighbor will do.
pub spec fn Plan.has_somewhere(
  self,
  part: Part,
  place: Place,
  is_single: Bool,
  note: Note?,
) -> Bool {
  if part.node.size > 0 {
    return any byte in part.start()..part.end() {
      @has(part, place, is_single, Duty { byte, note })
    }
  }

  @has(part, place, is_single, Duty { byte: part.start(), note })
    and @has(part, place, is_single, Duty { byte: part.start() - 1, note })
}

spec fn Plan.is_open(self, part: Part, place: Place, is_single: Bool, note: Note?) -> Bool {
  note is none or place.is_watched() or is_single or @singles.may_be_within(part.node)
}

spec fn Plan.is_heard(self, part: Part, is_single: Bool, note: Note?) -> Bool {
  is_single or @has_single_at(part, Duty { byte: 0, note })
}

proof fn Plan.takes_over_from_child(
  self,
  part: Part,
  place: Place,
  is_single: Bool,
  index: Int,
  note: Note?,
) {
  require part.is_in(@scene.after.size),
    @is_open(part, place, is_single, note),
    @scene.keeps_child(part, index)

  spec (child, is_heard) = (part.child(index), @is_heard(part, is_single, note))

  require @has_somewhere(child, place.for_child(index), is_heard, note)

  claim @has_somewhere(part, place, is_single, note)

  prove every byte in child.start() - 1..child.end() + 1 {
    if @has_in_child(part, place, is_heard, index, Duty { byte, note }) {
      @has(part, place, is_single, Duty { byte, note })
    }
  }
}

proof fn Plan.takes_own(self, part: Part, place: Place, is_single: Bool, duty: Duty) {
  require @is_open(part, place, is_single, duty.note),
    @has_own(part, place, @is_heard(part, is_single, duty.note), duty)
  require duty.byte == part.start() or part.start() <= duty.byte < part.end()
  claim @has_somewhere(part, place, is_single, duty.note)

  prove @has(part, place, is_single, Duty { byte: duty.byte, note: duty.note })
}

// Every bad count is some walk's duty.
pub proof fn Plan.has_each_bad_count(self, part: Part, place: Place) {
  decreases part.height()
  require part.is_in(@scene.after.size),
    part.counts_fit(@scene.before),
    not part.counts_fit(@scene.after)
  claim @has_somewhere(part, place, false, none)

  if part.has_bad_count(@scene.after) {
    @takes_own(part, place, false, Duty { byte: part.start(), note: none })
  }

  prove every index in 0..part.child_count() {
    if part.uses_child(@scene.after, index) and not part.child(index).counts_fit(@scene.after) {
      @has_somewhere(part, place, false, none)
    }
  } by {
    parts.child_is_in(part, @scene.after.size, index)
    if part.uses_child(@scene.before, index) {
      @has_each_bad_count(part.child(index), place.for_child(index))
      @takes_over_from_child(part, place, false, index, none)
    } else if part.node.kind is :array(_) {
      spec duty = Duty { byte: part.child(index).start(), note: none }
      @takes_own(part, place, false, duty)
    } else {
      @takes_own(part, place, false, Duty { byte: part.start(), note: none })
    }
  }
}

// Whether one of the indexes leads to the listener, or a single around the part already has.
pub spec fn Plan.serves(
  self,
  part: Part,
  place: Place,
  is_single: Bool,
  steps: [Span],
  listener: Size,
) -> Bool {
  place.serves(steps, listener)
    or @singles.serves(part, steps, listener)
    or (is_single and steps.is_empty())
}

proof fn Plan.serves_child(
  self,
  part: Part,
  place: Place,
  is_single: Bool,
  steps: [Span],
  listener: Size,
  note: Note,
  index: Int,
) {
  require @serves(part, place, is_single, steps, listener), note.listener == listener
  require 0 <= index < part.child_count(), picks(steps, index)
  claim @serves(
    part.child(index),
    place.for_child(index),
    @is_heard(part, is_single, note),
    steps_from(steps, 1),
    listener,
  )

  if place.serves(steps, listener) { place.serves_child(steps, listener, index) }
  if @singles.serves(part, steps, listener) { @singles.serves_child(part, steps, listener) }
}

proof fn Plan.serves_part(
  self,
  part: Part,
  place: Place,
  is_single: Bool,
  steps: [Span],
  listener: Size,
  note: Note,
) {
  require @serves(part, place, is_single, steps, listener), note.listener == listener
  claim @is_open(part, place, is_single, note)
  claim if steps.is_empty() {
    place.listeners().has(listener) or @is_heard(part, is_single, note)
  }

  if place.serves(steps, listener) { place.serves_part(steps, listener) }
}

// All that a subscriber is owed is some walk's duty.
pub proof fn Plan.has_each_debt(
  self,
  part: Part,
  place: Place,
  is_single: Bool,
  steps: [Span],
  listener: Size,
  note: Note,
) {
  decreases part.height()
  require part.is_in(@scene.after.size), note.listener == listener, listener < @subscribers.size

  spec subscriber = @subscribers[listener]

  require not subscriber.has_left,
    @scene.owes(part, steps, subscriber, note.part, note.news),
    @serves(part, place, is_single, steps, listener)

  claim @has_somewhere(part, place, is_single, note)

  spec (rest, is_heard) = (steps_from(steps, 1), @is_heard(part, is_single, note))
  @serves_part(part, place, is_single, steps, listener, note)
  if steps.is_empty()
      and identical(part, note.part)
      and @scene.news_of(part, subscriber) == note.news {
    @takes_own(part, place, is_single, Duty { byte: part.start(), note })
  }

  prove every index in 0..part.child_count() {
    if picks(steps, index)
        and @scene.keeps_child(part, index)
        and @scene.owes(part.child(index), rest, subscriber, note.part, note.news) {
      @has_somewhere(part, place, is_single, note)
    }
  } by {
    parts.child_is_in(part, @scene.after.size, index)
    @serves_child(part, place, is_single, steps, listener, note, index)
    @has_each_debt(part.child(index), place.for_child(index), is_heard, rest, listener, note)
    @takes_over_from_child(part, place, is_single, index, note)
  }

  prove every index in 0..part.child_count() {
    if picks(steps, index)
        and rest.is_empty()
        and @scene.adds_or_removes(part, index, note.part, note.news) {
      @has_somewhere(part, place, is_single, note)
    }
  } by {
    spec duty = Duty { byte: part.child(index).start(), note }
    @serves_part(part.child(index), place.for_child(index), is_heard, rest, listener, note)
    @takes_own(part, place, is_single, duty)
  }
}

// Whether the listener is running and selected the part, and so all that's inside it.
pub spec fn Plan.covers(self, listener: Int, part: Part) -> Bool {
  opaque

  decreases part.height()

  @subscribers.get(listener) is some(subscriber)
    and not subscriber.has_left
    and @scene.root.selects(subscriber.steps, part)
    and every index in 0..part.child_count() { @covers(listener, part.child(index)) }
}

// Whether all that the indexes list for the part, or for any inside it, have selected it.
pub spec fn Plan.lists_only_watchers(self, part: Part, place: Place) -> Bool {
  opaque

  decreases part.height()

  (every listener in place.listeners() { @covers(listener, part) })
    and (every listener: Size {
      not @singles.files(part, listener) or @covers(listener, part)
    })
    and every index in 0..part.child_count() {
      @lists_only_watchers(part.child(index), place.for_child(index))
    }
}

proof fn Plan.covers_selected(self, listener: Int, part: Part) {
  decreases part.height()
  require @subscribers.get(listener) is some(subscriber)
    and not subscriber.has_left
    and @scene.root.selects(subscriber.steps, part)
  claim @covers(listener, part)

  prove every index in 0..part.child_count() { @covers(listener, part.child(index)) } by {
    parts.selects_child(@scene.root, @subscribers[listener].steps, part, index)
    @covers_selected(listener, part.child(index))
  }
}

// Whether the route leads to the listener only from what these steps pick, which it has selected.
spec fn Plan.is_limited(
  self,
  part: Part,
  place: Place,
  listener: Size,
  steps: List<Span>?,
) -> Bool {
  place.limits(steps, listener)
    and if steps is some(rest) {
      @subscribers.get(listener) is some(subscriber)
        and not subscriber.has_left
        and every target: Part {
          not part.selects(rest, target) or @scene.root.selects(subscriber.steps, target)
        }
    }
}

proof fn Plan.goes_on_right(self, part: Part, place: Place, remaining: [List<Span>?]) {
  decreases part.height()

  spec root = @scene.root

  require root.is_in(root.end()),
    @singles.has_only(root, steps_of(@subscribers)),
    root.selects([], part)
  require @singles.is_tidy(), @singles.keeps_up_with(@subscribers)
  require every listener: Size {
    @is_limited(part, place, listener, remaining.get(listener) else none)
  }

  claim @lists_only_watchers(part, place)

  parts.selected_is_in(root, root.end(), [], part)
  prove every listener in place.listeners() { @covers(listener, part) } by {
    place.limits_part(remaining.get(listener) else none, listener)
    @covers_selected(listener, part)
  }

  prove every listener: Size {
    if @singles.files(part, listener) { @covers(listener, part) }
  } by {
    @singles.files_only_selected(root, steps_of(@subscribers), part, listener)
  }

  prove every index in 0..part.child_count() {
    @lists_only_watchers(part.child(index), place.for_child(index))
  } by {
    spec inside = remaining.map(steps => steps_inside(steps, index))
    parts.selects_child(root, [], part, index)
    prove every listener: Size {
      place.for_child(index).limits(inside.get(listener) else none, listener)
    } by {
      place.limits_child(remaining.get(listener) else none, listener, index)
    }

    @goes_on_right(part.child(index), place.for_child(index), inside)
  }
}

pub proof fn Plan.starts_right(self, all: Subscribers) {
  require identical(@subscribers, all.list), identical(@singles, all.singles), all.are_limited()
  require identical(@scene.root, Part(all.root, 0)), all.root.is_root()
  claim @lists_only_watchers(@scene.root, all.routes.place())

  spec remaining = range_list(0, all.list.size).map(listener => routed_steps(all.list, listener))

  @goes_on_right(@scene.root, all.routes.place(), remaining)
}

// One walk's share of the plan.
pub spec data Job { plan: Plan, window: Span, lines: List<ChangedLine> }

pub spec fn Job.is_ready(self) -> Bool {
  scene = @plan.scene
  @plan.is_ready()
    and are_in_order(@lines)
    and every at in @window.start..min(@window.end, scene.old_end()) {
      scene.before.get(at) == scene.after.get(at) or is_marked(@lines, at)
    }
}

// Whether the duty is done, or is another walk's.
pub spec fn Duty.is_done(self, window: Span, notes: [Note]) -> Bool {
  not window.start <= @byte < window.end or (@note is some(note) and has_note(notes, note))
}

// A part in the window whose controls are the same has a duty only if it has a changed byte.
pub proof fn Job.finds_a_change(self, part: Part, place: Place, is_single: Bool, duty: Duty) {
  spec scene = @plan.scene

  require @is_ready(), scene.has(part), @window.start <= part.start(), part.end() <= @window.end
  require part.has_same(part.node.outer_controls(), scene.before, scene.after)
  require @plan.has(part, place, is_single, duty)

  claim any at in part.start()..part.end() { is_marked(@lines, at) }

  if every at in part.start()..part.end() { not is_marked(@lines, at) } {
    parts.equal_bytes_are_same(part, scene.before, scene.after, scene.old_end())
    @plan.has_none_if_same(part, place, is_single, duty)
  }
}

// A part that a walk has come to, and who watches it.
pub spec data Stop { job: Job, part: Part, place: Place, singles: List<Single> }

pub spec fn Stop.scene(self) -> Scene { @job.plan.scene }

pub spec fn Stop.has(self, duty: Duty) -> Bool {
  @job.plan.has(@part, @place, duty.is_for(@singles), duty)
}

pub spec fn Stop.child(self, index: Int) -> Stop {
  require 0 <= index < @part.child_count()

  Stop { ..self, part: @part.child(index), place: @place.for_child(index) }
}

// Whether all who watch here, or further in, have selected what they watch.
pub spec fn Stop.is_right(self) -> Bool {
  @job.plan.lists_only_watchers(@part, @place)
    and every single in @singles { @job.plan.covers(single.listener, @part) }
}

pub proof fn Stop.child_is_right(self, index: Int) {
  require @is_right(), 0 <= index < @part.child_count()
  claim @child(index).is_right()
}

pub proof fn Stop.joins_right(self, all: [Single]) {
  require @is_right(), @is_joined_as(all)
  claim Stop { ..self, singles: all }.is_right()

  prove every single in all { @job.plan.covers(single.listener, @part) } by {
    spec duty = Duty {
      byte: 0,
      note: Note { listener: single.listener, part: @part, news: :number(0, 0) },
    }

    prove duty.is_for(all) and (duty.is_for(@singles) or @job.plan.has_single_at(@part, duty))
  }
}

pub spec fn Stop.has_in_child(self, index: Int, duty: Duty) -> Bool {
  @job.plan.has_in_child(@part, @place, duty.is_for(@singles), index, duty)
}

pub spec fn Stop.is_done(self, notes: [Note]) -> Bool {
  every duty: Duty { not @has(duty) or duty.is_done(@job.window, notes) }
}

pub spec fn Stop.is_own_done(self, notes: [Note]) -> Bool {
  every duty: Duty {
    not @job.plan.has_own(@part, @place, duty.is_for(@singles), duty)
      or duty.is_done(@job.window, notes)
  }
}

pub spec fn Stop.is_child_done(self, notes: [Note], index: Int) -> Bool {
  every duty: Duty {
    not @has_in_child(index, duty) or duty.is_done(@job.window, notes)
  }
}

pub spec fn Stop.are_children_done(self, notes: [Note], start: Int, end: Int) -> Bool {
  every index in start..end { @is_child_done(notes, index) }
}

// Whether all is done, given that the singles include the part's own.
pub spec fn Stop.is_all_done(self, notes: [Note]) -> Bool {
  @is_own_done(notes) and @are_children_done(notes, 0, @part.child_count())
}

// Whether these are its singles together with those that selected the part itself.
pub spec fn Stop.is_joined_as(self, all: [Single]) -> Bool {
  every duty: Duty {
    duty.is_for(all) == (duty.is_for(@singles) or @job.plan.has_single_at(@part, duty))
  }
}

pub proof fn Stop.finish(self, all: [Single], notes: [Note]) {
  spec joined = Stop { ..self, singles: all }

  require @is_joined_as(all), joined.is_all_done(notes)

  claim @is_done(notes)
}

pub proof fn Stop.skip_unwatched(self, notes: [Note]) {
  require @part.node.is_linked(), not @part.node.has_counts
  require not @place.is_watched(),
    @singles.is_empty(),
    not @job.plan.singles.may_be_within(@part.node)
  claim @is_done(notes)

  parts.no_counts_fit(@part, @scene().after)
  prove every duty: Duty {
    if duty.note is none { not @has(duty) }
  } by {
    @job.plan.refuses_only_bad_counts(@part, @place, duty.is_for(@singles), duty)
  }
}

pub proof fn Stop.skip_same(self, notes: [Note]) {
  require @scene().has(@part), @part.is_same(@scene().before, @scene().after)
  claim @is_done(notes)

  prove every duty: Duty { not @has(duty) } by {
    @job.plan.has_none_if_same(@part, @place, duty.is_for(@singles), duty)
  }
}

// These children are active and in the window, and only their own bytes can have changed them.
pub spec fn Stop.can_seek(self, children: Span) -> Bool {
  opaque

  scene = @scene()
  @job.is_ready()
    and scene.has_children(@part, children)
    and every index in children.start..children.end {
      index < @part.child_count() and @shows_its_changes(@part.child(index))
    }
}

pub spec fn Stop.shows_its_changes(self, inner: Part) -> Bool {
  @job.window.start <= inner.start()
    and inner.end() <= @job.window.end
    and inner.has_same(inner.node.outer_controls(), @scene().before, @scene().after)
}

pub proof fn Stop.skip_unmarked(self, children: Span, index: Int, notes: [Note]) {
  require @can_seek(children), children.start <= index < children.end, index < @part.child_count()
  require every at in @part.child(index).start()..@part.child(index).end() {
    not is_marked(@job.lines, at)
  }

  claim @is_child_done(notes, index)

  spec child = @child(index)
  prove every duty: Duty {
    if child.has(duty) { false }
  } by {
    @job.finds_a_change(child.part, child.place, duty.is_for(@singles), duty)
  }
}

// Whether the notes have the listener's news of the part, if it has any.
pub spec fn Plan.has_told(self, listener: Int, part: Part, notes: [Note]) -> Bool {
  subscriber = @subscribers.get(listener) else return true
  news = @scene.news_of(part, subscriber) else return true
  has_note(notes, Note { listener, part, news })
}

pub spec fn Stop.lists(self, listener: Int) -> Bool {
  lists(@singles, listener) or any one in @place.listeners() { one == listener }
}

// A part's own duties are to tell its listeners, and to check a new alternative's counts.
pub proof fn Stop.finish_own(self, notes: [Note]) {
  require @part.node.kind is not :array(_)
  require @part.node.kind is not :union(_) or @part.counts_fit(@scene().after)
  require every listener: Size {
    not @lists(listener) or @job.plan.has_told(listener, @part, notes)
  }

  claim @is_own_done(notes)
}

pub proof fn Stop.finish_scalar(self, listener: Size, notes: [Note]) {
  require @part.node.kind is :scalar(_),
    @place.listeners() == [listener],
    @singles.is_empty(),
    @is_joined_as(@singles)
  require @job.plan.has_told(listener, @part, notes)
  claim @is_done(notes)
}

pub spec fn Job.is_of(self, before: [u8], after: [u8], lines: [ChangedLine]) -> Bool {
  @plan.scene.before == before and @plan.scene.after == after and @lines == lines and @is_ready()
}

pub spec fn Plan.new(root: Node, subscribers: Subscribers, before: [u8], after: [u8]) -> Plan {
  Plan {
    scene: Scene(root, before, after),
    subscribers: subscribers.list,
    singles: subscribers.singles,
  }
}

// Whether the notes leave none of the window's duties undone.
pub spec fn Plan.is_done_in(self, place: Place, window: Span, notes: [Note]) -> Bool {
  every duty: Duty {
    not @has(@scene.root, place, false, duty) or duty.is_done(window, notes)
  }
}
