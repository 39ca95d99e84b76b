// Maps changed bytes back to fields. It goes down the layout and the routes together, and jumps
// from one changed byte to the next, so its work depends on what changed, not on the block's size.
//
// A walk covers one window of the block. A part that lies across an edge is visited by the walks on
// both sides, and what concerns the whole of it is reported by the one that it starts in.

part proofs/walk

import ./audience { Audience, Listeners }
import ./changes { ChangedLine, Cursor }
import ./findings { Findings }
import ./news { Note, Scene, has_all, has_note }
import ./node { BadCount, Control, Node, Span }
import ./parts { Part }
import ./proofs/duties { Duty, Job, Plan, Stop }
import ./proofs/rows { Rows }
import ./routes { Trail }
import ./scalar { Scalar }
import ./shortcuts { Shortcuts }
import ./singles { Single, Singles, lists }
import ./streak { Streak, Stripe }
import ./subscribers { Subscriber, Subscribers }
import ./transition as transitions {
  News, Transition, addition, change, removal, replacement, switch_in, switch_out,
}

type Walk {
  before: [u8],
  after: [u8],
  window: Span,
  subscribers: [Subscriber],
  singles: read Singles,
  cursor: Cursor,
  findings: Findings,
  job: ProofOnly<Job>,
}
  claim @job.is_of(@before, @after, @cursor.lines) and @job.window == @window
  claim @before.size == @after.size
  claim identical(@job.plan.subscribers, @subscribers) and identical(@job.plan.singles, @singles)
  // Nothing is found that didn't happen, and nothing that's been found is lost.
  claim @job.plan.scene.are_true(@findings.notes, @subscribers)
  claim every method { @has_kept(old self) }
  claim every method { succeeds or not @scene().is_acceptable() }

pub fn find(
  root: Node,
  subscribers: Subscribers,
  before: [u8],
  after: [u8],
  window: Span,
  lines: [ChangedLine],
  edit findings: Findings,
) fails BadCount {
  spec job = Job { plan: Plan(root, subscribers, before, after), window, lines }
  proved require job.is_ready(), job.plan.scene.has(Part(root, 0))
  proved require job.plan.lists_only_watchers(Part(root, 0), subscribers.routes.place())
  claim succeeds or not job.plan.scene.is_acceptable()
  claim job.plan.scene.are_true(findings.notes, subscribers.list)
  claim if succeeds {
    job.plan.is_done_in(subscribers.routes.place(), window, findings.notes)
  }

  findings.clear()
  var walk = Walk {
    before,
    after,
    window,
    subscribers: subscribers.list,
    singles: subscribers.singles,
    cursor: Cursor(lines),
    findings: replace(edit findings, Findings()),
    job: proof_only(job),
  }

  walk.visit(root, 0, Audience { trail: subscribers.routes.start() })
  findings = take walk.findings
}

inline fn Walk.starts_here(self, node: Node, shift: Size) -> Bool {
  node.offset + shift >= @window.start
}

inline fn Walk.is_across_edge(self, node: Node, shift: Size) -> Bool {
  not @starts_here(node, shift) or node.offset + shift + node.size > @window.end
}

// Visits a part that's active in both blocks. The audience doesn't have the part's own singles yet.
fn Walk.visit(edit self, node: Node, shift: Size, outer: Audience) fails BadCount {
  spec stop = (old self).stop(node, shift, outer)
  proved require @can_visit(stop)
  claim if succeeds {
    stop.is_done(@findings.notes) and @cursor.is_before(stop.part.end())
  }

  // Counts are checked even where nobody watches, since someone may subscribe or read there later.
  is_watched = outer.trail.may_be_watched() or outer.has_singles() or @singles.may_be_within(node)
  if not is_watched and not node.has_counts {
    proof stop.skip_unwatched(@findings.notes)
    return
  }

  outer.with_singles(@singles.at(node, shift), audience => {
    proof stop.joins_right(audience.singles())
    match node.kind {
      :scalar(scalar) => @visit_scalar(node, scalar, shift, audience)
      :text | :bytes => @visit_string(node, shift, audience)
      :record => {
        fields = Span { start: 0, end: node.children.size }
        proof @scene().enter(stop.part, fields)
        @visit_children(node, shift, audience, fields)
      }
      :array(_) => @visit_array(node, shift, audience)
      :union(_) => @visit_union(node, shift, audience)
    }

    proof stop.finish(audience.singles(), @findings.notes)
  })
}

fn Walk.visit_array(edit self, node: Node, shift: Size, audience: Audience) {
  spec stop = (old self).stop(node, shift, audience)
  proved require @can_visit(stop), node.kind is :array(_)
  claim if succeeds { @has_visited(stop) }

  node.check_own_count(@after, shift)
  old_count = node.active(@before, shift).end
  new_count = node.active(@after, shift).end
  kept = Span { start: 0, end: min(old_count, new_count) }
  proof @scene().enter(stop.part, kept)
  @visit_children(node, shift, audience, kept)
  prove stop.are_children_done(@findings.notes, 0, stop.part.child_count())

  if new_count == old_count { return }
  transition = if new_count > old_count { addition } else { removal }
  differing = Span {
    start: min(old_count, new_count),
    end: max(old_count, new_count),
  }.intersection(node.elements_starting_in(shift, @window))

  spec visited = self
  for index in differing.start..differing.end {
    invariant @has_kept(visited) and has_switched(stop, @findings.notes, differing.start, index)

    @switch_element(node, shift, audience, index, transition)
  }

  prove has_switched(stop, @findings.notes, 0, stop.part.child_count())
}

// Reports an element that's been added or removed.
inline fn Walk.switch_element(
  edit self,
  array: Node,
  shift: Size,
  audience: Audience,
  index: Size,
  transition: Transition,
) {
  spec stop = (old self).stop(array, shift, audience)
  proved require @scene().has(stop.part), stop.is_right(), array.kind is :array(_)
  proved require @scene().switches(stop.part, index, transition)
  claim if succeeds { has_switched(stop, @findings.notes, index, index + 1) }

  proof @scene().switch(stop.part, index, transition)
  proof stop.child_is_right(index)
  element = array.child(0)
  element_shift = array.child_shift(shift, index)
  prove identical(Part(element, element_shift), stop.part.child(index))
  if transition.presence is :after { element.check_all_counts(@after, element_shift) }
  audience.child(index).with_singles(@singles.at(element, element_shift), all => {
    proof stop.child(index).joins_right(all.singles())
    @announce(element, element_shift, all, transition)
    prove has_switched(stop, @findings.notes, index, index + 1)
  })

  proof @scene().go_inside(stop.part.child(index), transition)
  @announce_inside(element, element_shift, audience.trail.child(index), transition)
}

fn Walk.visit_union(edit self, node: Node, shift: Size, audience: Audience) {
  spec stop = (old self).stop(node, shift, audience)
  proved require @can_visit(stop), node.kind is :union(_)
  claim if succeeds { @has_visited(stop) }

  if node.tag(@before, shift) == node.tag(@after, shift) {
    active = node.active(@after, shift)
    if active.start < active.end {
      proof @scene().enter(stop.part, active)
      proof stop.child_is_right(active.start)
      alternative = node.children[active.start]
      reaches_window = alternative.offset + shift + alternative.size > @window.start
      if reaches_window or @starts_here(node, shift) {
        @visit(alternative, shift, audience.child(active.start))
      }

      prove stop.is_child_done(@findings.notes, active.start)
    }

    return
  }

  prove every index in 0..stop.part.child_count() { not @scene().keeps_child(stop.part, index) }
  if not @starts_here(node, shift) { return }
  node.check_all_counts(@after, shift)
  @announce(node, shift, audience, replacement)
  proof stop.finish_own(@findings.notes)

  // The old alternative goes, and the new one comes.
  proof switch_all(@scene(), stop.part, switch_out)
  proof switch_all(@scene(), stop.part, switch_in)
  @announce_inside(node, shift, audience.trail, switch_out)
  @announce_inside(node, shift, audience.trail, switch_in)
}

fn Walk.visit_each(edit self, node: Node, shift: Size, audience: Audience, children: Span) {
  spec stop = (old self).stop(node, shift, audience)
  proved require @can_visit_children(stop, children)
  claim if succeeds { @has_visited_children(stop, children.start, children.end) }

  for index in children.start..children.end {
    invariant @has_kept(old self) and @has_visited_children(stop, children.start, index)

    proof enter_child(stop, children, index)
    child = node.child(index)
    child_shift = node.child_shift(shift, index)
    at = child.offset + child_shift
    prove identical(Part(child, child_shift), stop.part.child(index))
    if child.kind is :scalar(scalar) and scalar.load(@before, at) == scalar.load(@after, at) {
      proof stop.child(index).skip_same(@findings.notes)
    } else {
      @visit(child, child_shift, audience.child(index))
    }

    prove stop.is_child_done(@findings.notes, index)
  }
}

// Visits those of the given children that are in the window, and may have changed.
fn Walk.visit_children(edit self, node: Node, shift: Size, audience: Audience, active: Span) {
  spec stop = (old self).stop(node, shift, audience)
  spec part = stop.part
  proved require @can_visit_children(stop, active)
    or (node.children.is_empty() and @can_visit(stop) and active.end == 0)
  proved require active.start == 0,
    active.end <= part.child_count(),
    node.kind is :record | :array(_)
  claim if succeeds {
    stop.are_children_done(@findings.notes, 0, active.end) and @cursor.is_before(part.end())
  }

  is_across_edge = @is_across_edge(node, shift)
  children = if is_across_edge {
    active.intersection(node.children_in(shift, @window))
  } else {
    active
  }

  if children.start >= children.end { return }

  proof narrow(@scene(), part, active, children)
  proof parts.edges_rise(part, children.start, children.end)

  prove every control in node.child_controls { control.is_before(shift, @after.size) } by {
    parts.control_is_placed(part, @after.size, control)
  }

  // The changed bytes can't say which bit field changed, or which child a control has affected.
  if node.has_bit_fields
      or node.controls_for(children).any(control => @has_changed(control, shift)) {
    @visit_each(node, shift, audience, children)
    return
  }

  prove every index in children.start..children.end {
    part.has_same(part.child(index).node.outer_controls(), @before, @after)
  } by {
    prove identical(part.child(index).node, Part(node, 0).child(index).node)
  }

  if is_across_edge {
    // The first and the last may have changed in bytes that are in other windows.
    inner = Span { start: children.start + 1, end: max(children.end - 1, children.start + 1) }
    (first, last) = (
      Span { start: children.start, end: inner.start },
      Span { start: inner.end, end: children.end },
    )
    proof can_seek(stop, inner)
    @visit_each(node, shift, audience, first)
    @visit_changed(node, shift, audience, inner)
    @visit_each(node, shift, audience, last)
  } else {
    prove every index in children.start..children.end {
      part.start() <= part.child(index).start() and part.child(index).end() <= part.end()
    } by {
      parts.child_is_in(part, @after.size, index)
    }

    @visit_changed(node, shift, audience, children)
  }
}

// Visits those of the given children that have a changed byte.
fn Walk.visit_changed(edit self, node: Node, shift: Size, audience: Audience, children: Span) {
  spec stop = (old self).stop(node, shift, audience)
  spec part = stop.part
  proved require @can_visit_children(stop, children),
    stop.can_seek(children),
    not node.has_bit_fields
  claim if succeeds { @has_visited_children(stop, children.start, children.end) }

  if children.start >= children.end { return }
  prove node.has_own_links()
  proof enter_child(stop, children, children.end - 1)
  if node.child(0).shortcuts is some(shortcuts) {
    @visit_changed_records(node, shift, audience, children, shortcuts)
    return
  }

  var offset = if children.start == 0 {
    node.offset + shift
  } else {
    node.child_end(shift, children.start - 1)
  }

  end = node.child_end(shift, children.end - 1)
  spec var next: Int = children.start
  while @cursor.seek(offset) is some(changed) and changed < end {
    invariant children.start <= next <= children.end and offset == part.edge(next)
    invariant @has_kept(old self) and @has_visited_children(stop, children.start, next)
    decreases children.end - next

    // A change in padding leads to the field after it, where the visit finds nothing new.
    proof parts.edges_rise(part, next, children.end)
    index = node.first_child_ending_after(shift, changed)
    prove next <= index < children.end and part.edge(index) <= changed
    proof enter_child(stop, children, index)
    proof parts.edges_rise(part, next, index)
    proof skip_to(stop, children, next, index, @findings.notes)
    @visit(node.child(index), node.child_shift(shift, index), audience.child(index))
    prove stop.is_child_done(@findings.notes, index)
    offset = node.child_end(shift, index)
    spec next = index + 1
  }

  proof parts.edges_rise(part, next, children.end)
  proof skip_to(stop, children, next, children.end, @findings.notes)
}

// The same for an array of small records. It goes straight to each changed field, unless something
// else about its record needs a look.
fn Walk.visit_changed_records(
  edit self,
  array: Node,
  shift: Size,
  audience: Audience,
  elements: Span,
  shortcuts: Shortcuts,
) {
  spec stop = (old self).stop(array, shift, audience)
  spec rows = Rows { stop, elements, shortcuts }
  proved require rows.is_ready(), @can_visit_children(stop, elements)
  claim if succeeds { @has_visited_children(stop, elements.start, elements.end) }

  record = array.children[0]
  base = array.offset + shift
  end = base + elements.end * record.size
  var offset = base + elements.start * record.size, streak: Streak? = none
  proof rows.begin(@findings.notes)
  prove stop.part.edge(elements.start) == rows.start()
    and stop.part.edge(elements.end) == rows.end()
  loop {
    invariant @has_kept(old self) and rows.has_come_to(offset, @cursor, @findings.notes)
    invariant if streak is some(current) {
      identical(current.run.rows, rows) and current.start <= offset
    }

    decreases max(end - offset, 0)

    if streak is some(current) and offset < current.end {
      offset = current.follow(@before, @after, offset, edit @cursor, edit @findings)
    }

    changed = @cursor.seek(offset) else end
    if changed >= end {
      proof rows.finish(@findings.notes, offset)
      return
    }

    spec earlier = @findings.notes
    proof rows.locate(changed)
    proof rows.resume(earlier, offset, changed)
    index = (changed - base) / record.size
    start = base + index * record.size
    record_shift = start - record.offset
    prove identical(Part(record, record_shift), rows.record(index).part)
      and start == rows.edge(index)
    if shortcuts.may_have_new_controls(@before, @after, start)
        or @singles.may_be_at(record, record_shift) {
      @visit(record, record_shift, audience.child(index))
      proof rows.advance(earlier, @findings.notes, offset, changed)
      offset = start + record.size
      continue
    }

    position = shortcuts.field_at(changed - start) else {
      proof rows.advance(earlier, earlier, offset, changed)
      offset = changed + 1
      continue
    }

    field = record.children[position]
    inner = audience.child(index).child(position)
    prove identical(rows.unit(index, changed), some(@stop(field, record_shift, inner)))
    @visit(field, record_shift, inner)
    proof rows.advance(earlier, @findings.notes, offset, changed)
    offset = field.offset + record_shift + field.size

    if (streak?.end else 0) <= offset {
      rest = Stripe { record, position, base, elements: Span { start: index, end: elements.end } }
      streak = rest.start_streak(proof_only(rows), audience.trail, inner, @subscribers, @singles)
    }
  }
}

inline fn Walk.has_changed(self, control: Control, shift: Size) -> Bool {
  proved require control.is_before(shift, @after.size)

  control.read(@before, shift) != control.read(@after, shift)
}

fn Walk.visit_scalar(edit self, node: Node, scalar: Scalar, shift: Size, audience: Audience) {
  spec stop = (old self).stop(node, shift, audience)
  proved require @scene().has(stop.part), stop.is_right(), node.kind == :scalar(scalar)
  claim stop.is_own_done(@findings.notes)

  if not @starts_here(node, shift) { return }
  old_bits = scalar.load(@before, node.offset + shift)
  new_bits = scalar.load(@after, node.offset + shift)
  if not scalar.differs(old_bits, new_bits) { return }

  audience.with_lists(
    (routed, singles) => @announce_number(node, scalar, shift, routed, singles, old_bits, new_bits)
  )
  proof stop.finish_own(@findings.notes)
}

// Reports a number that has changed, to those whose thresholds it has reached.
inline fn Walk.announce_number(
  edit self,
  node: Node,
  scalar: Scalar,
  shift: Size,
  routed: [Size],
  singles: [Single],
  old_bits: u64,
  new_bits: u64,
) {
  spec part = Part(node, shift)
  proved require @scene().has(part),
    node.kind == :scalar(scalar),
    scalar.differs(old_bits, new_bits)
  proved require old_bits == part.bits_in(@before), new_bits == part.bits_in(@after)
  proved require every listener in routed { @job.plan.covers(listener, part) }
  proved require every single in singles { @job.plan.covers(single.listener, part) }
  claim every one: Size {
    if routed.has(one) or lists(singles, one) { @job.plan.has_told(one, part, @findings.notes) }
  }

  var listeners = Listeners(routed, singles)
  while listeners.next() is some(listener) {
    invariant @has_kept(old self) and every one: Size {
      if routed.has(one) or lists(singles, one) {
        listeners.has(one) or @job.plan.has_told(one, part, @findings.notes)
      }
    }

    decreases listeners.count()

    prove @job.plan.covers(listener, part)
    subscriber = @subscribers[listener]
    var reported = old_bits
    if subscriber.filter is some(filter) and not node.is_control {
      reported = filter.baseline.load(scalar, node.offset + shift)
      if not filter.threshold.is_reached(scalar, reported, new_bits) { continue }
    }

    @findings.add_number(listener, node, scalar, shift, reported, new_bits)
  }
}

fn Walk.visit_string(edit self, node: Node, shift: Size, audience: Audience) {
  spec stop = (old self).stop(node, shift, audience)
  proved require @scene().has(stop.part), stop.is_right(), node.kind is :text | :bytes
  claim stop.is_own_done(@findings.notes)

  if not @starts_here(node, shift) { return }
  if node.active_bytes(@before, shift) != node.active_bytes(@after, shift) {
    @announce(node, shift, audience, change)
  }
}

// Reports the whole of a part.
fn Walk.announce(edit self, node: Node, shift: Size, audience: Audience, transition: Transition) {
  spec stop = (old self).stop(node, shift, audience)
  spec news = News.whole(transition)
  proved require every subscriber in @subscribers { @scene().is_true(stop.part, news, subscriber) }
  proved require stop.is_right()
  claim every listener: Size {
    if stop.lists(listener) {
      has_note(@findings.notes, Note { listener, part: stop.part, news })
    }
  }

  audience.with_lists((routed, singles) => @announce_to(node, shift, routed, singles, transition))
}

fn Walk.announce_to(
  edit self,
  node: Node,
  shift: Size,
  routed: [Size],
  singles: [Single],
  transition: Transition,
) {
  spec part = Part(node, shift)
  spec news = News.whole(transition)
  proved require every subscriber in @subscribers { @scene().is_true(part, news, subscriber) }
  proved require every listener in routed { @job.plan.covers(listener, part) }
  proved require every single in singles { @job.plan.covers(single.listener, part) }
  claim every listener: Size {
    if routed.has(listener) or lists(singles, listener) {
      has_note(@findings.notes, Note { listener, part, news })
    }
  }

  var listeners = Listeners(routed, singles)
  while listeners.next() is some(listener) {
    invariant @has_kept(old self) and every one: Size {
      if routed.has(one) or lists(singles, one) {
        listeners.has(one) or has_note(@findings.notes, Note { listener: one, part, news })
      }
    }

    decreases listeners.count()

    prove @job.plan.covers(listener, part)
    @findings.add_whole(listener, node, shift, transition)
  }
}

// Those who selected something further inside a part that comes or goes get just that.
fn Walk.announce_inside(edit self, node: Node, shift: Size, trail: Trail, transition: Transition) {
  spec part = Part(node, shift)
  proved require @job.plan.lists_only_watchers(part, trail.place())
  proved require part.is_in(@after.size), part.counts_fit(@scene().block_with(transition.presence))
  proved require @scene().children_come_or_go(part, transition)
  decreases part.height()

  if node.children.is_empty() { return }
  active = node.active(if transition.presence is :after { @after } else { @before }, shift)
  var picked = List<Size>()
  @singles.find_children(node, shift, active, edit picked)
  trail.find_children(active, edit picked)
  picked.sort()
  picked.dedup()
  prove picked.all(index => active.start <= index < active.end)
  for index in picked {
    prove part.uses_child(@scene().block_with(transition.presence), index)
    proof parts.child_is_in(part, @after.size, index)
    child = node.child(index)
    child_shift = node.child_shift(shift, index)
    prove identical(Part(child, child_shift), part.child(index))
    inner = trail.child(index)
    prove @job.plan.lists_only_watchers(part.child(index), inner.place())
    direct = trail.listeners_at(index)
    @announce_to(child, child_shift, direct, @singles.at(child, child_shift), transition)
    proof @scene().go_inside(part.child(index), transition)
    @announce_inside(child, child_shift, inner, transition)
  }
}
