// The terms in which the walk says how far it has come.

part of walk

spec fn Walk.scene(self) -> Scene { @job.plan.scene }

spec fn Walk.stop(self, node: Node, shift: Size, audience: Audience) -> Stop {
  Stop {
    job: @job,
    part: Part(node, shift),
    place: audience.trail.place(),
    singles: audience.singles(),
  }
}

// The part is active in both blocks, and no change inside it has been passed.
spec fn Walk.can_visit(self, stop: Stop) -> Bool {
  part = stop.part
  @scene().has(part)
    and stop.is_right()
    and @cursor.is_before(if part.node.children.is_empty() { part.end() } else { part.start() })
}

spec fn Walk.can_visit_children(self, stop: Stop, children: Span) -> Bool {
  part = stop.part
  part.node.kind is :record | :array(_)
    and @scene().has_children(part, children)
    and stop.is_right()
    and @cursor.is_before(part.edge(children.start))
}

// Its duties there are done, and no change after the part has been passed.
spec fn Walk.has_visited(self, stop: Stop) -> Bool {
  stop.is_all_done(@findings.notes) and @cursor.is_before(stop.part.end())
}

spec fn Walk.has_visited_children(self, stop: Stop, start: Int, end: Int) -> Bool {
  stop.are_children_done(@findings.notes, start, end)
    and @cursor.is_before(stop.part.edge(max(start, end)))
}

spec fn Walk.has_kept(self, earlier: Walk) -> Bool {
  has_all(@findings.notes, earlier.findings.notes)
}

// Whether the duties for these added or removed elements are done.
spec fn has_switched(stop: Stop, notes: [Note], start: Int, end: Int) -> Bool {
  every index in max(start, 0)..min(end, stop.part.child_count()) {
    every duty: Duty {
      not stop.job.plan.has_for_element(
        stop.part,
        stop.place,
        duty.is_for(stop.singles),
        index,
        duty,
      ) or duty.is_done(stop.job.window, notes)
    }
  }
}

proof fn enter_child(stop: Stop, children: Span, index: Int) {
  require stop.scene().has_children(stop.part, children), children.start <= index < children.end
  require stop.part.node.kind is :record | :array(_), stop.is_right()
  claim index < stop.part.child_count() and stop.child(index).is_right()
  claim stop.scene().keeps_child(stop.part, index) and stop.scene().has(stop.part.child(index))
  claim stop.part.edge(index + 1) == stop.part.child(index).end()
    and stop.part.edge(index) <= stop.part.edge(index + 1)
  claim stop.part.child(index).node.children.is_empty()
    or stop.part.edge(index) <= stop.part.child(index).start()
}

proof fn narrow(scene: Scene, part: Part, children: Span, fewer: Span) {
  require scene.has_children(part, children)
  require fewer.start >= fewer.end or (children.start <= fewer.start and fewer.end <= children.end)
  claim scene.has_children(part, fewer)
}

// Children whose controls are the same can be found by their changed bytes.
proof fn can_seek(stop: Stop, children: Span) {
  spec (scene, part) = (stop.scene(), stop.part)

  require stop.job.is_ready(), scene.has_children(part, children)
  require every index in children.start..children.end {
    index < part.child_count()
      and part.has_same(part.child(index).node.outer_controls(), scene.before, scene.after)
      and stop.job.window.start <= part.child(index).start()
      and part.child(index).end() <= stop.job.window.end
  }

  claim stop.can_seek(children)

  prove every index in children.start..children.end {
    stop.shows_its_changes(part.child(index))
  } by {
    parts.child_is_in(part, scene.after.size, index)
  }
}

// The children from `next` on that end before the next changed byte need no visit.
proof fn skip_to(stop: Stop, children: Span, next: Int, until: Int, notes: [Note]) {
  require stop.can_seek(children),
    children.start <= next,
    until <= children.end,
    until <= stop.part.child_count()
  require stop.part.node.kind is :record | :array(_), not stop.part.node.has_bit_fields
  require every at in stop.part.edge(next)..stop.part.edge(until) {
    not changes.is_marked(stop.job.lines, at)
  }

  claim stop.are_children_done(notes, next, until)

  prove every index in next..until { stop.is_child_done(notes, index) } by {
    stop.skip_unmarked(children, index, notes)
  }
}

proof fn switch_all(scene: Scene, union: Part, transition: Transition) {
  require scene.has(union),
    union.node.kind is :union(_),
    union.differs(scene.before, scene.after),
    transition.kind is :replaced,
    transition.presence is not :both
  claim scene.children_come_or_go(union, transition)

  prove every index in 0..union.child_count() {
    if union.uses_child(scene.block_with(transition.presence), index) {
      scene.comes_or_goes(union.child(index), transition)
    }
  } by {
    scene.switch(union, index, transition)
  }
}
