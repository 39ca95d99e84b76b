// What it means for a subscription to be filed among the singles.

part of singles

pub spec fn lists(singles: [Single], listener: Int) -> Bool {
  any single in singles { single.listener == listener }
}

pub spec fn Singles.has(self, page: Int, single: Single) -> Bool {
  @pages.get(page) is some(singles) and singles.has(single)
}

// Whether a lookup finds that the listener selected exactly this part.
pub spec fn Singles.files(self, part: Part, listener: Size) -> Bool {
  @has_interest_in(part.node.id) and @has_at(part, listener)
}

pub spec fn Singles.has_at(self, part: Part, listener: Size) -> Bool {
  start = part.start()
  start >= 0 and @has(start / page_size, Single {
    listener,
    node: part.node.id,
    offset: u16(start % page_size),
  })
}

// The one part that the steps lead to, if they're all single steps that the layout has.
pub spec fn picked(part: Part, steps: [Span]) -> Part? {
  [step, ..] = steps else return part
  if step.end != step.start + 1 or step.start >= part.child_count() { return none }
  picked(part.child(step.start), steps[1..])
}

pub spec fn Singles.interest_in(self, id: NodeId) -> Int { @interests.count_of(id) }

// Whether it makes a walk look inside the node.
pub spec fn Singles.has_interest_in(self, id: NodeId) -> Bool { @interest_in(id) > 0 }

pub spec fn Singles.is_on_the_way(self, node: Node, steps: [Span]) -> Bool {
  every id in ids_along(node, steps) { @has_interest_in(id) }
}

// Whether it has the listener at what the steps pick.
pub spec fn Singles.holds(self, part: Part, steps: [Span], listener: Size) -> Bool {
  (every step in steps { step.end == step.start + 1 })
    and if picked(part, steps) is some(target) { @has_at(target, listener) }
}

// Whether a walk down from this part will find it there.
pub spec fn Singles.serves(self, part: Part, steps: [Span], listener: Size) -> Bool {
  @holds(part, steps, listener) and @is_on_the_way(part.node, steps)
}

pub proof fn Singles.serves_child(self, part: Part, steps: [Span], listener: Size) {
  require @serves(part, steps, listener)
  claim @may_be_within(part.node)
  claim if steps is [step, ..] {
    step.end == step.start + 1
      and (step.start >= part.child_count()
        or @serves(part.child(step.start), steps[1..], listener))
  } else {
    @files(part, listener)
  }
}

// Whether it has all that the other has.
pub spec fn Singles.includes(self, other: Singles) -> Bool {
  every number, page in other.pages {
    every single in page { @has(number, single) }
  }
}

pub spec fn Singles.reaches(self, offset: Int) -> Bool {
  @pages.is_empty() or offset / page_size < @pages.size
}

pub spec fn Singles.suits(self, root: Node) -> Bool {
  @reaches(root.size) and (@pages.is_empty() or root.highest_id() < @interests.node_count())
}

pub spec fn Singles.has_interests_of(self, other: Singles) -> Bool {
  @interests.node_count() == other.interests.node_count()
    and every id: NodeId { @interest_in(id) == other.interest_in(id) }
}

pub spec fn Single.stays(self, subscribers: [Subscriber]) -> Bool {
  subscribers.get(@listener) is some(subscriber) and not subscriber.has_left
}

// Whether it lists none of those who are routed, and those who have left only in untidy pages.
pub spec fn Singles.keeps_up_with(self, subscribers: [Subscriber]) -> Bool {
  every number, page in @pages {
    every single in page {
      subscribers.get(single.listener) is some(subscriber)
        and not subscriber.is_routed
        and (not subscriber.has_left or @untidy_pages.has(number))
    }
  }
}

spec fn are_those_who_stay(page: [Single], was: [Single], subscribers: [Subscriber]) -> Bool {
  every single: Single {
    page.has(single) == (was.has(single) and single.stays(subscribers))
  }
}

pub spec fn Singles.is_tidy(self) -> Bool { @untidy_pages.is_empty() }

spec fn is_in_order(page: [Single]) -> Bool {
  every j in 0..page.size {
    every i in 0..j { page[i].rank() <= page[j].rank() }
  }
}

pub spec fn Single.comes_from(self, earlier: Single, positions: [Size?]) -> Bool {
  @node == earlier.node
    and @offset == earlier.offset
    and positions.get(earlier.listener) is some(some(listener))
    and listener == @listener
}

// Whether it's filed on this page where the steps lead.
pub spec fn Single.is_right(self, page: Int, root: Part, steps: [Span]) -> Bool {
  picked(root, steps) is some(target)
    and target.node.id == @node
    and target.start() == page * page_size + @offset
}

pub proof fn picked_is_selected(part: Part, steps: [Span]) {
  require picked(part, steps) is not none
  claim picked(part, steps) is some(target) and part.selects(steps, target)

  if steps is [step, ..] { picked_is_selected(part.child(step.start), steps[1..]) }
}

// Whether every single is where the steps of its listener lead.
pub spec fn Singles.has_only(self, root: Part, selections: [List<Span>]) -> Bool {
  opaque

  every number, page in @pages {
    every single in page {
      selections.get(single.listener) is some(steps) and single.is_right(number, root, steps)
    }
  }
}

pub proof fn Singles.files_only_selected(
  self,
  root: Part,
  selections: [List<Span>],
  part: Part,
  listener: Size,
) {
  require root.is_in(root.end()),
    @has_only(root, selections),
    root.node.contains(part.node),
    @files(part, listener)
  claim selections.get(listener) is some(steps) and root.selects(steps, part)

  spec single = Single { listener, node: part.node.id, offset: u16(part.start() % page_size) }
  prove selections.get(listener) is some(own)
    and single.is_right(part.start() / page_size, root, own)
  spec steps = selections[listener]
  picked_is_selected(root, steps)
  if picked(root, steps) is some(target) {
    parts.selected_is_in(root, root.end(), steps, target)
    id_is_unique(root.node, target.node, part.node)
  }
}

spec fn are_renumbered(page: [Single], was: [Single], positions: [Size?]) -> Bool {
  (every single in was {
    if positions.get(single.listener) is some(some(listener)) {
      page.has(Single { ..single, listener })
    }
  })
    and every single in page {
      any earlier in was { single.comes_from(earlier, positions) }
    }
}

pub spec fn Singles.is_renumbering_of(self, was: Singles, positions: [Size?]) -> Bool {
  @interests == was.interests
    and @pages.size == was.pages.size
    and every number, page in was.pages { are_renumbered(@pages[number], page, positions) }
}

pub proof fn Singles.holds_as(
  self,
  was: Singles,
  positions: [Size?],
  part: Part,
  steps: [Span],
  listener: Size,
  position: Size,
) {
  require @is_renumbering_of(was, positions), was.holds(part, steps, listener)
  require positions.get(listener) == some(some(position))
  claim @holds(part, steps, position)
}

spec fn are_marked(singles: [Single], page: Int, marks: Bitmaps) -> Bool {
  every single in singles { marks.has(single.node, page, single.offset) }
}

pub proof fn Singles.has_only_as(self, was: Singles, root: Part, selections: [List<Span>]) {
  require was.includes(self), was.has_only(root, selections)
  claim @has_only(root, selections)
}

pub proof fn Singles.has_only_renumbered(
  self,
  was: Singles,
  positions: [Size?],
  root: Part,
  earlier: [List<Span>],
  selections: [List<Span>],
) {
  require @is_renumbering_of(was, positions), was.has_only(root, earlier)
  require every i, position in positions {
    if position is some(at) {
      i < earlier.size and at < selections.size and selections[at] == earlier[i]
    }
  }

  claim @has_only(root, selections)
}
