// What the indexes have to say of the subscribers, and how reporting moves their last reported
// values.

part of subscribers

pub spec fn are_in_order(list: [Subscriber]) -> Bool {
  every j in 0..list.size {
    every i in 0..j { list[i].id < list[j].id }
  }
}

pub spec fn steps_of(list: [Subscriber]) -> [List<Span>] {
  list.map(subscriber => subscriber.steps)
}

pub spec fn routed_steps(list: [Subscriber], listener: Int) -> List<Span>? {
  if list.get(listener) is some(subscriber) and subscriber.is_routed and not subscriber.has_left {
    subscriber.steps
  } else {
    none
  }
}

// How many of the running subscribers among the singles have a way through the node.
spec fn interest_of(list: [Subscriber], root: Node, id: NodeId) -> Int {
  list.sum(one => if one.is_routed or one.has_left { 0 } else { passes(root, one.steps, id) })
}

// Whether the indexes lead only to running subscribers, and to each only from what it selected.
pub spec fn Subscribers.are_limited(self) -> Bool {
  @singles.has_only(Part(@root, 0), steps_of(@list))
    and @singles.is_tidy()
    and @singles.keeps_up_with(@list)
    and every listener: Size {
      @routes.place().limits(routed_steps(@list, listener), listener)
    }
}

// Whether all that the indexes lead a walk to is there for a subscriber who hasn't left.
pub spec fn Subscribers.have_forgotten_those_who_left(self) -> Bool {
  (every listener, subscriber in @list {
    not subscriber.has_left or @routes.place().limits(none, listener)
  })
    and (every page: Int {
      every single: Single {
        not @singles.has(page, single) or @list.get(single.listener)?.has_left == false
      }
    })
    and every id: NodeId {
      not @singles.has_interest_in(id)
        or any subscriber in @current() { ids_along(@root, subscriber.steps).has(id) }
    }
}

spec fn is_among(selections: [Selection], listener: Int, steps: [Span]) -> Bool {
  any selection in selections { selection.listener == listener and selection.steps == steps }
}

// Whether the indexes lead to everyone who hasn't left, from all that they selected.
pub spec fn Subscribers.are_all_served(self) -> Bool {
  @singles.is_tidy() and every listener, subscriber in @list {
    subscriber.has_left
      or @routes.place().serves(subscriber.steps, listener)
      or @singles.serves(Part(@root, 0), subscriber.steps, listener)
  }
}

// Whether nobody is in the list who wasn't in the earlier one.
pub spec fn have_ids_among(list: [Subscriber], earlier: [Subscriber]) -> Bool {
  every now in list {
    any was in earlier { was.id == now.id }
  }
}

// Those who haven't left, with their baselines.
pub spec fn Subscribers.current(self) -> [Subscriber] {
  @list.filter(subscriber => not subscriber.has_left)
}

spec fn are_sources(sources: [Size], list: [Subscriber], positions: [Size?]) -> Bool {
  staying = list.filter(subscriber => not subscriber.has_left)
  (every i, position in positions {
    i < list.size
      and if position is some(at) {
        at < sources.size and sources[at] == i
      } else {
        list[i].has_left
      }
  })
    and sources.size == staying.size
    and (every j in 0..sources.size {
      every i in 0..j { sources[i] < sources[j] }
    })
    and every i, source in sources {
      source < list.size
        and positions.get(source) is some(some(position))
        and position == i
        and identical(list[source], staying[i])
    }
}

pub spec fn Subscribers.can_note(self, note: Note, block: [u8]) -> Bool {
  @list.get(note.listener) is some(subscriber)
    and Part(@root, 0).selects(subscriber.steps, note.part)
    and note.part.is_in(block.size)
    and block.size <= Size.max_items()
}

// Whether it's the same subscription, though its last reported values may differ.
pub spec fn Subscriber.has_terms_of(self, was: Subscriber) -> Bool {
  @id == was.id
    and @has_left == was.has_left
    and @steps == was.steps
    and identical(@filter?.threshold, was.filter?.threshold)
}

// Whether each subscriber now has the block's values in the parts of its notes, and is otherwise as
// it was.
pub spec fn Subscribers.has_noted(self, earlier: Subscribers, notes: [Note], block: [u8]) -> Bool {
  identical(@root, earlier.root)
    and @list.size == earlier.list.size
    and every listener, was in earlier.list {
      @list[listener].has_noted(was, listener, notes, block)
    }
}

pub spec fn Subscriber.has_noted(
  self,
  was: Subscriber,
  listener: Int,
  notes: [Note],
  block: [u8],
) -> Bool {
  if not @has_terms_of(was) { return false }
  if not identical(self, was) and not (any note in notes { note.listener == listener }) {
    return false
  }

  now = @filter?.baseline else return true
  earlier = was.filter?.baseline else return false
  now.keeps_up(earlier, block)
    and (every note in notes { note.listener != listener or now.has(block, note.part) })
    and every scalar: Scalar {
      every offset: Int {
        not earlier.covers(offset, scalar.size)
          or now.bits_at(scalar, offset) == earlier.bits_at(scalar, offset)
          or any note in notes {
            note.listener == listener and note.part.overlaps(offset, scalar.size)
          }
      }
    }
}

pub proof fn Subscribers.notes_add_up(
  self,
  first: Subscribers,
  middle: Subscribers,
  earlier: [Note],
  later: [Note],
  block: [u8],
) {
  require middle.has_noted(first, earlier, block), @has_noted(middle, later, block)
  claim @has_noted(first, earlier + later, block)

  prove every listener, was in first.list {
    @list[listener].has_noted(was, listener, earlier + later, block)
  } by {
    // The search is slow without these steps, and those in the next lemma.
    prove middle.list[listener].has_noted(was, listener, earlier, block)
    prove @list[listener].has_noted(middle.list[listener], listener, later, block)
    @list[listener].notes_add_up(was, middle.list[listener], listener, earlier, later, block)
  }
}

proof fn Subscriber.notes_add_up(
  self,
  first: Subscriber,
  middle: Subscriber,
  listener: Int,
  earlier: [Note],
  later: [Note],
  block: [u8],
) {
  require middle.has_noted(first, listener, earlier, block),
    @has_noted(middle, listener, later, block)
  claim @has_noted(first, listener, earlier + later, block)

  prove every note in earlier { has_note(earlier + later, note) }
  prove every note in later { has_note(earlier + later, note) }
}

// Whether the baseline now has these numbers as the block does, and is otherwise as it was.
spec fn has_recorded(now: Baseline, was: Baseline, numbers: [Overdue], block: [u8]) -> Bool {
  now.keeps_up(was, block)
    and (every one in numbers { now.has(block, one.part()) })
    and every scalar: Scalar {
      every offset: Int {
        not was.covers(offset, scalar.size)
          or now.bits_at(scalar, offset) == was.bits_at(scalar, offset)
          or any one in numbers { one.part().overlaps(offset, scalar.size) }
      }
    }
}

proof fn recording_remembers(lowering: Lowering, now: Baseline, numbers: [Overdue]) {
  spec was = lowering.reported

  require has_recorded(now, was, numbers, lowering.block)
  require lowering.root.is_in(lowering.block.size), lowering.block.size <= Size.max_items()
  require was.covers_all(lowering.root, lowering.steps)
  require every number: Part { lists(numbers, number) == lowering.owes(number) }

  claim lowering.is_remembered(now)

  prove every one in numbers { lowering.owes(one.part()) }
  prove every number: Part {
    if number.node.kind is :scalar(scalar)
        and lowering.root.selects(lowering.steps, number)
        and now.bits_at(scalar, number.start()) != lowering.last_reported(number) {
      any other: Part {
        lowering.owes(other) and other.overlaps(number.start(), scalar.size)
      }
    }
  } by {
    parts.selected_is_in(lowering.root, lowering.block.size, lowering.steps, number)
  }
}
