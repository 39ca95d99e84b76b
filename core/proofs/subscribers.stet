// How reporting moves the subscribers' last reported values.

part of subscribers

pub spec fn Subscribers.can_note(self, note: Note, block: [u8]) -> Bool {
  @list.get(note.listener) is some(subscriber)
    and Part(@root, 0).selects(subscriber.steps, note.part)
    and note.part.is_in(block.size)
    and block.size <= Size.max_items()
}

// Whether it's the same subscription, though its last reported values may differ.
pub spec fn Subscriber.has_terms_of(self, was: Subscriber) -> Bool {
  @id == was.id
    and @has_left == was.has_left
    and @steps == was.steps
    and identical(@filter?.threshold, was.filter?.threshold)
}

// Whether each subscriber now has the block's values in the parts of its notes, and is otherwise as
// it was.
pub spec fn Subscribers.has_noted(self, earlier: Subscribers, notes: [Note], block: [u8]) -> Bool {
  identical(@root, earlier.root)
    and @list.size == earlier.list.size
    and every listener, was in earlier.list {
      @list[listener].has_noted(was, listener, notes, block)
    }
}

pub spec fn Subscriber.has_noted(
  self,
  was: Subscriber,
  listener: Int,
  notes: [Note],
  block: [u8],
) -> Bool {
  if not @has_terms_of(was) { return false }
  if not identical(self, was) and not (any note in notes { note.listener == listener }) {
    return false
  }

  now = @filter?.baseline else return true
  earlier = was.filter?.baseline else return false
  now.keeps_up(earlier, block)
    and (every note in notes { note.listener != listener or now.has(block, note.part) })
    and every scalar: Scalar {
      every offset: Int {
        not earlier.covers(offset, scalar.size)
          or now.bits_at(scalar, offset) == earlier.bits_at(scalar, offset)
          or any note in notes {
            note.listener == listener and note.part.overlaps(offset, scalar.size)
          }
      }
    }
}

pub proof fn Subscribers.notes_add_up(
  self,
  first: Subscribers,
  middle: Subscribers,
  earlier: [Note],
  later: [Note],
  block: [u8],
) {
  require middle.has_noted(first, earlier, block), @has_noted(middle, later, block)
  claim @has_noted(first, earlier + later, block)

  prove every listener, was in first.list {
    @list[listener].has_noted(was, listener, earlier + later, block)
  } by {
    prove middle.list[listener].has_noted(was, listener, earlier, block)
    prove @list[listener].has_noted(middle.list[listener], listener, later, block)
    @list[listener].notes_add_up(was, middle.list[listener], listener, earlier, later, block)
  }
}

proof fn Subscriber.notes_add_up(
  self,
  first: Subscriber,
  middle: Subscriber,
  listener: Int,
  earlier: [Note],
  later: [Note],
  block: [u8],
) {
  require middle.has_noted(first, listener, earlier, block),
    @has_noted(middle, listener, later, block)
  claim @has_noted(first, listener, earlier + later, block)

  prove every note in earlier { has_note(earlier + later, note) }
  prove every note in later { has_note(earlier + later, note) }
}
