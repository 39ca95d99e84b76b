// What a subscriber should be told about two blocks. The claims on `update` are stated in this.
// None of it runs.

part proofs/news

import ./event { Event, EventKind }
import ./node { Node, Span }
import ./parts { Part, picks, steps_from }
import ./scalar { Scalar }
import ./subscribers { Subscriber, Subscribers, have_ids_among }
import ./transition { News, Presence, Transition }

// A listener is a position in the list of subscribers.
pub spec data Note { listener: Int, part: Part, news: News }

pub spec fn has_note(notes: [Note], note: Note) -> Bool {
  any one in notes { identical(one, note) }
}

pub spec fn has_all(notes: [Note], earlier: [Note]) -> Bool {
  every note: Note { not has_note(earlier, note) or has_note(notes, note) }
}

// One update: the whole layout, and the two blocks.
pub spec data Scene { root: Part, before: List<u8>, after: List<u8> }

pub spec fn Scene.new(root: Node, before: [u8], after: [u8]) -> Scene {
  Scene { root: Part(root, 0), before, after }
}

pub spec fn Scene.keeps(self, part: Part) -> Bool { @root.keeps(@before, @after, part) }

// What a subscriber who watches a part that's active in both blocks should hear of the part itself.
pub spec fn Scene.news_of(self, part: Part, subscriber: Subscriber) -> News? {
  if not part.differs(@before, @after) { return none }
  match part.node.kind {
    :scalar(scalar) => @news_of_number(part, scalar, subscriber)
    :text | :bytes => News.whole(Transition { kind: :changed, presence: :both })
    :union(_) => News.whole(Transition { kind: :replaced, presence: :both })
    :record | :array(_) => none
  }
}

pub spec fn Scene.news_of_number(
  self,
  part: Part,
  scalar: Scalar,
  subscriber: Subscriber,
) -> News? {
  (was, now) = (part.bits_in(@before), part.bits_in(@after))
  if not scalar.differs(was, now) { return none }
  if subscriber.filter is some(filter) and not part.node.is_control {
    reported = filter.baseline.bits_at(scalar, part.start())
    return if filter.threshold.is_reached(scalar, reported, now) {
      News.number(reported, now)
    } else {
      none
    }
  }

  News.number(was, now)
}

pub spec fn Scene.block_with(self, presence: Presence) -> [u8] {
  if presence is :after { @after } else { @before }
}

pub spec fn Scene.block_without(self, presence: Presence) -> [u8] {
  if presence is :after { @before } else { @after }
}

// Whether a new count or tag has made this child of a part active, or inactive.
pub spec fn Scene.switches(self, outer: Part, index: Int, transition: Transition) -> Bool {
  Transition { kind, presence } = transition
  presence is not :both
    and outer.uses_child(@block_with(presence), index)
    and not outer.uses_child(@block_without(presence), index)
    and kind
      == if outer.node.kind is :union(_) {
        EventKind.replaced
      } else if presence is :after {
        :added
      } else {
        :removed
      }
}

// Whether the part is such a child, or is active inside one.
pub spec fn Scene.comes_or_goes(self, part: Part, transition: Transition) -> Bool {
  opaque

  any outer: Part {
    @keeps(outer) and any index in 0..outer.child_count() {
      @switches(outer, index, transition)
        and outer.child(index).uses(@block_with(transition.presence), part)
    }
  }
}

pub spec fn Scene.is_true(self, part: Part, news: News, subscriber: Subscriber) -> Bool {
  (@keeps(part) and @news_of(part, subscriber) == news)
    or (news is :whole(transition) and @comes_or_goes(part, transition))
}

// Whether a subscriber who selected these steps from the part has to be given this news of the
// target.
pub spec fn Scene.owes(
  self,
  part: Part,
  steps: [Span],
  subscriber: Subscriber,
  target: Part,
  news: News,
) -> Bool {
  decreases part.height()

  rest = steps_from(steps, 1)
  (steps.is_empty() and identical(part, target) and @news_of(part, subscriber) == news)
    or any index in 0..part.child_count() {
      picks(steps, index)
        and if @keeps_child(part, index) {
          @owes(part.child(index), rest, subscriber, target, news)
        } else {
          rest.is_empty() and @adds_or_removes(part, index, target, news)
        }
    }
}

pub spec fn Scene.keeps_child(self, part: Part, index: Int) -> Bool {
  part.uses_child(@before, index) and part.uses_child(@after, index)
}

pub spec fn Scene.adds_or_removes(
  self,
  array: Part,
  index: Int,
  element: Part,
  news: News,
) -> Bool {
  array.node.kind is :array(_)
    and news is :whole(transition)
    and @switches(array, index, transition)
    and identical(element, array.child(index))
}

pub spec fn Scene.is_told(
  self,
  events: [Event],
  subscriber: Subscriber,
  part: Part,
  news: News,
) -> Bool {
  any event in events {
    event.subscription == subscriber.id and tells(event, part, news, @before, @after)
  }
}

// Whether the events have all that the subscriber is owed.
pub spec fn Scene.pays(self, events: [Event], subscriber: Subscriber) -> Bool {
  every part: Part {
    every news: News {
      not @owes(@root, subscriber.steps, subscriber, part, news)
        or @is_told(events, subscriber, part, news)
    }
  }
}

pub spec fn Scene.pays_all(self, events: [Event], subscribers: [Subscriber]) -> Bool {
  every subscriber in subscribers { @pays(events, subscriber) }
}

// Whether the steps pick the target or a part around it, and it's active in both blocks.
pub spec fn Scene.watches(self, part: Part, steps: [Span], target: Part) -> Bool {
  decreases part.height()

  (steps.is_empty() and identical(part, target)) or any index in 0..part.child_count() {
    picks(steps, index)
      and @keeps_child(part, index)
      and @watches(part.child(index), steps_from(steps, 1), target)
  }
}

pub spec fn Scene.has_new_tag(self, part: Part) -> Bool {
  part.node.kind is :union(_) and part.control_in(@before) != part.control_in(@after)
}

// Whether the events have a replacement for each union with a new tag that the subscriber watches.
pub spec fn Scene.tells_of_new_tags(self, events: [Event], subscriber: Subscriber) -> Bool {
  replaced = News.whole(Transition { kind: :replaced, presence: :both })
  every union: Part {
    if @watches(@root, subscriber.steps, union) and @has_new_tag(union) {
      @is_told(events, subscriber, union, replaced)
    }
  }
}

pub spec fn Scene.are_true(self, notes: [Note], subscribers: [Subscriber]) -> Bool {
  every note in notes {
    subscribers.get(note.listener) is some(subscriber)
      and not subscriber.has_left
      and @root.selects(subscriber.steps, note.part)
      and @is_true(note.part, note.news, subscriber)
  }
}

// Whether the event tells one of the subscribers of something that happened to an active part
// that it selected.
pub spec fn Scene.is_true_event(self, event: Event, subscribers: [Subscriber]) -> Bool {
  opaque

  any subscriber in subscribers {
    event.subscription == subscriber.id and any note: Note {
      @root.selects(subscriber.steps, note.part)
        and @is_true(note.part, note.news, subscriber)
        and tells(event, note.part, note.news, @before, @after)
    }
  }
}

// Whether the subscription is the same, and so is its last reported value for each number that
// shares no byte with one of its events.
pub spec fn moves_only_if_told(
  root: Part,
  events: [Event],
  was: Subscriber,
  now: Subscriber,
) -> Bool {
  opaque

  if not now.has_terms_of(was) { return false }
  if every event in events { event.subscription != was.id } { return identical(now, was) }
  old_values = was.filter?.baseline else return true
  new_values = now.filter?.baseline else return false
  every number: Part {
    if number.node.kind is :scalar(scalar) and root.selects(was.steps, number) {
      new_values.bits_at(scalar, number.start()) == old_values.bits_at(scalar, number.start())
        or any part: Part {
          part.overlaps(number.start(), scalar.size) and is_named(root, events, was, part)
        }
    }
  }
}

pub spec fn is_named(root: Part, events: [Event], subscriber: Subscriber, part: Part) -> Bool {
  root.selects(subscriber.steps, part) and any event in events {
    event.subscription == subscriber.id and part.has_path(event.path)
  }
}

// Whether the event's subscriber now has the new block's values in the event's part.
pub spec fn Scene.is_remembered(self, event: Event, subscribers: [Subscriber]) -> Bool {
  opaque

  any subscriber in subscribers {
    event.subscription == subscriber.id and any part: Part {
      @root.selects(subscriber.steps, part)
        and part.has_path(event.path)
        and if subscriber.filter is some(filter) { filter.baseline.has(@after, part) }
    }
  }
}

// Whether the event has the part's path, and the values that go with the news.
pub spec fn tells(event: Event, part: Part, news: News, before: [u8], after: [u8]) -> Bool {
  opaque

  part.has_path(event.path) and match news {
    :number(reported, current) => event.kind is :changed
      and part.node.kind is :scalar(scalar)
      and identical(event.old_value, scalar.decode(reported))
      and identical(event.new_value, scalar.decode(current))
    :whole(Transition { kind, presence }) => event.kind == kind
      and (if presence is :after {
        event.old_value is :inactive
      } else {
        part.holds(before, event.old_value)
      })
      and (if presence is :before {
        event.new_value is :inactive
      } else {
        part.holds(after, event.new_value)
      })
  }
}
