// The steps by which a walk knows that what it finds is true.

part of news

// The part is in the blocks, and is active in both.
pub spec fn Scene.has(self, part: Part) -> Bool {
  @before.size == @after.size <= Size.max_items()
    and @keeps(part)
    and part.is_in(@after.size)
    and part.counts_fit(@before)
    and part.ends_by(@before, @old_end())
    and (part.counts_fit(@after) or not @is_acceptable())
}

pub spec fn Scene.is_acceptable(self) -> Bool { @root.counts_fit(@after) }

pub spec fn Scene.old_end(self) -> Int { @root.node.active_end_in(@before) }

// So are these children of it.
pub spec fn Scene.has_children(self, part: Part, children: Span) -> Bool {
  opaque

  @has(part) and every index in children.start..children.end {
    part.uses_child(@before, index) and part.uses_child(@after, index) and @has(part.child(index))
  }
}

pub proof fn Scene.enter(self, part: Part, children: Span) {
  require @has(part)
  require every index in children.start..children.end {
    part.uses_child(@before, index) and part.uses_child(@after, index)
  }

  claim @has_children(part, children)

  prove every index in children.start..children.end { @has(part.child(index)) } by {
    parts.keeps_child(@root, @before, @after, part, index)
    parts.child_is_in(part, @after.size, index)
    parts.child_ends_by(part, @before, @old_end(), index)
  }
}

pub proof fn Scene.switch(self, outer: Part, index: Int, transition: Transition) {
  require @has(outer), @switches(outer, index, transition)
  claim @comes_or_goes(outer.child(index), transition) and outer.child(index).is_in(@after.size)

  parts.child_is_in(outer, @after.size, index)
  prove outer.child(index).uses(@block_with(transition.presence), outer.child(index))
}

pub spec fn Scene.children_come_or_go(self, part: Part, transition: Transition) -> Bool {
  every index in 0..part.child_count() {
    if part.uses_child(@block_with(transition.presence), index) {
      @comes_or_goes(part.child(index), transition)
    }
  }
}

pub proof fn Scene.go_inside(self, part: Part, transition: Transition) {
  require @comes_or_goes(part, transition)
  claim @children_come_or_go(part, transition)

  spec block = @block_with(transition.presence)
  prove every index in 0..part.child_count() {
    if part.uses_child(block, index) { @comes_or_goes(part.child(index), transition) }
  } by {
    prove every outer: Part {
      if outer.uses(block, part) { outer.uses(block, part.child(index)) }
    } by {
      parts.keeps_child(outer, block, block, part, index)
    }
  }
}

pub proof fn Scene.event_is_true(
  self,
  event: Event,
  note: Note,
  subscriber: Subscriber,
  subscribers: [Subscriber],
) {
  require @is_true(note.part, note.news, subscriber), event.subscription == subscriber.id
  require @root.selects(subscriber.steps, note.part)
  require tells(event, note.part, note.news, @before, @after)
  require any one in subscribers { identical(one, subscriber) }
  claim @is_true_event(event, subscribers)
}

pub proof fn Scene.event_has_subscriber(self, event: Event, subscribers: [Subscriber]) {
  require @is_true_event(event, subscribers)
  claim any subscriber in subscribers { subscriber.id == event.subscription }
}

// What's true doesn't depend on the padding and the inactive storage of the earlier block.
pub proof fn Scene.event_ignores_inactive(
  self,
  other: Scene,
  event: Event,
  subscribers: [Subscriber],
) {
  require identical(other, Scene { ..self, before: other.before }),
    @root.is_same(@before, other.before)
  require @is_true_event(event, subscribers)
  claim other.is_true_event(event, subscribers)

  prove every subscriber in subscribers {
    if event.subscription == subscriber.id
        and (any note: Note {
          @root.selects(subscriber.steps, note.part)
            and @is_true(note.part, note.news, subscriber)
            and tells(event, note.part, note.news, @before, @after)
        }) {
      other.is_true_event(event, subscribers)
    }
  } by {
    prove every note: Note {
      if @root.selects(subscriber.steps, note.part)
          and @is_true(note.part, note.news, subscriber)
          and tells(event, note.part, note.news, @before, @after) {
        other.is_true_event(event, subscribers)
      }
    } by {
      @news_ignores_inactive(other, note.part, note.news, subscriber)
      if note.news is :whole(transition) and transition.presence is not :after {
        parts.same_holds(note.part, @before, other.before, event.old_value)
      }
    }
  }
}

// Whether the part has just become active, so that the earlier block says nothing of it.
spec fn is_arrival(news: News) -> Bool {
  news is :whole(transition) and transition.presence is :after
}

proof fn Scene.news_ignores_inactive(
  self,
  other: Scene,
  part: Part,
  news: News,
  subscriber: Subscriber,
) {
  require identical(other, Scene { ..self, before: other.before }),
    @root.is_same(@before, other.before)
  require @is_true(part, news, subscriber)
  claim other.is_true(part, news, subscriber)
    and (is_arrival(news) or part.is_same(@before, other.before))

  if @keeps(part) and @news_of(part, subscriber) == news {
    parts.same_keeps(@root, @before, other.before, @after, part)
  } else if news is :whole(transition) {
    prove every outer: Part {
      if @keeps(outer)
          and (any index in 0..outer.child_count() {
            @switches(outer, index, transition)
              and outer.child(index).uses(@block_with(transition.presence), part)
          }) {
        other.comes_or_goes(part, transition)
          and (transition.presence is :after or part.is_same(@before, other.before))
      }
    } by {
      parts.same_keeps(@root, @before, other.before, @after, outer)
      prove every index in 0..outer.child_count() {
        if @switches(outer, index, transition)
            and outer.child(index).uses(@block_with(transition.presence), part) {
          other.comes_or_goes(part, transition)
            and (transition.presence is :after or part.is_same(@before, other.before))
        }
      } by {
        if transition.presence is :before {
          parts.same_keeps(outer.child(index), @before, other.before, @before, part)
        }
      }
    }
  }
}

// If only padding and inactive storage have changed, there's nothing to tell.
pub proof fn Scene.same_blocks_give_no_event(self, event: Event, subscribers: [Subscriber]) {
  require @root.is_same(@before, @after)
  claim not @is_true_event(event, subscribers)

  prove every part: Part {
    if @keeps(part) { not part.differs(@before, @after) }
  } by {
    parts.same_keeps(@root, @before, @after, @after, part)
  }
}

// Whether the events are just those that were due, and the subscribers have moved on with them.
pub spec fn Scene.is_reported(self, events: [Event], was: Subscribers, now: Subscribers) -> Bool {
  identical(now.root, was.root)
    and have_ids_among(now.list, was.list)
    and have_ids_among(now.current(), was.current())
    and @pays_all(events, was.current())
    and (every event in events {
      @is_true_event(event, was.current()) and @is_remembered(event, now.current())
    })
    and every subscriber in was.current() {
      any kept in now.current() { moves_only_if_told(@root, events, subscriber, kept) }
    }
}

pub proof fn Scene.counts_fit_where_true(self, part: Part, news: News, subscriber: Subscriber) {
  require @root.counts_fit(@before), @root.counts_fit(@after), @is_true(part, news, subscriber)
  claim if news is :whole(Transition { presence, .. }) {
    (presence is :after or part.counts_fit(@before))
      and (presence is :before or part.counts_fit(@after))
  }

  if @keeps(part) { parts.kept_counts_fit(@root, @before, @after, part) }
}

// What's owed doesn't depend on the padding and the inactive storage of the earlier block either.
pub proof fn Scene.payment_ignores_inactive(
  self,
  other: Scene,
  events: [Event],
  subscriber: Subscriber,
) {
  require identical(other, Scene { ..self, before: other.before }),
    @root.is_same(@before, other.before)
  require @pays(events, subscriber)
  claim other.pays(events, subscriber)

  parts.same_is_mutual(@root, @before, other.before)
  prove every part: Part {
    every news: News {
      if other.owes(@root, subscriber.steps, subscriber, part, news) {
        other.is_told(events, subscriber, part, news)
      }
    }
  } by {
    other.debts_ignore_inactive(self, @root, subscriber.steps, subscriber, part, news)
    prove every event in events {
      if tells(event, part, news, @before, @after) {
        tells(event, part, news, other.before, @after)
      }
    } by {
      if news is :whole(transition) and transition.presence is not :after {
        parts.same_holds(part, @before, other.before, event.old_value)
      }
    }
  }
}

proof fn Scene.debts_ignore_inactive(
  self,
  other: Scene,
  part: Part,
  steps: [Span],
  subscriber: Subscriber,
  target: Part,
  news: News,
) {
  decreases part.height()
  require other.after == @after,
    part.is_same(@before, other.before),
    @owes(part, steps, subscriber, target, news)
  claim other.owes(part, steps, subscriber, target, news)
  claim is_arrival(news) or target.is_same(@before, other.before)

  spec rest = steps_from(steps, 1)
  prove every index in 0..part.child_count() {
    if @keeps_child(part, index) and @owes(part.child(index), rest, subscriber, target, news) {
      other.owes(part.child(index), rest, subscriber, target, news)
        and (is_arrival(news) or target.is_same(@before, other.before))
    }
  } by {
    @debts_ignore_inactive(other, part.child(index), rest, subscriber, target, news)
  }
}

pub proof fn Scene.owes_what_is_watched(
  self,
  part: Part,
  steps: [Span],
  subscriber: Subscriber,
  target: Part,
  news: News,
) {
  decreases part.height()
  require @watches(part, steps, target), @news_of(target, subscriber) == news
  claim @owes(part, steps, subscriber, target, news)

  spec rest = steps_from(steps, 1)
  prove every index in 0..part.child_count() {
    if @watches(part.child(index), rest, target) {
      @owes(part.child(index), rest, subscriber, target, news)
    }
  } by {
    @owes_what_is_watched(part.child(index), rest, subscriber, target, news)
  }
}

pub proof fn Scene.pays_replacements(self, events: [Event], subscriber: Subscriber) {
  spec replaced = News.whole(Transition { kind: :replaced, presence: :both })

  require @pays(events, subscriber)

  claim @tells_of_new_tags(events, subscriber)

  prove every union: Part {
    if @watches(@root, subscriber.steps, union) and @has_new_tag(union) {
      @owes(@root, subscriber.steps, subscriber, union, replaced)
    }
  } by {
    @owes_what_is_watched(@root, subscriber.steps, subscriber, union, replaced)
  }
}
