// Why the windows together cover the block, and give each subscriber what it's owed.

part of windows

// Each byte before the end is in one window, and in no other.
pub proof fn windows_cover_once(end: Size, size: WindowSize, at: Int) {
  require 0 <= at < end
  claim at / size < count_for(end, size)
  claim every k in 0..count_for(end, size) {
    k * size <= end
      and (span_of(k, size, end).start <= at < span_of(k, size, end).end) == (k == at / size)
  }
}

// Whether each window has the lines of its span that differ between these blocks.
pub spec fn Windows.has_compared(self, before: [u8], after: [u8]) -> Bool {
  @end <= before.size == after.size
    and @list.size == count_for(@end, @size)
    and every k, window in @list {
      k * @size <= @end and list_changes(window.lines, before, after, span_of(k, @size, @end))
    }
}

pub spec fn Windows.has_only_truths(self, scene: Scene, subscribers: Subscribers) -> Bool {
  every window in @list { scene.are_true(window.findings.notes, subscribers.list) }
}

spec fn Windows.has_found(self, note: Note) -> Bool {
  any window in @list { has_note(window.findings.notes, note) }
}

pub spec fn Windows.has_all_owed(self, scene: Scene, subscribers: Subscribers) -> Bool {
  opaque

  every note: Note {
    if subscribers.list.get(note.listener) is some(subscriber) and not subscriber.has_left {
      not scene.owes(scene.root, subscriber.steps, subscriber, note.part, note.news)
        or @has_found(note)
    }
  }
}

proof fn equal_blocks_have_no_duties(plan: Plan, place: Place) {
  spec scene = plan.scene

  require scene.has(scene.root), scene.root.node.is_root(), scene.root.shift == 0
  require are_equal(scene.before, scene.after, 0, scene.old_end())

  claim every duty: Duty { not plan.has(scene.root, place, false, duty) }

  parts.equal_bytes_are_same(scene.root, scene.before, scene.after, scene.old_end())
  prove every duty: Duty { not plan.has(scene.root, place, false, duty) } by {
    plan.has_none_if_same(scene.root, place, false, duty)
  }
}

spec fn Window.has_surveyed(self, plan: Plan, place: Place, span: Span, end: Size) -> Bool {
  opaque

  scene = plan.scene
  if @refusal is not none { return not scene.is_acceptable() }
  scene.after.size <= Size.max_items()
    and list_changes(@lines, scene.before, scene.after, span)
    and scene.are_true(@findings.notes, plan.subscribers)
    and plan.is_done_in(place, bounds_of(span, end, scene.after.size), @findings.notes)
}

spec fn Windows.are_done(self, plan: Plan, place: Place) -> Bool {
  scene = plan.scene
  scene.has(scene.root)
    and scene.root.node.is_root()
    and scene.root.shift == 0
    and @end <= scene.after.size == scene.root.node.size
    and @list.size == count_for(@end, @size)
    and every k, window in @list {
      k * @size <= @end
        and window.refusal is none
        and window.has_surveyed(plan, place, span_of(k, @size, @end), @end)
    }
}

proof fn Windows.do_each_duty(self, plan: Plan, place: Place, note: Note?) {
  require @are_done(plan, place), plan.has_somewhere(plan.scene.root, place, false, note)
  claim note is some(owed) and @has_found(owed)

  spec root = plan.scene.root
  if root.node.size == 0 { equal_blocks_have_no_duties(plan, place) }
  prove every byte in 0..root.node.size {
    if plan.has(root, place, false, Duty { byte, note }) { note is some(owed) and @has_found(owed) }
  } by {
    spec k = if byte < @end { byte / @size } else { @list.size - 1 }
    spec bounds = bounds_of(span_of(k, @size, @end), @end, root.node.size)
    prove bounds.start <= byte < bounds.end
      and plan.is_done_in(place, bounds, @list[k].findings.notes)
  }
}

proof fn Windows.miss_nothing(self, plan: Plan, subscribers: Subscribers) {
  spec scene = plan.scene

  require @are_done(plan, subscribers.routes.place()),
    subscribers.are_all_served(),
    identical(subscribers.root, scene.root.node)
  require identical(plan.subscribers, subscribers.list),
    identical(plan.singles, subscribers.singles)

  require scene.before.size == scene.after.size

  claim scene.is_acceptable() and @has_all_owed(scene, subscribers)
  claim @has_compared(scene.before, scene.after) and @has_only_truths(scene, subscribers)

  if not scene.is_acceptable() {
    plan.has_each_bad_count(scene.root, subscribers.routes.place())
    @do_each_duty(plan, subscribers.routes.place(), none)
  }

  prove every note: Note {
    if subscribers.list.get(note.listener) is some(subscriber)
        and not subscriber.has_left
        and scene.owes(scene.root, subscriber.steps, subscriber, note.part, note.news) {
      @has_found(note)
    }
  } by {
    plan.has_each_debt(
      scene.root,
      subscribers.routes.place(),
      false,
      subscribers.list[note.listener].steps,
      note.listener,
      note,
    )
  }
}

proof fn can_be_told(scene: Scene, note: Note, subscribers: Subscribers) {
  require scene.has(scene.root),
    scene.is_acceptable(),
    identical(Part(subscribers.root, 0), scene.root)
  require scene.are_true([note], subscribers.list)
  claim scene.root.node.contains(note.part.node)
    and can_tell(note, subscribers, scene.before, scene.after)

  spec subscriber = subscribers.list[note.listener]
  parts.selected_is_in(scene.root, scene.after.size, subscriber.steps, note.part)
  scene.counts_fit_where_true(note.part, note.news, subscriber)
}

proof fn Windows.report_all(
  self,
  scene: Scene,
  told: [Note],
  events: [Event],
  was: Subscribers,
  now: Subscribers,
) {
  require @has_all_owed(scene, was), every window in @list { has_all(told, window.findings.notes) }
  require scene.are_true(told, was.list), tell_all(events, told, was, scene.before, scene.after)
  require now.has_noted(was, told, scene.after),
    identical(Part(was.root, 0), scene.root),
    scene.has(scene.root)
  claim scene.is_reported(events, was, now)

  prove every k, event in events {
    scene.is_true_event(event, was.current()) and scene.is_remembered(event, now.current())
  } by {
    spec note = told[k]
    scene.event_is_true(event, note, was.list[note.listener], was.current())
  }

  prove every listener, subscriber in was.list {
    if not subscriber.has_left { scene.pays(events, subscriber) }
  } by {
    prove every part: Part {
      every news: News {
        if scene.owes(scene.root, subscriber.steps, subscriber, part, news) {
          scene.is_told(events, subscriber, part, news)
        }
      }
    } by {
      prove @has_found(Note { listener, part, news })
        and has_note(told, Note { listener, part, news })
    }
  }

  prove every listener, subscriber in was.list {
    if not subscriber.has_left {
      any kept in now.current() { moves_only_if_told(scene.root, events, subscriber, kept) }
    }
  } by {
    spec kept = now.list[listener]

    moves_with_its_notes(scene.root, events, subscriber, kept, listener, told, scene.after)
  }
}

proof fn moves_with_its_notes(
  root: Part,
  events: [Event],
  was: Subscriber,
  now: Subscriber,
  listener: Int,
  notes: [Note],
  block: [u8],
) {
  require now.has_noted(was, listener, notes, block),
    root.is_in(block.size),
    block.size <= Size.max_items()
  require every note in notes {
    note.listener != listener or is_named(root, events, was, note.part)
  }

  require if was.filter is some(filter) { filter.baseline.covers_all(root, was.steps) }
  claim moves_only_if_told(root, events, was, now)

  if was.filter is some(earlier) and now.filter is some(later) {
    prove every number: Part {
      if number.node.kind is :scalar(scalar) and root.selects(was.steps, number) {
        later.baseline.bits_at(scalar, number.start())
            == earlier.baseline.bits_at(scalar, number.start())
          or any note in notes {
            note.listener == listener and note.part.overlaps(number.start(), scalar.size)
          }
      }
    } by {
      parts.selected_is_in(root, block.size, was.steps, number)
    }
  }
}
