// What a subscriber by index should be told when its threshold changes. The claims on
// `set_threshold` are stated in this. None of it runs.

import ./baseline { Baseline }
import ./event { Event, Subscription }
import ./news { tells }
import ./node { Span }
import ./parts { Part }
import ./scalar { Scalar }
import ./subscribers { Subscriber }
import ./threshold { Threshold, amount_of }
import ./transition { News }

// Whether it's the same subscriber with this threshold, and these are the events that it was owed.
pub spec fn has_new_threshold(
  now: Subscriber,
  was: Subscriber,
  threshold: Threshold?,
  events: [Event],
  root: Part,
  block: [u8],
) -> Bool {
  if not identical(now, Subscriber { ..was, filter: now.filter }) { return false }
  if not identical(now.filter?.threshold, threshold) { return false }

  // With no threshold, it had been told all that the block has.
  earlier = was.filter else {
    return events.is_empty()
      and if now.filter is some(own) { own.baseline.is_caught_up(root, was.steps, block) }
  }

  if amount_of(threshold) < amount_of(earlier.threshold) {
    lowering = Lowering { root, block, steps: was.steps, reported: earlier.baseline, threshold }
    lowering.is_paid(events, was.id)
      and if now.filter is some(own) { lowering.is_remembered(own.baseline) }
  } else {
    events.is_empty() and if now.filter is some(own) { identical(own.baseline, earlier.baseline) }
  }
}

// With no threshold, any difference is far enough.
pub spec fn is_far(threshold: Threshold?, scalar: Scalar, reported: u64, current: u64) -> Bool {
  if threshold is some(own) {
    own.is_reached(scalar, reported, current)
  } else {
    scalar.differs(reported, current)
  }
}

// The whole layout and the last block, and the subscriber's selection, its last reported values and
// its new threshold.
pub spec data Lowering {
  root: Part,
  block: List<u8>,
  steps: List<Span>,
  reported: Baseline,
  threshold: Threshold?,
}

pub spec fn Lowering.last_reported(self, number: Part) -> u64 {
  if number.node.kind is :scalar(scalar) { @reported.bits_at(scalar, number.start()) } else { 0 }
}

// Whether it's an active number that was selected, and has already moved far enough.
pub spec fn Lowering.owes(self, number: Part) -> Bool {
  number.node.kind is :scalar(scalar)
    and @root.shows(@block, @steps, number)
    and is_far(@threshold, scalar, @last_reported(number), number.bits_in(@block))
}

pub spec fn Lowering.is_event_of(self, event: Event, number: Part) -> Bool {
  tells(event, number, News.number(@last_reported(number), number.bits_in(@block)), @block, @block)
}

// Whether the events tell the subscriber of each such number, and of nothing else.
pub spec fn Lowering.is_paid(self, events: [Event], id: Subscription) -> Bool {
  (every event in events {
    event.subscription == id and any number: Part { @owes(number) and @is_event_of(event, number) }
  })
    and every number: Part {
      not @owes(number) or any event in events { @is_event_of(event, number) }
    }
}

// Whether those numbers are now last reported as the block has them, and each that shares no byte
// with them is as it was.
pub spec fn Lowering.is_remembered(self, now: Baseline) -> Bool {
  every number: Part {
    if number.node.kind is :scalar(scalar) and @root.selects(@steps, number) {
      if @owes(number) {
        now.bits_at(scalar, number.start()) == number.bits_in(@block)
      } else {
        now.bits_at(scalar, number.start()) == @last_reported(number)
          or any other: Part { @owes(other) and other.overlaps(number.start(), scalar.size) }
      }
    }
  }
}
