// Compares successive copies of a block of bytes, and says which named fields changed.

pub module

// Every index and sum has to be proved safe, and every loop to end, in this file and in core/.
must only panic explicitly
must terminate

import ./core/event
import ./core/followers { Followers, differ_only_in, have_terms_of }
import ./core/key_news { by_index }
import ./core/key_parts
import ./core/layout
import ./core/news { Scene, moves_only_if_told }
import ./core/node { Node, Span, compile }
import ./core/order
import ./core/parts {
  Part, are_readings_of, same_readings, equal_bytes_are_same, same_is_mutual, same_keeps,
  same_shows,
}
import ./core/path
import ./core/proofs/update { active_bytes_are_enough, stale_bytes_change_no_event }
import ./core/readings as reader
import ./core/scalar
import ./core/selector as selectors { Key, Selector }
import ./core/subscribers { Subscriber, Subscribers, have_ids_among, new_filter }
import ./core/threshold as thresholds { Threshold }
import ./core/threshold_news { has_new_threshold }
import ./core/value
import ./core/windows { Windows }

// Describing a block.
pub type Layout = layout.Layout
pub type Field = layout.Field
pub type Alternative = layout.Alternative
pub type BitField = layout.BitField
pub type Bits = layout.Bits
pub type BitCount = scalar.BitCount
pub type BitNumber = scalar.BitNumber
pub type ScalarSize = scalar.ScalarSize

// What a watcher returns.
pub type Subscription = event.Subscription
pub type Event = event.Event
pub type EventKind = event.EventKind
pub type Reading = event.Reading
pub type FieldPath = path.FieldPath
pub type Value = value.Value

// Failures.
pub type LayoutError = layout.LayoutError
pub type LayoutProblem = layout.LayoutProblem
pub type SelectorError = selectors.SelectorError
pub type SelectorProblem = selectors.SelectorProblem
pub type BadThreshold = thresholds.BadThreshold
pub type SubscriptionEnded = event.SubscriptionEnded
pub type BadCount = node.BadCount

// A block has to be exactly as large as its layout.
pub data WrongSize { expected: Size, actual: Size }

pub WrongSize is Shown {
  fn text(self) -> Text {
    "the block has {@actual} bytes, but its layout has {@expected}"
  }
}

pub type Watcher {
  root: Node,
  block: List<u8>,  // The last one that was accepted, though its inactive bytes may be older.
  subscribers: Subscribers,
  followers: Followers,  // Those whose selectors have a key. The rest are the subscribers.
  next_id: Size = 0,     // Both kinds are numbered together, in order of subscription.
  windows: Windows,
  accepted: ProofOnly<List<u8>>,  // That block as the caller gave it.
} where block.size == root.size
  claim @root.is_root() and identical(@subscribers.root, @root) and @accepted.size == @block.size
  // The stored block differs from the caller's only in padding and inactive storage.
  claim Part(@root, 0).is_same(@block, @accepted)
  claim Part(@root, 0).counts_fit(@block)
  claim every id, follower in @followers.by_id {
    follower.key.suits(@root, follower.steps) and Int(id) < @next_id
  }
  claim every subscriber in @subscribers.list { Int(subscriber.id) < @next_id }
  claim every subscriber in @subscribers.current() { not @followers.by_id.has(subscriber.id) }
  // The layout never changes, and only `update` changes the block.
  claim every method { identical(@root, old @root) }
  claim every method except [update] { @accepted == old @accepted }

// The first block gives no events. It's what the first update is compared with.
pub fn Watcher.new(description: Layout, first_block: [u8]) -> Watcher
    fails LayoutError | WrongSize | BadCount {
  claim if succeeds {
    result.accepted == first_block and Part(result.root, 0).counts_fit(first_block)
  }

  claim if succeeds {
    result.subscribers.list.is_empty() and result.followers.by_id.is_empty()
  }

  root = compile(description)
  check_size(root, first_block)
  root.check_all_counts(first_block, 0)
  proof equal_bytes_are_same(Part(root, 0), first_block, first_block, root.size)
  Watcher {
    root,
    block: first_block,
    subscribers: Subscribers(proof_only(root)),
    followers: Followers(),
    windows: Windows(),
    accepted: proof_only(first_block),
  }
}

// Returns the current value of each active part that the selector picks, in order. It moves no
// threshold, so redraw what a subscription shows from `catch_up`.
pub fn Watcher.read(self, selector: Str) -> List<Reading> fails SelectorError {
  claim if succeeds { @has_readings(result, selectors.resolve(@root, selector)) }

  Selector { steps, key } = selectors.resolve(@root, selector)
  if key is some(own) { @read_by_key(steps, own) } else { @read_by_index(steps) }
}

// Whether there's one reading for each active part that's selected, and for no other, in order. A
// key's are of the first active element that has it. Their values are those in the block that the
// caller gave, so none comes from the stored block's stale bytes.
spec fn Watcher.has_readings(self, readings: [Reading], selector: Selector) -> Bool {
  (root, steps) = (Part(@root, 0), selector.steps)
  if selector.key is some(key) {
    key_parts.are_readings_of(readings, key_parts.picked(root, @accepted, steps, key), @accepted)
  } else {
    are_readings_of(readings, root.picked(@accepted, steps), @accepted)
  }
}

fn Watcher.read_by_index(self, steps: [Span]) -> List<Reading> {
  claim @has_readings(result, Selector { steps, key: none })

  readings = reader.read(@root, steps, @block)
  proof same_readings(readings, Part(@root, 0), @block, @accepted, steps)
  readings
}

fn Watcher.read_by_key(self, steps: [Span], key: Key) -> List<Reading> {
  proved require key.suits(@root, steps)
  claim @has_readings(result, Selector { steps, key })

  readings = reader.read_by_key(@root, steps, key, @block)
  proof key_parts.same_readings(readings, Part(@root, 0), @block, @accepted, steps, key)
  readings
}

// Watches the parts that the selector picks, and everything inside them, from the next update on.
//
// With a threshold, a number is reported once it's at least that far from the value that this
// subscription was last given, or at first from its value now. Counts and tags are always reported.
pub fn Watcher.subscribe(edit self, selector: Str, threshold: F64 = 0.0) -> Subscription
    fails SelectorError | BadThreshold {
  claim if fails { identical(self, old self) }
  claim if succeeds and selectors.resolve(@root, selector).key is none {
    identical(@followers.by_id, (old self).followers.by_id)
      and @subscribers.list.last() is some(added)
      and added.id == result
      and not added.has_left
      and added.steps == selectors.resolve(@root, selector).steps
      and identical(added.filter?.threshold, Threshold.of(threshold))
      and identical(@subscribers.list, (old self).subscribers.list + [added])
  }

  // One by key has had nothing held back, so its threshold is first measured from the last block.
  claim if succeeds and selectors.resolve(@root, selector).key is some(key) {
    @followers.by_id.get(result) is some(added)
      and added.steps == selectors.resolve(@root, selector).steps
      and identical(added.key, key)
      and identical(added.threshold, Threshold.of(threshold))
      and added.held.is_empty()
      and differ_only_in(result, @followers.by_id, (old self).followers.by_id)
      and identical(@subscribers.list, (old self).subscribers.list)
  }

  claim if succeeds {
    (every other in (old self).subscribers.list { other.id < result })
      and every other, _ in (old self).followers.by_id { other < result }
  }

  // So is any other's.
  claim if succeeds and threshold > 0.0 and selectors.resolve(@root, selector).key is none {
    @subscribers.list.last() is some(added) and added.filter is some(own) and every number: Part {
      if number.node.kind is :scalar(scalar)
          and Part(@root, 0).selects(added.steps, number)
          and Part(@root, 0).uses(@accepted, number) {
        own.baseline.bits_at(scalar, number.start()) == number.bits_in(@accepted)
      }
    }
  }

  proof same_is_mutual(Part(@root, 0), @block, @accepted)
  prove every number: Part {
    if Part(@root, 0).uses(@accepted, number) {
      number.bits_in(@accepted) == number.bits_in(@block)
    }
  } by {
    same_keeps(Part(@root, 0), @accepted, @block, @accepted, number)
  }

  Selector { steps, key } = selectors.resolve(@root, selector)
  least_move = Threshold.of(threshold)
  id = Subscription(@next_id)
  @next_id += 1
  if key is some(own) {
    @followers.add(id, steps, own, least_move)
  } else {
    @subscribers.add(id, @root, steps, new_filter(least_move, @root, steps, @block))
  }

  id
}

spec fn Watcher.is_running(self, subscription: Subscription) -> Bool {
  @followers.by_id.has(subscription) or any subscriber in @subscribers.list {
    subscriber.id == subscription and not subscriber.has_left
  }
}

// Returns what `read` would for the subscription's selector, and counts that as a report to this
// subscription alone. So its threshold is next measured from the numbers that are returned.
pub fn Watcher.catch_up(edit self, subscription: Subscription) -> List<Reading>
    fails SubscriptionEnded {
  spec root = Part(old @root, 0)
  spec is_by_key = (old self).followers.by_id.has(subscription)
  claim succeeds == (old self).is_running(subscription)
  claim if fails { identical(self, old self) }

  // Its readings are those of `read`.
  claim if succeeds and not is_by_key {
    every own in @subscribers.list {
      own.id != subscription or @has_readings(result, Selector { steps: own.steps, key: none })
    }
  }

  // Every active number that it selected, at any depth, becomes its last reported value.
  claim if succeeds and not is_by_key {
    every own in @subscribers.list {
      if own.id == subscription and own.filter is some(filter) {
        every number: Part {
          if number.node.kind is :scalar(scalar) and root.shows(@accepted, own.steps, number) {
            filter.baseline.bits_at(scalar, number.start()) == number.bits_in(@accepted)
          }
        }
      }
    }
  }

  // By key it's the same, since a number that isn't held back was last reported as the block has
  // it.
  claim if succeeds and @followers.by_id.get(subscription) is some(own) {
    @has_readings(result, Selector { steps: own.steps, key: own.key }) and own.held.is_empty()
  }

  // Everyone keeps their place and their terms, and nobody else's last reported values move.
  claim have_terms_of(@followers.by_id, (old self).followers.by_id)
  claim differ_only_in(subscription, @followers.by_id, (old self).followers.by_id)
  claim @block == old @block and @subscribers.list.size == (old self).subscribers.list.size
  claim every i, was in (old self).subscribers.list {
    @subscribers.list.get(i) is some(now)
      and now.has_terms_of(was)
      and (identical(now, was) or (was.id == subscription and was.filter is not none))
  }

  if @followers.by_id.get(subscription) is some(follower) {
    readings = @read_by_key(follower.steps, follower.key)
    @followers.note_all(subscription)
    return readings
  }

  listener = @subscribers.find(subscription) else fail SubscriptionEnded { subscription }
  @subscribers.note_all(listener, @root, @block)
  steps = @subscribers.list[listener].steps
  proof same_is_mutual(root, @block, @accepted)
  prove every number: Part {
    if root.shows(@accepted, steps, number) {
      root.shows(@block, steps, number) and number.bits_in(@accepted) == number.bits_in(@block)
    }
  } by {
    same_shows(root, @accepted, @block, steps, number)
  }

  @read_by_index(steps)
}

spec fn Watcher.has_threshold(self, subscription: Subscription, threshold: Threshold?) -> Bool {
  if @followers.by_id.get(subscription) is some(own) { return identical(own.threshold, threshold) }
  any own in @subscribers.list {
    own.id == subscription and identical(own.filter?.threshold, threshold)
  }
}

// Gives a running subscription a new threshold, or takes it away if that's 0. It's measured from
// the last reported values, as the old one was.
//
// Some numbers may have drifted as far as a lower threshold already. Their events are returned, in
// order, and no update repeats them. So handle them as you do an update's.
pub fn Watcher.set_threshold(edit self, subscription: Subscription, threshold: F64) -> List<Event>
    fails SubscriptionEnded | BadThreshold {
  spec was_running = (old self).is_running(subscription)
  claim succeeds == (was_running and threshold.is_finite() and threshold >= 0.0)
  claim (fails SubscriptionEnded) == not was_running
  claim if fails { identical(self, old self) }

  // Everyone keeps their place, and nobody else changes or hears anything.
  claim @block == old @block and @subscribers.list.size == (old self).subscribers.list.size
  claim every i, other in (old self).subscribers.list {
    other.id == subscription or identical(@subscribers.list.get(i), some(other))
  }

  claim differ_only_in(subscription, @followers.by_id, (old self).followers.by_id)
  claim if succeeds {
    every event in result { event.subscription == subscription }
  }

  // It has the new threshold. If that's lower, it's told of just the numbers that have reached it.
  claim if succeeds {
    every i, was in (old self).subscribers.list {
      if was.id == subscription and not was.has_left {
        @subscribers.list.get(i) is some(now)
          and has_new_threshold(now, was, Threshold.of(threshold), result, Part(@root, 0), @block)
      }
    }
  }

  claim if succeeds and (old self).followers.by_id.get(subscription) is some(was) {
    @followers.by_id.get(subscription) is some(now)
      and now.has_new_threshold(was, Threshold.of(threshold))
  }

  // The threshold that it already has changes nothing.
  claim if succeeds and (old self).has_threshold(subscription, Threshold.of(threshold)) {
    identical(self, old self) and result.is_empty()
  }

  if @followers.by_id.has(subscription) {
    return @followers.set_threshold(subscription, Threshold.of(threshold), @root, @block)
  }

  listener = @subscribers.find(subscription) else fail SubscriptionEnded { subscription }
  @subscribers.set_threshold(listener, Threshold.of(threshold), @root, @block)
}

// Returns false if the subscription had already ended.
pub fn Watcher.unsubscribe(edit self, subscription: Subscription) -> Bool {
  claim result == (old self).is_running(subscription) and not @is_running(subscription)

  // Nobody else's subscription changes, and none is added.
  claim differ_only_in(subscription, @followers.by_id, (old self).followers.by_id)
  claim @subscribers.list.size == (old self).subscribers.list.size
  claim every i, other in (old self).subscribers.list {
    other.id == subscription or identical(@subscribers.list.get(i), some(other))
  }

  @followers.remove(subscription) or @subscribers.remove(@root, subscription)
}

// Compares a block with the last one. The events are in order of position in the block, and those
// for one path are in order of subscription. An element that's followed by key is where this block
// has it, or where it was if it has gone. A block that's refused is as if it never came.
pub fn Watcher.update(edit self, block: [u8]) -> List<Event> fails WrongSize | BadCount {
  spec scene = Scene(old @root, old @accepted, block)
  spec subscribers = (old self).subscribers.current()
  spec followers = (old self).followers.by_id

  // A block is accepted exactly when it has the right size, and all its active counts fit.
  claim succeeds == (block.size == @root.size and Part(@root, 0).counts_fit(block))
  claim if fails { @block == old @block and @accepted == old @accepted }
  claim if fails {
    identical(@subscribers.current(), subscribers) and identical(@followers.by_id, followers)
  }

  claim if succeeds {
    @accepted == block and block.starts_with(@block[..@root.active_end_in(block)])
  }

  // Changes in padding and inactive storage give no event.
  claim if succeeds and scene.root.is_same(old @accepted, block) { result.is_empty() }

  // Those by index hear just what they should, whoever follows a key.
  claim if succeeds { @has_told(scene, by_index(result, followers), subscribers) }

  // An event by key is about one element. Either a part of it differs from its own earlier self,
  // wherever that was, or the part came or went. So moving gives none.
  claim if succeeds {
    key_news.are_true_events(Scene(@root, old @block, block), result, followers)
  }

  // No subscription that has ended comes back.
  claim have_ids_among(@subscribers.current(), subscribers)
    and have_terms_of(@followers.by_id, followers)

  check_size(@root, block)
  @subscribers.refresh_indexes()
  @windows.survey(@root, @subscribers, @block, block)

  // The block has been accepted, and nothing below can fail.
  events = @windows.report(@root, edit @subscribers, @block, block)
  by_key = if @followers.by_id.is_empty() {
    []
  } else {
    @followers.report(@root, @windows.marked(@block, block))
  }

  proof stale_bytes_change_no_event(scene, @block, events, subscribers, by_key, followers)
  @windows.apply(edit @block, block)
  @accepted = proof_only(block)
  proof active_bytes_are_enough(@root, block, @block, @windows.end)
  order.merge(@root, block, events, by_key, proof_only(followers))
}

// Whether these events are right for those who were subscribed by index before an update.
spec fn Watcher.has_told(self, scene: Scene, events: [Event], subscribers: [Subscriber]) -> Bool {
  // Each event is about a part that's active, and has that part's true values.
  (every event in events { scene.is_true_event(event, subscribers) })
    // Each subscriber hears of every change to what it watches, unless its threshold holds that
    // back.
    and scene.pays_all(events, subscribers)
    // So a new tag gives a replacement, whatever the bytes beneath it are.
    and (every subscriber in subscribers { scene.tells_of_new_tags(events, subscriber) })
    // A threshold's last reported values become those that the events gave, and no others move.
    and (every event in events { scene.is_remembered(event, @subscribers.current()) })
    and every was in subscribers {
      any now in @subscribers.current() { moves_only_if_told(scene.root, events, was, now) }
    }
}

fn check_size(root: Node, block: [u8]) {
  if block.size != root.size { fail WrongSize { expected: root.size, actual: block.size } }
}
