// The subscribers whose selectors have a key, and the index that says who follows each part.

import ./key_blocks { Blocks }
import ./event { Event, EventKind, Subscription }
import ./key_index { KeyIndex, Shape }
import ./key_news { is_true_event, tells }
import ./key_spots { Element, Spot }
import ./key_walk { Difference, Rosters, Track }
import ./news { Scene }
import ./node { Node, Span }
import ./overdue { Overdue, Search }
import ./parts { Part }
import ./path { with_key }
import ./routes { Allowance }
import ./scalar { Scalar }
import ./selector { Key }
import ./threshold { Threshold, amount_of }

pub type Follower {
  pub readonly steps: List<Span>,  // These lead to its key's array.
  pub readonly key: Key,
  pub readonly threshold: Threshold?,
  // The last reported value of each number whose changes the threshold has held back. Any other's
  // is the one in the last block. So nothing has to move with an element.
  pub readonly held: Map<Spot, u64> = Map(),
}

// Whether it's the same subscription, though its last reported values may differ.
pub spec fn Follower.has_terms_of(self, was: Follower) -> Bool {
  identical(self, Follower { ..was, held: @held })
}

// Whether it's the same subscription with this threshold. Its last reported values only move if
// that's lower.
pub spec fn Follower.has_new_threshold(self, was: Follower, threshold: Threshold?) -> Bool {
  identical(self, Follower { ..was, threshold, held: @held })
    and (amount_of(threshold) < amount_of(was.threshold) or identical(@held, was.held))
}

// Whether they're the same subscriptions, and no others.
pub spec fn have_terms_of(
  all: Map<Subscription, Follower>,
  earlier: Map<Subscription, Follower>,
) -> Bool {
  every id: Subscription {
    if earlier.get(id) is some(was) {
      all.get(id) is some(now) and now.has_terms_of(was)
    } else {
      not all.has(id)
    }
  }
}

// Whether every subscription but this one is just as it was.
pub spec fn differ_only_in(
  id: Subscription,
  all: Map<Subscription, Follower>,
  earlier: Map<Subscription, Follower>,
) -> Bool {
  every other: Subscription { other == id or identical(all.get(other), earlier.get(other)) }
}

// The index is dropped when anyone starts or ends, and built again when it's next needed.
pub type Followers {
  pub readonly by_id: Map<Subscription, Follower> = Map(),
  index: KeyIndex? = none,  // It knows each one by its position in the map.
  rosters: Rosters = Map(),
  allowance: Allowance,
}

// Tests lower the allowance, to share a few followers among several routes.
pub fn Followers.new(allowance: Allowance = Allowance {}) -> Followers { Followers { allowance } }

pub fn Followers.add(
  edit self,
  id: Subscription,
  take steps: List<Span>,
  take key: Key,
  threshold: Threshold?,
) {
  @by_id[id] = Follower { steps, key, threshold }
  @index = none
}

pub fn Followers.remove(edit self, id: Subscription) -> Bool {
  if @by_id.swap_remove(id) is none { return false }
  @index = none
  true
}

// Notes that one has been told all that it follows, as the last block has it.
pub fn Followers.note_all(edit self, id: Subscription) {
  require @by_id.has(id)

  @by_id[id].held = Map()
}

// Returns the events that the old threshold has held back and the new one doesn't. The index knows
// nothing of thresholds, so it stays as it is.
pub fn Followers.set_threshold(
  edit self,
  id: Subscription,
  threshold: Threshold?,
  root: Node,
  block: [u8],
) -> List<Event> {
  spec whole = Part(root, 0)
  proved require whole.is_in(block.size), whole.counts_fit(block)
  proved require @by_id.get(id) is some(own) and own.key.suits(root, own.steps)
  claim differ_only_in(id, @by_id, old @by_id)
  claim @by_id[id].has_new_threshold((old @by_id)[id], threshold)
  claim every event in result { event.subscription == id }
  claim if identical((old @by_id)[id].threshold, threshold) {
    identical(self, old self) and result.is_empty()
  }

  edit follower = @by_id[id]
  var events = List<Event>()
  if follower.threshold is some(was) and was.is_above(threshold) and not follower.held.is_empty() {
    for (spot, number) in follower.find_overdue(threshold, root, 0, follower.steps, block) {
      follower.held.swap_remove(spot)
      key = follower.key.in_path(follower.steps.size, spot.key)
      events.push(number.event(id, with_key(number.node.path(number.shift), key)))
    }

    // A number that has drifted back to its last reported value may still have an entry.
    if threshold is none { follower.held = Map() }
  }

  follower.threshold = threshold
  events
}

// Searches each element that it follows, in the arrays that the steps lead to.
fn Follower.find_overdue(
  self,
  threshold: Threshold?,
  node: Node,
  shift: Size,
  steps: [Span],
  block: [u8],
) -> List<(Spot, Overdue)> {
  from node
  spec part = Part(node, shift)
  proved require part.is_in(block.size), part.counts_fit(block), @key.suits(node, steps)

  var found = List<(Spot, Overdue)>()
  if steps is [step, ..] {
    picked = step.intersection(node.active(block, shift))
    for index in picked.start..picked.end {
      proof parts.child_is_in(part, block.size, index)
      child_shift = node.child_shift(shift, index)
      found.append(@find_overdue(threshold, node.child(index), child_shift, steps[1..], block))
    }

    return found
  }

  elements = @key.field.pick(@key.bits, node, block, shift)
  for index in elements.span.start..elements.span.end {
    if not elements.has(index) { continue }
    proof parts.child_is_in(part, block.size, index)
    element = Element(node, index, @key.field.read(node, block, shift, index))
    search = Search { block, memory: :by_key(@held, element), threshold }
    for number in search.find(node.child(index), node.child_shift(shift, index), @key.steps) {
      found.push((element.spot(number.node, number.shift), number))
    }
  }

  found
}

// Returns their events, in no order except that those of an element that has gone come before any
// others in its array. The new block has to have been accepted.
pub fn Followers.report(edit self, root: Node, blocks: Blocks) -> List<Event> {
  spec scene = Scene(root, blocks.before, blocks.after)
  proved require scene.has(scene.root), scene.is_acceptable()
  proved require every _, follower in @by_id { follower.key.suits(root, follower.steps) }
  claim have_terms_of(@by_id, old @by_id)
  claim every event in result {
    (old @by_id).has(event.subscription) and is_true_event(scene, event, old @by_id)
  }

  if @index is none {
    shapes = @by_id.map((_, one) => (one.key.bits, Shape(root, one.steps, one.key)))
    (@index, @rosters) = (KeyIndex(shapes, @allowance), Map())
  }

  index = @index else never
  differences = key_walk.find(root, index, blocks, edit @rosters)

  // It reserves no room, since thresholds may hold most of these back, and a caller may keep it.
  var events = List<Event>()
  for difference in differences {
    element = difference.track.element else panic("a follower's route passes through its key")
    position = index.follower(difference.listener, element.key)
    if position >= @by_id.size { panic("the index is dropped when a follower ends") }
    id = @by_id.key_at(position)
    spec follower = @by_id[id]
    heard = @by_id.value_at(position).hear(id, element, difference, blocks, proof_only(scene))
    event = take heard else continue
    proof key_news.event_is_true(
      scene,
      event,
      old @by_id,
      follower,
      element.key,
      difference.track.pair(difference.node),
      difference.news,
    )
    events.push(event)
  }

  events
}

// Returns none if the threshold holds the difference back.
fn Follower.hear(
  edit self,
  id: Subscription,
  element: Element,
  difference: Difference,
  blocks: Blocks,
  scene: ProofOnly<Scene>,
) -> Event? {
  proved require difference.is_true(scene),
    difference.track.element == element,
    scene.before == blocks.before,
    scene.after == blocks.after
  claim @has_terms_of(old self)
  claim if result is some(event) {
    event.subscription == id
      and tells(
        scene,
        event,
        old self,
        element.key,
        difference.track.pair(difference.node),
        difference.news,
      )
  }

  Difference { node, track, news, .. } = difference
  (kind, old_value, new_value) = match news {
    :number(old_bits, new_bits) => {
      :scalar(scalar) = node.kind else never
      spot = element.spot(node, track.now)
      reported = if node.is_control {
        old_bits
      } else {
        try @pass(spot, scalar, old_bits, new_bits)
      }

      (EventKind.changed, scalar.decode(reported), scalar.decode(new_bits))
    }
    :whole(transition) => {
      if transition.presence is not :after {
        forget(edit @held, element, node, track, blocks.before)
      }

      (was, now) = transition.values(node, blocks.before, track.was, blocks.after, track.now)
      (transition.kind, was, now)
    }
  }

  path = with_key(node.path(track.now), @key.in_path(@steps.size, element.key))
  Event { subscription: id, kind, path, old_value, new_value }
}

// Returns the number's last reported bits, or none if it's too near them to be reported.
inline fn Follower.pass(
  edit self,
  spot: Spot,
  scalar: Scalar,
  old_bits: u64,
  new_bits: u64,
) -> u64? {
  spec last = (old @held).get(spot) else old_bits
  claim if @threshold is some(own) {
    if own.is_reached(scalar, last, new_bits) {
      result == last and not @held.has(spot)
    } else {
      result is none and @held.get(spot) == last
    }
  } else {
    result == old_bits
  }

  claim every other: Spot { other == spot or @held.get(other) == (old @held).get(other) }

  threshold = @threshold else return old_bits
  reported = copy @held.get_or_insert(spot, old_bits)
  if not threshold.is_reached(scalar, reported, new_bits) { return none }
  @held.swap_remove(spot)
  reported
}

// Drops the last reported values in a part that has gone or been replaced, so that they start
// afresh.
fn forget(edit held: Map<Spot, u64>, element: Element, node: Node, track: Track, before: [u8]) {
  spec part = Part(node, track.was)
  proved require track.is_in(node, before.size), track.element == element, part.counts_fit(before)
  decreases part.height()

  if held.is_empty() { return }
  if node.kind is :scalar(_) { held.swap_remove(element.spot(node, track.now)) }

  active = node.active(before, track.was)
  for index in active.start..active.end {
    proof parts.child_is_in(part, before.size, index)
    proof parts.child_is_in(Part(node, track.now), before.size, index)
    forget(edit held, element, node.child(index), track.child(node, index), before)
  }
}
