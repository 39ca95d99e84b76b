// The subscribers whose selectors have a key, and the index that says who follows each part.

import ./event { Event, Subscription }
import ./key_walk { Difference, by_position, other_keys }
import ./node { Node, NodeId, Span }
import ./path { with_key }
import ./route { Selection, past_every_child }
import ./routes { Allowance, Routes }
import ./selector { Key }
import ./threshold { Threshold }
import ./value { Value }

// One number in one element, wherever that lies. The shift is a difference's.
pub data Spot { key: i128, node: NodeId, shift: Size }

pub type Follower {
  pub readonly steps: List<Span>,  // These lead to its key's array.
  pub readonly key: Key,
  pub readonly threshold: Threshold?,
  // The last reported value of each number whose changes the threshold has held back. Any other's
  // is the one in the last block. So nothing has to move with an element.
  pub readonly held: Map<Spot, u64> = Map(),
}

// A listener is a position in the map of followers.
type Index { routes: Routes, slots: Map<i128, Size> }

// The index is dropped when anyone starts or ends, and built again when it's next needed.
pub type Followers {
  pub readonly by_id: Map<Subscription, Follower> = Map(),
  index: Index? = none,
  allowance: Allowance,
}

// Tests lower the allowance, to share a few followers among several routes.
pub fn Followers.new(allowance: Allowance = Allowance {}) -> Followers { Followers { allowance } }

pub fn Followers.add(
  edit self,
  id: Subscription,
  take steps: List<Span>,
  take key: Key,
  threshold: Threshold?,
) {
  @by_id[id] = Follower { steps, key, threshold }
  @index = none
}

pub fn Followers.remove(edit self, id: Subscription) -> Bool {
  if @by_id.swap_remove(id) is none { return false }
  @index = none
  true
}

// Notes that one has been told all that it follows, as the last block has it.
pub fn Followers.note_all(edit self, id: Subscription) {
  require @by_id.has(id)

  @by_id[id].held = Map()
}

fn Followers.build_index(self, root: Node) -> Index {
  var selections = List<Selection>(), slots = Map<i128, Size>()
  for _, follower in @by_id {
    var keys = Span { start: 0, end: past_every_child }
    if follower.key.number is some(number) {
      slot = slots.get_or_insert(number, other_keys + 1 + slots.size)
      keys = Span { start: slot, end: slot + 1 }
    }

    selections.push(Selection {
      listener: selections.size,
      steps: follower.route_steps(root, keys),
    })
  }

  Index { routes: Routes(selections, @allowance), slots }
}

// Returns its steps in the form that key_walk.stet follows.
fn Follower.route_steps(self, root: Node, keys: Span) -> List<Span> {
  var steps = List<Span>()
  var node: read Node = root
  for step in @steps {
    if node.kind is :array(_) {
      steps.push(Span { start: by_position, end: by_position + 1 })
    }

    steps.push(step)
    node = node.child(step.start)
  }

  steps + [Span { start: @key.field.id, end: Size(@key.field.id) + 1 }, keys] + @key.steps
}

// Returns their events, in no order except that those of an element that has gone come before any
// others in its array. The new block has to have been accepted.
pub fn Followers.report(
  edit self,
  root: Node,
  before: [u8],
  after: [u8],
  marks: [u8],
) -> List<Event> {
  if @index is none { @index = @build_index(root) }
  index = @index else never
  differences = key_walk.find(root, index.routes.start(), index.slots, before, after, marks)

  var events = List<Event>()
  events.reserve_exact(differences.size)
  for difference in differences {
    id = @by_id.key_at(difference.listener)
    heard = @by_id.value_at(difference.listener).hear(id, difference, before, after)
    if take heard is some(event) { events.push(event) }
  }

  events
}

// Returns none if the threshold holds the difference back.
fn Follower.hear(
  edit self,
  id: Subscription,
  difference: Difference,
  before: [u8],
  after: [u8],
) -> Event? {
  Difference { node, shift, track, transition, .. } = difference
  key = track.key else panic("a follower's route passes through its key")
  (was, now) = (shift + track.was, shift + track.now)
  var old_value = if transition.presence is :after {
    Value.inactive
  } else {
    node.decode(before, was)
  }

  if transition.kind is :changed and node.kind is :scalar(scalar) {
    if @threshold is some(threshold) and not node.is_control {
      spot = Spot { key, node: node.id, shift }
      reported = @held.get_or_insert(spot, scalar.load(before, node.offset + was))
      if not threshold.is_reached(scalar, reported, scalar.load(after, node.offset + now)) {
        return none
      }

      old_value = scalar.decode(reported)
      @held.swap_remove(spot)
    }
  } else if transition.presence is not :after {
    forget(edit @held, key, node, shift, track.was, before)
  }

  Event {
    subscription: id,
    kind: transition.kind,
    path: with_key(node.path(now), @key.in_path(@steps.size, key)),
    old_value,
    new_value: if transition.presence is :before { :inactive } else { node.decode(after, now) },
  }
}

// Drops the last reported values in a part that has gone or been replaced, so that they start
// afresh.
fn forget(
  edit held: Map<Spot, u64>,
  key: i128,
  node: Node,
  shift: Size,
  distance: Size,
  before: [u8],
) {
  if held.is_empty() { return }
  if node.kind is :scalar(_) { held.swap_remove(Spot { key, node: node.id, shift }) }
  active = node.active(before, shift + distance)
  for index in active.start..active.end {
    forget(edit held, key, node.child(index), node.child_shift(shift, index), distance, before)
  }
}
