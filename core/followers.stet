// The subscribers whose selectors have a key, and the index that says who follows each part.

import ./blocks { Blocks }
import ./event { Event, EventKind, Subscription }
import ./key_index { KeyIndex, Shape }
import ./key_walk { Difference, Rosters, Track }
import ./node { Node, NodeId, Span }
import ./path { with_key }
import ./routes { Allowance }
import ./scalar { Scalar }
import ./selector { Key }
import ./threshold { Threshold }
import ./value { Value }

// One number in one element, wherever that lies.
pub data Spot { key: u64, node: NodeId, home: Size }

pub type Follower {
  pub readonly steps: List<Span>,  // These lead to its key's array.
  pub readonly key: Key,
  pub readonly threshold: Threshold?,
  // The last reported value of each number whose changes the threshold has held back. Any other's
  // is the one in the last block. So nothing has to move with an element.
  pub readonly held: Map<Spot, u64> = Map(),
}

// The index is dropped when anyone starts or ends, and built again when it's next needed.
pub type Followers {
  pub readonly by_id: Map<Subscription, Follower> = Map(),
  index: KeyIndex? = none,  // It knows each one by its position in the map.
  rosters: Rosters = Map(),
  allowance: Allowance,
}

// Tests lower the allowance, to share a few followers among several routes.
pub fn Followers.new(allowance: Allowance = Allowance {}) -> Followers { Followers { allowance } }

pub fn Followers.add(
  edit self,
  id: Subscription,
  take steps: List<Span>,
  take key: Key,
  threshold: Threshold?,
) {
  @by_id[id] = Follower { steps, key, threshold }
  @index = none
}

pub fn Followers.remove(edit self, id: Subscription) -> Bool {
  if @by_id.swap_remove(id) is none { return false }
  @index = none
  true
}

// Notes that one has been told all that it follows, as the last block has it.
pub fn Followers.note_all(edit self, id: Subscription) {
  require @by_id.has(id)

  @by_id[id].held = Map()
}

// Returns their events, in no order except that those of an element that has gone come before any
// others in its array. The new block has to have been accepted.
pub fn Followers.report(edit self, root: Node, blocks: Blocks) -> List<Event> {
  if @index is none {
    shapes = @by_id.map((_, one) => (one.key.bits, Shape(root, one.steps, one.key)))
    (@index, @rosters) = (KeyIndex(shapes, @allowance), Map())
  }

  index = @index else never
  differences = key_walk.find(root, index, blocks, edit @rosters)

  var events = List<Event>()
  events.reserve_exact(differences.size)
  for difference in differences {
    key = difference.track.key else panic("a follower's route passes through its key")
    position = index.follower(difference.listener, key)
    id = @by_id.key_at(position)
    heard = @by_id.value_at(position).hear(id, key, difference, blocks)
    if take heard is some(event) { events.push(event) }
  }

  events
}

// Returns none if the threshold holds the difference back.
fn Follower.hear(
  edit self,
  id: Subscription,
  key: u64,
  difference: Difference,
  blocks: Blocks,
) -> Event? {
  Difference { node, track, subject, .. } = difference
  (kind, old_value, new_value) = match subject {
    :number(old_bits, new_bits) => {
      :scalar(scalar) = node.kind else never
      spot = Spot { key, node: node.id, home: track.home }
      reported = if node.is_control {
        old_bits
      } else {
        try @pass(spot, scalar, old_bits, new_bits)
      }

      (EventKind.changed, scalar.decode(reported), scalar.decode(new_bits))
    }
    :whole(transition) => {
      presence = transition.presence
      if presence is not :after { forget(edit @held, key, node, track, blocks.before) }
      (
        transition.kind,
        if presence is :after { Value.inactive } else { node.decode(blocks.before, track.was) },
        if presence is :before { Value.inactive } else { node.decode(blocks.after, track.now) },
      )
    }
  }

  path = with_key(node.path(track.now), @key.in_path(@steps.size, key))
  Event { subscription: id, kind, path, old_value, new_value }
}

// Returns the number's last reported bits, or none if it's too near them to be reported.
inline fn Follower.pass(
  edit self,
  spot: Spot,
  scalar: Scalar,
  old_bits: u64,
  new_bits: u64,
) -> u64? {
  threshold = @threshold else return old_bits
  reported = copy @held.get_or_insert(spot, old_bits)
  if not threshold.is_reached(scalar, reported, new_bits) { return none }
  @held.swap_remove(spot)
  reported
}

// Drops the last reported values in a part that has gone or been replaced, so that they start
// afresh.
fn forget(edit held: Map<Spot, u64>, key: u64, node: Node, track: Track, before: [u8]) {
  if held.is_empty() { return }
  if node.kind is :scalar(_) {
    held.swap_remove(Spot { key, node: node.id, home: track.home })
  }

  active = node.active(before, track.was)
  for index in active.start..active.end {
    forget(edit held, key, node.child(index), track.child(node, index), before)
  }
}
