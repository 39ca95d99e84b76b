// The subscribers whose selectors have a key, and the index that says who follows each part.

import ./event { Event, Subscription }
import ./key_walk { Difference, by_position, other_keys }
import ./node { Node, Span }
import ./path { with_key }
import ./route { Selection, past_every_child }
import ./routes { Allowance, Routes }
import ./selector { Key }

// Its steps lead to its key's array.
pub type Follower { pub readonly steps: List<Span>, pub readonly key: Key }

// A listener is a position in the map of followers.
type Index { routes: Routes, slots: Map<i128, Size> }

// The index is dropped when anyone starts or ends, and built again when it's next needed.
pub type Followers {
  pub readonly by_id: Map<Subscription, Follower> = Map(),
  index: Index? = none,
  allowance: Allowance,
}

// Tests lower the allowance, to share a few followers among several routes.
pub fn Followers.new(allowance: Allowance = Allowance {}) -> Followers { Followers { allowance } }

pub fn Followers.add(edit self, id: Subscription, take steps: List<Span>, take key: Key) {
  @by_id[id] = Follower { steps, key }
  @index = none
}

pub fn Followers.remove(edit self, id: Subscription) -> Bool {
  if @by_id.swap_remove(id) is none { return false }
  @index = none
  true
}

fn Followers.build_index(self, root: Node) -> Index {
  var selections = List<Selection>(), slots = Map<i128, Size>()
  for _, follower in @by_id {
    var keys = Span { start: 0, end: past_every_child }
    if follower.key.number is some(number) {
      slot = slots.get_or_insert(number, other_keys + 1 + slots.size)
      keys = Span { start: slot, end: slot + 1 }
    }

    selections.push(Selection {
      listener: selections.size,
      steps: follower.route_steps(root, keys),
    })
  }

  Index { routes: Routes(selections, @allowance), slots }
}

// Returns its steps in the form that key_walk.stet follows.
fn Follower.route_steps(self, root: Node, keys: Span) -> List<Span> {
  var steps = List<Span>()
  var node: read Node = root
  for step in @steps {
    if node.kind is :array(_) {
      steps.push(Span { start: by_position, end: by_position + 1 })
    }

    steps.push(step)
    node = node.child(step.start)
  }

  steps + [Span { start: @key.field.id, end: Size(@key.field.id) + 1 }, keys] + @key.steps
}

// Returns their events, in no order except that those of an element that has gone come before any
// others in its array. The new block has to have been accepted.
pub fn Followers.report(edit self, root: Node, before: [u8], after: [u8]) -> List<Event> {
  if @index is none { @index = @build_index(root) }
  index = @index else never
  differences = key_walk.find(root, index.routes.start(), index.slots, before, after)

  var events = List<Event>()
  events.reserve_exact(differences.size)
  for difference in differences {
    id = @by_id.key_at(difference.listener)
    events.push(@by_id.value_at(difference.listener).hear(id, difference, before, after))
  }

  events
}

fn Follower.hear(
  self,
  id: Subscription,
  difference: Difference,
  before: [u8],
  after: [u8],
) -> Event {
  Difference { node, shift, track, transition, .. } = difference
  key = track.key else panic("a follower's route passes through its key")
  (was, now) = (shift + track.was, shift + track.now)
  path = node.path(if transition.presence is :before { was } else { now })
  Event {
    subscription: id,
    kind: transition.kind,
    path: with_key(path, @key.in_path(@steps.size, key)),
    old_value: if transition.presence is :after { :inactive } else { node.decode(before, was) },
    new_value: if transition.presence is :before { :inactive } else { node.decode(after, now) },
  }
}
