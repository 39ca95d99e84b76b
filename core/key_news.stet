// What someone who follows a key may be told about two blocks. The claims on `update` are stated in
// this and news.stet. None of it runs.

part proofs/key_news

import ./event { Event, EventKind, Subscription }
import ./followers { Follower }
import ./key_parts { Keyed, Pick, is_key_of }
import ./news { Scene }
import ./node { Node }
import ./parts { Part }
import ./transition { News, Presence, Transition }

// One part, with its shift in each block.
pub spec data Pair { node: Node, old_shift: Int, new_shift: Int }

pub spec fn Pair.was(self) -> Part { Part(@node, @old_shift) }
pub spec fn Pair.now(self) -> Part { Part(@node, @new_shift) }

pub spec fn Pair.side(self, presence: Presence) -> Part {
  if presence is :after { @now() } else { @was() }
}

pub spec fn pair_of(was: Part, now: Part) -> Pair {
  Pair { node: was.node, old_shift: was.shift, new_shift: now.shift }
}

pub spec fn Pair.child(self, index: Int) -> Pair {
  require 0 <= index < @was().child_count()

  pair_of(@was().child(index), @now().child(index))
}

pub spec fn Pair.keeps_child(self, scene: Scene, index: Int) -> Bool {
  @was().uses_child(scene.before, index) and @now().uses_child(scene.after, index)
}

// Whether the target is this part, or one inside it that's active in both blocks.
pub spec fn Pair.keeps(self, scene: Scene, target: Pair) -> Bool {
  decreases @was().height()

  identical(self, target) or any index in 0..@was().child_count() {
    @keeps_child(scene, index) and @child(index).keeps(scene, target)
  }
}

// Whether the element at `was` in the old block and the one at `now` in the new both have the key.
// If it has moved, they're the first that do.
pub spec fn are_one(scene: Scene, keyed: Keyed, key: u64, was: Int, now: Int) -> Bool {
  keyed.array.uses_child(scene.before, was)
    and keyed.array.uses_child(scene.after, now)
    and keyed.key_at(scene.before, was) == key
    and keyed.key_at(scene.after, now) == key
    and (was == now or (keyed.is_first(scene.before, was) and keyed.is_first(scene.after, now)))
}

// Whether the part is active in both blocks, in the element that has the key.
pub spec fn stays(scene: Scene, key: u64, pair: Pair) -> Bool {
  opaque

  any keyed: Keyed {
    is_key_of(keyed.field, keyed.array.node)
      and scene.keeps(keyed.array)
      and any was in 0..keyed.array.child_count() {
        any now in 0..keyed.array.child_count() {
          are_one(scene, keyed, key, was, now)
            and pair_of(keyed.array.child(was), keyed.array.child(now)).keeps(scene, pair)
        }
      }
  }
}

// What has happened to such a part itself, leaving aside its children.
pub spec fn Pair.news(self, scene: Scene) -> News? {
  (was, now) = (@was(), @now())
  match @node.kind {
    :scalar(scalar) => {
      (old_bits, new_bits) = (was.bits_in(scene.before), now.bits_in(scene.after))
      if scalar.differs(old_bits, new_bits) { News.number(old_bits, new_bits) } else { none }
    }
    :text | :bytes if was.string_in(scene.before) != now.string_in(scene.after) =>
      News.whole(Transition { kind: :changed, presence: :both })
    :union(_) if was.control_in(scene.before) != now.control_in(scene.after) =>
      News.whole(Transition { kind: :replaced, presence: :both })
    else => none
  }
}

spec fn kind_of_switch(outer: Node, presence: Presence) -> EventKind {
  if outer.kind is :union(_) { :replaced } else if presence is :after { :added } else { :removed }
}

// Whether a new count or tag has made this child active, or inactive.
pub spec fn Pair.switches(self, scene: Scene, index: Int, transition: Transition) -> Bool {
  presence = transition.presence
  presence is not :both
    and @was().uses_child(scene.before, index) == (presence is :before)
    and @now().uses_child(scene.after, index) == (presence is :after)
    and transition.kind == kind_of_switch(@node, presence)
}

// Whether the element has a key that the array has in just one block, or else came or went with it.
pub spec fn switches_key(
  scene: Scene,
  keyed: Keyed,
  key: u64,
  index: Int,
  transition: Transition,
) -> Bool {
  presence = transition.presence
  is_key_of(keyed.field, keyed.array.node)
    and presence is not :both
    and keyed.is_first(scene.block_with(presence), index)
    and keyed.key_at(scene.block_with(presence), index) == key
    and (scene.comes_or_goes(keyed.array, transition)
      or (scene.keeps(keyed.array)
        and not keyed.has(scene.block_without(presence), key)
        and transition.kind == kind_of_switch(keyed.array.node, presence)))
}

// Whether the part came or went, either inside the element that has the key or along with it.
pub spec fn comes_or_goes(scene: Scene, key: u64, part: Part, transition: Transition) -> Bool {
  opaque

  block = scene.block_with(transition.presence)
  (any outer: Pair {
    stays(scene, key, outer) and any index in 0..outer.was().child_count() {
      outer.switches(scene, index, transition)
        and outer.side(transition.presence).child(index).uses(block, part)
    }
  })
    or any keyed: Keyed {
      any index in 0..keyed.array.child_count() {
        switches_key(scene, keyed, key, index, transition)
          and keyed.array.child(index).uses(block, part)
      }
    }
}

pub spec fn is_true(scene: Scene, key: u64, pair: Pair, news: News) -> Bool {
  (stays(scene, key, pair) and pair.news(scene) == news)
    or (news is :whole(transition)
      and comes_or_goes(scene, key, pair.side(transition.presence), transition))
}

// Whether the event has the part's path and key, and the values that go with the news.
pub spec fn tells(
  scene: Scene,
  event: Event,
  follower: Follower,
  key: u64,
  pair: Pair,
  news: News,
) -> Bool {
  Pick { part: pair.now(), key: follower.key.field.scalar.integer(key) }.has_path(event.path)
    and match news {
      :number(old_bits, new_bits) => event.kind is :changed
        and pair.node.kind is :scalar(scalar)
        and identical(event.new_value, scalar.decode(new_bits))
        and if follower.threshold is some(threshold) and not pair.node.is_control {
          any reported: u64 {
            identical(event.old_value, scalar.decode(reported))
              and threshold.is_reached(scalar, reported, new_bits)
          }
        } else {
          identical(event.old_value, scalar.decode(old_bits))
        }
      :whole(transition) => event.kind == transition.kind
        and (if transition.presence is :after {
          event.old_value is :inactive
        } else {
          pair.was().holds(scene.before, event.old_value)
        })
        and (if transition.presence is :before {
          event.new_value is :inactive
        } else {
          pair.now().holds(scene.after, event.new_value)
        })
    }
}

// Whether the event tells one of the followers of something that happened to one element.
pub spec fn is_true_event(
  scene: Scene,
  event: Event,
  followers: Map<Subscription, Follower>,
) -> Bool {
  opaque

  followers.get(event.subscription) is some(follower) and any key: u64 {
    any pair: Pair {
      any news: News {
        is_true(scene, key, pair, news) and tells(scene, event, follower, key, pair, news)
      }
    }
  }
}

// Whether that goes for each of the events that's for a follower.
pub spec fn are_true_events(
  scene: Scene,
  events: [Event],
  followers: Map<Subscription, Follower>,
) -> Bool {
  every event in events {
    not followers.has(event.subscription) or is_true_event(scene, event, followers)
  }
}

// The events that go to those who don't follow a key, in their order.
pub spec fn by_index(events: [Event], followers: Map<Subscription, Follower>) -> [Event] {
  events.filter(event => not followers.has(event.subscription))
}
