// The steps by which the walk by key knows that what it finds is true.

part of key_news

// Outside the key's array there's no key, and a part has the same place in both blocks.
pub spec fn is_kept(scene: Scene, key: u64?, pair: Pair) -> Bool {
  opaque

  if key is some(own) {
    stays(scene, own, pair)
  } else {
    pair.old_shift == pair.new_shift and scene.keeps(pair.was())
  }
}

pub spec fn is_switched(scene: Scene, key: u64?, pair: Pair, transition: Transition) -> Bool {
  opaque

  part = pair.side(transition.presence)
  if key is some(own) {
    comes_or_goes(scene, own, part, transition)
  } else {
    pair.old_shift == pair.new_shift and scene.comes_or_goes(part, transition)
  }
}

pub spec fn is_news(scene: Scene, key: u64?, pair: Pair, news: News) -> Bool {
  (is_kept(scene, key, pair) and pair.news(scene) == news)
    or (news is :whole(transition) and is_switched(scene, key, pair, transition))
}

proof fn Pair.keeps_more(self, scene: Scene, pair: Pair, index: Int) {
  decreases @was().height()
  require @keeps(scene, pair), pair.keeps_child(scene, index)
  claim @keeps(scene, pair.child(index))

  prove every i in 0..@was().child_count() {
    if @keeps_child(scene, i) and @child(i).keeps(scene, pair) {
      @child(i).keeps(scene, pair.child(index))
    }
  } by {
    @child(i).keeps_more(scene, pair, index)
  }
}

pub proof fn keep_child(scene: Scene, key: u64?, pair: Pair, index: Int) {
  require is_kept(scene, key, pair), pair.keeps_child(scene, index)
  claim is_kept(scene, key, pair.child(index))

  if key is none {
    parts.keeps_child(scene.root, scene.before, scene.after, pair.was(), index)
  }

  prove every outer: Pair {
    if outer.keeps(scene, pair) { outer.keeps(scene, pair.child(index)) }
  } by {
    outer.keeps_more(scene, pair, index)
  }
}

pub proof fn keep_element(scene: Scene, keyed: Keyed, key: u64, was: Int, now: Int) {
  require is_key_of(keyed.field, keyed.array.node),
    is_kept(scene, none, pair_of(keyed.array, keyed.array))
  require are_one(scene, keyed, key, was, now)

  spec pair = pair_of(keyed.array.child(was), keyed.array.child(now))
  claim is_kept(scene, key, pair)

  prove pair.keeps(scene, pair)
}

pub proof fn switch_child(scene: Scene, key: u64?, pair: Pair, index: Int, transition: Transition) {
  require is_kept(scene, key, pair), pair.switches(scene, index, transition)
  claim is_switched(scene, key, pair.child(index), transition)

  spec child = pair.side(transition.presence).child(index)
  prove child.uses(scene.block_with(transition.presence), child)
}

pub proof fn switch_element(
  scene: Scene,
  keyed: Keyed,
  key: u64,
  index: Int,
  transition: Transition,
) {
  spec (array, presence) = (pair_of(keyed.array, keyed.array), transition.presence)

  require is_key_of(keyed.field, keyed.array.node), presence is not :both
  require keyed.is_first(scene.block_with(presence), index),
    keyed.key_at(scene.block_with(presence), index) == key
  require is_switched(scene, none, array, transition)
    or (is_kept(scene, none, array)
      and not keyed.has(scene.block_without(presence), key)
      and transition.kind == kind_of_switch(array.node, presence))

  claim is_switched(scene, key, array.child(index), transition)

  spec child = keyed.array.child(index)
  prove child.uses(scene.block_with(presence), child)
    and switches_key(scene, keyed, key, index, transition)
}

pub proof fn go_inside(scene: Scene, key: u64?, pair: Pair, index: Int, transition: Transition) {
  spec (part, block) = (pair.side(transition.presence), scene.block_with(transition.presence))

  require is_switched(scene, key, pair, transition), part.uses_child(block, index)

  claim is_switched(scene, key, pair.child(index), transition)

  if key is none { scene.go_inside(part, transition) }
  prove every outer: Part {
    if outer.uses(block, part) { outer.uses(block, part.child(index)) }
  } by {
    parts.keeps_child(outer, block, block, part, index)
  }
}

pub proof fn event_is_true(
  scene: Scene,
  event: Event,
  followers: Map<Subscription, Follower>,
  follower: Follower,
  key: u64,
  pair: Pair,
  news: News,
) {
  require is_news(scene, key, pair, news), tells(scene, event, follower, key, pair, news)
  require followers.get(event.subscription) is some(own) and own.has_terms_of(follower)
  claim is_true_event(scene, event, followers)
}

// Two blocks that are the same where they're active have no news.

pub proof fn same_again(part: Part, a: [u8], b: [u8], c: [u8]) {
  decreases part.height()
  require part.is_same(a, b), part.is_same(b, c)
  claim part.is_same(a, c)

  prove every index in 0..part.child_count() {
    if part.uses_child(a, index) { part.child(index).is_same(a, c) }
  } by {
    same_again(part.child(index), a, b, c)
  }
}

spec fn Pair.is_still(self, scene: Scene) -> Bool {
  @old_shift == @new_shift and @was().is_same(scene.before, scene.after)
}

proof fn Pair.is_still_inside(self, scene: Scene, target: Pair) {
  decreases @was().height()
  require @is_still(scene), @keeps(scene, target)
  claim target.is_still(scene)

  prove every index in 0..@was().child_count() {
    if @keeps_child(scene, index) and @child(index).keeps(scene, target) { target.is_still(scene) }
  } by {
    @child(index).is_still_inside(scene, target)
  }
}

proof fn what_stays_is_still(scene: Scene, key: u64, pair: Pair) {
  require scene.root.is_same(scene.before, scene.after), stays(scene, key, pair)
  claim pair.is_still(scene)

  prove every keyed: Keyed {
    every was in 0..keyed.array.child_count() {
      every now in 0..keyed.array.child_count() {
        if is_key_of(keyed.field, keyed.array.node)
            and scene.keeps(keyed.array)
            and are_one(scene, keyed, key, was, now)
            and pair_of(keyed.array.child(was), keyed.array.child(now)).keeps(scene, pair) {
          pair.is_still(scene)
        }
      }
    }
  } by {
    parts.same_keeps(scene.root, scene.before, scene.after, scene.after, keyed.array)
    keyed.same_keys(scene.before, scene.after)

    // The same element is the first with the key in both blocks.
    prove was == now
    pair_of(keyed.array.child(was), keyed.array.child(now)).is_still_inside(scene, pair)
  }
}

proof fn no_key_switches(scene: Scene, keyed: Keyed, key: u64, index: Int, transition: Transition) {
  require scene.root.is_same(scene.before, scene.after)
  claim not switches_key(scene, keyed, key, index, transition)

  prove every part: Part {
    if scene.keeps(part) {
      part.is_same(scene.before, scene.after) and not part.differs(scene.before, scene.after)
    }
  } by {
    parts.same_keeps(scene.root, scene.before, scene.after, scene.after, part)
  }

  if scene.keeps(keyed.array) and is_key_of(keyed.field, keyed.array.node) {
    keyed.same_keys(scene.before, scene.after)
  }
}

pub proof fn same_blocks_give_no_event(
  scene: Scene,
  event: Event,
  followers: Map<Subscription, Follower>,
) {
  require scene.root.is_same(scene.before, scene.after)
  claim not is_true_event(scene, event, followers)

  prove every key: u64 {
    every pair: Pair {
      if stays(scene, key, pair) {
        pair.is_still(scene) and not pair.was().differs(scene.before, scene.after)
      }
    }
  } by {
    what_stays_is_still(scene, key, pair)
  }

  prove every keyed: Keyed {
    every key: u64 {
      every index: Int {
        every transition: Transition { not switches_key(scene, keyed, key, index, transition) }
      }
    }
  } by {
    no_key_switches(scene, keyed, key, index, transition)
  }
}
