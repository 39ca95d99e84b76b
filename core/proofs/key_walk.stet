// What each step of the walk by key needs, and how it passes that on to the next.

part of key_walk

pub spec fn Track.key(self) -> u64? { @element?.key }
pub spec fn Track.pair(self, node: Node) -> Pair { Pair { node, old_shift: @was, new_shift: @now } }

// The part is in both blocks, though it needn't be active.
pub spec fn Track.is_in(self, node: Node, size: Int) -> Bool {
  Part(node, @was).is_in(size)
    and Part(node, @now).is_in(size)
    and size <= Size.max_items()
    and if @element is some(own) { own.distance <= @now } else { @was == @now }
}

// Whether its counts fit in the blocks where it's active.
pub spec fn Track.fits(self, node: Node, scene: Scene, presence: Presence) -> Bool {
  scene.before.size == scene.after.size
    and @is_in(node, scene.after.size)
    and (presence is :after or Part(node, @was).counts_fit(scene.before))
    and (presence is :before or Part(node, @now).counts_fit(scene.after))
}

pub spec fn Difference.is_true(self, scene: Scene) -> Bool {
  @track.fits(@node, scene, if @news is :whole(transition) { transition.presence } else { :both })
    and is_news(scene, @track.key(), @track.pair(@node), @news)
}

pub spec fn are_true(differences: [Difference], scene: Scene) -> Bool {
  every difference in differences { difference.is_true(scene) }
}

spec fn KeyWalk.can_visit(self, node: Node, track: Track) -> Bool {
  track.fits(node, @scene, :both) and is_kept(@scene, track.key(), track.pair(node))
}

spec fn KeyWalk.can_visit_keys(self, array: Node, track: Track, field: KeyField) -> Bool {
  @can_visit(array, track) and track.element is none and is_key_of(field, array)
}

spec fn KeyWalk.can_switch(self, node: Node, track: Track, transition: Transition) -> Bool {
  transition.presence is not :both
    and track.fits(node, @scene, transition.presence)
    and is_switched(@scene, track.key(), track.pair(node), transition)
}

// The part has come or gone, or else it's a union with a new tag.
spec fn KeyWalk.can_switch_inside(self, node: Node, track: Track, transition: Transition) -> Bool {
  @can_switch(node, track, transition)
    or (@can_visit(node, track)
      and node.kind is :union(_)
      and Part(node, track.was).control_in(@scene.before)
        != Part(node, track.now).control_in(@scene.after)
      and transition.kind is :replaced
      and transition.presence is not :both)
}

// Whether `inner` is the track of this child.
pub spec fn Track.has_child(self, node: Node, index: Int, inner: Track) -> Bool {
  0 <= index < Part(node, @was).child_count()
    and inner.element == @element
    and inner.was == Part(node, @was).child(index).shift
    and inner.now == Part(node, @now).child(index).shift
}

proof fn KeyWalk.enter(self, node: Node, track: Track, index: Int, inner: Track) {
  spec pair = track.pair(node)

  require @can_visit(node, track),
    track.has_child(node, index, inner),
    pair.keeps_child(@scene, index)

  claim @can_visit(pair.child(index).node, inner)

  parts.child_is_in(pair.was(), @scene.after.size, index)
  parts.child_is_in(pair.now(), @scene.after.size, index)
  key_news.keep_child(@scene, track.key(), pair, index)
}

proof fn KeyWalk.enter_switched(
  self,
  node: Node,
  track: Track,
  index: Int,
  inner: Track,
  transition: Transition,
) {
  spec pair = track.pair(node)

  require track.has_child(node, index, inner)
  require (@can_visit(node, track) and pair.switches(@scene, index, transition))
    or (@can_switch_inside(node, track, transition)
      and pair.side(transition.presence).uses_child(@scene.block_with(transition.presence), index))

  claim @can_switch(pair.child(index).node, inner, transition)

  parts.child_is_in(pair.was(), @scene.after.size, index)
  parts.child_is_in(pair.now(), @scene.after.size, index)
  if @can_visit(node, track) and pair.switches(@scene, index, transition) {
    key_news.switch_child(@scene, track.key(), pair, index, transition)
  } else {
    key_news.go_inside(@scene, track.key(), pair, index, transition)
  }
}

// Whether `inner` is the track of the element that has this key and these positions.
spec fn Track.has_element(self, array: Part, key: u64, was: Int, now: Int, inner: Track) -> Bool {
  0 <= was < array.child_count()
    and 0 <= now < array.child_count()
    and inner.key() == key
    and inner.was == array.child(was).shift
    and inner.now == array.child(now).shift
    and inner.element?.distance == inner.now - @now
}

proof fn KeyWalk.enter_element(
  self,
  keyed: Keyed,
  track: Track,
  key: u64,
  was: Int,
  now: Int,
  inner: Track,
) {
  require @can_visit_keys(keyed.array.node, track, keyed.field), keyed.array.shift == track.now
  require key_news.are_one(@scene, keyed, key, was, now),
    track.has_element(keyed.array, key, was, now, inner)
  claim @can_visit(keyed.array.node.children[0], inner)

  parts.child_is_in(keyed.array, @scene.after.size, was)
  parts.child_is_in(keyed.array, @scene.after.size, now)
  key_news.keep_element(@scene, keyed, key, was, now)
}

proof fn KeyWalk.enter_switched_element(
  self,
  keyed: Keyed,
  track: Track,
  key: u64,
  index: Int,
  inner: Track,
  transition: Transition,
) {
  spec (array, block) = (keyed.array.node, @scene.block_with(transition.presence))

  require is_key_of(keyed.field, array), keyed.array.shift == track.now, track.element is none
  require keyed.is_first(block, index), keyed.key_at(block, index) == key
  require track.has_element(keyed.array, key, index, index, inner)
  require @can_switch(array, track, transition)
    or (@can_visit(array, track)
      and (transition == addition or transition == removal)
      and not keyed.has(@scene.block_without(transition.presence), key))

  claim @can_switch(array.children[0], inner, transition)

  parts.child_is_in(keyed.array, @scene.after.size, index)
  key_news.switch_element(@scene, keyed, key, index, transition)
}

// What a matching says of the blocks.

spec fn is_matching_of(matching: Matching, keyed: Keyed, scene: Scene) -> Bool {
  matching.is_right()
    and keyed.is_in(scene.before)
    and keyed.is_in(scene.after)
    and keyed.has_keys(scene.before, matching.earlier)
    and keyed.has_keys(scene.after, matching.roster.keys)
}

proof fn has_source(keyed: Keyed, scene: Scene, matching: Matching, index: Int) {
  spec key = keyed.key_at(scene.after, index)

  require is_matching_of(matching, keyed, scene), is_first(matching.roster.keys, index)

  claim keyed.is_first(scene.after, index)
  claim if matching.sources[index] is some(earlier) {
    key_news.are_one(scene, keyed, key, earlier, index)
  } else {
    not keyed.has(scene.before, key)
  }
}
