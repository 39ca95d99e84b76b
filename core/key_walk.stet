// Compares each element that's followed by key with its own earlier self. It runs once the block
// has been accepted, and shares no state with the walk in walk.stet.

part proofs/key_walk

import parallel
import ./key_blocks { Blocks }
import ./key_index { KeyIndex, by_position }
import ./key_news { Pair, is_kept, is_news, is_switched }
import ./key_parts { Keyed, is_key_of }
import ./key_spots { Element }
import ./keys { KeyField, Matching, Roster, is_first }
import ./news { Scene }
import ./node { Node, NodeId, Span }
import ./parts { Part }
import ./routes { Trail }
import ./transition as transitions {
  News, Presence, Transition, addition, change, removal, replacement, switch_in, switch_out,
}

// A part of an element, with its shift in each block. An element that's in just one block has the
// same shift for both. Outside the key's array there's no element, and nothing moves.
pub data Track { element: Element?, was: Size, now: Size }

pub inline fn Track.child(self, node: Node, index: Size) -> Track {
  proved require any size: Int { @is_in(node, size) }, index < Part(node, 0).child_count()
  claim @has_child(node, index, result)

  Track { ..self, was: node.child_shift(@was, index), now: node.child_shift(@now, index) }
}

// The track of an element of the array that has this one, given its position in each block.
inline fn Track.to_element(self, array: Node, key: u64, was: Size, now: Size) -> Track {
  spec part = Part(array, @now)
  proved require array.kind is :array(_),
    @was == @now,
    part.end() <= Size.max_items(),
    max(was, now) < part.child_count()
  claim @has_element(part, key, was, now, result)

  Track {
    element: Element(array, now, key),
    was: array.child_shift(@was, was),
    now: array.child_shift(@now, now),
  }
}

pub data Difference { listener: Size, node: read Node, track: Track, news: News }

// The last block's rosters, by the key field's id and the array's shift. They spare a search for
// repeated keys. A walk keeps them up to date for the arrays that its routes lead to.
pub type Rosters = Map<(NodeId, Size), Roster>

type KeyWalk { blocks: read Blocks, index: read KeyIndex, scene: ProofOnly<Scene> }
  claim @scene.before == @blocks.before and @scene.after == @blocks.after

type Found { differences: List<Difference> = [], rosters: Rosters = Map(), scene: ProofOnly<Scene> }
  // Nothing is found that didn't happen.
  claim are_true(@differences, @scene)

// In each array, the elements that have gone come first.
pub fn find(
  root: Node,
  index: KeyIndex,
  blocks: Blocks,
  edit rosters: Rosters,
) -> List<Difference> {
  from root
  spec scene = Scene(root, blocks.before, blocks.after)
  proved require scene.has(scene.root), scene.is_acceptable()
  claim are_true(result, scene)

  var found = Found { rosters: replace(edit rosters, Map()), scene: proof_only(scene) }
  track = Track { element: none, was: 0, now: 0 }
  KeyWalk { blocks, index, scene: proof_only(scene) }.visit(
    root,
    track,
    index.routes.start(),
    edit found,
  )
  rosters = take found.rosters
  take found.differences
}

// Visits a part that's active in both blocks.
fn KeyWalk.visit(self, node: Node, track: Track, trail: Trail, edit found: Found) {
  from node
  proved require @can_visit(node, track), identical(found.scene, @scene)

  if not trail.may_be_watched() { return }
  (before, after) = (@blocks.before, @blocks.after)
  match node.kind {
    :scalar(scalar) => {
      old_bits = scalar.load(before, node.offset + track.was)
      new_bits = scalar.load(after, node.offset + track.now)
      if scalar.differs(old_bits, new_bits) {
        found.add(trail, node, track, :number(old_bits, new_bits))
      }
    }
    :text | :bytes => if node.active_bytes(before, track.was)
        != node.active_bytes(after, track.now) {
      found.add(trail, node, track, :whole(change))
    }
    :record => @visit_children(node, track, trail, node.children.size, edit found)
    :array(_) => if track.element is none {
      for (field, by_key) in @key_fields(node, trail) {
        @visit_keys(node, track, field, by_key, edit found)
      }

      @visit_array(node, track, trail.child(by_position), edit found)
    } else {
      @visit_array(node, track, trail, edit found)
    }
    :union(_) => if node.tag(before, track.was) == node.tag(after, track.now) {
      active = node.active(after, track.now)
      if active.start < active.end {
        proof @enter(node, track, active.start, track)
        @visit(node.child(active.start), track, trail.child(active.start), edit found)
      }
    } else {
      found.add(trail, node, track, :whole(replacement))
      @switch_inside(node, track, trail, switch_out, edit found)
      @switch_inside(node, track, trail, switch_in, edit found)
    }
  }
}

// Compares the elements that have the same position.
fn KeyWalk.visit_array(self, node: Node, track: Track, trail: Trail, edit found: Found) {
  from node
  proved require @can_visit(node, track), node.kind is :array(_), identical(found.scene, @scene)

  if not trail.may_be_watched() { return }
  old_count = node.active(@blocks.before, track.was).end
  new_count = node.active(@blocks.after, track.now).end
  @visit_children(node, track, trail, min(old_count, new_count), edit found)

  transition = if new_count > old_count { addition } else { removal }
  for index in min(old_count, new_count)..max(old_count, new_count) {
    inner = track.child(node, index)
    proof @enter_switched(node, track, index, inner, transition)
    @switch(node.child(index), inner, trail.child(index), transition, edit found)
  }
}

fn KeyWalk.visit_children(
  self,
  node: Node,
  track: Track,
  trail: Trail,
  count: Size,
  edit found: Found,
) {
  from node
  proved require @can_visit(node, track),
    node.kind is :record | :array(_),
    identical(found.scene, @scene)
  proved require every index in 0..count { track.pair(node).keeps_child(@scene, index) }

  var scan = @blocks.scan(node, track.was, track.now, Span { start: 0, end: count })
  for _ in 0..count {
    invariant scan.is_of(node, track.was, track.now) and scan.left.end == count

    index = @blocks.next_child(node, edit scan) else break
    inner = track.child(node, index)
    proof @enter(node, track, index, inner)
    @visit(node.child(index), inner, trail.child(index), edit found)
  }
}

// Compares the elements that have the same key. Usually every key is where it was.
fn KeyWalk.visit_keys(
  self,
  array: Node,
  track: Track,
  field: KeyField,
  trail: Trail,
  edit found: Found,
) {
  from array
  proved require @can_visit_keys(array, track, field), identical(found.scene, @scene)

  place = (field.id, track.now)
  kept = found.rosters.swap_remove(place)

  // An array that nobody follows mustn't get a roster, since no walk would see that array go.
  if kept is none and not trail.is_watched() { return }
  roster = take kept else Roster(field.read_all(array, @blocks.before, track.was))
  count = array.active(@blocks.after, track.now).end
  if count == array.active(@blocks.before, track.was).end {
    results = parallel.map(
      @blocks.stretches(array, count),
      stretch => @compare_in_place(array, track, field, trail, roster, stretch),
    )
    if results.all(one => one is not none) {
      for one in take results { found.add_all(one else never) }
      found.rosters[place] = roster
      return
    }
  }

  later = @match_keys(array, track, field, trail, roster, edit found)
  found.rosters[place] = later
}

// Compares them when any may have come, gone or moved, and returns the new block's roster.
fn KeyWalk.match_keys(
  self,
  array: Node,
  track: Track,
  field: KeyField,
  trail: Trail,
  take roster: Roster,
  edit found: Found,
) -> Roster {
  from array
  spec keyed = Keyed(Part(array, track.now), field)
  proved require @can_visit_keys(array, track, field), identical(found.scene, @scene)

  // What's reported here then depends on the blocks alone, and not on how the rosters were kept.
  old_keys = field.read_all(array, @blocks.before, track.was)
  earlier = if roster.keys == old_keys { roster } else { Roster(old_keys) }
  matching = earlier.match_with(field.read_all(array, @blocks.after, track.now))
  for index, key in earlier.keys {
    if earlier.is_first[index] and not matching.stays[index] {
      inner = track.to_element(array, key, index, index)
      proof @enter_switched_element(keyed, track, key, index, inner, removal)
      @switch(array.child(0), inner, @trail_for(key, trail), removal, edit found)
    }
  }

  results = parallel.map(
    @blocks.stretches(array, matching.roster.keys.size),
    stretch => @compare_moved(array, track, field, trail, matching, stretch),
  )
  for one in take results { found.add_all(one) }
  take matching.roster
}

// Returns none unless each of these positions has the same key in both blocks.
fn KeyWalk.compare_in_place(
  self,
  array: Node,
  track: Track,
  field: KeyField,
  trail: Trail,
  roster: Roster,
  stretch: Span,
) -> List<Difference>? {
  from array
  spec keyed = Keyed(Part(array, track.now), field)
  proved require @can_visit_keys(array, track, field),
    stretch.end <= keyed.array.control_in(@scene.before) == keyed.array.control_in(@scene.after)
  claim if result is some(differences) { are_true(differences, @scene) }

  var found = Found { scene: @scene }, scan = @blocks.scan(array, track.was, track.now, stretch)
  for _ in stretch.start..stretch.end {
    index = @blocks.next_child(array, edit scan) else break
    key = field.read(array, @blocks.after, track.now, index)
    if key != field.read(array, @blocks.before, track.was, index) { return none }
    if not (roster.is_first.get(index) else panic("a roster is kept up to date")) { continue }
    inner = track.to_element(array, key, index, index)
    proof @enter_element(keyed, track, key, index, index, inner)
    @visit(array.child(0), inner, @trail_for(key, trail), edit found)
  }

  take found.differences
}

// Compares the elements that the new block has at these positions, wherever they were.
fn KeyWalk.compare_moved(
  self,
  array: Node,
  track: Track,
  field: KeyField,
  trail: Trail,
  matching: Matching,
  stretch: Span,
) -> List<Difference> {
  from array
  spec keyed = Keyed(Part(array, track.now), field)
  proved require @can_visit_keys(array, track, field), stretch.end <= matching.roster.keys.size
  proved require is_matching_of(matching, keyed, @scene)
  claim are_true(result, @scene)

  var found = Found { scene: @scene }
  element = array.child(0)
  has_new_controls = @blocks.have_new_controls(array, track.was, track.now)
  for index in stretch.start..stretch.end {
    if not matching.roster.is_first[index] { continue }
    proof has_source(keyed, @scene, matching, index)
    source = matching.sources[index]
    if source is some(earlier) and not has_new_controls {
      proof parts.child_is_in(keyed.array, @scene.after.size, earlier)
      proof parts.child_is_in(keyed.array, @scene.after.size, index)
      (was, now) = (array.child_shift(track.was, earlier), array.child_shift(track.now, index))
      if not @blocks.have_new_bytes(element, was, now) { continue }
    }

    key = field.read(array, @blocks.after, track.now, index)
    inner = track.to_element(array, key, source else index, index)
    if source is some(earlier) {
      proof @enter_element(keyed, track, key, earlier, index, inner)
      @visit(element, inner, @trail_for(key, trail), edit found)
    } else {
      proof @enter_switched_element(keyed, track, key, index, inner, addition)
      @switch(element, inner, @trail_for(key, trail), addition, edit found)
    }
  }

  take found.differences
}

fn KeyWalk.trail_for(self, key: u64, trail: Trail) -> Trail {
  from trail

  trail.child(@index.slot_of(key))
}

// Returns the fields by which someone may follow the array's elements, each with its trail.
fn KeyWalk.key_fields(self, array: Node, trail: Trail) -> List<(KeyField, Trail)> {
  from trail
  proved require array.kind is :array(_)
  claim every (field, _) in result { is_key_of(field, array) }

  var fields = List<(KeyField, Trail)>()
  for id in @index.key_fields_in(array) {
    by_key = trail.child(id)
    if not by_key.may_be_watched() { continue }
    field = KeyField.of(array.child(0), id) else panic("a key field is in its array")
    fields.push((field, by_key))
  }

  fields
}

fn watched_children(trail: Trail, children: Span) -> List<Size> {
  claim children.has_all(result)

  var found = List<Size>()
  trail.find_children(children, edit found)
  found.sort()
  found.dedup()
  found
}

// Reports an element that comes or goes.
fn KeyWalk.switch(
  self,
  node: Node,
  track: Track,
  trail: Trail,
  transition: Transition,
  edit found: Found,
) {
  from node
  proved require @can_switch(node, track, transition), identical(found.scene, @scene)

  if not trail.may_be_watched() { return }
  found.add(trail, node, track, :whole(transition))
  @switch_inside(node, track, trail, transition, edit found)
}

// Those who selected something further inside a part that comes or goes get just that.
fn KeyWalk.switch_inside(
  self,
  node: Node,
  track: Track,
  trail: Trail,
  transition: Transition,
  edit found: Found,
) {
  from node
  proved require @can_switch_inside(node, track, transition), identical(found.scene, @scene)

  (block, shift) = if transition.presence is :after {
    (@blocks.after, track.now)
  } else {
    (@blocks.before, track.was)
  }

  var inner = trail
  if node.kind is :array(_) and track.element is none {
    for (field, by_key) in @key_fields(node, trail) {
      found.rosters.swap_remove((field.id, shift))
      roster = Roster(field.read_all(node, block, shift))
      for index, key in roster.keys {
        if not roster.is_first[index] { continue }
        element = track.to_element(node, key, index, index)
        proof @enter_switched_element(
          Keyed(Part(node, shift), field),
          track,
          key,
          index,
          element,
          transition,
        )
        @switch(node.child(0), element, @trail_for(key, by_key), transition, edit found)
      }
    }

    inner = trail.child(by_position)
  }

  for index in watched_children(inner, node.active(block, shift)) {
    (child, child_track) = (node.child(index), track.child(node, index))
    proof @enter_switched(node, track, index, child_track, transition)
    found.add_for(inner.listeners_at(index), child, child_track, :whole(transition))
    @switch_inside(child, child_track, inner.child(index), transition, edit found)
  }
}

fn Found.add(edit self, trail: Trail, node: Node, track: Track, news: News) {
  from node
  proved require Difference { listener: 0, node, track, news }.is_true(@scene)

  trail.with_listeners(listeners => @add_for(listeners, node, track, news))
}

fn Found.add_for(edit self, listeners: [Size], node: Node, track: Track, news: News) {
  from node
  proved require Difference { listener: 0, node, track, news }.is_true(@scene)

  for listener in listeners {
    @differences.push(Difference { listener, node, track, news })
  }
}

fn Found.add_all(edit self, take differences: List<Difference>) {
  from differences
  proved require are_true(differences, @scene)

  @differences.append(differences)
}
