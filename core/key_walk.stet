// Compares each element that's followed by key with its own earlier self. It runs once the block
// has been accepted, and shares no state with the walk in walk.stet.

import parallel
import ./blocks { Blocks }
import ./key_index { KeyIndex, by_position }
import ./keys { KeyField, Matching, Roster }
import ./node { Node, NodeId, Span }
import ./route { past_every_child }
import ./routes { Trail }
import ./walk { Transition, addition, change, removal, replacement, switch_in, switch_out }

// A part of an element that has this key, with its shift in each block. An element that's in just
// one block has the same shift for both. Outside the key's array there's no key, and nothing moves.
pub data Track {
  key: u64?,
  was: Size,
  now: Size,
  home: Size,  // The shift that it would have if its element were the first in the array.
}

pub inline fn Track.child(self, node: Node, index: Size) -> Track {
  Track {
    key: @key,
    was: node.child_shift(@was, index),
    now: node.child_shift(@now, index),
    home: node.child_shift(@home, index),
  }
}

// The track of an element of the array that has this one, given its position in each block.
inline fn Track.element(self, array: Node, key: u64, was: Size, now: Size) -> Track {
  Track { key, was: array.child_shift(@was, was), now: array.child_shift(@now, now), home: @home }
}

pub type Subject = number(old_bits: u64, new_bits: u64) | whole(Transition)
pub data Difference { listener: Size, node: read Node, track: Track, subject: Subject }

// The last block's rosters, by the key field's id and the array's shift. They spare a search for
// repeated keys. A walk keeps them up to date for the arrays that its routes lead to.
pub type Rosters = Map<(NodeId, Size), Roster>

type KeyWalk { blocks: read Blocks, index: read KeyIndex }
type Found { differences: List<Difference> = [], rosters: Rosters = Map() }

// In each array, the elements that have gone come first.
pub fn find(
  root: Node,
  index: KeyIndex,
  blocks: Blocks,
  edit rosters: Rosters,
) -> List<Difference> {
  from root

  var found = Found { rosters: replace(edit rosters, Map()) }
  track = Track { key: none, was: 0, now: 0, home: 0 }
  KeyWalk { blocks, index }.visit(root, track, index.routes.start(), edit found)
  rosters = take found.rosters
  take found.differences
}

// Visits a part that's active in both blocks.
fn KeyWalk.visit(self, node: Node, track: Track, trail: Trail, edit found: Found) {
  from node

  if not trail.is_watched() { return }
  (before, after) = (@blocks.before, @blocks.after)
  match node.kind {
    :scalar(scalar) => {
      old_bits = scalar.load(before, node.offset + track.was)
      new_bits = scalar.load(after, node.offset + track.now)
      if scalar.differs(old_bits, new_bits) {
        found.add(trail.listeners(), node, track, :number(old_bits, new_bits))
      }
    }
    :text | :bytes => if node.active_bytes(before, track.was)
        != node.active_bytes(after, track.now) {
      found.add(trail.listeners(), node, track, :whole(change))
    }
    :record => @visit_children(node, track, trail, node.children.size, edit found)
    :array(_) => if track.key is none {
      for field in key_fields(node, trail) {
        @visit_keys(node, track, field, trail.child(field.id), edit found)
      }

      @visit_array(node, track, trail.child(by_position), edit found)
    } else {
      @visit_array(node, track, trail, edit found)
    }
    :union(_) => if node.tag(before, track.was) == node.tag(after, track.now) {
      active = node.active(after, track.now)
      if active.start < active.end {
        @visit(node.child(active.start), track, trail.child(active.start), edit found)
      }
    } else {
      found.add(trail.listeners(), node, track, :whole(replacement))
      @switch_inside(node, track, trail, switch_out, edit found)
      @switch_inside(node, track, trail, switch_in, edit found)
    }
  }
}

// Compares the elements that have the same position.
fn KeyWalk.visit_array(self, node: Node, track: Track, trail: Trail, edit found: Found) {
  from node

  if not trail.is_watched() { return }
  old_count = node.active(@blocks.before, track.was).end
  new_count = node.active(@blocks.after, track.now).end
  @visit_children(node, track, trail, min(old_count, new_count), edit found)

  transition = if new_count > old_count { addition } else { removal }
  for index in min(old_count, new_count)..max(old_count, new_count) {
    @switch(node.child(index), track.child(node, index), trail.child(index), transition, edit found)
  }
}

fn KeyWalk.visit_children(
  self,
  node: Node,
  track: Track,
  trail: Trail,
  count: Size,
  edit found: Found,
) {
  from node

  var search = @blocks.search(node, track.was, track.now, Span { start: 0, end: count })
  while @blocks.next_child(node, edit search) is some(index) {
    @visit(node.child(index), track.child(node, index), trail.child(index), edit found)
  }
}

// Compares the elements that have the same key. Usually every key is where it was.
fn KeyWalk.visit_keys(
  self,
  array: Node,
  track: Track,
  field: KeyField,
  trail: Trail,
  edit found: Found,
) {
  from array

  (before, after, shift) = (@blocks.before, @blocks.after, track.now)
  var roster =
    found.rosters.swap_remove((field.id, shift)) else Roster(field.read_all(array, before, shift))
  count = array.active(after, shift).end
  length = @blocks.window_size.ceil_div(array.child(0).size)
  if count == array.active(before, shift).end {
    parts = in_stretches(
      count,
      length,
      stretch => @compare_in_place(array, track, field, trail, roster, stretch),
    )
    if parts.all(part => part is not none) {
      for part in take parts { found.differences.append(part else never) }
      found.rosters[(field.id, shift)] = roster
      return
    }
  }

  old_keys = field.read_all(array, before, shift)
  if roster.keys != old_keys { roster = Roster(old_keys) }
  matching = roster.match_with(field.read_all(array, after, shift))
  for index, key in roster.keys {
    if roster.counts[index] and not matching.stays[index] {
      @switch(
        array.child(0),
        track.element(array, key, index, index),
        @trail_for(key, trail),
        removal,
        edit found,
      )
    }
  }

  parts =
    in_stretches(count, length, stretch => @compare_moved(array, track, trail, matching, stretch))
  for part in take parts { found.differences.append(part) }
  found.rosters[(field.id, shift)] = take matching.roster
}

// A large array is shared among the cores as the block is, so each finds its stretches in its
// cache.
fn in_stretches<T>(count: Size, length: Size, visit: pure fn(Span) -> T) -> List<T> {
  if count <= length { return [visit(Span { start: 0, end: count })] }
  parallel.filled_by(count.ceil_div(length), k => visit(Span {
    start: k * length,
    end: min(k * length + length, count),
  }))
}

// Returns none unless each of these positions has the same key in both blocks.
fn KeyWalk.compare_in_place(
  self,
  array: Node,
  track: Track,
  field: KeyField,
  trail: Trail,
  roster: Roster,
  stretch: Span,
) -> List<Difference>? {
  from array

  var found = Found {}, search = @blocks.search(array, track.was, track.now, stretch)
  while @blocks.next_child(array, edit search) is some(index) {
    shift = array.child_shift(track.now, index)
    key = field.read(@blocks.after, shift)
    if key != field.read(@blocks.before, shift) { return none }
    if not roster.counts[index] { continue }
    @visit(
      array.child(0),
      track.element(array, key, index, index),
      @trail_for(key, trail),
      edit found,
    )
  }

  take found.differences
}

// Compares the elements that the new block has at these positions, wherever they were.
fn KeyWalk.compare_moved(
  self,
  array: Node,
  track: Track,
  trail: Trail,
  matching: Matching,
  stretch: Span,
) -> List<Difference> {
  from array

  var found = Found {}
  element = array.child(0)
  has_new_controls = @blocks.have_new_controls(array, track.was, track.now)
  for index in stretch.start..stretch.end {
    if not matching.roster.counts[index] { continue }
    (key, source) = (matching.roster.keys[index], matching.sources[index])
    inner = track.element(array, key, source else index, index)
    if source is none {
      @switch(element, inner, @trail_for(key, trail), addition, edit found)
    } else if has_new_controls or @blocks.have_new_bytes(element, inner.was, inner.now) {
      @visit(element, inner, @trail_for(key, trail), edit found)
    }
  }

  take found.differences
}

fn KeyWalk.trail_for(self, key: u64, trail: Trail) -> Trail {
  from trail

  trail.child(@index.slot_of(key))
}

// Returns the fields by which someone follows the array's elements.
fn key_fields(array: Node, trail: Trail) -> List<KeyField> {
  watched_children(trail, Span { start: by_position + 1, end: past_every_child }).map(step => {
    id = NodeId.of(step) else panic("a route has a key field's id here")
    KeyField.of(array.child(0), id) else panic("a route's key field is in its array")
  })
}

fn watched_children(trail: Trail, children: Span) -> List<Size> {
  var found = List<Size>()
  trail.find_children(children, edit found)
  found.sort()
  found.dedup()
  found
}

// Reports an element that comes or goes.
fn KeyWalk.switch(
  self,
  node: Node,
  track: Track,
  trail: Trail,
  transition: Transition,
  edit found: Found,
) {
  from node

  if not trail.is_watched() { return }
  found.add(trail.listeners(), node, track, :whole(transition))
  @switch_inside(node, track, trail, transition, edit found)
}

// Those who selected something further inside a part that comes or goes get just that.
fn KeyWalk.switch_inside(
  self,
  node: Node,
  track: Track,
  trail: Trail,
  transition: Transition,
  edit found: Found,
) {
  from node

  (block, shift) = if transition.presence is :after {
    (@blocks.after, track.now)
  } else {
    (@blocks.before, track.was)
  }

  var inner = trail
  if node.kind is :array(_) and track.key is none {
    for field in key_fields(node, trail) {
      found.rosters.swap_remove((field.id, shift))
      (roster, by_key) = (Roster(field.read_all(node, block, shift)), trail.child(field.id))
      for index, key in roster.keys {
        if not roster.counts[index] { continue }
        @switch(
          node.child(0),
          track.element(node, key, index, index),
          @trail_for(key, by_key),
          transition,
          edit found,
        )
      }
    }

    inner = trail.child(by_position)
  }

  for index in watched_children(inner, node.active(block, shift)) {
    (child, child_track) = (node.child(index), track.child(node, index))
    found.add(inner.listeners_at(index), child, child_track, :whole(transition))
    @switch_inside(child, child_track, inner.child(index), transition, edit found)
  }
}

fn Found.add(edit self, listeners: [Size], node: Node, track: Track, subject: Subject) {
  from node

  for listener in listeners {
    @differences.push(Difference { listener, node, track, subject })
  }
}
