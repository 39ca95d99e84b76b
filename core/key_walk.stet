// Compares each element that's followed by key with its own earlier self. It runs once the block
// has been accepted, and shares no state with the walk in walk.stet.
//
// Its routes have one more step at each array from the root down to the key's. That step is either
// `by_position`, or the id of a key field. After a key field, the next step is a key's slot.

import ./changes { line_size }
import ./keys { KeyField, Roster }
import ./node { Node, NodeId, Span }
import ./route { past_every_child }
import ./routes { Trail }
import ./walk { Transition, addition, change, removal, replacement, switch_in, switch_out }

// No key field has this id, since it's the root's.
pub const by_position = 0

// Each key that someone has named has a slot, and all the rest share this one.
pub const other_keys = 0

// Which element a part is in, and how many bytes that lies after its array's start in each block.
// One that's in just one block has the same distance for both. Outside the key's array there's no
// key, and no distance.
pub data Track { key: i128?, was: Size, now: Size }

// The shift is the one that the part would have if its element were the first in the array.
pub data Difference {
  listener: Size,
  node: read Node,
  shift: Size,
  track: Track,
  transition: Transition,
}

type KeyWalk {
  before: [u8],
  after: [u8],
  marks: [u8],  // 1 for each line that may have changed.
  slots: read Map<i128, Size>,
  found: List<Difference> = [],
}

// In each array, the elements that have gone come first.
pub fn find(
  root: Node,
  trail: Trail,
  slots: Map<i128, Size>,
  before: [u8],
  after: [u8],
  marks: [u8],
) -> List<Difference> {
  var walk = KeyWalk { before, after, marks, slots }
  walk.visit(root, 0, Track { key: none, was: 0, now: 0 }, trail)
  take walk.found
}

// Visits a part that's active in both blocks.
fn KeyWalk.visit(edit self, node: Node, shift: Size, track: Track, trail: Trail) {
  from node

  if not trail.is_watched() { return }
  (was, now) = (shift + track.was, shift + track.now)
  match node.kind {
    :scalar(scalar) => {
      old_bits = scalar.load(@before, node.offset + was)
      if scalar.differs(old_bits, scalar.load(@after, node.offset + now)) {
        @note(node, shift, track, trail.listeners(), change)
      }
    }
    :text | :bytes => if node.active_bytes(@before, was) != node.active_bytes(@after, now) {
      @note(node, shift, track, trail.listeners(), change)
    }
    :record => @visit_children(node, shift, track, trail, node.children.size)
    :array(_) => if track.key is none {
      for field in key_fields(node, trail) {
        @match_elements(node, shift, field, trail.child(field.id))
      }

      @visit_array(node, shift, track, trail.child(by_position))
    } else {
      @visit_array(node, shift, track, trail)
    }
    :union(_) => if node.tag(@before, was) == node.tag(@after, now) {
      active = node.active(@after, now)
      if active.start < active.end {
        @visit(node.child(active.start), shift, track, trail.child(active.start))
      }
    } else {
      @note(node, shift, track, trail.listeners(), replacement)
      @switch_inside(node, shift, track, trail, switch_out)
      @switch_inside(node, shift, track, trail, switch_in)
    }
  }
}

// Compares the elements that have the same position.
fn KeyWalk.visit_array(edit self, node: Node, shift: Size, track: Track, trail: Trail) {
  from node

  if not trail.is_watched() { return }
  old_count = node.active(@before, shift + track.was).end
  new_count = node.active(@after, shift + track.now).end
  @visit_children(node, shift, track, trail, min(old_count, new_count))

  transition = if new_count > old_count { addition } else { removal }
  for index in min(old_count, new_count)..max(old_count, new_count) {
    @switch(
      node.child(index),
      node.child_shift(shift, index),
      track,
      trail.child(index),
      transition,
    )
  }
}

fn KeyWalk.visit_children(
  edit self,
  node: Node,
  shift: Size,
  track: Track,
  trail: Trail,
  count: Size,
) {
  from node

  for index in @changed_children(node, shift + track.was, shift + track.now, count) {
    @visit(node.child(index), node.child_shift(shift, index), track, trail.child(index))
  }
}

// Returns those of the first few fields or elements that may differ, given the part's shift in each
// block.
fn KeyWalk.changed_children(self, node: Node, was: Size, now: Size, count: Size) -> List<Size> {
  // The changed bytes can't say which bit field changed, or which child a control has affected.
  if node.has_bit_fields or @has_new_controls(node, was, now) {
    return List.filled_by(count, index => index)
  }

  if count == 0 { return [] }

  var found = List<Size>(), offset = node.offset
  end = node.child_end(0, count - 1)
  while @first_change(offset, end, was, now) is some(changed) {
    index = node.first_child_ending_after(0, changed)
    found.push(index)
    offset = node.child_end(0, index)
  }

  found
}

inline fn KeyWalk.has_new_controls(self, node: Node, was: Size, now: Size) -> Bool {
  node.child_controls.any(control => control.read(@before, was) != control.read(@after, now))
}

// Returns the first offset from `start` up to `end` whose byte differs, once it's shifted for each
// block.
fn KeyWalk.first_change(self, start: Size, end: Size, was: Size, now: Size) -> Size? {
  var offset = start
  while offset < end {
    // Where nothing has moved, only the marked lines need a look.
    var stop = end
    if was == now {
      first = (offset + now) / line_size
      line = first + @marks[first..(end + now).ceil_div(line_size)].find_or_end(1)
      offset = min(max(offset, line * line_size - now), end)
      stop = min((line + 1) * line_size - now, end)
    }

    offset += @before[offset + was..stop + was].common_prefix(@after[offset + now..stop + now]).size
    if offset < stop { return offset }
  }

  none
}

// Compares the elements that have the same key.
fn KeyWalk.match_elements(edit self, array: Node, shift: Size, field: KeyField, trail: Trail) {
  from array

  element = array.child(0)
  was = Roster(field, array, @before, shift)
  now = Roster(field, array, @after, shift)
  for index, key in was.keys {
    if was.counts(index) and now.find(key) is none {
      @switch(element, shift, track_of(array, key, index, index), @trail_for(key, trail), removal)
    }
  }

  for index, key in now.keys {
    if not now.counts(index) { continue }
    if was.find(key) is some(earlier) {
      @visit(element, shift, track_of(array, key, earlier, index), @trail_for(key, trail))
    } else {
      @switch(element, shift, track_of(array, key, index, index), @trail_for(key, trail), addition)
    }
  }
}

inline fn track_of(array: Node, key: i128, was: Size, now: Size) -> Track {
  Track { key, was: array.child_shift(0, was), now: array.child_shift(0, now) }
}

fn KeyWalk.trail_for(self, key: i128, trail: Trail) -> Trail {
  from trail

  trail.child(@slots.get(key) else other_keys)
}

// Returns the fields by which someone follows the array's elements.
fn key_fields(array: Node, trail: Trail) -> List<KeyField> {
  watched_children(trail, Span { start: by_position + 1, end: past_every_child }).map(step => {
    id = NodeId.of(step) else panic("a route has a key field's id here")
    KeyField.of(array.child(0), id) else panic("a route's key field is in its array")
  })
}

fn watched_children(trail: Trail, children: Span) -> List<Size> {
  var found = List<Size>()
  trail.find_children(children, edit found)
  found.sort()
  found.dedup()
  found
}

// Reports an element that comes or goes.
fn KeyWalk.switch(
  edit self,
  node: Node,
  shift: Size,
  track: Track,
  trail: Trail,
  transition: Transition,
) {
  from node

  if not trail.is_watched() { return }
  @note(node, shift, track, trail.listeners(), transition)
  @switch_inside(node, shift, track, trail, transition)
}

// Those who selected something further inside a part that comes or goes get just that.
fn KeyWalk.switch_inside(
  edit self,
  node: Node,
  shift: Size,
  track: Track,
  trail: Trail,
  transition: Transition,
) {
  from node

  (block, distance) = if transition.presence is :after {
    (@after, track.now)
  } else {
    (@before, track.was)
  }

  var inner = trail
  if node.kind is :array(_) and track.key is none {
    for field in key_fields(node, trail) {
      (roster, by_key) = (Roster(field, node, block, shift), trail.child(field.id))
      for index, key in roster.keys {
        if not roster.counts(index) { continue }
        @switch(
          node.child(0),
          shift,
          track_of(node, key, index, index),
          @trail_for(key, by_key),
          transition,
        )
      }
    }

    inner = trail.child(by_position)
  }

  for index in watched_children(inner, node.active(block, shift + distance)) {
    child = node.child(index)
    child_shift = node.child_shift(shift, index)
    @note(child, child_shift, track, inner.listeners_at(index), transition)
    @switch_inside(child, child_shift, track, inner.child(index), transition)
  }
}

fn KeyWalk.note(
  edit self,
  node: Node,
  shift: Size,
  track: Track,
  listeners: [Size],
  transition: Transition,
) {
  from node

  for listener in listeners {
    @found.push(Difference { listener, node, shift, track, transition })
  }
}
