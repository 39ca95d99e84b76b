// Says who follows each part of an element, given its key.
//
// Its routes have one more step at each array from the root down to the key's. That step is either
// `by_position`, or the id of a key field. After a key field, the next step is a key's *slot*. Keys
// whose followers selected the same parts share a slot, so that a gauge for each of many thousands
// of elements makes just one small route, which stays in the cache.

import ./node { Node, NodeId, Span }
import ./parts { are_steps_of }
import ./route_tree { Selection, past_every_child }
import ./routes { Allowance, Routes }
import ./selector { Key }

// No key field has this id, since it's the root's.
pub const by_position = 0

// The slot of the keys that nobody has named.
const other_keys = 0

pub type Slot = Size where it < past_every_child

// Where a named key's followers start in the list of members.
data Named { slot: Slot, first: Size }

// A route's listener is a position among those who follow every key, or else that many more than a
// position among those who named the key.
pub type KeyIndex {
  pub readonly routes: Routes,
  named: Map<u64, Named>,
  members: List<Size>,  // The followers of every key, and then those of each named one.
  every_key_count: Size,
  key_fields: Map<NodeId, List<NodeId>>,  // For each array, those that anyone uses, in order.
}
  claim @every_key_count <= @members.size and every _, one in @named { one.first <= @members.size }

// A follower's steps, in the form that the routes have, on either side of its slot.
pub data Shape { outer: List<Span>, inner: List<Span>, array: NodeId, key_field: NodeId }

pub fn Shape.new(root: Node, steps: [Span], key: Key) -> Shape {
  proved require are_steps_of(root, steps)

  var outer = List<Span>()
  var node: read Node = root
  for done, step in steps {
    invariant are_steps_of(node, steps[done..])

    if node.kind is :array(_) { outer.push(just(by_position)) }
    outer.push(step)
    node = node.child(step.start)
  }

  outer.push(just(key.field.id))
  Shape { outer, inner: key.steps, array: node.id, key_field: key.field.id }
}

fn just(index: Slot) -> Span { Span { start: index, end: index + 1 } }

fn Shape.selection(self, listener: Size, slots: Span) -> Selection {
  Selection { listener, steps: @outer + [slots] + @inner }
}

// Each follower has the key that it named, if any. It's known by its position in this list.
pub fn KeyIndex.new(followers: [(u64?, Shape)], allowance: Allowance) -> KeyIndex {
  var selections = List<Selection>(), members = List<Size>(), groups = Map<u64, List<Size>>()
  for position, (key, shape) in followers {
    invariant every _, group in groups { group.all(member => member < position) }

    if key is some(bits) {
      groups.get_or_insert(bits, []).push(position)
    } else {
      selections.push(shape.selection(members.size, Span { start: 0, end: past_every_child }))
      members.push(position)
    }
  }

  every_key_count = members.size
  var named = Map<u64, Named>(), slots = Map<List<Shape>, Slot>()
  for key, group in groups {
    shapes = group.map(position => followers[position].1)
    unused = other_keys + 1 + slots.size
    slot = copy slots.get_or_insert(shapes, unused)
    if slot == unused {
      for i, shape in shapes {
        selections.push(shape.selection(every_key_count + i, just(slot)))
      }
    }

    named[key] = Named { slot, first: members.size }
    members.extend(group)
  }

  selections.sort_by(selection => selection.listener)
  routes = Routes(selections, allowance)
  KeyIndex { routes, named, members, every_key_count, key_fields: key_fields_of(followers) }
}

fn key_fields_of(followers: [(u64?, Shape)]) -> Map<NodeId, List<NodeId>> {
  var fields = Map<NodeId, List<NodeId>>()
  for (_, shape) in followers {
    fields.get_or_insert(shape.array, []).push_unique(shape.key_field)
  }

  for _, edit ids in fields { ids.sort() }
  fields
}

// Returns the key fields by which someone follows any instance of the array.
pub fn KeyIndex.key_fields_in(self, array: Node) -> [NodeId] {
  from self

  if @key_fields.get(array.id) is some(ids) { ids } else { [] }
}

pub inline fn KeyIndex.slot_of(self, key: u64) -> Slot { @named.get(key)?.slot else other_keys }

// Returns the follower that a route's listener stands for, in an element with this key.
pub inline fn KeyIndex.follower(self, listener: Size, key: u64) -> Size {
  rank = listener - @every_key_count
  if rank < 0 { return @members[listener] }
  named = @named.get(key) else panic("only a named key's slot has this listener")
  @members[named.first..].get(rank)
    else panic("a slot has a listener for each of its key's followers")
}
