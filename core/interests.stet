// Counts the singles (singles.stet) that are at or inside each node, so that a walk can skip the
// nodes that have none.

import ./node { Node, NodeId, Span }
import ./parts { are_steps_of }

// For each node, how many have selected an instance of it, or any part inside one.
pub type Interests { counts: List<Size> }

pub spec fn Interests.count_of(self, id: NodeId) -> Int { @counts.get(id) else 0 }
pub spec fn Interests.node_count(self) -> Int { @counts.size }

// How many times the steps pass through the node that has this id.
pub spec fn passes(node: Node, steps: [Span], id: NodeId) -> Int {
  ids_along(node, steps).count(one => one == id)
}

pub spec fn ids_along(node: Node, steps: [Span]) -> [NodeId] {
  [step, ..] = steps else return [node.id]
  child =
    node.children.get(if node.kind is :array(_) { 0 } else { step.start }) else return [node.id]
  [node.id] + ids_along(child, steps[1..])
}

pub fn Interests.new(node_count: Size) -> Interests {
  claim result.node_count() == node_count and every id: NodeId { result.count_of(id) == 0 }

  Interests { counts: List.filled(node_count, 0) }
}

pub inline fn Interests.has(self, id: NodeId) -> Bool { (@counts.get(id) else 0) > 0 }

// Counts a selection at each node that its steps pass through.
pub fn Interests.add(edit self, node: Node, steps: [Span]) {
  proved require are_steps_of(node, steps), node.is_linked(), node.highest_id() < @node_count()
  claim @node_count() == (old self).node_count()
    and parts.node_after(node, steps).id < @node_count()
  claim every id: NodeId {
    @count_of(id) == (old self).count_of(id) + passes(node, steps, id)
  }

  @counts[node.id] += 1
  if steps is [step, ..] { @add(node.child(step.start), steps[1..]) }
}

pub fn Interests.remove(edit self, node: Node, steps: [Span]) {
  proved require are_steps_of(node, steps)
  proved require every id: NodeId { @count_of(id) >= passes(node, steps, id) }
  claim @node_count() == (old self).node_count()
  claim every id: NodeId {
    @count_of(id) == (old self).count_of(id) - passes(node, steps, id)
  }

  @counts[node.id] -= 1
  if steps is [step, ..] { @remove(node.child(step.start), steps[1..]) }
}
