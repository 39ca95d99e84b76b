// What linking establishes, and the walk relies on.

part of node

pub spec fn Node.is_root(self) -> Bool {
  @is_linked()
    and @outer_controls().is_empty()
    and @offset == 0
    and @depth == 0
    and @strides.is_empty()
}

pub spec fn Node.is_linked(self) -> Bool {
  opaque

  @has_own_links() and every child in @children { child.is_linked() }
}

pub spec fn Node.has_own_links(self) -> Bool {
  (@kind is :array(_) or (@kind is :union(_)) == (@control is not none))
    and (if @control is some(control) { control.scope_depth < @depth and control.suits(self) })
    and @has_counts
      == ((@kind is :array(_) and @control is not none)
        or any child in @children { child.has_counts })
    and are_numbered(@children, @id)
    and share_out(@child_controls, @children)
    and (every control in @child_controls {
      control.suits_children_of(self) and (control.scope_depth < @depth or control.lies_in(self))
    })
    and (every child in @children { child.shortcuts is none or @kind is :array(_) })
    and (if @shortcuts is some(shortcuts) { shortcuts.describe(self) })
}

// Linking fills in the same tree, and moves nothing.
spec fn Node.is_placed_as(self, other: Node) -> Bool {
  @offset == other.offset
    and @size == other.size
    and @kind == other.kind
    and @depth == other.depth
    and @strides == other.strides
    and @fixed_end() == other.fixed_end()
}

// They agree in all that a parent's links depend on.
spec fn Node.is_like(self, other: Node) -> Bool {
  @is_placed_as(other)
    and @id == other.id
    and @highest_id() == other.highest_id()
    and @control == other.control
    and @child_controls == other.child_controls
    and @first_control == other.first_control
    and @has_counts == other.has_counts
    and identical(@shortcuts, other.shortcuts)
}

proof fn links_are_kept(was: Node, now: Node) {
  require identical(now, Node { ..was, children: now.children, is_control: now.is_control })
  require now.children.size == was.children.size
  require every i, child in was.children {
    now.children[i].is_like(child) and (not child.is_linked() or now.children[i].is_linked())
  }

  claim now.is_like(was) and (not was.is_linked() or now.is_linked())

  prove now.is_like(was)

  if was.is_linked() {
    prove was.has_own_links()

    prove share_out(now.child_controls, now.children)
    prove are_numbered(now.children, now.id)
    prove now.has_own_links()
  }
}

spec fn Node.descends_from(self, ancestors: [read Node]) -> Bool {
  ancestors.size == @depth
    and every ancestor in ancestors { ancestor.strides.is_prefix_of(@strides) }
}

// Counts and tags

// Where a last array starts, or else where the node ends.
pub spec fn Node.fixed_end(self) -> Int {
  claim @offset <= result <= @offset + @size

  if @kind is :record and @children.size > 0 { return @children[@children.size - 1].fixed_end() }
  if @kind is :array(_) { @offset } else { @offset + @size }
}

// The controls of this node and those inside it, whose names were found in a record around it.
pub spec fn Node.outer_controls(self) -> [Control] {
  inner = @child_controls.filter(control => control.scope_depth < @depth)
  if @control is some(own) { [own] + inner } else { inner }
}

pub spec fn Control.lies_in(self, scope: Node) -> Bool {
  @strides == scope.strides
    and scope.offset <= @offset
    and @offset + @scalar.size <= scope.fixed_end()
}

spec fn Control.lies_in_one_of(self, ancestors: [read Node]) -> Bool {
  @scope_depth < ancestors.size and @lies_in(ancestors[@scope_depth])
}

// It knows which of the node's arrays it moves with.
pub spec fn Control.suits(self, node: Node) -> Bool {
  @strides.is_prefix_of(node.strides) and (@is_shared or @strides.size == node.strides.size)
}

pub spec fn Control.suits_children_of(self, node: Node) -> Bool {
  @scope_depth <= node.depth and @suits(node) and (@is_shared or node.kind is not :array(_))
}

pub spec fn share_end(controls: [Control], children: [Node], index: Int) -> Int {
  if 0 <= index + 1 < children.size { children[index + 1].first_control } else { controls.size }
}

// Each child's outer controls are in the list, from its `first_control` on.
pub spec fn share_out(controls: [Control], children: [Node]) -> Bool {
  opaque

  (every j in 0..children.size {
    every i in 0..j { children[i].first_control <= children[j].first_control }
  })
    and every i, child in children {
      end = share_end(controls, children, i)
      child.first_control <= end <= controls.size
        and controls[child.first_control..end] == child.outer_controls()
    }
}

proof fn one_more_share(controls: [Control], children: [Node], child: Node) {
  require share_out(controls, children), child.first_control == controls.size
  claim share_out(controls + child.outer_controls(), children + [child])
}

pub proof fn Node.shares_out(self, index: Int, control: Control) {
  require @has_own_links(), 0 <= index < @children.size
  require @children[index].outer_controls().has(control)
  claim @child_controls.has(control)
}

// Ids

pub spec fn Node.highest_id(self) -> Int {
  if @children.size > 0 { @children[@children.size - 1].highest_id() } else { @id }
}

spec fn highest_id_among(children: [Node], parent: NodeId) -> Int {
  if children.size > 0 { children[children.size - 1].highest_id() } else { parent }
}

pub spec fn are_numbered(children: [Node], parent: NodeId) -> Bool {
  every j, child in children {
    parent < child.id <= child.highest_id() <= highest_id_among(children, parent)
      and every i in 0..j { children[i].highest_id() < child.id }
  }
}

pub spec fn Node.contains(self, target: Node) -> Bool {
  identical(self, target) or any child in @children { child.contains(target) }
}

// Whether it's the only node in the tree that can have its id.
pub spec fn Node.is_the_one_in(self, root: Node) -> Bool {
  every other: Node {
    if root.contains(other) and other.id == @id { identical(self, other) }
  }
}

pub proof fn ids_are_in_range(node: Node, target: Node) {
  require node.is_linked(), node.contains(target)
  claim node.id <= target.id <= node.highest_id()
  claim target.id != node.id or identical(node, target)

  prove every child in node.children {
    if child.contains(target) { node.id < target.id <= node.highest_id() }
  } by {
    ids_are_in_range(child, target)
  }
}

proof fn search_finds_child(node: Node, target: Node) {
  require node.is_linked(), node.contains(target)

  spec index = node.children.partition_point(child => child.id <= target.id) - 1
  claim if target.id != node.id { index >= 0 and node.children[index].contains(target) }

  prove every i, child in node.children {
    if child.contains(target) { i == index }
  } by {
    ids_are_in_range(child, target)
  }
}

pub proof fn id_is_unique(root: Node, a: Node, b: Node) {
  require root.is_linked(), root.contains(a), root.contains(b), a.id == b.id
  claim identical(a, b)

  ids_are_in_range(root, a)
  ids_are_in_range(root, b)
  if a.id != root.id {
    search_finds_child(root, a)
    id_is_unique(root.children[root.children.partition_point(child => child.id <= a.id) - 1], a, b)
  }
}
