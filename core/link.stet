// Finds the field that each count or tag names. It's a pass of its own, since that field may come
// later in the block than the part that depends on it.

part of node

// Linking fills in the same tree, and moves nothing.
spec fn Node.is_placed_as(self, other: Node) -> Bool {
  @offset == other.offset
    and @size == other.size
    and @kind == other.kind
    and @depth == other.depth
    and @strides == other.strides
}

// Returns the node with its id and controls filled in. Its ancestors are listed from the root down.
fn link(node: Node, ancestors: [read Node], edit next_id: NodeId) -> Node fails LayoutError {
  claim if succeeds { result.is_placed_as(node) }

  id = next_id
  next_id += 1
  var lineage = ancestors.list()
  lineage.push(node)
  var children = List<Node>(), child_controls = List<Control>()
  for done, unlinked in node.children {
    invariant children.size == done
    invariant every i, child in children { child.is_placed_as(node.children[i]) }

    child = Node { ..link(unlinked, lineage, edit next_id), first_control: child_controls.size }
    if child.control is some(own) { child_controls.push(own) }
    child_controls.append(child.child_controls.filter(inner => inner.scope_depth <= node.depth))
    children.push(child)
  }

  control = if node.control_name is some(name) { find_control(name, ancestors) } else { none }
  if node.control_name is not none and control is none {
    fail LayoutError { path: spell(node.template.steps, []), problem: :bad_reference }
  }

  is_counted = node.kind is :array(_) and control is not none
  has_counts = is_counted or children.any(child => child.has_counts)
  var linked = Node { ..node, id, children, control, child_controls, has_counts }
  for inner in child_controls {
    invariant linked.is_placed_as(node)

    if inner.scope_depth == node.depth { mark_as_control(edit linked, inner.descent) }
  }

  if ancestors.last()?.kind is some(:array(_)) { linked.shortcuts = Shortcuts.of(linked) }

  linked
}

fn mark_as_control(edit node: Node, descent: [Size]) {
  claim node.is_placed_as(old node)

  if descent is [index, ..] {
    mark_as_control(edit node.children[index], descent[1..])
  } else {
    node.is_control = true
  }
}

// A name is looked up in the nearest record that has a field by its first word.
fn find_control(name: Str, ancestors: [read Node]) -> Control? {
  first_word = name.cut('.').0
  scope_depth = try ancestors.find_last_where(
    ancestor => ancestor.kind is :record and ancestor.index_by_name.has(first_word)
  )

  // It can only lead through records, so that the control is active whenever its dependent is.
  var field: read Node = ancestors[scope_depth]
  var descent = List<Size>()
  for word in name.split('.') {
    if field.kind is not :record { return none }
    index = try field.index_by_name.get(word)
    descent.push(index)
    field = field.child(index)
  }

  :scalar(scalar) = field.kind else return none
  if scalar.is_float() { return none }

  is_shared = ancestors[scope_depth..].any(ancestor => ancestor.kind is :array(_))
  strides = ancestors[scope_depth].strides
  Control { scalar, offset: field.offset, scope_depth, descent, is_shared, strides }
}
