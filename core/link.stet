// Finds the field that each count or tag names. It's a pass of its own, since that field may come
// later in the block than the part that depends on it.

part of node

// Returns the node with its id and controls filled in. Its ancestors are listed from the root down.
fn link(node: Node, ancestors: [read Node], first_control: Size, edit next_id: NodeId) -> Node
    fails LayoutError {
  proved require node.descends_from(ancestors)
  claim if succeeds { result.is_placed_as(node) and result.is_linked() }
  claim if succeeds { result.first_control == first_control }
  claim if succeeds {
    result.id == old next_id and result.highest_id() == next_id - 1
  }

  claim if succeeds {
    every control in result.outer_controls() { control.lies_in_one_of(ancestors) }
  }

  claim if succeeds and result.shortcuts is not none { ancestors.last()?.kind is some(:array(_)) }

  id = next_id
  next_id = id.checked_add(1) else panic("a layout that fits in memory has under 2^32 parts")
  var lineage = ancestors.list()
  lineage.push(node)
  var children = List<Node>(), child_controls = List<Control>()
  for done, unlinked in node.children {
    invariant children.size == done
    invariant every i, child in children {
      child.is_placed_as(node.children[i]) and child.is_linked()
    }

    invariant every child in children { child.shortcuts is none or node.kind is :array(_) }
    invariant are_numbered(children, id) and next_id == 1 + highest_id_among(children, id)
    invariant share_out(child_controls, children)
    invariant every control in child_controls {
      control.lies_in_one_of(lineage) and control.suits_children_of(node)
    }

    child = link(unlinked, lineage, child_controls.size, edit next_id)
    spec earlier = child_controls
    if child.control is some(own) { child_controls.push(own) }
    child_controls.append(child.child_controls.filter(inner => inner.scope_depth < child.depth))
    prove child_controls == earlier + child.outer_controls()
    proof one_more_share(earlier, children, child)
    children.push(child)
  }

  control = if node.control_name is some(name) { find_control(name, node, ancestors) } else { none }
  if node.control_name is not none and control is none {
    fail LayoutError { path: spell(node.template.steps, []), problem: :bad_reference }
  }

  if control is some(own) { check_tags(node, own.scalar) }

  is_counted = node.kind is :array(_) and control is not none
  has_counts = is_counted or children.any(child => child.has_counts)
  var linked = Node {
    ..node,
    id,
    children,
    control,
    child_controls,
    first_control,
    has_counts,
    shortcuts: none,
  }

  prove linked.is_placed_as(node)
  prove linked.has_own_links()
  spec unmarked = linked
  for inner in child_controls {
    invariant linked.is_like(unmarked) and linked.is_linked()

    if inner.scope_depth == node.depth { mark_as_control(edit linked, inner.descent) }
  }

  if ancestors.last()?.kind is some(:array(_)) { linked.shortcuts = Shortcuts.of(linked) }
  linked
}

// An alternative that no block could choose is most likely a mistake in its number's sign or size.
fn check_tags(node: Node, field: Scalar) fails LayoutError {
  claim if node.kind is :union(tags) {
    succeeds == every tag in tags { field.has_bits_for(tag) }
  } else {
    succeeds
  }

  if node.kind is :union(tags) and tags.find_where(tag => not field.can_equal(tag)) is some(index) {
    path = spell(node.children[index].template.steps, [])
    fail LayoutError { path, problem: :tag_out_of_range }
  }
}

fn mark_as_control(edit node: Node, descent: [Size]) {
  claim node.is_like(old node)
  claim if (old node).is_linked() { node.is_linked() }

  if descent is [index, ..] {
    edit child = node.children.get(index) else panic("a control's descent leads to a field")
    mark_as_control(edit child, descent[1..])
  } else {
    node.is_control = true
  }

  proof links_are_kept(old node, node)
}

// A name is looked up in the nearest record that has a field by its first word.
fn find_control(name: Str, node: Node, ancestors: [read Node]) -> Control? {
  proved require node.descends_from(ancestors)
  claim if result is some(control) { control.lies_in_one_of(ancestors) and control.suits(node) }

  first_word = name.cut('.').0
  scope_depth = try ancestors.find_last_where(
    ancestor => ancestor.kind is :record and ancestor.index_by_name.has(first_word)
  )

  // It can only lead through records, so that the control is active whenever its dependent is.
  scope = ancestors[scope_depth]
  var field: read Node = scope
  var descent = List<Size>()
  for word in name.split('.') {
    invariant scope.offset <= field.offset and field.fixed_end() <= scope.fixed_end()

    if field.kind is not :record { return none }
    index = try field.index_by_name.get(word)
    descent.push(index)
    field = field.child(index)
  }

  :scalar(scalar) = field.kind else return none
  if scalar.is_float() { return none }

  is_shared = scope.strides.size < node.strides.size
  Control { scalar, offset: field.offset, scope_depth, descent, is_shared, strides: scope.strides }
}
