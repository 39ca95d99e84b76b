// Checks a caller's layout, and turns it into a tree of nodes.

part of node

// These separate the steps of a path, so a name that had one couldn't be selected.
pub const separators = ascii_set(".[]")

// Where in the layout a part is.
type Site {
  name: Text = "",
  template: List<Step> = [],
  offset: Size = 0,
  strides: List<Stride> = [],
  order: ByteOrder = :little,
}

// The fields of a record or the alternatives of a union, so far.
type Members { nodes: List<Node> = [], index_by_name: Map<Text, Size> = Map() }
  claim every _, index in @index_by_name { index < @nodes.size }

fn Members.add(edit self, take node: Node, site: Site) {
  claim if succeeds { identical(@nodes, old @nodes + [node]) }

  if @index_by_name.has(node.name) { fail site.error(:duplicate_name) }
  @index_by_name[node.name] = @nodes.size
  @nodes.push(node)
}

fn Site.error(self, problem: LayoutProblem) -> LayoutError {
  LayoutError { path: spell(@template, []), problem }
}

fn Site.member(self, name: Str, offset: Size) -> Site {
  site = Site { ..self, name, template: @template + [Step.member(name)] }
  if name.is_empty() or name.find_in(separators) is not none { fail site.error(:bad_name) }
  start = Size.of(@offset + offset) else fail site.error(:outside_parent)
  Site { ..site, offset: start }
}

fn Site.element(self, stride: Size) -> Site {
  require stride > 0

  Site {
    ..self,
    name: "",
    template: @template + [Step.element(stride)],
    strides: @strides + [stride],
  }
}

fn Site.with_order(self, order: ByteOrder) -> Site { Site { ..self, order } }

fn Site.node(
  self,
  size: Size,
  take kind: Kind,
  take members: Members = Members {},
  has_bit_fields: Bool = false,
  take control_name: Text? = none,
) -> Node {
  proved require kind is :array(_) or (kind is :union(_)) == (control_name is not none)
  proved require fit_in(members.nodes, kind, @offset, size, has_bit_fields)
  proved require kind is not :array(_) or members.index_by_name.is_empty()
  proved require are_nested(members.nodes, kind, @template.size, @strides)

  Node {
    name: @name,
    template: Frozen.of(Template(@template)),
    offset: @offset,
    size,
    kind,
    children: members.nodes,
    index_by_name: members.index_by_name,
    depth: @template.size,
    strides: @strides,
    has_bit_fields,
    control_name,
  }
}

spec fn Site.has(self, node: Node) -> Bool {
  node.offset == @offset and node.depth == @template.size and node.strides == @strides
}

pub fn compile(layout: Layout) -> Node fails LayoutError {
  claim if succeeds { result.is_root() }

  var next_id: NodeId = 0
  link(compile_at(layout, Site {}), [], 0, edit next_id)
}

fn compile_at(layout: Layout, site: Site) -> Node fails LayoutError {
  claim if succeeds { site.has(result) and result.size == layout.exact_size() }

  size = layout.size() else fail site.error(:too_large)
  match layout {
    :u8 | :u16 | :u32 | :u64 => compile_scalar(:unsigned, size, site)
    :i8 | :i16 | :i32 | :i64 => compile_scalar(:signed, size, site)
    :f32 => compile_scalar(:float32, size, site)
    :f64 => compile_scalar(:float64, size, site)
    :flag => compile_scalar(:flag, size, site)
    :text(_) => site.node(size, :text)
    :bytes(_) => site.node(size, :bytes)
    :record(_, fields) => compile_record(size, fields, site)
    :bit_fields(_, fields) => compile_bit_fields(size, fields, site)
    :array(length, element) => compile_array(size, none, length, element, site)
    :counted(count, capacity, element) => compile_array(size, count, capacity, element, site)
    :union(tag, _, alternatives) => compile_union(size, tag, alternatives, site)
    :big_endian(inner) => compile_at(inner, site.with_order(:big))
    :little_endian(inner) => compile_at(inner, site.with_order(:little))
  }
}

fn compile_scalar(encoding: Encoding, size: ScalarSize, site: Site) -> Node {
  site.node(size, :scalar(Scalar {
    encoding,
    size,
    order: site.order,
    low_bit: 0,
    width: 8 * size,
  }))
}

fn compile_record(size: Size, fields: [Field], site: Site) -> Node {
  claim if succeeds { site.has(result) and result.size == size }

  var members = Members {}, used = 0
  for index in fields.sorted_indexes((a, b) => sort_key(a) < sort_key(b)) {
    invariant 0 <= used <= size and fit_in(members.nodes, :record, site.offset, used, false)
    invariant are_nested(members.nodes, :record, site.template.size, site.strides)

    field = fields[index]
    field_site = site.member(field.name, field.offset)
    child = compile_at(field.layout, field_site)
    if field.offset < used { fail field_site.error(:overlap) }
    used = field.offset + child.size
    if used > size { fail field_site.error(:outside_parent) }
    members.add(child, field_site)
  }

  site.node(size, :record, members)
}

// A field of no size goes before another at the same offset, so that their ends are in order too.
fn sort_key(field: Field) -> (Size, Bool) { (field.offset, field.layout.size() != 0) }

fn compile_bit_fields(size: ScalarSize, fields: [BitField], site: Site) -> Node {
  claim if succeeds { site.has(result) and result.size == size }

  var members = Members {}, used = 0
  for field in fields.sorted_by(field => field.low_bit) {
    invariant fit_in(members.nodes, :record, site.offset, size, true)
    invariant are_nested(members.nodes, :record, site.template.size, site.strides)

    (encoding, width) = match field.bits {
      :flag => (Encoding.flag, 1)
      :unsigned(count) => (Encoding.unsigned, count)
      :signed(count) => (Encoding.signed, count)
    }

    field_site = site.member(field.name, 0)
    if field.low_bit < used { fail field_site.error(:overlap) }
    used = field.low_bit + width
    if used > 8 * size { fail field_site.error(:outside_parent) }
    scalar = Scalar { encoding, size, order: site.order, low_bit: field.low_bit, width }
    members.add(field_site.node(size, :scalar(scalar)), field_site)
  }

  site.node(size, :record, members, has_bit_fields: true)
}

fn compile_array(size: Size, count: Text?, capacity: Size, element: Layout, site: Site) -> Node {
  proved require size == capacity * element.exact_size()
  claim if succeeds { site.has(result) and result.size == size }

  stride = element.size() else fail site.error(:too_large)

  // Elements are told apart by where they are, so they can't all be in one place.
  if stride == 0 { fail site.error(:empty_element) }
  site.node(
    size,
    :array(capacity),
    Members { nodes: [compile_at(element, site.element(stride))] },
    control_name: count,
  )
}

fn compile_union(size: Size, tag: Str, alternatives: [Alternative], site: Site) -> Node {
  claim if succeeds { site.has(result) and result.size == size }

  var members = Members {}, tags = Set<i128>()
  for done, alternative in alternatives {
    invariant members.nodes.size == done
    invariant every node in members.nodes { node.offset == site.offset and node.size <= size }
    invariant are_nested(members.nodes, :record, site.template.size, site.strides)

    member_site = site.member(alternative.name, 0)
    if tags.has(alternative.tag) { fail member_site.error(:duplicate_tag) }
    tags.add(alternative.tag)
    child = compile_at(alternative.layout, member_site)
    if child.size > size { fail member_site.error(:outside_parent) }
    members.add(child, member_site)
  }

  site.node(
    size,
    :union(alternatives.map(alternative => alternative.tag)),
    members,
    control_name: tag,
  )
}
