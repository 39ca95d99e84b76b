// Checks a caller's layout, and turns it into a tree of nodes.

import ./layout { Alternative, BitField, Field, Layout, LayoutError, LayoutProblem }
import ./link { link }
import ./node { Kind, Node, NodeId }
import ./path { Step, Template, spell }
import ./scalar { ByteOrder, Encoding, Scalar, ScalarSize }

// These separate the steps of a path, so a name that had one couldn't be selected.
pub const separators = ascii_set(".[]")

// Where in the layout a part is.
type Site {
  name: Text = "",
  template: List<Step> = [],
  offset: Size = 0,
  order: ByteOrder = :little,
}

fn Site.error(self, problem: LayoutProblem) -> LayoutError {
  LayoutError { path: spell(@template, []), problem }
}

fn Site.member(self, name: Str, offset: Size) -> Site {
  site = Site { ..self, name, template: @template + [Step.member(name)] }
  if name.is_empty() or name.find_in(separators) is not none { fail site.error(:bad_name) }
  start = Size.of(@offset + offset) else fail site.error(:outside_parent)
  Site { ..site, offset: start }
}

fn Site.element(self, stride: Size) -> Site {
  Site { ..self, name: "", template: @template + [Step.element(stride)] }
}

fn Site.with_order(self, order: ByteOrder) -> Site { Site { ..self, order } }

fn Site.node(self, size: Size, take kind: Kind) -> Node {
  Node { name: @name, template: Frozen.of(Template(@template)), offset: @offset, size, kind }
}

pub fn compile(layout: Layout) -> Node fails LayoutError {
  var next_id: NodeId = 0
  link(compile_at(layout, Site {}), [], edit next_id)
}

fn compile_at(layout: Layout, site: Site) -> Node fails LayoutError {
  size = layout.size() else fail site.error(:too_large)
  match layout {
    :u8 | :u16 | :u32 | :u64 => compile_scalar(:unsigned, size, site)
    :i8 | :i16 | :i32 | :i64 => compile_scalar(:signed, size, site)
    :f32 => compile_scalar(:float32, size, site)
    :f64 => compile_scalar(:float64, size, site)
    :flag => compile_scalar(:flag, size, site)
    :text(_) => site.node(size, :text)
    :bytes(_) => site.node(size, :bytes)
    :record(_, fields) => compile_record(size, fields, site)
    :bit_fields(_, fields) => compile_bit_fields(size, fields, site)
    :array(length, element) => compile_array(size, length, element, site)
    :counted(count, capacity, element) => {
      Node { ..compile_array(size, capacity, element, site), control_name: count }
    }
    :union(tag, _, alternatives) => {
      Node { ..compile_union(size, alternatives, site), control_name: tag }
    }
    :big_endian(inner) => compile_at(inner, site.with_order(:big))
    :little_endian(inner) => compile_at(inner, site.with_order(:little))
  }
}

fn compile_scalar(encoding: Encoding, size: ScalarSize, site: Site) -> Node {
  site.node(size, :scalar(Scalar {
    encoding,
    size,
    order: site.order,
    low_bit: 0,
    width: 8 * size,
  }))
}

fn compile_record(size: Size, fields: [Field], site: Site) -> Node {
  var record = site.node(size, :record), used = 0
  for index in fields.sorted_indexes((a, b) => sort_key(a) < sort_key(b)) {
    field = fields[index]
    field_site = site.member(field.name, field.offset)
    child = compile_at(field.layout, field_site)
    if field.offset < used { fail field_site.error(:overlap) }
    used = field.offset + child.size
    if used > size { fail field_site.error(:outside_parent) }
    add_member(edit record, child, field_site)
  }

  record
}

// A field of no size goes before another at the same offset, so that their ends are in order too.
fn sort_key(field: Field) -> (Size, Bool) { (field.offset, field.layout.size() != 0) }

fn compile_bit_fields(size: ScalarSize, fields: [BitField], site: Site) -> Node {
  var word = Node { ..site.node(size, :record), has_bit_fields: true }, used = 0
  for field in fields.sorted_by(field => field.low_bit) {
    (encoding, width) = match field.bits {
      :flag => (Encoding.flag, 1)
      :unsigned(count) => (Encoding.unsigned, count)
      :signed(count) => (Encoding.signed, count)
    }

    field_site = site.member(field.name, 0)
    if field.low_bit < used { fail field_site.error(:overlap) }
    used = field.low_bit + width
    if used > 8 * size { fail field_site.error(:outside_parent) }
    scalar = Scalar { encoding, size, order: site.order, low_bit: field.low_bit, width }
    add_member(edit word, field_site.node(size, :scalar(scalar)), field_site)
  }

  word
}

fn compile_array(size: Size, capacity: Size, element: Layout, site: Site) -> Node {
  stride = element.size() else fail site.error(:too_large)

  // Elements are told apart by where they are, so they can't all be in one place.
  if stride == 0 { fail site.error(:empty_element) }
  Node {
    ..site.node(size, :array(capacity)),
    children: [compile_at(element, site.element(stride))],
  }
}

fn compile_union(size: Size, alternatives: [Alternative], site: Site) -> Node {
  var union = site.node(size, :union(alternatives.map(alternative => alternative.tag)))
  var tags = Set<i128>()
  for alternative in alternatives {
    member_site = site.member(alternative.name, 0)
    if tags.has(alternative.tag) { fail member_site.error(:duplicate_tag) }
    tags.add(alternative.tag)
    child = compile_at(alternative.layout, member_site)
    if child.size > size { fail member_site.error(:outside_parent) }
    add_member(edit union, child, member_site)
  }

  union
}

fn add_member(edit parent: Node, take child: Node, site: Site) {
  if parent.index_by_name.has(child.name) { fail site.error(:duplicate_name) }
  parent.index_by_name[child.name] = parent.children.size
  parent.children.push(child)
}
