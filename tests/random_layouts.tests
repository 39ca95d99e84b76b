// Makes valid layouts that mix every feature, and changes to their blocks.

import fieldwatch { Alternative, BitField, Field, Layout }
import random

pub data Generator {
  rng: random.Rng,
  names_made: Int = 0,
  controls_used: Set<Text> = Set(),  // The names of the fields that are counts or tags.
}

pub fn Generator.new(seed: u32) -> Generator { Generator { rng: random.new(seed) } }

pub fn size_of(layout: Layout) -> Size { layout.size() else panic("these layouts are small") }

fn Generator.pick<T: Copy>(edit self, items: [T]) -> T { items[@rng.below(items.size)] }

// No name is used twice in a layout.
fn Generator.name(edit self) -> Text {
  @names_made += 1
  "f{@names_made}"
}

// Each record has a field that anything inside it may use as a count or a tag.
pub fn Generator.record(edit self, depth: Int, outer_controls: [Text]) -> Layout {
  (own, nested) = (@name(), @name())
  (control, control_layout): (Text, Layout) = match @rng.below(4) {
    0 => ("{own}.{nested}", :record(2, [Field(nested, 1, :u8)]))
    1 => (
      "{own}.{nested}",
      :bit_fields(1, [BitField(nested, 0, :unsigned(2)), BitField(@name(), 2, :signed(5))]),
    )
    else => (own, @pick([Layout.u8, :u8, :i8, :flag, :u16]))
  }

  controls = outer_controls + [control]
  var fields: List<Field> = [Field(own, 0, control_layout)]
  for _ in 0..=@rng.below(3) { fields.push(Field(@name(), 0, @layout(depth - 1, controls))) }

  @rng.shuffle(edit fields)
  var size = @rng.below(2)
  for edit field in fields {
    field.offset = size
    size += size_of(field.layout) + @pick([0, 0, 0, 1, 3])
  }

  @rng.shuffle(edit fields)
  :record(size, fields)
}

fn Generator.layout(edit self, depth: Int, controls: [Text]) -> Layout {
  if depth <= 0 { return @leaf() }
  match @rng.below(10) {
    0 | 1 => @record(depth, controls)
    2 => :array(1 + @rng.below(4), @layout(depth - 1, controls))
    3 | 4 => :counted(@control(controls), 2 + @rng.below(3), @layout(depth - 1, controls))
    5 | 6 => {
      var alternatives = List<Alternative>(), size = 1
      for tag in 0..=@rng.below(3) {
        contents = if @rng.below(5) == 0 {
          Layout.record(0, [])
        } else {
          @layout(depth - 1, controls)
        }

        size = max(size, size_of(contents))
        alternatives.push(Alternative(tag, @name(), contents))
      }

      @rng.shuffle(edit alternatives)
      :union(@control(controls), size, alternatives)
    }
    7 => :big_endian(@layout(depth, controls))
    8 => :little_endian(@layout(depth, controls))
    else => @leaf()
  }
}

fn Generator.control(edit self, controls: [Text]) -> Text {
  control = @pick(controls)
  @controls_used.add(control.cut('.').1 else control)
  control
}

fn Generator.leaf(edit self) -> Layout {
  status = Layout.bit_fields(@pick([2, 4, 8]), [
    BitField(@name(), 0, :flag),
    BitField(@name(), 6, :signed(4)),
    BitField(@name(), 1, :unsigned(3)),
  ])
  @pick([
    status,
    status,
    :u8,
    :u8,
    :i8,
    :u16,
    :i16,
    :u32,
    :i32,
    :u64,
    :i64,
    :f32,
    :f64,
    :flag,
    :text(3),
    :bytes(2),
  ])
}

// Most new bytes are small, so that they make good counts and tags, and drift slowly.
pub fn Generator.disturb(edit self, edit block: [u8]) {
  for _ in 0..@pick([1, 2, 5, block.size / 4]) {
    offset = @rng.below(block.size)
    block[offset] = @pick([0, 0, 1, 1, 2, 2, 3, block[offset] +% 1, u8(@rng.below(256))])
  }
}
