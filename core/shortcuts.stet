// Tables for a small record that's an array's element. Most changes are in such records, and these
// take a walk from a changed byte straight to its field.

import ./node { Node }

// A larger record's table would take more room in the cache than it's worth.
const max_size = 1024

// The bits of the counts and tags in the eight bytes at this offset in the record.
data ControlWord { offset: Size, mask: u64 }

pub type Shortcuts {
  fields: List<u32?>,  // The field that has each byte.
  control_words: List<ControlWord>,
}

// Whether these are the record's tables.
pub spec fn Shortcuts.describe(self, record: Node) -> Bool {
  record.kind is :record
    and not record.has_bit_fields
    and are_fields_of(@fields, record.children, record.offset)
    and @fields.size == record.size
}

spec fn are_fields_of(table: [u32?], fields: [Node], origin: Int) -> Bool {
  every byte, entry in table {
    (if entry is some(found) { found < fields.size }) and every index, field in fields {
      (entry is some(found) and found == index)
        == (field.offset <= origin + byte < field.offset + field.size)
    }
  }
}

// Returns none if the element isn't a small record.
pub fn Shortcuts.of(element: Node) -> Shortcuts? {
  claim if result is some(shortcuts) { shortcuts.describe(element) }

  if element.kind is not :record or element.has_bit_fields or element.size > max_size {
    return none
  }

  var control_words = List<ControlWord>()
  own_controls = element.child_controls.filter(control => control.scope_depth == element.depth)
  for control in own_controls.sorted_by(control => control.offset) {
    offset = control.offset - element.offset
    mask = control.scalar.stored_mask()
    if edit control_words.last() is some(word) and offset + control.scalar.size <= word.offset + 8 {
      word.mask |= mask << (8 * (offset - word.offset))
    } else {
      control_words.push(ControlWord { offset, mask })
    }
  }

  var fields = List<u32?>.filled(element.size, none)
  for index, field in element.children {
    invariant fields.size == element.size
      and are_fields_of(fields, element.children[..index], element.offset)

    start = field.offset - element.offset
    fields[start..start + field.size].fill(u32(index))
  }

  Shortcuts { fields, control_words }
}

// Returns none if the record's byte is padding.
pub inline fn Shortcuts.field_at(self, byte: Size) -> u32? { @fields[byte] }

// Returns false if the record at `start` has the same counts and tags of its own in both blocks.
pub inline fn Shortcuts.may_have_new_controls(
  self,
  before: [u8],
  after: [u8],
  start: Size,
) -> Bool {
  for word in @control_words {
    at = start + word.offset
    if at + 8 > after.size or (before.load_le64(at) ^ after.load_le64(at)) & word.mask != 0 {
      return true
    }
  }

  false
}
