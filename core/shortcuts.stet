// Tables for a small record that's an array's element. Most changes are in such records, and these
// take a walk from a changed byte straight to its field.

import ./node { Control, Node }
import ./parts { Part }

// A larger record's table would take more room in the cache than it's worth.
const max_size = 1024

// The bits of the counts and tags in the eight bytes at this offset in the record.
data ControlWord { offset: Size, mask: u64 }

pub type Shortcuts {
  fields: List<u32?>,  // The field that has each byte.
  control_words: List<ControlWord>,
}

// Whether these are the record's tables.
pub spec fn Shortcuts.describe(self, record: Node) -> Bool {
  record.kind is :record
    and not record.has_bit_fields
    and are_fields_of(@fields, record.children, record.offset)
    and @fields.size == record.size
    and every control in record.child_controls {
      control.scope_depth != record.depth or cover(@control_words, control, record.offset)
    }
}

spec fn cover(words: [ControlWord], control: Control, origin: Int) -> Bool {
  any word in words {
    control.scalar.is_under(word.mask, control.offset - origin - word.offset)
  }
}

spec fn are_fields_of(table: [u32?], fields: [Node], origin: Int) -> Bool {
  every byte, entry in table {
    (if entry is some(found) { found < fields.size }) and every index, field in fields {
      (entry is some(found) and found == index)
        == (field.offset <= origin + byte < field.offset + field.size)
    }
  }
}

// Returns none if the element isn't a small record.
pub fn Shortcuts.of(element: Node) -> Shortcuts? {
  proved require every control in element.child_controls {
    control.scope_depth != element.depth or control.lies_in(element)
  }

  claim if result is some(shortcuts) { shortcuts.describe(element) }

  if element.kind is not :record or element.has_bit_fields or element.size > max_size {
    return none
  }

  var control_words = List<ControlWord>()
  own_controls = element.child_controls.filter(control => control.scope_depth == element.depth)
  sorted = own_controls.sorted_by(control => control.offset)
  for done, control in sorted {
    invariant if control_words.last() is some(word) {
      done > 0 and element.offset + word.offset <= sorted[done - 1].offset
    }

    spec earlier_words = control_words
    offset = control.offset - element.offset
    mask = control.scalar.stored_mask()
    if edit control_words.last() is some(word) and offset + control.scalar.size <= word.offset + 8 {
      proof control.scalar.is_under_its_mask(word.mask, offset - word.offset)
      word.mask |= mask <<% (8 * (offset - word.offset))
    } else {
      proof control.scalar.is_under_its_mask(0, 0)
      control_words.push(ControlWord { offset, mask })
    }

    prove every earlier in sorted[..done] { cover(control_words, earlier, element.offset) } by {
      prove every i, word in earlier_words {
        if earlier.scalar.is_under(word.mask, earlier.offset - element.offset - word.offset) {
          earlier.scalar.is_under(
            control_words[i].mask,
            earlier.offset - element.offset - word.offset,
          )
        }
      } by {
        earlier.scalar.stays_under(
          word.mask,
          control_words[i].mask,
          earlier.offset - element.offset - word.offset,
        )
      }
    }
  }

  var fields = List<u32?>.filled(element.size, none)
  for index, field in element.children {
    start = field.offset - element.offset
    fields[start..start + field.size].fill(u32.of(index) else panic("a node's id is a u32 too"))
  }

  Shortcuts { fields, control_words }
}

// Returns none if the record's byte is padding.
pub inline fn Shortcuts.field_at(self, byte: Size) -> u32? {
  require byte < @fields.size

  @fields[byte]
}

pub spec fn Shortcuts.owner_of(self, byte: Int) -> u32? {
  if @fields.get(byte) is some(entry) { entry } else { none }
}

// Whether the record at `start` has the same bits under all the masks in both blocks.
pub spec fn Shortcuts.are_quiet(self, before: [u8], after: [u8], start: Int) -> Bool {
  opaque

  before.size == after.size and start >= 0 and every word in @control_words {
    at = start + word.offset
    at + 8 <= after.size and (before.load_le64(at) ^ after.load_le64(at)) & word.mask == 0
  }
}

// Returns false if the record at `start` has the same counts and tags of its own in both blocks.
pub inline fn Shortcuts.may_have_new_controls(
  self,
  before: [u8],
  after: [u8],
  start: Size,
) -> Bool {
  require before.size == after.size
  claim result != @are_quiet(before, after, start)

  for word in @control_words {
    at = start + word.offset
    if at + 8 > after.size or (before.load_le64(at) ^ after.load_le64(at)) & word.mask != 0 {
      return true
    }
  }

  false
}

// The quick test misses no change to a count or a tag of the record's own.
pub proof fn Shortcuts.miss_no_control(self, record: Part, before: [u8], after: [u8]) {
  require record.is_in(after.size),
    @describe(record.node),
    @are_quiet(before, after, record.start())
  require record.has_same(record.node.outer_controls(), before, after)
  claim record.has_same(record.node.child_controls, before, after)

  prove every control in record.node.child_controls {
    control.value_in(before, record.shift) == control.value_in(after, record.shift)
  } by {
    parts.control_is_placed(record, after.size, control)
    prove every word in @control_words {
      if control.scalar.is_under(word.mask, control.offset - record.node.offset - word.offset) {
        control.scalar.bits_in(before, control.offset + record.shift)
          == control.scalar.bits_in(after, control.offset + record.shift)
      }
    } by {
      control.scalar.is_same_under_mask(
        before,
        after,
        record.start() + word.offset,
        word.mask,
        control.offset - record.node.offset - word.offset,
      )
    }
  }
}
