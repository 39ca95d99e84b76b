// The keys of an array's elements, which say which element is which wherever it lies.

import ./node { Node, NodeId }
import ./scalar { Scalar }

// An integer field of an array's element. The offset is that of its first instance.
pub data KeyField { id: NodeId, offset: Size, scalar: Scalar }

// Returns none unless the id is that of an integer in the node, with only records around it.
pub fn KeyField.of(node: Node, id: NodeId) -> KeyField? {
  if node.id == id and node.kind is :scalar(scalar) and scalar.encoding is :unsigned | :signed {
    return KeyField { id, offset: node.offset, scalar }
  }

  if node.kind is not :record { return none }
  KeyField.of(try node.children.get(node.children.partition_point(child => child.id <= id) - 1), id)
}

// Returns the key of the element that has this shift. Keys are kept as their field's bits.
pub inline fn KeyField.read(self, block: [u8], shift: Size) -> u64 {
  @scalar.load(block, @offset + shift)
}

// Returns the key of each active element.
pub fn KeyField.read_all(self, array: Node, block: [u8], shift: Size) -> List<u64> {
  stride = array.child(0).size
  List.filled_by(array.active(block, shift).end, index => @read(block, shift + index * stride))
}

// Returns the position of the first active element that has the key.
pub fn KeyField.find(self, key: u64, array: Node, block: [u8], shift: Size) -> Size? {
  for index in 0..array.active(block, shift).end {
    if @read(block, array.child_shift(shift, index)) == key { return index }
  }

  none
}

// The keys of one array's active elements, in one block.
pub type Roster {
  pub readonly keys: List<u64> = [],
  // Whether each element counts. If several have one key, only the first does.
  pub readonly counts: List<Bool> = [],
}

pub fn Roster.new(take keys: List<u64>) -> Roster { Roster {}.match_with(keys).roster }

// Which elements of a later block are which of an earlier one.
pub data Matching {
  roster: Roster,        // The later one.
  sources: List<Size?>,  // For each later element, the first earlier one that has its key.
  stays: List<Bool>,     // For each earlier element, whether it's the source of any.
}

// Most elements still come after the same one, so they're found without a search.
pub fn Roster.match_with(self, take keys: List<u64>) -> Matching {
  var counts = List.filled(keys.size, false), sources = List<Size?>.filled(keys.size, none)
  var stays = List.filled(@keys.size, false), new_keys = Set<u64>()
  var finder = Finder { keys: @keys }, next: Size = 0
  for index, key in keys {
    source = if @keys.get(next) == key and @counts[next] { next } else { finder.find(key) }
    sources[index] = source
    if source is some(earlier) {
      counts[index] = not stays[earlier]
      stays[earlier] = true
      next = earlier + 1
    } else {
      counts[index] = not new_keys.has(key)
      new_keys.add(key)
    }
  }

  Matching { roster: Roster { keys, counts }, sources, stays }
}

// This many searches of a list cost less than putting it in a Map.
const max_searches = 16

type Finder { keys: [u64], searches: Size = 0, firsts: Map<u64, Size> = Map() }

// Returns the first position that has the key.
fn Finder.find(edit self, key: u64) -> Size? {
  if @searches < max_searches {
    @searches += 1
    return @keys.find(key)
  }

  if @firsts.is_empty() {
    @firsts.reserve(@keys.size)
    for index, one in @keys { _ = @firsts.get_or_insert(one, index) }
  }

  @firsts.get(key)
}
