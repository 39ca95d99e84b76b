// The keys of an array's elements, which say which element is which wherever it lies.

import ./key_parts { Keyed, is_key_of, lies_in }
import ./node { Node, NodeId, Span }
import ./parts { Part }
import ./scalar { Scalar }

// An integer field of an array's element. The offset is that of its first instance.
pub data KeyField { id: NodeId, offset: Size, scalar: Scalar }

// Returns none unless the id is that of an integer in the node, with only records around it.
pub fn KeyField.of(node: Node, id: NodeId) -> KeyField? {
  claim if result is some(field) { lies_in(field, node) }

  if node.id == id and node.kind is :scalar(scalar) and scalar.encoding is :unsigned | :signed {
    return KeyField { id, offset: node.offset, scalar }
  }

  if node.kind is not :record { return none }
  KeyField.of(try node.children.get(node.children.partition_point(child => child.id <= id) - 1), id)
}

// Returns the key of one element of the array that has this shift. Keys are kept as their field's
// bits.
pub inline fn KeyField.read(self, array: Node, block: [u8], shift: Size, index: Size) -> u64 {
  spec keyed = Keyed(Part(array, shift), self)
  proved require is_key_of(self, array),
    keyed.array.end() <= block.size,
    index < keyed.array.child_count()
  claim result == keyed.key_at(block, index)

  proof key_parts.key_is_inside(self, array.children[0])
  @scalar.load(block, @offset + array.child_shift(shift, index))
}

// Returns the key of each active element.
pub fn KeyField.read_all(self, array: Node, block: [u8], shift: Size) -> List<u64> {
  spec keyed = Keyed(Part(array, shift), self)
  proved require keyed.is_in(block)
  claim keyed.has_keys(block, result)

  List.filled_by(array.active(block, shift).end, index => @read(array, block, shift, index))
}

// The elements that a key picks, which are all in the span. It isn't a list of their positions,
// since one key in each of many short arrays would then cost an allocation for each.
pub type Picked { pub readonly span: Span, roster: Roster? = none }

pub inline fn Picked.has(self, index: Int) -> Bool {
  @span.start <= index < @span.end
    and if @roster is some(all) { all.is_first.get(index) == true } else { true }
}

// None stands for every key.
pub inline fn KeyField.pick(self, key: u64?, array: Node, block: [u8], shift: Size) -> Picked {
  spec keyed = Keyed(Part(array, shift), self)
  proved require keyed.is_in(block)
  claim result.span.start <= result.span.end <= keyed.array.child_count()
  claim every index: Int { result.has(index) == keyed.picks(block, key, index) }

  if key is some(bits) {
    index = @find(bits, array, block, shift) else return Picked { span: Span { start: 0, end: 0 } }
    return Picked { span: Span { start: index, end: index + 1 } }
  }

  roster = Roster(@read_all(array, block, shift))
  Picked { span: Span { start: 0, end: roster.keys.size }, roster }
}

// Returns the position of the first active element that has the key.
fn KeyField.find(self, key: u64, array: Node, block: [u8], shift: Size) -> Size? {
  spec keyed = Keyed(Part(array, shift), self)
  proved require keyed.is_in(block)
  claim every index: Int {
    (result == index) == (keyed.is_first(block, index) and keyed.key_at(block, index) == key)
  }

  for index in 0..array.active(block, shift).end {
    invariant every earlier in 0..index { keyed.key_at(block, earlier) != key }

    if @read(array, block, shift, index) == key { return index }
  }

  none
}

// The keys of one array's active elements, in one block.
pub type Roster {
  pub readonly keys: List<u64> = [],
  // Whether each element is the first that has its key. The others are as good as inactive.
  pub readonly is_first: List<Bool> = [],
}
  claim @is_first.size == @keys.size
    and every index in 0..@keys.size { @is_first[index] == is_first(@keys, index) }

pub spec fn is_first(keys: [u64], index: Int) -> Bool {
  0 <= index < keys.size and every earlier in 0..index { keys[earlier] != keys[index] }
}

// Whether it's the first position that has the key, or none if there isn't one.
spec fn is_first_with(position: Size?, keys: [u64], key: u64) -> Bool {
  if position is some(index) {
    is_first(keys, index) and keys[index] == key
  } else {
    not keys.has(key)
  }
}

pub fn Roster.new(take keys: List<u64>) -> Roster {
  claim result.keys == old keys

  Roster {}.match_with(keys).roster
}

// Which elements of a later block are which of an earlier one.
pub data Matching {
  roster: Roster,                 // The later one.
  sources: List<Size?>,           // For each later element, the first earlier one that has its key.
  stays: List<Bool>,              // For each earlier element, whether it's the source of any.
  earlier: ProofOnly<List<u64>>,  // Their keys.
}

pub spec fn Matching.is_right(self) -> Bool {
  are_sources(@sources, @roster.keys, @earlier) and say_who_stays(@stays, @roster.keys, @earlier)
}

spec fn are_sources(sources: [Size?], keys: [u64], earlier: [u64]) -> Bool {
  sources.size == keys.size
    and every index, key in keys { is_first_with(sources[index], earlier, key) }
}

spec fn say_who_stays(stays: [Bool], keys: [u64], earlier: [u64]) -> Bool {
  stays.size == earlier.size
    and every index, key in earlier { stays[index] == (is_first(earlier, index) and keys.has(key)) }
}

// Most elements still come after the same one, so they're found without a search.
pub fn Roster.match_with(self, take keys: List<u64>) -> Matching {
  claim result.roster.keys == old keys and result.earlier == @keys and result.is_right()

  var are_first = List.filled(keys.size, false), sources = List<Size?>.filled(keys.size, none)
  var stays = List.filled(@keys.size, false), new_keys = Set<u64>()
  var finder = Finder { keys: @keys }, next: Size = 0
  for index, key in keys {
    invariant every i in 0..index {
      are_first[i] == is_first(keys, i) and is_first_with(sources[i], @keys, keys[i])
    }

    invariant say_who_stays(stays, keys[..index], @keys)
    invariant every one: u64 {
      new_keys.has(one) == (keys[..index].has(one) and not @keys.has(one))
    }

    source = if @keys.get(next) == key and @is_first[next] { next } else { finder.find(key) }
    sources[index] = source
    if source is some(earlier) {
      are_first[index] = not stays[earlier]
      stays[earlier] = true
      next = earlier + 1
    } else {
      are_first[index] = not new_keys.has(key)
      new_keys.add(key)
    }
  }

  Matching {
    roster: Roster { keys, is_first: are_first },
    sources,
    stays,
    earlier: proof_only(@keys),
  }
}

// This many searches of a list cost less than putting it in a Map.
const max_searches = 16

type Finder { keys: [u64], searches: Size = 0, firsts: Map<u64, Size> = Map() }
  claim @firsts.is_empty() or every key: u64 { is_first_with(@firsts.get(key), @keys, key) }

// Returns the first position that has the key.
fn Finder.find(edit self, key: u64) -> Size? {
  claim @keys == old @keys and is_first_with(result, @keys, key)

  if @searches < max_searches {
    @searches += 1
    return @keys.find(key)
  }

  if @firsts.is_empty() { @firsts = first_positions(@keys) }
  @firsts.get(key)
}

fn first_positions(keys: [u64]) -> Map<u64, Size> {
  claim every key: u64 { is_first_with(result.get(key), keys, key) }

  var firsts = Map<u64, Size>()
  firsts.reserve(keys.size)
  for index, key in keys { _ = firsts.get_or_insert(key, index) }

  firsts
}
