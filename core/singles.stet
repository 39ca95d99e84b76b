// Says who watches a part of just one element, such as "tanks[7].level". A panel may have many
// thousands of these, so they're filed by where they are in the block, and not in the route. Adding
// one then costs the same however many there are.

import ./node { Node, NodeId, Span }

// A page has as many lines as a u64 has bits.
const line_size = 64
const page_size = 64 * line_size

// The offset is that of the selected part, from the start of its page.
pub data Single { listener: Size, node: NodeId, offset: u16 }

// Each selected node has a bitmap of the lines in which its selected instances start, which spares
// most lookups the search of a page. Once there are this many bitmaps, nodes share them.
const max_bitmaps = 16

type Interest {
  bitmap: u8? = none,
  is_on_the_way: Bool = false,  // Whether an instance is selected, or any part inside one.
}

// One node's bitmap, which is empty if it has none.
pub type LineSet { words: [u64] }

pub inline fn LineSet.has(self, offset: Size) -> Bool {
  not @words.is_empty() and (@words[offset / page_size] & line_bit(offset)) != 0
}

// The lists are empty until there's something to put in them.
pub type Singles {
  pages: List<List<Single>> = [],  // Each is in order of offset, then node, then listener.
  bitmaps: List<List<u64>> = [],   // Each has a word for each page.
  interests: List<Interest> = [],  // For each node.
  unsorted_pages: Set<Size> = Set(),
}

pub fn Singles.new() -> Singles { Singles {} }

// Returns false if the steps pick something that can't be filed here.
// Listeners have to be added in order, and `sort` has to be called before the next lookup.
pub fn Singles.add(edit self, root: Node, steps: [Span], listener: Size) -> Bool {
  var node: read Node = root
  var shift: Size = 0, is_in_array = false
  for step in steps {
    if step.end != step.start + 1 { return false }
    is_in_array = is_in_array or node.kind is :array(_)
    shift = node.child_shift(shift, step.start)
    node = node.child(step.start)
  }

  if not is_in_array or node.size == 0 { return false }

  if @pages.is_empty() {
    @pages = List.filled(root.size.ceil_div(page_size), [])
    @interests = List.filled(root.last_id() + 1, Interest {})
  }

  @note_interest(root, steps)
  offset = node.offset + shift
  page = offset / page_size
  single = Single { listener, node: node.id, offset: u16(offset % page_size) }
  if @pages[page].last() is some(last) and last.key() > single.key() { @unsorted_pages.add(page) }
  @pages[page].push(single)
  @mark(page, single)
  true
}

fn Singles.note_interest(edit self, node: Node, steps: [Span]) {
  @interests[node.id].is_on_the_way = true
  if steps is [step, ..] {
    @note_interest(node.child(step.start), steps[1..])
  } else if @interests[node.id].bitmap is none {
    if @bitmaps.size < max_bitmaps {
      @interests[node.id].bitmap = u8(@bitmaps.size)
      @bitmaps.push(List.filled(@pages.size, 0))
    } else {
      @interests[node.id].bitmap = u8(node.id % max_bitmaps)
    }
  }
}

fn Singles.mark(edit self, page: Size, single: Single) {
  bitmap = @interests[single.node].bitmap else panic("a selected node has a bitmap")
  @bitmaps[bitmap][page] |= line_bit(single.offset)
}

inline fn Single.key(self) -> Int { place_key(@offset, @node) }
inline fn place_key(offset: Size, node: NodeId) -> Int { (offset % page_size) << 32 | node }
inline fn line_bit(offset: Size) -> u64 { u64(1) << (offset % page_size / line_size) }

pub fn Singles.sort(edit self) {
  if @unsorted_pages.is_empty() { return }
  for page in @unsorted_pages { @pages[page].sort_by(single => single.key()) }
  @unsorted_pages = Set()
}

// Gives each listener its new position, or drops it if it has none. Their order mustn't change.
pub fn Singles.renumber(edit self, positions: [Size?]) {
  for edit bitmap in @bitmaps { bitmap.fill(0) }
  for page in 0..@pages.size {
    @pages[page].retain(single => positions[single.listener] is not none)
    for i in 0..@pages[page].size {
      single = @pages[page][i]
      @pages[page][i].listener =
        positions[single.listener] else panic("those who left were dropped")
      @mark(page, single)
    }
  }
}

// Returns false if nobody here watches any instance of the node, or anything inside one.
pub inline fn Singles.may_be_within(self, node: Node) -> Bool {
  @interests.get(node.id)?.is_on_the_way else false
}

pub inline fn Singles.lines_of(self, node: Node) -> LineSet {
  LineSet {
    words: if @interests.get(node.id)?.bitmap is some(bitmap) { @bitmaps[bitmap][..] } else { [] },
  }
}

// A quick test, which usually returns false if `at` would return nothing.
pub inline fn Singles.may_be_at(self, node: Node, shift: Size) -> Bool {
  @lines_of(node).has(node.offset + shift)
}

// Returns those who selected exactly this instance of the node, in order.
pub fn Singles.at(self, node: Node, shift: Size) -> [Single] {
  from self

  if not @may_be_at(node, shift) { return [] }
  offset = node.offset + shift
  page = @pages[offset / page_size][..]
  key = place_key(offset, node.id)
  start = page.partition_point(single => single.key() < key)
  var end = start
  while end < page.size and page[end].key() == key { end += 1 }
  page[start..end]
}

// Adds each of these children that's selected or has a selected part. It may add others too, and
// may add one more than once.
pub fn Singles.find_children(
  self,
  node: Node,
  shift: Size,
  children: Span,
  edit found: List<Size>,
) {
  claim if (old found).is_empty() { found.all(index => children.start <= index < children.end) }

  if not @may_be_within(node) or children.start >= children.end { return }
  start = node.offset + shift
  end = start + node.size
  for page in start / page_size..end.ceil_div(page_size) {
    page_start = page * page_size
    singles = @pages[page][..]
    for single in singles[singles.partition_point(one => page_start + one.offset < start)..] {
      offset = page_start + single.offset
      if offset >= end { break }
      index = if node.kind is :array(_) {
        node.first_child_ending_after(shift, offset)
      } else {
        node.children.partition_point(child => child.id <= single.node) - 1
      }

      if children.start <= index < children.end { found.push(index) }
    }
  }
}
