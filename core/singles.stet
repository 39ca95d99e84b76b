// Says who watches a part of just one element, such as "tanks[7].level". A panel may have many
// thousands of these, so they're filed by where they are in the block, and not in the route. Adding
// one then costs the same however many there are.

part proofs/singles

import ./node { Node, NodeId, Span, id_is_unique }
import ./parts { Part, are_steps_of }
import ./subscribers { Subscriber }

// A page has as many lines as a u64 has bits.
const line_size = 64
const page_size = 64 * line_size

// The offset is that of the selected part, from the start of its page.
pub data Single { listener: Size, node: NodeId, offset: u16 } where offset < page_size

// Each selected node has a bitmap of the lines in which its selected instances start, which spares
// most lookups the search of a page. Once there are this many bitmaps, nodes share them.
const max_bitmaps = 16

type Interest {
  bitmap: u8? = none,
  count: Size = 0,  // How many have selected an instance, or any part inside one.
}

// One node's bitmap, which is empty if it has none.
pub type LineSet { words: [u64] }

pub spec fn LineSet.includes(self, offset: Int) -> Bool {
  offset >= 0
    and @words.get(offset / page_size) is some(word)
    and has_bit(word, offset % page_size / line_size)
}

pub spec fn LineSet.reaches(self, offset: Int) -> Bool {
  @words.is_empty() or offset / page_size < @words.size
}

pub inline fn LineSet.has(self, offset: Size) -> Bool {
  proved require @reaches(offset)
  claim result == @includes(offset)

  not @words.is_empty() and (@words[offset / page_size] & line_bit(offset)) != 0
}

// The lists are empty until there's something to put in them.
pub type Singles {
  pages: List<List<Single>> = [],  // Each is in order of offset, then node, then listener.
  bitmaps: List<List<u64>> = [],   // Each has a word for each page.
  interests: List<Interest> = [],  // For each node.
  holders: List<NodeId> = [],      // The nodes that have a bitmap, in the order that they got it.
  // These may be out of order, or still list someone who has been removed.
  untidy_pages: Set<Size> = Set(),
}
  claim every bitmap in @bitmaps { bitmap.size == @pages.size }
  claim every interest in @interests {
    if interest.bitmap is some(bitmap) { bitmap < @bitmaps.size }
  }
  claim every node in @holders { node < @interests.size }
  claim every page in @untidy_pages { page < @pages.size }
  claim @interests.size > 0 or (@pages.is_empty() and @bitmaps.is_empty())
  claim every number, page in @pages { are_marked(page, number, @interests, @bitmaps) }
  claim every number, page in @pages { @untidy_pages.has(number) or is_in_order(page) }

pub fn Singles.new() -> Singles { Singles {} }

// Returns the node of the one part that the steps pick, and where that starts in the block. Returns
// none if they pick several parts, or none.
fn locate(root: Node, steps: [Span]) -> (read Node, Size)? {
  from root
  proved require are_steps_of(root, steps), root.is_root()
  claim (result is not none) == every step in steps { step.end == step.start + 1 }
  claim if result is some((node, offset)) {
    picked(Part(root, 0), steps) is some(target)
      and identical(target.node, node)
      and identical(node, parts.node_after(root, steps))
      and target.start() == offset
      and target.end() <= root.size
  }

  var node: read Node = root
  var shift: Size = 0
  for done, step in steps {
    invariant are_steps_of(node, steps[done..]) and Part(node, shift).is_in(root.size)
    invariant identical(picked(Part(node, shift), steps[done..]), picked(Part(root, 0), steps))
    invariant identical(parts.node_after(node, steps[done..]), parts.node_after(root, steps))

    if step.end != step.start + 1 { return none }
    proof parts.child_is_in(Part(node, shift), root.size, step.start)
    shift = node.child_shift(shift, step.start)
    node = node.child(step.start)
  }

  (node, node.offset + shift)
}

// Returns false if the steps pick something that can't be filed here.
// Listeners have to be added in order, and `tidy` has to be called before the next lookup.
pub fn Singles.add(edit self, root: Node, steps: [Span], listener: Size) -> Bool {
  proved require are_steps_of(root, steps), root.is_root(), @suits(root)
  claim @suits(root)
  claim @untidy_pages.has_all(old @untidy_pages)
  claim @includes(old self) and (not result or @holds(Part(root, 0), steps, listener))
  claim every number, page in @pages {
    every single in page {
      (old self).has(number, single)
        or (single.listener == listener and single.is_right(number, Part(root, 0), steps))
    }
  }

  claim every id: NodeId {
    @interest_in(id)
      == (old self).interest_in(id) + if result { passes(root, steps, id) } else { 0 }
  }

  (node, offset) = locate(root, steps) else return false
  is_in_array = not node.strides.is_empty()
  if not is_in_array or node.size == 0 { return false }

  if @interests.is_empty() {
    @pages = List.filled(root.size / page_size + 1, [])
    @interests = List.filled(root.last_id() + 1, Interest {})
  }

  @note_interest(root, steps)
  spec noted = self
  page = offset / page_size
  single = Single { listener, node: node.id, offset: u16(offset % page_size) }
  if @pages[page].last() is some(last) and last.rank() > single.rank() { @untidy_pages.add(page) }
  mark(edit @bitmaps, @interests, page, single)
  @pages[page].push(single)
  prove is_in_order(@pages[page]) or @untidy_pages.has(page)
  prove @has(page, single) and @includes(noted)
  true
}

fn Singles.note_interest(edit self, node: Node, steps: [Span]) {
  proved require are_steps_of(node, steps), node.is_linked(), node.highest_id() < @interests.size
  claim @pages == old @pages and @untidy_pages == old @untidy_pages
  claim @interests.size == (old @interests).size
  claim every id: NodeId {
    @interest_in(id) == (old self).interest_in(id) + passes(node, steps, id)
  }

  claim @interests.get(parts.node_after(node, steps).id)?.bitmap is not none

  @interests[node.id].count += 1
  if steps is [step, ..] {
    @note_interest(node.child(step.start), steps[1..])
  } else {
    @give_bitmap(node.id)
  }
}

fn Singles.give_bitmap(edit self, node: NodeId) {
  proved require node < @interests.size

  if @interests[node].bitmap is not none { return }
  @holders.push(node)
  if @bitmaps.size < max_bitmaps {
    @interests[node].bitmap = u8(@bitmaps.size)
    @bitmaps.push(List.filled(@pages.size, 0))
  } else {
    @interests[node].bitmap = u8(node % max_bitmaps)
  }
}

// Notes that one who was added with these steps has left. It stays in its page until `tidy` is
// called, so that many who leave one page cost one pass over it.
pub fn Singles.remove(edit self, root: Node, steps: [Span]) {
  proved require are_steps_of(root, steps), root.is_root(), @suits(root)
  proved require every id: NodeId { @interest_in(id) >= passes(root, steps, id) }
  proved require every step in steps { step.end == step.start + 1 }
  claim @suits(root) and @pages == old @pages and @untidy_pages.has_all(old @untidy_pages)
  claim picked(Part(root, 0), steps) is some(target)
    and @untidy_pages.has(target.start() / page_size)
  claim every id: NodeId {
    @interest_in(id) == (old self).interest_in(id) - passes(root, steps, id)
  }

  (_, offset) = locate(root, steps) else never
  @lose_interest(root, steps)
  @untidy_pages.add(offset / page_size)
}

fn Singles.lose_interest(edit self, node: Node, steps: [Span]) {
  proved require are_steps_of(node, steps)
  proved require every id: NodeId { @interest_in(id) >= passes(node, steps, id) }
  claim identical(self, Singles { ..old self, interests: @interests })
  claim @interests.size == (old @interests).size
  claim every id: NodeId {
    @interest_in(id) == (old self).interest_in(id) - passes(node, steps, id)
  }

  @interests[node.id].count -= 1
  if steps is [step, ..] { @lose_interest(node.child(step.start), steps[1..]) }
}

fn mark(edit bitmaps: [List<u64>], interests: [Interest], page: Size, single: Single) {
  proved require single.can_be_marked(page, interests, bitmaps)
  claim single.is_marked(page, interests, bitmaps) and has_marks_of(bitmaps, old bitmaps)
  claim differ_only_at(bitmaps, old bitmaps, page)

  bitmap = interests[single.node].bitmap else never
  word = bitmaps[bitmap][page]
  bitmaps[bitmap][page] = word | line_bit(single.offset)
}

// A page is in order of this.
inline fn Single.rank(self) -> Int { rank_of(@offset, @node) }
inline fn rank_of(offset: Size, node: NodeId) -> Int { ((offset % page_size) << 32) + node }
inline fn line_bit(offset: Size) -> u64 { u64(1) << (offset % page_size / line_size) }

// Puts each page in order, without those who have left.
pub fn Singles.tidy(edit self, subscribers: [Subscriber]) {
  proved require @keeps_up_with(subscribers)
  claim @is_tidy() and @pages.size == (old @pages).size and @has_interests_of(old self)
  claim every number, page in old @pages { are_those_who_stay(@pages[number], page, subscribers) }

  if @untidy_pages.is_empty() { return }
  for number in @untidy_pages {
    invariant every bitmap in @bitmaps { bitmap.size == @pages.size }
    invariant every k, page in @pages { are_marked(page, k, @interests, @bitmaps) }
    invariant every k, page in old @pages {
      if @untidy_pages.has(k) and _rest.has(k) {
        @pages[k] == page
      } else {
        is_in_order(@pages[k]) and are_those_who_stay(@pages[k], page, subscribers)
      }
    }

    @pages[number].retain(single => not subscribers[single.listener].has_left)
    @pages[number].sort_by(single => single.rank())
    remark(edit @bitmaps, @interests, number, @pages[number])
  }

  @untidy_pages = Set()
  if @holders.size > max_bitmaps and @holders[..max_bitmaps].any(id => @interests[id].count == 0) {
    @deal_bitmaps_again()
  }
}

// This is for when some nodes share a bitmap, though another has one that it no longer needs.
fn Singles.deal_bitmaps_again(edit self) {
  proved require @is_tidy()
  claim @pages == old @pages and @is_tidy() and @has_interests_of(old self)

  pages = replace(edit @pages, List.filled(@pages.size, []))
  self = Singles { pages: @pages, interests: @interests.map(one => Interest { count: one.count }) }
  for number, page in pages {
    invariant @is_tidy() and @has_interests_of(old self) and @pages.size == pages.size
    invariant every k in 0..number { @pages[k] == pages[k] }

    for done, single in page {
      invariant every earlier in page[..done] { @interests.get(earlier.node)?.bitmap is not none }

      @give_bitmap(single.node)
    }

    remark(edit @bitmaps, @interests, number, page)
    @pages[number] = page
  }
}

// Gives each listener its new position. Their order mustn't change.
pub fn Singles.renumber(edit self, positions: [Size?]) {
  proved require every page in @pages {
    every single in page { positions.get(single.listener) is some(some(_)) }
  }

  claim @is_renumbering_of(old self, positions) and @untidy_pages == old @untidy_pages

  for number in 0..@pages.size { renumber_page(edit @pages[number], positions) }
}

fn renumber_page(edit page: List<Single>, positions: [Size?]) {
  proved require every single in page { positions.get(single.listener) is some(some(_)) }
  claim are_renumbered(page, old page, positions)
    and (not is_in_order(old page) or is_in_order(page))

  for i in 0..page.size { page[i].listener = positions[page[i].listener] else never }
}

// Makes a page's words have the marks of these singles, and no others.
fn remark(edit bitmaps: [List<u64>], interests: [Interest], number: Size, page: [Single]) {
  proved require every bitmap in bitmaps { number < bitmap.size }
  proved require every single in page { single.can_be_marked(number, interests, bitmaps) }
  claim are_marked(page, number, interests, bitmaps)
    and differ_only_at(bitmaps, old bitmaps, number)

  for i in 0..bitmaps.size { bitmaps[i][number] = 0 }

  for single in page { mark(edit bitmaps, interests, number, single) }
}

// Returns false if nobody here watches any instance of the node, or anything inside one.
pub inline fn Singles.may_be_within(self, node: Node) -> Bool {
  (@interests.get(node.id)?.count else 0) > 0
}

pub inline fn Singles.lines_of(self, node: Node) -> LineSet {
  claim every offset: Size { not @reaches(offset) or result.reaches(offset) }
  claim every shift: Size {
    every listener: Size {
      not @files(Part(node, shift), listener) or result.includes(node.offset + shift)
    }
  }

  // A node that nobody wants any more still has its bitmap, which may have other nodes' marks.
  bitmap = if @may_be_within(node) { @interests[node.id].bitmap } else { none }
  LineSet { words: if bitmap is some(own) { @bitmaps[own][..] } else { [] } }
}

// A quick test, which usually returns false if `at` would return nothing.
pub inline fn Singles.may_be_at(self, node: Node, shift: Size) -> Bool {
  proved require node.offset + shift <= 1 << 56, @reaches(node.offset + shift)

  @lines_of(node).has(node.offset + shift)
}

// Returns those who selected exactly this instance of the node, in order.
pub fn Singles.at(self, node: Node, shift: Size) -> [Single] {
  from self
  proved require node.offset + shift <= 1 << 56, @reaches(node.offset + shift)
  claim every listener: Size {
    if @is_tidy() {
      lists(result, listener) == @files(Part(node, shift), listener)
    }
  }

  claim every single in result { @files(Part(node, shift), single.listener) }

  if not @may_be_at(node, shift) { return [] }
  offset = node.offset + shift
  page = @pages[offset / page_size][..]
  rank = rank_of(offset, node.id)
  start = page.partition_point(single => single.rank() < rank)
  var end = start
  while end < page.size and page[end].rank() == rank {
    invariant every i in start..end { page[i].rank() == rank }

    end += 1
  }

  prove if @is_tidy() {
    every i, single in page { single.rank() != rank or start <= i < end }
  }

  page[start..end]
}

// Adds each of these children that's selected or has a selected part. It may add others too, and
// may add one more than once.
pub fn Singles.find_children(
  self,
  node: Node,
  shift: Size,
  children: Span,
  edit found: List<Size>,
) {
  spec part = Part(node, shift)
  proved require part.end() <= 1 << 56, @reaches(part.end()), @is_tidy()
  claim if (old found).is_empty() { found.all(index => children.start <= index < children.end) }

  if not @may_be_within(node) or children.start >= children.end { return }
  start = node.offset + shift
  end = start + node.size
  for page in start / page_size..end.ceil_div(page_size) {
    page_start = page * page_size
    singles = @pages[page][..]
    for single in singles[singles.partition_point(one => page_start + one.offset < start)..] {
      offset = page_start + single.offset
      if offset >= end { break }
      prove offset >= start
      index = if node.kind is :array(_) {
        node.first_child_ending_after(shift, offset)
      } else {
        node.children.partition_point(child => child.id <= single.node) - 1
      }

      if children.start <= index < children.end { found.push(index) }
    }
  }
}
