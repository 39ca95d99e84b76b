// Says who watches a part of just one element, such as "tanks[7].level". A panel may have many
// thousands of these, so they're filed by where they are in the block, and not in the route. Adding
// one then costs the same however many there are.

part proofs/singles

import ./bitmaps { Bitmaps, LineSet, page_size }
import ./interests { Interests, ids_along, passes }
import ./node { Node, NodeId, Span, id_is_unique }
import ./parts { Part, are_steps_of }
import ./subscribers { Subscriber }

// The offset is that of the selected part, from the start of its page.
pub data Single { listener: Size, node: NodeId, offset: u16 } where offset < page_size

// It has no pages, and room for no nodes, until there's something to put in it.
pub type Singles {
  pages: List<List<Single>> = [],  // Each is in order of offset, then node, then listener.
  // These may be out of order, or still list someone who has been removed.
  untidy_pages: Set<Size> = Set(),
  interests: Interests,
  bitmaps: Bitmaps,
}
  claim @bitmaps.page_count == @pages.size and @bitmaps.node_count() == @interests.node_count()
  claim @pages.is_empty() == (@interests.node_count() == 0)
  claim every page in @untidy_pages { page < @pages.size }
  claim every number, page in @pages { are_marked(page, number, @bitmaps) }
  claim every number, page in @pages { @untidy_pages.has(number) or is_in_order(page) }

pub fn Singles.new() -> Singles { Singles { interests: Interests(0), bitmaps: Bitmaps(0, 0) } }

fn Singles.with_room_for(root: Node) -> Singles {
  proved require root.is_root()
  claim result.suits(root) and result.is_tidy() and not result.pages.is_empty()
  claim (every page in result.pages { page.is_empty() })
    and every id: NodeId { result.interest_in(id) == 0 }

  (node_count, page_count) = (Int(root.last_id()) + 1, root.size / page_size + 1)
  Singles {
    pages: List.filled(page_count, []),
    interests: Interests(node_count),
    bitmaps: Bitmaps(node_count, page_count),
  }
}

// Returns the node of the one part that the steps pick, and where that starts in the block. Returns
// none if they pick several parts, or none.
fn locate(root: Node, steps: [Span]) -> (read Node, Size)? {
  from root
  proved require are_steps_of(root, steps), root.is_root()
  claim (result is not none) == every step in steps { step.end == step.start + 1 }
  claim if result is some((node, offset)) {
    picked(Part(root, 0), steps) is some(target)
      and identical(target.node, node)
      and identical(node, parts.node_after(root, steps))
      and target.start() == offset
      and target.end() <= root.size
  }

  var node: read Node = root
  var shift: Size = 0
  for done, step in steps {
    invariant are_steps_of(node, steps[done..]) and Part(node, shift).is_in(root.size)
    invariant identical(picked(Part(node, shift), steps[done..]), picked(Part(root, 0), steps))
    invariant identical(parts.node_after(node, steps[done..]), parts.node_after(root, steps))

    if step.end != step.start + 1 { return none }
    proof parts.child_is_in(Part(node, shift), root.size, step.start)
    shift = node.child_shift(shift, step.start)
    node = node.child(step.start)
  }

  (node, node.offset + shift)
}

// Returns false if the steps pick something that can't be filed here.
// Listeners have to be added in order, and `tidy` has to be called before the next lookup.
pub fn Singles.add(edit self, root: Node, steps: [Span], listener: Size) -> Bool {
  proved require are_steps_of(root, steps), root.is_root(), @suits(root)
  claim @suits(root)
  claim @untidy_pages.has_all(old @untidy_pages)
  claim @includes(old self) and (not result or @holds(Part(root, 0), steps, listener))
  claim every number, page in @pages {
    every single in page {
      (old self).has(number, single)
        or (single.listener == listener and single.is_right(number, Part(root, 0), steps))
    }
  }

  claim every id: NodeId {
    @interest_in(id)
      == (old self).interest_in(id) + if result { passes(root, steps, id) } else { 0 }
  }

  (node, offset) = locate(root, steps) else return false
  is_in_array = not node.strides.is_empty()
  if not is_in_array or node.size == 0 { return false }

  if @pages.is_empty() { self = Singles.with_room_for(root) }
  @interests.add(root, steps)
  page = offset / page_size
  single = Single { listener, node: node.id, offset: u16(offset % page_size) }
  if @pages[page].last() is some(last) and last.rank() > single.rank() { @untidy_pages.add(page) }
  @bitmaps.mark(node.id, page, single.offset)
  @pages[page].push(single)
  prove is_in_order(@pages[page]) or @untidy_pages.has(page)
  true
}

// Notes that one who was added with these steps has left. It stays in its page until `tidy` is
// called, so that many who leave one page cost one pass over it.
pub fn Singles.remove(edit self, root: Node, steps: [Span]) {
  proved require are_steps_of(root, steps), root.is_root(), @suits(root)
  proved require every id: NodeId { @interest_in(id) >= passes(root, steps, id) }
  proved require every step in steps { step.end == step.start + 1 }
  claim @suits(root) and @pages == old @pages and @untidy_pages.has_all(old @untidy_pages)
  claim picked(Part(root, 0), steps) is some(target)
    and @untidy_pages.has(target.start() / page_size)
  claim every id: NodeId {
    @interest_in(id) == (old self).interest_in(id) - passes(root, steps, id)
  }

  (_, offset) = locate(root, steps) else never
  @interests.remove(root, steps)
  @untidy_pages.add(offset / page_size)
}

// A page is in order of this.
inline fn Single.rank(self) -> Int { rank_of(@offset, @node) }
inline fn rank_of(offset: Size, node: NodeId) -> Int { ((offset % page_size) << 32) + node }

// Puts each page in order, without those who have left.
pub fn Singles.tidy(edit self, subscribers: [Subscriber]) {
  proved require @keeps_up_with(subscribers)
  claim @is_tidy() and @pages.size == (old @pages).size and @has_interests_of(old self)
  claim every number, page in old @pages { are_those_who_stay(@pages[number], page, subscribers) }

  if @untidy_pages.is_empty() { return }
  for number in @untidy_pages {
    invariant @bitmaps.has_size_of(old @bitmaps)
    invariant every k, page in @pages { are_marked(page, k, @bitmaps) }
    invariant every k, page in old @pages {
      if @untidy_pages.has(k) and _rest.has(k) {
        @pages[k] == page
      } else {
        is_in_order(@pages[k]) and are_those_who_stay(@pages[k], page, subscribers)
      }
    }

    @pages[number].retain(single => not subscribers[single.listener].has_left)
    @pages[number].sort_by(single => single.rank())
    remark(edit @bitmaps, number, @pages[number])
  }

  @untidy_pages = Set()
  if @bitmaps.are_badly_dealt(@interests) { @deal_bitmaps_again() }
}

// Only the nodes that still have singles get one.
fn Singles.deal_bitmaps_again(edit self) {
  claim identical(self, Singles { ..old self, bitmaps: @bitmaps })

  var fresh = @bitmaps.blank()
  for number, page in @pages { remark(edit fresh, number, page) }

  @bitmaps = fresh
}

// Makes a page have the marks of these singles, and no others.
fn remark(edit marks: Bitmaps, number: Size, page: [Single]) {
  proved require number < marks.page_count,
    every single in page { single.node < marks.node_count() }
  claim marks.has_size_of(old marks) and are_marked(page, number, marks)
  claim every other: Int { other == number or marks.keeps(old marks, other) }

  marks.clear_page(number)
  for single in page { marks.mark(single.node, number, single.offset) }
}

// Gives each listener its new position. Their order mustn't change.
pub fn Singles.renumber(edit self, positions: [Size?]) {
  proved require every page in @pages {
    every single in page { positions.get(single.listener) is some(some(_)) }
  }

  claim @is_renumbering_of(old self, positions) and @untidy_pages == old @untidy_pages

  for number in 0..@pages.size { renumber_page(edit @pages[number], positions) }
}

fn renumber_page(edit page: List<Single>, positions: [Size?]) {
  proved require every single in page { positions.get(single.listener) is some(some(_)) }
  claim are_renumbered(page, old page, positions)
    and (not is_in_order(old page) or is_in_order(page))

  for i in 0..page.size { page[i].listener = positions[page[i].listener] else never }
}

// Returns false if nobody here watches any instance of the node, or anything inside one.
pub inline fn Singles.may_be_within(self, node: Node) -> Bool { @interests.has(node.id) }

pub inline fn Singles.lines_of(self, node: Node) -> LineSet {
  claim every offset: Size { not @reaches(offset) or result.reaches(offset) }
  claim every shift: Size {
    every listener: Size {
      not @files(Part(node, shift), listener) or result.includes(node.offset + shift)
    }
  }

  // A node that nobody wants any more still has its bitmap, which may have other nodes' marks.
  if @may_be_within(node) { @bitmaps.lines_of(node.id) } else { LineSet.empty() }
}

// A quick test, which usually returns false if `at` would return nothing.
pub inline fn Singles.may_be_at(self, node: Node, shift: Size) -> Bool {
  proved require node.offset + shift <= 1 << 56, @reaches(node.offset + shift)

  @lines_of(node).has(node.offset + shift)
}

// Returns those who selected exactly this instance of the node, in order.
pub fn Singles.at(self, node: Node, shift: Size) -> [Single] {
  from self
  proved require node.offset + shift <= 1 << 56, @reaches(node.offset + shift)
  claim every listener: Size {
    if @is_tidy() {
      lists(result, listener) == @files(Part(node, shift), listener)
    }
  }

  claim every single in result { @files(Part(node, shift), single.listener) }

  if not @may_be_at(node, shift) { return [] }
  offset = node.offset + shift
  page = @pages[offset / page_size][..]
  rank = rank_of(offset, node.id)
  start = page.partition_point(single => single.rank() < rank)
  var end = start
  while end < page.size and page[end].rank() == rank { end += 1 }

  page[start..end]
}

// Adds each of these children that's selected or has a selected part. It may add others too, and
// may add one more than once.
pub fn Singles.find_children(
  self,
  node: Node,
  shift: Size,
  children: Span,
  edit found: List<Size>,
) {
  spec part = Part(node, shift)
  proved require part.end() <= 1 << 56, @reaches(part.end()), @is_tidy()
  claim if (old found).is_empty() { found.all(index => children.start <= index < children.end) }

  if not @may_be_within(node) or children.start >= children.end { return }
  start = node.offset + shift
  end = start + node.size
  for page in start / page_size..end.ceil_div(page_size) {
    page_start = page * page_size
    singles = @pages[page][..]
    for single in singles[singles.partition_point(one => page_start + one.offset < start)..] {
      offset = page_start + single.offset
      if offset >= end { break }
      prove offset >= start
      index = if node.kind is :array(_) {
        node.first_child_ending_after(shift, offset)
      } else {
        node.children.partition_point(child => child.id <= single.node) - 1
      }

      if children.start <= index < children.end { found.push(index) }
    }
  }
}
