// Says in which lines of the block a node has any singles (singles.stet), which spares most lookups
// the search of a page. It may say so of other lines too.

import ./interests { Interests }
import ./node { NodeId }

// A page has as many lines as a u64 has bits.
const line_size = 64
pub const page_size = 64 * line_size

// Once there are this many bitmaps, nodes share them.
const max_bitmaps = 16

// One node's bitmap, which is empty if it has none.
pub type LineSet { words: [u64] }

pub spec fn LineSet.includes(self, offset: Int) -> Bool {
  offset >= 0
    and @words.get(offset / page_size) is some(word)
    and has_bit(word, offset % page_size / line_size)
}

pub spec fn LineSet.reaches(self, offset: Int) -> Bool {
  @words.is_empty() or offset / page_size < @words.size
}

pub inline fn LineSet.has(self, offset: Size) -> Bool {
  proved require @reaches(offset)
  claim result == @includes(offset)

  not @words.is_empty() and (@words[offset / page_size] & line_bit(offset)) != 0
}

pub inline fn LineSet.empty() -> LineSet { LineSet { words: [] } }

inline fn line_bit(offset: Size) -> u64 { u64(1) << (offset % page_size / line_size) }

pub type Bitmaps {
  list: List<Bitmap> = [],
  dealt: List<u8?>,  // The bitmap that each node has been dealt, if it has ever been marked.
  are_shared: Bool = false,  // Whether any node has been dealt one that another owns.
  pub readonly page_count: Size,
}
  claim every bitmap in @list { bitmap.words.size == @page_count }
  claim every number in @dealt {
    if number is some(own) { own < @list.size }
  }

// It has a word for each page. Its owner is the node that it was made for.
type Bitmap { owner: NodeId, words: List<u64> }

pub spec fn Bitmaps.node_count(self) -> Int { @dealt.size }

// Whether the line that has this offset in the page is marked for the node.
pub spec fn Bitmaps.has(self, node: NodeId, page: Int, offset: Size) -> Bool {
  @dealt.get(node) is some(some(number))
    and @list.get(number) is some(bitmap)
    and bitmap.words.get(page) is some(word)
    and has_bit(word, offset % page_size / line_size)
}

pub spec fn Bitmaps.has_size_of(self, other: Bitmaps) -> Bool {
  @page_count == other.page_count and @node_count() == other.node_count()
}

// Whether it has all the marks that the earlier one had in this page.
pub spec fn Bitmaps.keeps(self, earlier: Bitmaps, page: Int) -> Bool {
  every node: NodeId {
    every offset: Size {
      not earlier.has(node, page, offset) or @has(node, page, offset)
    }
  }
}

pub fn Bitmaps.new(node_count: Size, page_count: Size) -> Bitmaps {
  claim result.node_count() == node_count and result.page_count == page_count

  Bitmaps { dealt: List.filled(node_count, none), page_count }
}

// Returns one of the same size, in which nothing has been dealt or marked.
pub fn Bitmaps.blank(self) -> Bitmaps {
  claim result.has_size_of(self)

  Bitmaps(@dealt.size, @page_count)
}

pub inline fn Bitmaps.mark(edit self, node: NodeId, page: Size, offset: Size) {
  proved require node < @node_count(), page < @page_count
  claim @has_size_of(old self) and @has(node, page, offset)
  claim every any_page: Int { @keeps(old self, any_page) }

  if @dealt[node] is none { @deal(node) }
  number = @dealt[node] else never
  @list[number].words[page] |= line_bit(offset)
}

fn Bitmaps.deal(edit self, node: NodeId) {
  proved require node < @node_count(), @dealt[node] is none
  claim @has_size_of(old self) and @dealt[node] is not none
  claim every page: Int { @keeps(old self, page) }

  if @list.size < max_bitmaps {
    @dealt[node] = u8(@list.size)
    @list.push(Bitmap { owner: node, words: List.filled(@page_count, 0) })
  } else {
    @dealt[node] = u8(node % max_bitmaps)
    @are_shared = true
  }
}

pub fn Bitmaps.clear_page(edit self, page: Size) {
  proved require page < @page_count
  claim @has_size_of(old self)
  claim every other: Int { other == page or @keeps(old self, other) }

  for i in 0..@list.size { @list[i].words[page] = 0 }
}

// Whether some nodes have to share, though a bitmap's owner no longer needs it.
pub fn Bitmaps.are_badly_dealt(self, interests: Interests) -> Bool {
  @are_shared and @list.any(bitmap => not interests.has(bitmap.owner))
}

pub inline fn Bitmaps.lines_of(self, node: NodeId) -> LineSet {
  proved require node < @node_count()
  claim every offset: Size { offset / page_size >= @page_count or result.reaches(offset) }
  claim every offset: Size {
    not @has(node, offset / page_size, offset % page_size) or result.includes(offset)
  }

  if @dealt[node] is some(number) {
    LineSet { words: @list[number].words }
  } else {
    LineSet.empty()
  }
}
