// Says which of a crowd's groups may have selected a part. At each depth it knows, for each child,
// the groups that have a step which picks that child. A part can only be selected by a group that
// gets through at every depth on the way to it, so most groups needn't be asked.

import ./node { Span }
import ./route_tree { Selection, cuts_for, everything, past_every_child, span_at }

// A set of groups is one cache line.
const word_count = 8
pub const max_groups = 64 * word_count

pub type GroupSet { words: [u64; word_count] = [0; word_count] }

pub spec fn GroupSet.has(self, group: Int) -> Bool {
  0 <= group < max_groups and has_bit(@words[group / 64], group % 64)
}

fn GroupSet.new() -> GroupSet {
  claim every group: Int { not result.has(group) }

  GroupSet {}
}

fn GroupSet.add(edit self, group: Size) {
  proved require group < max_groups
  claim every other: Int { @has(other) == ((old self).has(other) or other == group) }

  @words[group / 64] |= u64(1) <<% (group % 64)
}

inline fn GroupSet.keep(edit self, other: GroupSet) {
  claim every group: Int { @has(group) == ((old self).has(group) and other.has(group)) }

  for i in 0..word_count { @words[i] &= other.words[i] }
}

pub inline fn GroupSet.is_empty(self) -> Bool {
  claim if result {
    every group: Int { not @has(group) }
  }

  var all: u64 = 0
  for i in 0..word_count { all |= @words[i] }

  all == 0
}

pub inline fn GroupSet.size(self) -> Int { @words.sum(word => word.count_ones()) }

// Returns the lowest group from `start` on.
pub inline fn GroupSet.first_from(self, start: Size) -> Size? {
  claim if result is some(group) { start <= group and @has(group) }
  claim every group in start..(result else max_groups) { not @has(group) }

  var at = start
  while at < max_groups {
    invariant start <= at and every group in start..at { not @has(group) }
    decreases max(max_groups - at, 0)

    rest = @words[at / 64] >> (at % 64)
    if rest != 0 { return at + rest.trailing_zeros() }
    at = at / 64 * 64 + 64
  }

  none
}

// The children at one depth, cut into pieces that the same groups pick.
type Layer { cuts: List<Size>, sets: List<GroupSet> }
  claim @cuts.size == @sets.size + 1 and @cuts[0] == 0 and @cuts[@sets.size] == past_every_child
  claim every j in 0..@cuts.size {
    every i in 0..j { @cuts[i] <= @cuts[j] }
  }

spec fn Layer.admits(self, group: Int, index: Int) -> Bool {
  @sets.get(@cuts.partition_point(cut => cut <= index) - 1) is some(set) and set.has(group)
}

inline fn Layer.piece_at(self, index: Size) -> Size {
  proved require index < past_every_child
  claim result < @sets.size and result == @cuts.partition_point(cut => cut <= index) - 1

  @cuts.partition_point(cut => cut <= index) - 1
}

spec fn pick(spans: [Span], index: Int) -> Bool {
  any span in spans { span.start <= index < span.end }
}

// Each group has the spans that it picks.
fn Layer.new(groups: [List<Span>]) -> Layer {
  proved require groups.size <= max_groups
  claim every group, spans in groups {
    every index: Int { not pick(spans, index) or result.admits(group, index) }
  }

  cuts = cuts_for(groups.flat_map(spans => spans))
  var sets = List.filled(cuts.size - 1, GroupSet())
  for group, spans in groups {
    invariant sets.size == cuts.size - 1 and every done in 0..group {
      every piece, set in sets { not pick(groups[done], cuts[piece]) or set.has(done) }
    }

    mark(edit sets, cuts, spans, group)
  }

  Layer { cuts, sets }
}

// Adds the group to each piece that starts in one of the spans.
fn mark(edit sets: [GroupSet], cuts: [Size], spans: [Span], group: Size) {
  proved require group < max_groups, cuts.size == sets.size + 1, cuts[sets.size] == past_every_child
  proved require every j in 0..cuts.size {
    every i in 0..j { cuts[i] <= cuts[j] }
  }

  claim have_grown(sets, old sets)
  claim every piece, set in sets { not pick(spans, cuts[piece]) or set.has(group) }

  for span in spans {
    spec earlier = sets
    first = cuts.partition_point(cut => cut < span.start)
    for piece in first..cuts.partition_point(cut => cut < span.end) {
      invariant have_grown(sets, earlier) and every k in first..piece { sets[k].has(group) }

      sets[piece].add(group)
    }
  }
}

spec fn have_grown(sets: [GroupSet], earlier: [GroupSet]) -> Bool {
  sets.size == earlier.size and every piece, set in earlier {
    every group: Int { not set.has(group) or sets[piece].has(group) }
  }
}

// Returns what the members pick at this depth. Spans that touch are joined, to make fewer pieces.
fn spans_at(members: [read Selection], depth: Size) -> List<Span> {
  claim every member in members {
    span = span_at(member.steps, depth)
    every index in span.start..span.end { pick(result, index) }
  }

  spans = members.map(member => member.steps.get(depth) else everything).sorted_by(one => one.start)
  var joined = List<Span>()
  for done, span in spans {
    invariant every earlier in spans[..done] {
      any one in joined { one.start <= earlier.start and earlier.end <= one.end }
    }

    if edit joined.last() is some(last) and last.start <= span.start <= last.end {
      last.end = max(last.end, span.end)
    } else {
      joined.push(span)
    }
  }

  joined
}

// No selection is deeper than its layers.
pub type Sieve { pub readonly all: GroupSet, layers: List<Layer> }

pub spec fn Sieve.admits(self, group: Int, depth: Int, index: Int) -> Bool {
  if @layers.get(depth) is some(layer) { layer.admits(group, index) } else { true }
}

// A path is the child to take at each level, from the root down to a part.
pub spec fn Sieve.passes(self, group: Int, path: [Size]) -> Bool {
  @all.has(group) and every depth, index in path { @admits(group, depth, index) }
}

pub fn Sieve.new(groups: [List<read Selection>]) -> Sieve {
  proved require groups.size <= max_groups
  claim every group: Int { result.all.has(group) == (0 <= group < groups.size) }
  claim every group, members in groups {
    every member in members {
      every depth: Size {
        span = span_at(member.steps, depth)
        every index in span.start..span.end { result.admits(group, depth, index) }
      }
    }
  }

  var all = GroupSet(), depths: Size = 0
  for group, members in groups {
    all.add(group)
    for member in members { depths = max(depths, member.steps.size) }
  }

  layers = List.filled_by(depths, depth => Layer(groups.map(members => spans_at(members, depth))))
  Sieve { all, layers }
}

// Returns those of the groups that may have selected this child, or a part inside it.
pub inline fn Sieve.narrow(self, groups: GroupSet, depth: Size, index: Size) -> GroupSet {
  proved require index < past_every_child
  claim every group: Int {
    result.has(group) == (groups.has(group) and @admits(group, depth, index))
  }

  var kept = groups
  if @layers.get(depth) is some(layer) { kept.keep(layer.sets[layer.piece_at(index)]) }
  kept
}

pub fn Sieve.along(self, path: [Size]) -> GroupSet {
  proved require every index in path { index < past_every_child }
  claim every group: Int { result.has(group) == @passes(group, path) }

  var groups = @all
  for depth, index in path { groups = @narrow(groups, depth, index) }

  groups
}

// Returns the index up to which the children from this one on let the same groups through.
pub fn Sieve.same_until(self, depth: Size, index: Size) -> Size {
  proved require index < past_every_child
  claim every later in index..result {
    every group: Int { @admits(group, depth, later) == @admits(group, depth, index) }
  }

  layer = @layers.get(depth) else return past_every_child
  layer.cuts[layer.piece_at(index) + 1]
}
