// Says who watches each part of a block. All the selectors are merged into one tree, so finding the
// subscribers for a change takes a binary search at each level, however many of them there are.

import ./node { Span }

// Subscribers are known by their positions in the list that the route was built from.
pub data Route {
  // Those who selected this part or one around it, in order.
  listeners: List<Size>,
  // Those of the listeners who selected exactly this part.
  direct_listeners: List<Size>,
  // If anyone selected something further in, these divide up all the children, in order.
  branches: List<Branch>,
}

pub data Branch { children: Span, route: Route }

const past_every_child: Size = 1 << 56

pub fn build(selections: [[Span]]) -> Route {
  build_level(selections, List.filled_by(selections.size, position => position), 0)
}

fn build_level(selections: [[Span]], members: [Size], depth: Size) -> Route {
  Route {
    listeners: members.filter(member => selections[member].size <= depth),
    direct_listeners: members.filter(member => selections[member].size == depth),
    // allow(may-not-terminate): It goes no deeper than the longest selection.
    branches: build_branches(selections, members, depth),
  }
}

// Cuts the children wherever a member's range starts or ends, so that all the children in one piece
// are watched by the same members.
fn build_branches(selections: [[Span]], members: [Size], depth: Size) -> List<Branch> {
  if members.all(member => selections[member].size <= depth) { return [] }

  everything = Span { start: 0, end: past_every_child }
  spans = members.map(member => selections[member].get(depth) else everything)
  var cuts: List<Size> = [everything.start, everything.end]
  for span in spans { cuts.extend([span.start, span.end]) }
  cuts.sort()
  cuts.dedup()

  var pieces = List.filled(cuts.size - 1, List<Size>())
  for i, span in spans {
    first = cuts.partition_point(cut => cut < span.start)
    for piece in first..cuts.partition_point(cut => cut < span.end) {
      pieces[piece].push(members[i])
    }
  }

  List.filled_by(pieces.size, piece => Branch {
    children: Span { start: cuts[piece], end: cuts[piece + 1] },
    route: build_level(selections, pieces[piece], depth + 1),
  })
}

pub fn Route.is_watched(self) -> Bool { not @listeners.is_empty() or not @branches.is_empty() }

// A route with no branches has the same listeners all the way down, so it stands for its children.
pub inline fn Route.child(self, index: Size) -> read Route {
  if @branches.is_empty() { return self }
  @branches[@branches.partition_point(branch => branch.children.end <= index)].route
}
