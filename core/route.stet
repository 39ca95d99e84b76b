// Says who watches each part of a block. The selectors that aren't singles are merged into one
// tree, so finding the subscribers for a change takes a binary search at each level, however many
// of them there are.

import ./node { Span }

pub data Selection { listener: Size, steps: List<Span> }

pub data Route {
  // Those who selected this part or one around it, in order.
  listeners: List<Size>,
  // Those of the listeners who selected exactly this part.
  direct_listeners: List<Size>,
  // If anyone selected something further in, these divide up all the children, in order.
  branches: List<Branch>,
}

pub data Branch { children: Span, route: Route }

const past_every_child: Size = 1 << 56

// The selections have to be in order of listener.
pub fn build(selections: [Selection]) -> Route {
  var members = List<read Selection>()
  for selection in selections { members.push(selection) }
  build_level(members, 0)
}

fn build_level(members: [read Selection], depth: Size) -> Route {
  var listeners = List<Size>(), direct_listeners = List<Size>()
  for member in members {
    if member.steps.size <= depth { listeners.push(member.listener) }
    if member.steps.size == depth { direct_listeners.push(member.listener) }
  }

  // allow(may-not-terminate): It goes no deeper than the longest selection.
  Route { listeners, direct_listeners, branches: build_branches(members, depth) }
}

// Cuts the children wherever a member's range starts or ends, so that all the children in one piece
// are watched by the same members.
fn build_branches(members: [read Selection], depth: Size) -> List<Branch> {
  if members.all(member => member.steps.size <= depth) { return [] }

  everything = Span { start: 0, end: past_every_child }
  spans = members.map(member => member.steps.get(depth) else everything)
  var cuts: List<Size> = [everything.start, everything.end]
  for span in spans { cuts.extend([span.start, span.end]) }
  cuts.sort()
  cuts.dedup()

  var pieces = List.filled(cuts.size - 1, List<read Selection>())
  for i, span in spans {
    first = cuts.partition_point(cut => cut < span.start)
    for piece in first..cuts.partition_point(cut => cut < span.end) {
      pieces[piece].push(members[i])
    }
  }

  List.filled_by(pieces.size, piece => Branch {
    children: Span { start: cuts[piece], end: cuts[piece + 1] },
    route: build_level(pieces[piece], depth + 1),
  })
}

pub fn Route.is_watched(self) -> Bool { not @listeners.is_empty() or not @branches.is_empty() }

// Returns the index up to which the children from this one on have the same route.
pub fn Route.same_until(self, index: Size) -> Size {
  if @branches.is_empty() { return past_every_child }
  @branches[@branches.partition_point(branch => branch.children.end <= index)].children.end
}

// A route with no branches has the same listeners all the way down, so it stands for its children.
pub inline fn Route.child(self, index: Size) -> read Route {
  if @branches.is_empty() { return self }
  @branches[@branches.partition_point(branch => branch.children.end <= index)].route
}
