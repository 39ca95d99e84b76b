// One route, which is a tree that says who watches each part of a block. It merges some selections,
// so finding the subscribers for a change takes a binary search at each level. It can grow much
// faster than they do if they overlap, so routes.stet decides how many selections each one gets.

part proofs/route_tree

import ./node { Span }
import ./parts { picks, steps_from }

pub data Selection { listener: Size, steps: List<Span> }

pub type Route {
  // Those who selected this part or one around it, in order.
  pub readonly listeners: List<Size>,
  // Those of the listeners who selected exactly this part.
  pub readonly direct_listeners: List<Size>,
  // If anyone selected something further in, these divide up all the children, in order.
  pub readonly branches: List<Branch>,
}
  claim cover_all(@branches) and every listener in @direct_listeners { @listeners.has(listener) }

pub data Branch { children: Span, route: Route }

pub const past_every_child: Size = 1 << 56

// A selection that has ended picks every child from there on.
pub const everything = Span { start: 0, end: past_every_child }

pub data NoRoom {}

// The selections have to be in order of listener. `room` is how many times in all they may be
// listed in a piece, which is what a route's size and the time to build it depend on.
pub fn build(selections: [read Selection], room: Size?) -> Route fails NoRoom {
  claim succeeds or room is not none
  claim if succeeds {
    every selection in selections { result.serves(selection.steps, selection.listener) }
  }

  claim if succeeds {
    every listener: Size {
      every steps: List<Span>? {
        if every selection in selections { has_steps(selection, 0, steps, listener) } {
          result.limits(steps, listener)
        }
      }
    }
  }

  claim if succeeds { result.lies_along(selections, 0) }

  var room_left = room
  build_level(selections, 0, edit room_left)
}

fn build_level(members: [read Selection], depth: Size, edit room: Size?) -> Route fails NoRoom {
  claim if old room is none { succeeds and room is none }
  claim if succeeds {
    every member in members {
      result.serves(steps_from(member.steps, depth), member.listener)
    }
  }

  claim if succeeds {
    is_only_for(result, members, depth) and result.lies_along(members, depth)
  }

  decreases (Size.max_items() - depth, 1)

  var listeners = List<Size>(), direct_listeners = List<Size>()
  for member in members {
    invariant every listener in listeners {
      any one in members { one.listener == listener and one.steps.size <= depth }
    }

    if member.steps.size <= depth { listeners.push(member.listener) }
    if member.steps.size == depth { direct_listeners.push(member.listener) }
  }

  // allow(deep-input): A selection is no deeper than the layout, which is the caller's own.
  route = Route { listeners, direct_listeners, branches: build_branches(members, depth, edit room) }

  // A member's first step leads to a branch, and that branch serves the rest of its steps.
  prove every member in members {
    route.serves(steps_from(member.steps, depth), member.listener)
  }

  proof route.lies_along_its_branches(members, depth)
  route
}

// Cuts the children wherever a member's range starts or ends, so that all the children in one piece
// are watched by the same members.
fn build_branches(members: [read Selection], depth: Size, edit room: Size?) -> List<Branch>
    fails NoRoom {
  claim if old room is none { succeeds and room is none }
  claim if succeeds { cover_all(result) and are_only_for(result, members, depth) }
  claim if succeeds { lie_along(result, members, depth) }
  claim if succeeds {
    result.is_empty() == members.all(member => member.steps.size <= depth)
  }

  claim if succeeds {
    result.is_empty() or every member in members { lead_to(result, member, depth) }
  }

  decreases (Size.max_items() - depth, 0)

  if members.all(member => member.steps.size <= depth) { return [] }

  spans = members.map(member => member.steps.get(depth) else everything)
  cuts = cuts_for(spans)
  var pieces = List.filled(cuts.size - 1, List<read Selection>())
  var room_further_in = copy room
  for i, span in spans {
    // Each piece has only members that cover it, and all of those so far.
    invariant pieces.size == cuts.size - 1 and have_only(pieces, cuts, members, depth)
    invariant every done in 0..i {
      is_in_pieces(members[done], spans[done], pieces, cuts, pieces.size)
    }

    first = cuts.partition_point(cut => cut < span.start)
    end = cuts.partition_point(cut => cut < span.end)
    spend(edit room, end - first, 1)

    // Each piece will list it again for each of its later steps. Counting those now saves building
    // most of a route that can't fit.
    spend(edit room_further_in, end - first, max(members[i].steps.size - depth, 1))
    for piece in first..end { pieces[piece].push(members[i]) }
  }

  branches = List.filled_by(pieces.size, piece => Branch {
    children: Span { start: cuts[piece], end: cuts[piece + 1] },
    route: build_level(pieces[piece], depth + 1, edit room),
  })

  prove every piece in 0..pieces.size {
    every member in pieces[piece] {
      branches[piece].route.serves(steps_from(member.steps, depth + 1), member.listener)
    }
  }

  prove every piece, branch in branches { branch.children.end == cuts[piece + 1] }

  proof pieces_limit(branches, pieces, cuts, members, depth)
  proof pieces_lie_along(branches, pieces, cuts, members, depth)
  prove every i, member in members { lead_to(branches, member, depth) } by {
    prove every index in spans[i].start..spans[i].end {
      at = branch_for(branches, index)
      at < branches.size and spans[i].start <= cuts[at] < spans[i].end
    }
  }

  branches
}

fn spend(edit room: Size?, pieces: Int, times: Size) fails NoRoom {
  if room is some(left) {
    room = Size.of(left - i128(pieces) * times) else fail NoRoom {}
  }
}

// Returns where the spans start and end, in order, from 0 to past every child.
pub fn cuts_for(spans: [Span]) -> List<Size> {
  claim result.size >= 2 and result[0] == 0 and result[result.size - 1] == past_every_child
  claim every j in 0..result.size {
    every i in 0..j { result[i] <= result[j] }
  }

  claim every span in spans { result.has(span.start) and result.has(span.end) }

  var cuts: List<Size> = [0, past_every_child]
  for done, span in spans {
    invariant every earlier in spans[..done] { cuts.has(earlier.start) and cuts.has(earlier.end) }

    cuts.extend([span.start, span.end])
  }

  cuts.sort()
  cuts.dedup()
  cuts
}

pub fn Route.is_watched(self) -> Bool { not @listeners.is_empty() or not @branches.is_empty() }

// Returns the index up to which the children from this one on have the same route.
pub fn Route.same_until(self, index: Size) -> Size {
  proved require index < past_every_child
  claim every later in index..result { identical(@for_child(later), @for_child(index)) }

  if @branches.is_empty() { return past_every_child }
  @branches[@branches.partition_point(branch => branch.children.end <= index)].children.end
}

// Adds each of these children that's selected or has a selected part. It may add others too.
pub fn Route.find_children(self, children: Span, edit found: List<Size>) {
  claim if children.has_all(old found) { children.has_all(found) }

  for branch in @branches {
    if not branch.route.is_watched() { continue }
    span = branch.children.intersection(children)
    for index in span.start..span.end { found.push(index) }
  }
}

// Returns those who selected exactly this child, in order.
pub fn Route.listeners_at(self, index: Size) -> [Size] {
  proved require index < past_every_child
  claim every listener in result { @for_child(index).listeners.has(listener) }

  if @branches.is_empty() { [] } else { @child(index).direct_listeners }
}

// A route with no branches has the same listeners all the way down, so it stands for its children.
pub inline fn Route.child(self, index: Size) -> read Route {
  proved require index < past_every_child
  claim identical(result, @for_child(index))

  if @branches.is_empty() { return self }
  @branches[@branches.partition_point(branch => branch.children.end <= index)].route
}

// Returns the route for the part that these children lead to, one at each level.
pub fn Route.follow(self, path: [Size]) -> read Route {
  from self
  proved require is_path(path)
  claim identical(result, @at(path))

  var route: read Route = self
  for index in path { route = route.child(index) }

  route
}
