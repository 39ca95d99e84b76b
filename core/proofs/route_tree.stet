// What it means for a route to lead to the right listeners, and to no others.

part of route_tree

spec fn cover_all(branches: [Branch]) -> Bool {
  (branches.is_empty() or branches[branches.size - 1].children.end == past_every_child)
    and every j in 0..branches.size {
      every i in 0..j { branches[i].children.end <= branches[j].children.end }
    }
}

spec fn branch_for(branches: [Branch], index: Int) -> Int {
  branches.partition_point(branch => branch.children.end <= index)
}

pub spec fn Route.for_child(self, index: Int) -> Route {
  at = branch_for(@branches, index)
  if at < @branches.size { @branches[at].route } else { self }
}

pub spec fn is_path(path: [Size]) -> Bool {
  every index in path { index < past_every_child }
}

pub spec fn Route.at(self, path: [Size]) -> Route {
  decreases path.size

  if path.is_empty() { self } else { @for_child(path[0]).at(path[1..]) }
}

pub proof fn Route.one_step_further(self, path: [Size], index: Size) {
  decreases path.size
  claim identical(@at(path + [index]), @at(path).for_child(index))

  if not path.is_empty() { @for_child(path[0]).one_step_further(path[1..], index) }
}

// Whether it leads to the listener from every part that the steps pick, and from all inside those.
pub spec fn Route.serves(self, steps: [Span], listener: Size) -> Bool {
  if steps.is_empty() and not @listeners.has(listener) { return false }
  if @branches.is_empty() { return steps.is_empty() }
  span = span_at(steps, 0)
  every index in span.start..span.end {
    at = branch_for(@branches, index)
    at < @branches.size and @branches[at].route.serves(steps_from(steps, 1), listener)
  }
}

pub spec fn span_at(steps: [Span], depth: Size) -> Span { steps.get(depth) else everything }

// Whether it leads to the listener only from what the steps pick, or with none, from nowhere.
pub spec fn Route.limits(self, steps: List<Span>?, listener: Size) -> Bool {
  (not @listeners.has(listener) or (steps is some(rest) and rest.is_empty()))
    and every index in 0..past_every_child {
      at = branch_for(@branches, index)
      at >= @branches.size or @branches[at].route.limits(steps_inside(steps, index), listener)
    }
}

pub spec fn steps_inside(steps: List<Span>?, index: Int) -> List<Span>? {
  if steps is some(all) and picks(all, index) { steps_from(all, 1) } else { none }
}

// Whether a member is the listener's only if these are its steps from this depth on.
pub spec fn has_steps(member: Selection, depth: Size, steps: List<Span>?, listener: Size) -> Bool {
  member.listener != listener or (steps is some(own) and own == steps_from(member.steps, depth))
}

spec fn is_only_for(route: Route, members: [read Selection], depth: Size) -> Bool {
  opaque

  every listener: Size {
    every steps: List<Span>? {
      not (every member in members { has_steps(member, depth, steps, listener) })
        or route.limits(steps, listener)
    }
  }
}

spec fn are_only_for(branches: [Branch], members: [read Selection], depth: Size) -> Bool {
  opaque

  every listener: Size {
    every steps: List<Span>? {
      every index in 0..past_every_child {
        at = branch_for(branches, index)
        not (every member in members { has_steps(member, depth, steps, listener) })
          or at >= branches.size
          or branches[at].route.limits(steps_inside(steps, index), listener)
      }
    }
  }
}

// Whether all in each piece are members that it starts in the span of.
spec fn have_only(
  pieces: [List<read Selection>],
  cuts: [Size],
  members: [read Selection],
  depth: Size,
) -> Bool {
  pieces.size < cuts.size and every piece, inside in pieces {
    every one in inside {
      span = span_at(one.steps, depth)
      span.start <= cuts[piece]
        and cuts[piece + 1] <= span.end
        and any member in members { identical(one, member) }
    }
  }
}

proof fn pieces_limit(
  branches: [Branch],
  pieces: [List<read Selection>],
  cuts: [Size],
  members: [read Selection],
  depth: Size,
) {
  require have_only(pieces, cuts, members, depth),
    branches.size == pieces.size,
    cuts[0] == 0,
    cover_all(branches),
    depth < 1 << 56
  require every piece, branch in branches {
    branch.children.end == cuts[piece + 1] and is_only_for(branch.route, pieces[piece], depth + 1)
  }

  claim are_only_for(branches, members, depth)
}

spec fn lead_to(branches: [Branch], member: Selection, depth: Size) -> Bool {
  span = span_at(member.steps, depth)
  every index in span.start..span.end {
    at = branch_for(branches, index)
    at < branches.size
      and branches[at].route.serves(steps_from(member.steps, depth + 1), member.listener)
  }
}

// Whether the member is in each piece that starts in its span, among the first `count`.
spec fn is_in_pieces(
  member: Selection,
  span: Span,
  pieces: [List<read Selection>],
  cuts: [Size],
  count: Int,
) -> Bool {
  every piece in 0..min(count, min(pieces.size, cuts.size)) {
    not span.start <= cuts[piece] < span.end or any one in pieces[piece] { identical(one, member) }
  }
}

// Whether the steps from this depth on pick each child that the path takes.
pub spec fn follow_path(steps: [Span], depth: Int, path: [Size]) -> Bool {
  every i, index in path { picks(steps_from(steps, depth + i), index) }
}

// A path of any length. A claim about every List would cover only those that fit in memory.
pub spec data Way { path: List<Size> }

// Whether a route at this depth leads to someone only on the paths that its members follow.
pub spec fn Route.lies_along(self, members: [read Selection], depth: Size) -> Bool {
  opaque

  every way: Way {
    path = way.path
    if is_path(path) and @at(path).is_watched() {
      any member in members { follow_path(member.steps, depth, path) }
    }
  }
}

spec fn lie_along(branches: [Branch], members: [read Selection], depth: Size) -> Bool {
  opaque

  every way: Way {
    path = way.path
    if is_path(path)
        and path is [index, ..]
        and branches.get(branch_for(branches, index)) is some(branch)
        and branch.route.at(path[1..]).is_watched() {
      any member in members { follow_path(member.steps, depth, path) }
    }
  }
}

proof fn pieces_lie_along(
  branches: [Branch],
  pieces: [List<read Selection>],
  cuts: [Size],
  members: [read Selection],
  depth: Size,
) {
  require have_only(pieces, cuts, members, depth),
    branches.size == pieces.size,
    cuts[0] == 0,
    cover_all(branches),
    depth < 1 << 56
  require every piece, branch in branches {
    branch.children.end == cuts[piece + 1] and branch.route.lies_along(pieces[piece], depth + 1)
  }

  claim lie_along(branches, members, depth)
}

proof fn Route.lies_along_its_branches(self, members: [read Selection], depth: Size) {
  require lie_along(@branches, members, depth), not @is_watched() or not members.is_empty()
  require not @branches.is_empty() or every member in members { member.steps.size <= depth }
  claim @lies_along(members, depth)

  prove every way: Way {
    path = way.path
    if is_path(path) and @at(path).is_watched() {
      any member in members { follow_path(member.steps, depth, path) }
    }
  } by {
    spec path = way.path
    if @branches.is_empty() { @stands_for_all_inside(path) }
  }
}

proof fn Route.stands_for_all_inside(self, path: [Size]) {
  decreases path.size
  require @branches.is_empty()
  claim identical(@at(path), self)

  if not path.is_empty() { @stands_for_all_inside(path[1..]) }
}
