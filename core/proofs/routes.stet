// What it means for several routes together to lead to the right listeners, and to no others.

part of routes

// What a trail stands for.
pub spec data Place { routes: List<Route> }

pub spec fn Routes.place(self) -> Place { Place { routes: @routes_at([]) } }

// Those that lead to someone from the part at the path, as they are there.
spec fn Routes.routes_at(self, path: [Size]) -> [Route] {
  match self {
    :one(route) => if route.at(path).is_watched() { [route.at(path)] } else { [] }
    :many(crowd) => crowd.groups.flat_map(group => group.routes_at(path))
  }
}

spec fn routes_in(groups: [Routes], path: [Size]) -> [Route] {
  groups.flat_map(group => group.routes_at(path))
}

spec fn Several.place(self) -> Place { Place { routes: routes_in(@crowd.groups, @path) } }

pub spec fn Trail.place(self) -> Place {
  opaque

  match self {
    :nobody => Place { routes: [] }
    :one(route) => Place { routes: [route] }
    :several(all) => all.place()
  }
}

pub spec fn Place.is_watched(self) -> Bool { not @routes.is_empty() }

pub spec fn Place.listeners(self) -> [Size] {
  opaque

  @routes.flat_map(route => route.listeners)
}

pub spec fn Place.for_child(self, index: Int) -> Place {
  opaque

  Place { routes: @routes.map(route => route.for_child(index)).filter(route => route.is_watched()) }
}

pub spec fn Place.serves(self, steps: [Span], listener: Size) -> Bool {
  opaque

  any route in @routes { route.serves(steps, listener) }
}

pub spec fn Place.limits(self, steps: List<Span>?, listener: Size) -> Bool {
  opaque

  every route in @routes { route.limits(steps, listener) }
}

// Whether it leads to each listener from all that it selected, and from nowhere else.
pub spec fn Place.is_for(self, selections: [Selection]) -> Bool {
  (every selection in selections { @serves(selection.steps, selection.listener) })
    and every listener: Size {
      every steps: List<Span>? {
        not (every selection in selections { has_steps(selection, 0, steps, listener) })
          or @limits(steps, listener)
      }
    }
}

pub proof fn Place.serves_part(self, steps: [Span], listener: Size) {
  require @serves(steps, listener)
  claim @is_watched() and (not steps.is_empty() or @listeners().has(listener))
}

pub proof fn Place.serves_child(self, steps: [Span], listener: Size, index: Int) {
  require @serves(steps, listener), 0 <= index < past_every_child, picks(steps, index)
  claim @for_child(index).serves(steps_from(steps, 1), listener)
}

pub proof fn Place.limits_part(self, steps: List<Span>?, listener: Size) {
  require @limits(steps, listener), @listeners().has(listener)
  claim steps is some(rest) and rest.is_empty()
}

pub proof fn Place.limits_child(self, steps: List<Span>?, listener: Size, index: Int) {
  require @limits(steps, listener), 0 <= index < past_every_child
  claim @for_child(index).limits(steps_inside(steps, index), listener)
}

proof fn Place.has_listeners_of(self, route: Route, index: Int) {
  require any one in @routes { identical(one, route) }
  claim every listener in route.for_child(index).listeners {
    @for_child(index).listeners().has(listener)
  }
}

spec fn is_all_of(only: Route?, routes: [Route]) -> Bool {
  if only is some(route) { identical(routes, [route]) } else { routes.is_empty() }
}

spec fn extends(found: [read Route], earlier: [read Route], added: [Route]) -> Bool {
  identical(found.map(route => route), earlier.map(route => route) + added)
}

spec fn Asking.is_of(self, crowd: Crowd, groups: GroupSet, path: [Size]) -> Bool {
  identical(@crowd, crowd) and identical(@groups, groups) and @path == path
}

// The routes of the groups that it has passed, whether or not they were asked.
spec fn Asking.passed(self) -> [Route] { routes_in(@crowd.groups[..@next_group], @path) }

// Whether they lead to someone only on the paths that their members follow.
spec fn Routes.lie_along(self, members: [read Selection]) -> Bool {
  opaque

  every way: Way {
    path = way.path
    if is_path(path) and not @routes_at(path).is_empty() {
      any member in members { follow_path(member.steps, 0, path) }
    }
  }
}

// Whether the sieve lets each group through to every part where it leads to someone.
spec fn sifts(sifter: Sieve, groups: [Routes]) -> Bool {
  (every group: Int { sifter.all.has(group) == (0 <= group < groups.size) })
    and every group, routes in groups {
      every way: Way {
        path = way.path
        not is_path(path) or routes.routes_at(path).is_empty() or sifter.passes(group, path)
      }
    }
}

proof fn sieve_sifts(sifter: Sieve, groups: [Routes], lists: [List<read Selection>]) {
  require groups.size == lists.size,
    every group, routes in groups { routes.lie_along(lists[group]) }
  require every group: Int { sifter.all.has(group) == (0 <= group < groups.size) }
  require every group, members in lists {
    every member in members {
      every depth: Size {
        span = span_at(member.steps, depth)
        every index in span.start..span.end { sifter.admits(group, depth, index) }
      }
    }
  }

  claim sifts(sifter, groups)
}

proof fn Crowd.is_for(self, lists: [List<read Selection>], members: [read Selection]) {
  require share_out(lists, members), @groups.size == lists.size
  require every group, routes in @groups {
    routes.place().is_for(lists[group].map(member => member)) and routes.lie_along(lists[group])
  }

  claim Routes.many(self).place().is_for(members.map(member => member))
  claim Routes.many(self).lie_along(members)

  // The search is slow without these steps.
  spec place = Routes.many(self).place()
  prove every list in lists {
    every one in list { place.serves(one.steps, one.listener) }
  }

  prove every listener: Size {
    every steps: List<Span>? {
      if every member in members { has_steps(member, 0, steps, listener) } {
        every routes in @groups { routes.place().limits(steps, listener) }
      }
    }
  }
}

// Whether these are the groups that its sieve lets through to the part at the path.
spec fn Crowd.lets_through(self, groups: GroupSet, path: [Size]) -> Bool {
  is_path(path) and every group: Int { groups.has(group) == @sieve.passes(group, path) }
}

// This is why a lookup needn't ask the groups that the sieve holds back.
proof fn Crowd.holds_back(self, groups: GroupSet, way: Way, group: Int) {
  require @lets_through(groups, way.path), 0 <= group < @groups.size, not groups.has(group)
  claim @groups[group].routes_at(way.path).is_empty()
}

proof fn Crowd.pass_over(self, groups: GroupSet, path: [Size], start: Int, end: Int) {
  decreases end - start
  require @lets_through(groups, path), 0 <= start <= end <= @groups.size
  require every group in start..end { not groups.has(group) }
  claim identical(routes_in(@groups[..end], path), routes_in(@groups[..start], path))

  if start < end { @pass_over(groups, path, start, end - 1) }
}

proof fn split_at(groups: [Routes], path: [Size], at: Int) {
  require 0 <= at < groups.size

  spec so_far = routes_in(groups[..at + 1], path)
  claim identical(so_far, routes_in(groups[..at], path) + groups[at].routes_at(path))
  claim so_far.size <= routes_in(groups, path).size
}

spec fn are_alike(groups: [Routes], a: [Size], b: [Size]) -> Bool {
  identical(routes_in(groups, a), routes_in(groups, b))
}

spec fn Routes.is_same_until(self, path: [Size], index: Size, until: Int) -> Bool {
  until <= past_every_child and every later in index..until {
    identical(@routes_at(path + [later]), @routes_at(path + [index]))
  }
}

proof fn Crowd.is_alike_at(self, inner: GroupSet, path: [Size], index: Size, later: Size) {
  require @lets_through(inner, path + [index]), @lets_through(inner, path + [later])
  require every group, routes in @groups {
    not inner.has(group)
      or identical(routes.routes_at(path + [later]), routes.routes_at(path + [index]))
  }

  claim are_alike(@groups, path + [later], path + [index])

  spec (a, b) = (path + [later], path + [index])
  prove every group, routes in @groups { identical(routes.routes_at(a), routes.routes_at(b)) } by {
    // A group that's held back leads to nobody from either child.
    if not inner.has(group) {
      @holds_back(inner, Way { path: a }, group)
      @holds_back(inner, Way { path: b }, group)
    }
  }
}

proof fn one_step_further(groups: [Routes], path: [Size], index: Size) {
  claim identical(
    routes_in(groups, path + [index]),
    Place { routes: routes_in(groups, path) }.for_child(index).routes,
  )

  if groups.last() is some(last) {
    one_step_further(groups[..groups.size - 1], path, index)
    split_at(groups, path, groups.size - 1)
    split_at(groups, path + [index], groups.size - 1)
    match last {
      :one(route) => route.one_step_further(path, index)
      :many(crowd) => one_step_further(crowd.groups, path, index)
    }
  }
}
