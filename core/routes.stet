// A route lists a selection once for each piece that the others cut it into, so one route for a
// crowd of overlapping ranges would fill the memory. Such a crowd is cut into groups that are
// alike, each with routes of its own. A lookup then asks only the groups that get through the
// crowd's sieve. Most watchers need just one route.

part proofs/routes

import ./groups as grouping { best_cut, cut_up, share_out }
import ./node { Span }
import ./parts { picks, steps_from }
import ./route_tree {
  Route, Selection, Way, follow_path, has_steps, is_path, past_every_child, span_at, steps_inside,
}
import ./sieve { GroupSet, Sieve, max_groups }

pub type Routes = one(Route) | many(Crowd)

pub type Crowd { sieve: Sieve, groups: List<Routes> }
  claim sifts(@sieve, @groups)

// How many times a route may list its selections.
pub data Allowance {
  per_step: u8 = 16,  // For each selection, and for each of its steps.
  // Up to this many, everyone stays in one route however they overlap, since that's faster to walk.
  in_all: Size = 1 << 17,
}

// Returns none if there's more than any route could use.
fn Allowance.room_for(self, selections: [read Selection]) -> Size? {
  steps = selections.sum(selection => i128(selection.steps.size) + 1)
  Size.of(max(steps * @per_step, @in_all))
}

// The selections have to be in order of listener.
pub fn Routes.new(selections: [Selection], allowance: Allowance) -> Routes {
  claim result.place().is_for(selections)

  var members = List<read Selection>()
  for selection in selections { members.push(selection) }
  build_routes(members, allowance)
}

fn build_routes(members: [read Selection], allowance: Allowance) -> Routes {
  claim result.place().is_for(members.map(member => member)) and result.lie_along(members)
  claim terminates
  decreases members.size

  // Selections that are all alike don't cut each other into pieces, so they need no limit.
  cut = best_cut(members)
  room = if cut is none { none } else { allowance.room_for(members) }
  route = route_tree.build(members, room) catch _ {
    lists = cut_up(members, cut else never, max_groups)
    share = Allowance { ..allowance, in_all: allowance.in_all / max(lists.size, 1) }

    // allow(deep-input): Each cut halves the range of a measure, so one is cut at most 58 times.
    groups = lists.map(list => build_routes(list, share))
    sifter = Sieve(lists)
    proof sieve_sifts(sifter, groups, lists)
    crowd = Crowd { sieve: sifter, groups }
    proof crowd.is_for(lists, members)
    return :many(crowd)
  }

  :one(route)
}

// Below, a path is the child to take at each level, from the root down to a part. A crowd's methods
// are also given the groups that its sieve lets through to there.

// Gives the position of each of those groups, in order. The others lead to nobody from there. It
// borrows the set, since a copy would slow each step of a walk.
type Asking {
  groups: read GroupSet,
  next_group: Size = 0,
  crowd: ProofOnly<Crowd>,
  path: ProofOnly<List<Size>>,
}
  claim @crowd.lets_through(@groups, @path) and @next_group <= @crowd.groups.size

inline fn Crowd.ask(self, groups: GroupSet, path: ProofOnly<List<Size>>) -> Asking {
  from groups
  proved require @lets_through(groups, path)

  Asking { groups, crowd: proof_only(self), path }
}

Asking is Iterator {
  inline fn next(edit self) -> Size? {
    claim identical(self, Asking { ..old self, next_group: @next_group })
    claim every skipped in old @next_group..(result else @crowd.groups.size) {
      not @groups.has(skipped)
    }

    claim if result is some(group) {
      old @next_group <= group
        and @next_group == group + 1
        and identical(@passed(), (old self).passed() + @crowd.groups[group].routes_at(@path))
    } else {
      @next_group == old @next_group and identical(@passed(), routes_in(@crowd.groups, @path))
    }

    found = @groups.first_from(@next_group)
    proof @crowd.pass_over(@groups, @path, @next_group, found else @crowd.groups.size)
    if found is some(group) { @next_group = group + 1 }
    found
  }
}

data MoreThanOne {}

// Returns the route that leads to someone from the part, as it is there, or none if none does.
inline fn Routes.only_route(self, path: [Size]) -> read Route? fails MoreThanOne {
  from self
  proved require is_path(path)
  claim if fails { @routes_at(path).size > 1 } else { is_all_of(result, @routes_at(path)) }

  match self {
    :one(route) => {
      inner = route.follow(path)
      if inner.is_watched() { inner } else { none }
    }
    :many(crowd) => crowd.only_route(crowd.sieve.along(path), path)
  }
}

fn Crowd.only_route(self, groups: GroupSet, path: [Size]) -> read Route? fails MoreThanOne {
  from self
  proved require @lets_through(groups, path)
  claim if fails {
    routes_in(@groups, path).size > 1
  } else {
    is_all_of(result, routes_in(@groups, path))
  }

  var found: read Route? = none
  for group in @ask(groups, proof_only(path)) {
    invariant _rest.is_of(self, groups, path) and is_all_of(found, _rest.passed())

    route = @groups[group].only_route(path) else continue
    if found is not none { fail MoreThanOne {} }
    found = route
  }

  found
}

// Adds the routes that lead to someone from the part, as they are there.
fn Crowd.find_routes(self, groups: GroupSet, path: [Size], edit found: List<read Route>) {
  from self
  proved require @lets_through(groups, path)
  claim extends(found, old found, routes_in(@groups, path))

  for group in @ask(groups, proof_only(path)) {
    invariant _rest.is_of(self, groups, path) and extends(found, old found, _rest.passed())

    match @groups[group] {
      :one(route) => {
        inner = route.follow(path)
        if inner.is_watched() { found.push(inner) }
      }
      :many(crowd) => crowd.find_routes(crowd.sieve.along(path), path, edit found)
    }
  }
}

// This does what a trail's `same_until` does, for the part at the path.
fn Crowd.same_until(self, groups: GroupSet, path: [Size], index: Size) -> Size {
  proved require @lets_through(groups, path), index < past_every_child
  claim every later in index..result { are_alike(@groups, path + [later], path + [index]) }

  inner = @sieve.narrow(groups, path.size, index)
  var until = @sieve.same_until(path.size, index)
  spec piece_end = until
  for group in @ask(inner, proof_only(path + [index])) {
    invariant _rest.is_of(self, inner, path + [index]) and until <= piece_end
    invariant every done in 0.._rest.next_group {
      not inner.has(done) or @groups[done].is_same_until(path, index, until)
    }

    until = min(until, @groups[group].same_until(path, index))
  }

  prove every later in index..until { are_alike(@groups, path + [later], path + [index]) } by {
    @is_alike_at(inner, path, index, later)
  }

  until
}

fn Routes.same_until(self, path: [Size], index: Size) -> Size {
  proved require is_path(path), index < past_every_child
  claim @is_same_until(path, index, result)

  match self {
    :one(route) => {
      prove every later in index..past_every_child {
        identical(route.at(path + [later]), route.at(path).for_child(later))
      } by {
        route.one_step_further(path, later)
      }

      route.follow(path).same_until(index)
    }
    :many(crowd) => crowd.same_until(crowd.sieve.along(path), path, index)
  }
}

// Where a walk has come to, on the routes that may still lead to someone.
pub type Trail = nobody | one(read Route) | several(Box<Several>)

// It lists neither its routes nor their listeners, since a walk may find nothing to tell them.
pub type Several { crowd: read Crowd, groups: GroupSet, path: List<Size> }
  claim @crowd.lets_through(@groups, @path)

// If this many groups get through a sieve, they almost always lead to someone. So they aren't
// asked.
const many_groups = 8

pub fn Routes.start(self) -> Trail {
  claim identical(result.place(), @place())

  match self {
    :one(route) => if route.is_watched() { :one(route) } else { :nobody }
    :many(crowd) => crowd.trail_at(crowd.sieve.all, [])
  }
}

inline fn Crowd.trail_at(self, groups: GroupSet, take path: List<Size>) -> Trail {
  from self
  proved require @lets_through(groups, path)
  claim identical(result.place().routes, routes_in(@groups, old path))

  if groups.size() >= many_groups { return @several_at(groups, path) }
  only = @only_route(groups, path) catch _ { return @several_at(groups, path) }
  if only is some(route) { :one(route) } else { :nobody }
}

inline fn Crowd.several_at(self, groups: GroupSet, take path: List<Size>) -> Trail {
  from self
  proved require @lets_through(groups, path)

  :several(Box.of(Several { crowd: self, groups, path }))
}

// A quick test, which usually returns false if `is_watched` would.
pub inline fn Trail.may_be_watched(self) -> Bool {
  claim result or not @place().is_watched()

  self is not :nobody
}

pub fn Trail.is_watched(self) -> Bool {
  claim result == @place().is_watched()

  :several(all) = self else return self is not :nobody
  only = all.crowd.only_route(all.groups, all.path) catch _ { return true }
  only is not none
}

// Calls `tell` with those who selected this part or one around it, in order.
pub inline fn Trail.with_listeners(self, tell: fn([Size])) {
  var found = List<Size>()
  if self is :several(all) { found = all.listeners() }
  tell(if self is :one(route) { route.listeners[..] } else { found[..] })
}

fn Several.routes(self) -> List<read Route> {
  claim identical(result.map(route => route), @place().routes)

  var found = List<read Route>()
  @crowd.find_routes(@groups, @path, edit found)
  found
}

fn Several.listeners(self) -> List<Size> {
  claim every listener: Size { result.has(listener) == @place().listeners().has(listener) }

  @routes().flat_map(route => route.listeners).sorted()
}

// Returns none unless it's quick to see that there's just one.
pub inline fn Trail.only_listener(self) -> Size? {
  claim if result is some(listener) { @place().listeners() == [listener] }

  if self is :one(route) and route.listeners is [listener] { listener } else { none }
}

pub inline fn Trail.child(self, index: Size) -> Trail {
  proved require index < past_every_child
  claim identical(result.place(), @place().for_child(index))

  match self {
    :nobody => :nobody
    :one(route) => {
      inner = route.child(index)
      if inner.is_watched() { :one(inner) } else { :nobody }
    }
    :several(all) => all.child(index)
  }
}

fn Several.child(self, index: Size) -> Trail {
  proved require index < past_every_child
  claim identical(result.place(), @place().for_child(index))

  groups = @crowd.sieve.narrow(@groups, @path.size, index)
  proof one_step_further(@crowd.groups, @path, index)
  prove @crowd.lets_through(groups, @path + [index])
  if groups.is_empty() { return :nobody }

  // This allocates once. `@path + [index]` made an update amid a crowd a quarter slower.
  var path = List<Size>()
  path.reserve_exact(@path.size + 1)
  path.extend(@path)
  path.push(index)
  @crowd.trail_at(groups, path)
}

// Returns the index up to which the children from this one on have the same trail.
pub fn Trail.same_until(self, index: Size) -> Size {
  proved require index < past_every_child
  claim every later in index..result {
    identical(@place().for_child(later), @place().for_child(index))
  }

  match self {
    :nobody => past_every_child
    :one(route) => route.same_until(index)
    :several(all) => {
      prove every later in index..past_every_child {
        identical(@place().for_child(later).routes, routes_in(all.crowd.groups, all.path + [later]))
      } by {
        one_step_further(all.crowd.groups, all.path, later)
      }

      all.crowd.same_until(all.groups, all.path, index)
    }
  }
}

// Adds each of these children that's selected or has a selected part. It may add others too, and
// may add one more than once.
pub fn Trail.find_children(self, children: Span, edit found: List<Size>) {
  claim if children.has_all(old found) { children.has_all(found) }

  match self {
    :nobody => {}
    :one(route) => route.find_children(children, edit found)
    :several(all) => for route in all.routes() { route.find_children(children, edit found) }
  }
}

// Returns those who selected exactly this child, in order.
pub fn Trail.listeners_at(self, index: Size) -> List<Size> {
  proved require index < past_every_child
  claim every listener in result { @place().for_child(index).listeners().has(listener) }

  match self {
    :nobody => []
    :one(route) => route.listeners_at(index)
    :several(all) => {
      var found = List<Size>()
      for route in all.routes() {
        proof @place().has_listeners_of(route, index)
        found.extend(route.listeners_at(index))
      }

      found.sorted()
    }
  }
}
