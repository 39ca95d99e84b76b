// A route lists a selection once for each piece that the others cut it into, so one route for a
// crowd of overlapping ranges would fill the memory. Such a crowd is cut in two by where its
// selections lie, again and again, until each group fits in a route. A lookup then passes over
// every group that lies elsewhere. Most watchers need just one route.

part proofs/routes

import ./bounds { admit, around, enclose, join, meet, next_cut }
import ./node { Span }
import ./parts { picks, steps_from }
import ./route as one_route { Route, Selection, has_steps, is_path, past_every_child, steps_inside }

// The bounds are steps that pick all that any of its selections does.
pub type Routes { bounds: List<Span>, shape: Shape }
  claim @shape.lies_within(@bounds)

type Shape = one(Route) | split(Routes, Routes)

// How many times a route may list its selections.
pub data Allowance {
  per_step: u8 = 16,  // For each selection, and for each of its steps.
  // Up to this many, everyone stays in one route however they overlap, since that's faster to walk.
  in_all: Size = 1 << 17,
}

// Returns none if there's more than any route could use.
fn Allowance.room_for(self, selections: [read Selection]) -> Size? {
  steps = selections.sum(selection => i128(selection.steps.size) + 1)
  Size.of(max(steps * @per_step, @in_all))
}

// The selections have to be in order of listener.
pub fn Routes.new(selections: [Selection], allowance: Allowance) -> Routes {
  claim result.place().is_for(selections)

  var members = List<read Selection>()
  for selection in selections { members.push(selection) }
  build_group(members, allowance, 0)
}

// The cuts take the edges in turn, so that the groups lie apart at every level.
fn build_group(members: [read Selection], allowance: Allowance, edge: Size) -> Routes {
  claim result.place().is_for(members.map(member => member))
  claim terminates
  decreases members.size

  // Selections that are all alike don't cut each other into pieces, so they need no limit.
  next = next_cut(members, edge)
  room = if next is none { none } else { allowance.room_for(members) }
  route = one_route.build(members, room) catch _ {
    cut = next else never
    half = Allowance { ..allowance, in_all: allowance.in_all / 2 }

    // allow(deep-input): Each cut halves the range of an edge, so an edge is cut at most 57 times.
    low = build_group(members.filter(member => cut.is_after(member)), half, cut.edge + 1)
    high = build_group(members.filter(member => not cut.is_after(member)), half, cut.edge + 1)
    return Routes { bounds: join(low.bounds, high.bounds), shape: :split(low, high) }
  }

  Routes { bounds: around(members), shape: :one(route) }
}

// Below, a path is the child to take at each level, from the root down to a part.

// Which of the routes lead to someone from a part.
type Reach = nobody | one(read Route) | several

fn Routes.reach(self, path: [Size]) -> Reach {
  from self
  proved require is_path(path)
  claim result.describes(@place_at(path))

  proof @keep_within(path)
  if not meet(@bounds, path) { return :nobody }
  match @shape {
    :one(route) => {
      inner = route.follow(path)
      if inner.is_watched() { :one(inner) } else { :nobody }
    }
    :split(low, high) => match low.reach(path) {
      :nobody => high.reach(path)
      :one(route) if high.reach(path) is :nobody => :one(route)
      else => :several
    }
  }
}

fn Routes.find_listeners(self, path: [Size], edit found: List<Size>) {
  proved require is_path(path)
  claim found == old found + @place_at(path).unsorted_listeners()

  proof @keep_within(path)
  if path.size < @bounds.size or not meet(@bounds, path) { return }
  match @shape {
    :one(route) => found.extend(route.follow(path).listeners)
    :split(low, high) => {
      low.find_listeners(path, edit found)
      high.find_listeners(path, edit found)
    }
  }
}

// This and `find_children` do what a trail's methods do, for the part at the path.
fn Routes.same_until(self, path: [Size], index: Size) -> Size {
  proved require is_path(path), index < past_every_child
  claim result <= past_every_child and every later in index..result {
    identical(@place_at(path + [later]), @place_at(path + [index]))
  }

  prove every later in index..past_every_child {
    admit(@bounds, path + [later]) or not @place_at(path + [later]).is_watched()
  } by {
    @keep_within(path + [later])
  }

  if not meet(@bounds, path) { return past_every_child }
  if @bounds.get(path.size) is some(span) {
    if index < span.start { return span.start }
    if index >= span.end { return past_every_child }
  }

  match @shape {
    :one(route) => {
      prove every later in index..past_every_child {
        identical(route.at(path + [later]), route.at(path).for_child(later))
      } by {
        route.one_step_further(path, later)
      }

      route.follow(path).same_until(index)
    }
    :split(low, high) => min(low.same_until(path, index), high.same_until(path, index))
  }
}

fn Routes.find_children(self, path: [Size], children: Span, edit found: List<Size>) {
  proved require is_path(path)
  claim if children.has_all(old found) { children.has_all(found) }

  if not meet(@bounds, path) { return }
  match @shape {
    :one(route) => route.follow(path).find_children(children, edit found)
    :split(low, high) => {
      low.find_children(path, children, edit found)
      high.find_children(path, children, edit found)
    }
  }
}

// Where a walk has come to, on the routes that still lead to someone.
pub type Trail = nobody | one(read Route) | several(Box<Several>)

// It lists neither its routes nor their listeners, since a walk may find nothing to tell them.
pub type Several { routes: read Routes, path: List<Size> }
  claim is_path(@path) and @routes.place_at(@path).routes.size > 1

pub fn Routes.start(self) -> Trail {
  claim identical(result.place(), @place())

  @trail_at([])
}

fn Routes.trail_at(self, take path: List<Size>) -> Trail {
  proved require is_path(path)
  claim identical(result.place(), @place_at(old path))

  match @reach(path) {
    :nobody => :nobody
    :one(route) => :one(route)
    :several => :several(Box.of(Several { routes: self, path }))
  }
}

pub inline fn Trail.is_watched(self) -> Bool {
  claim result == @place().is_watched()

  self is not :nobody
}

// Calls `tell` with those who selected this part or one around it, in order.
pub inline fn Trail.with_listeners(self, tell: fn([Size])) {
  var found = List<Size>()
  if self is :several(all) { found = all.listeners() }
  tell(if self is :one(route) { route.listeners[..] } else { found[..] })
}

fn Several.listeners(self) -> List<Size> {
  claim result == @routes.place_at(@path).listeners()

  var found = List<Size>()
  @routes.find_listeners(@path, edit found)
  found.sorted()
}

// Returns none unless it's quick to see that there's just one.
pub inline fn Trail.only_listener(self) -> Size? {
  claim if result is some(listener) { @place().listeners() == [listener] }

  if self is :one(route) and route.listeners is [listener] { listener } else { none }
}

pub inline fn Trail.child(self, index: Size) -> Trail {
  proved require index < past_every_child
  claim identical(result.place(), @place().for_child(index))

  match self {
    :nobody => :nobody
    :one(route) => {
      inner = route.child(index)
      if inner.is_watched() { :one(inner) } else { :nobody }
    }
    :several(all) => all.child(index)
  }
}

fn Several.child(self, index: Size) -> Trail {
  proved require index < past_every_child
  claim identical(result.place(), @routes.place_at(@path).for_child(index))

  proof @routes.one_step_further(@path, index)
  var path = List<Size>()
  path.reserve_exact(@path.size + 1)
  path.extend(@path)
  path.push(index)
  @routes.trail_at(path)
}

// Returns the index up to which the children from this one on have the same trail.
pub fn Trail.same_until(self, index: Size) -> Size {
  proved require index < past_every_child
  claim every later in index..result {
    identical(@place().for_child(later), @place().for_child(index))
  }

  match self {
    :nobody => past_every_child
    :one(route) => route.same_until(index)
    :several(all) => {
      prove every later in index..past_every_child {
        identical(@place().for_child(later), all.routes.place_at(all.path + [later]))
      } by {
        all.routes.one_step_further(all.path, later)
      }

      all.routes.same_until(all.path, index)
    }
  }
}

// Adds each of these children that's selected or has a selected part. It may add others too, and
// may add one more than once.
pub fn Trail.find_children(self, children: Span, edit found: List<Size>) {
  claim if children.has_all(old found) { children.has_all(found) }

  match self {
    :nobody => {}
    :one(route) => route.find_children(children, edit found)
    :several(all) => all.routes.find_children(all.path, children, edit found)
  }
}

// Returns those who selected exactly this child, in order.
pub fn Trail.listeners_at(self, index: Size) -> List<Size> {
  proved require index < past_every_child
  claim every listener in result { @place().for_child(index).listeners().has(listener) }

  match self {
    :nobody => []
    :one(route) => route.listeners_at(index)
    :several(all) => {
      outer = all.listeners()
      var found = List<Size>()
      all.child(index).with_listeners(inner => {
        found = inner.filter(listener => not is_among(outer, listener))
      })

      found
    }
  }
}

fn is_among(sorted: [Size], listener: Size) -> Bool {
  sorted.get(sorted.partition_point(other => other < listener)) == listener
}
