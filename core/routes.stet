// A route lists a selection once for each piece that the others cut it into, so one route for a
// crowd of overlapping ranges would fill the memory. Such a crowd is shared among several routes,
// and a walk goes down all of them at once. Most watchers need just one.

part proofs/routes

import ./node { Span }
import ./parts { picks, steps_from }
import ./route as one_route { Route, Selection, has_steps, past_every_child, steps_inside }

// Each route is for a run of listeners, and the runs are in order.
pub type Routes { pub readonly list: List<Route> }

// How many times a route may list its selections.
pub data Allowance {
  per_step: u8 = 16,  // For each selection, and for each of its steps.
  // Up to this many, everyone stays in one route however they overlap, since that's faster to walk.
  in_all: Size = 1 << 17,
}

// Returns none if there's more than any route could use.
fn Allowance.room_for(self, selections: [Selection]) -> Size? {
  steps = selections.sum(selection => i128(selection.steps.size) + 1)
  Size.of(max(steps * @per_step, @in_all))
}

// The selections have to be in order of listener.
pub fn Routes.new(selections: [Selection], allowance: Allowance) -> Routes {
  claim result.place().is_for(selections)

  Routes { list: build_runs(selections, allowance) }
}

// Halves the selections until each run fits in a route. One that's alone is never cut into pieces.
fn build_runs(selections: [Selection], allowance: Allowance) -> List<Route> {
  claim Place { routes: result }.is_for(selections)
  decreases selections.size

  if selections.is_empty() { return [] }
  room = if selections.size > 1 { allowance.room_for(selections) } else { none }
  route = one_route.build(selections, room) catch _ {
    (half, each_half) =
      (selections.size / 2, Allowance { ..allowance, in_all: allowance.in_all / 2 })
    return build_runs(selections[..half], each_half) + build_runs(selections[half..], each_half)
  }

  [route]
}

// Where a walk has come to, on each of the routes that still lead to someone.
pub type Trail = nobody | one(read Route) | several(Box<Several>)

// The listeners are those of all the routes, end to end, which puts them in order.
pub type Several { routes: List<read Route>, listeners: List<Size> }
  claim @routes.size > 1 and @listeners == place_of(@routes).listeners()

pub fn Routes.start(self) -> Trail {
  claim identical(result.place(), @place())

  var routes = List<read Route>()
  for route in @list { routes.push(route) }
  trail_of(routes)
}

fn trail_of(take routes: List<read Route>) -> Trail {
  claim identical(result.place(), place_of(old routes))

  if routes.is_empty() { return :nobody }
  if routes.size == 1 { return :one(routes[0]) }
  var listeners = List<Size>()
  for route in routes { listeners.extend(route.listeners) }
  :several(Box.of(Several { routes, listeners }))
}

pub inline fn Trail.is_watched(self) -> Bool {
  claim result == @place().is_watched()

  self is not :nobody
}

// Those who selected this part or one around it, in order.
pub inline fn Trail.listeners(self) -> [Size] {
  claim result == @place().listeners()

  match self {
    :nobody => []
    :one(route) => route.listeners
    :several(all) => all.listeners
  }
}

pub inline fn Trail.child(self, index: Size) -> Trail {
  proved require index < past_every_child
  claim identical(result.place(), @place().for_child(index))

  match self {
    :nobody => :nobody
    :one(route) => {
      inner = route.child(index)
      if inner.is_watched() { :one(inner) } else { :nobody }
    }
    :several(all) => all.child(index)
  }
}

fn Several.child(self, index: Size) -> Trail {
  proved require index < past_every_child
  claim identical(result.place(), place_of(@routes).for_child(index))

  var routes = List<read Route>()
  for done, route in @routes {
    invariant identical(place_of(routes), place_of(@routes[..done]).for_child(index))

    proof one_more_route(@routes, done, index)
    inner = route.child(index)
    if inner.is_watched() { routes.push(inner) }
  }

  trail_of(routes)
}

// Returns the index up to which the children from this one on have the same trail.
pub fn Trail.same_until(self, index: Size) -> Size {
  proved require index < past_every_child
  claim every later in index..result {
    identical(@place().for_child(later), @place().for_child(index))
  }

  match self {
    :nobody => past_every_child
    :one(route) => route.same_until(index)
    :several(all) => {
      var end = past_every_child
      for done, route in all.routes {
        invariant every earlier in all.routes[..done] {
          every later in index..end {
            identical(earlier.for_child(later), earlier.for_child(index))
          }
        }

        end = min(end, route.same_until(index))
      }

      prove every later in index..end {
        identical(@place().for_child(later), @place().for_child(index))
      } by {
        @place().has_same_children(later, index)
      }

      end
    }
  }
}

// Adds each of these children that's selected or has a selected part. It may add others too, and
// may add one more than once.
pub fn Trail.find_children(self, children: Span, edit found: List<Size>) {
  claim if children.has_all(old found) { children.has_all(found) }

  match self {
    :nobody => {}
    :one(route) => route.find_children(children, edit found)
    :several(all) => for route in all.routes { route.find_children(children, edit found) }
  }
}

// Returns those who selected exactly this child, in order.
pub fn Trail.listeners_at(self, index: Size) -> List<Size> {
  proved require index < past_every_child
  claim every listener in result { @place().for_child(index).listeners().has(listener) }

  match self {
    :nobody => []
    :one(route) => route.listeners_at(index)
    :several(all) => {
      var listeners = List<Size>()
      for route in all.routes { listeners.extend(route.listeners_at(index)) }
      listeners
    }
  }
}
