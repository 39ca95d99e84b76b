// What it means for several routes together to lead to the right listeners, and to no others.

part of routes

// What a trail stands for.
pub spec data Place { routes: List<Route> }

pub spec fn Routes.place(self) -> Place { @place_at([]) }

spec fn Routes.place_at(self, path: [Size]) -> Place { Place { routes: @shape.routes_at(path) } }

// Those that lead to someone from the part at the path, as they are there.
spec fn Shape.routes_at(self, path: [Size]) -> [Route] {
  match self {
    :one(route) => if route.at(path).is_watched() { [route.at(path)] } else { [] }
    :split(low, high) => low.shape.routes_at(path) + high.shape.routes_at(path)
  }
}

pub spec fn Trail.place(self) -> Place {
  opaque

  match self {
    :nobody => Place { routes: [] }
    :one(route) => Place { routes: [route] }
    :several(all) => all.routes.place_at(all.path)
  }
}

pub spec fn Place.is_watched(self) -> Bool { not @routes.is_empty() }

pub spec fn Place.listeners(self) -> [Size] {
  opaque

  // One route's are in order already, and no real list is too long to sort.
  all = @unsorted_listeners()
  if @routes.size > 1 and all.size <= Size.max_items() { all.sorted() } else { all }
}

spec fn Place.unsorted_listeners(self) -> [Size] { @routes.flat_map(route => route.listeners) }

pub spec fn Place.for_child(self, index: Int) -> Place {
  opaque

  Place { routes: @routes.map(route => route.for_child(index)).filter(route => route.is_watched()) }
}

pub spec fn Place.serves(self, steps: [Span], listener: Size) -> Bool {
  opaque

  any route in @routes { route.serves(steps, listener) }
}

pub spec fn Place.limits(self, steps: List<Span>?, listener: Size) -> Bool {
  opaque

  every route in @routes { route.limits(steps, listener) }
}

// Whether it leads to each listener from all that it selected, and from nowhere else.
pub spec fn Place.is_for(self, selections: [Selection]) -> Bool {
  (every selection in selections { @serves(selection.steps, selection.listener) })
    and every listener: Size {
      every steps: List<Span>? {
        not (every selection in selections { has_steps(selection, 0, steps, listener) })
          or @limits(steps, listener)
      }
    }
}

pub proof fn Place.serves_part(self, steps: [Span], listener: Size) {
  require @serves(steps, listener)
  claim @is_watched() and (not steps.is_empty() or @listeners().has(listener))
}

pub proof fn Place.serves_child(self, steps: [Span], listener: Size, index: Int) {
  require @serves(steps, listener), 0 <= index < past_every_child, picks(steps, index)
  claim @for_child(index).serves(steps_from(steps, 1), listener)
}

pub proof fn Place.limits_part(self, steps: List<Span>?, listener: Size) {
  require @limits(steps, listener), @listeners().has(listener)
  claim steps is some(rest) and rest.is_empty()
}

pub proof fn Place.limits_child(self, steps: List<Span>?, listener: Size, index: Int) {
  require @limits(steps, listener), 0 <= index < past_every_child
  claim @for_child(index).limits(steps_inside(steps, index), listener)
}

spec fn Reach.describes(self, place: Place) -> Bool {
  match self {
    :nobody => place.routes.is_empty()
    :one(route) => identical(place.routes, [route])
    :several => place.routes.size > 1
  }
}

spec fn Shape.lies_within(self, bounds: [Span]) -> Bool {
  match self {
    :one(route) => route.lies_within(bounds, 0)
    :split(low, high) => enclose(bounds, low.bounds) and enclose(bounds, high.bounds)
  }
}

// This is why a lookup can pass over a group by its bounds.
proof fn Routes.keep_within(self, path: [Size]) {
  require is_path(path)
  claim admit(@bounds, path) or not @place_at(path).is_watched()
  claim path.size >= @bounds.size or @place_at(path).unsorted_listeners().is_empty()

  match @shape {
    :one(route) => route.keeps_within(@bounds, path, 0)
    :split(low, high) => {
      low.keep_within(path)
      high.keep_within(path)
    }
  }
}

proof fn Routes.one_step_further(self, path: [Size], index: Size) {
  claim identical(@place_at(path + [index]), @place_at(path).for_child(index))

  match @shape {
    :one(route) => route.one_step_further(path, index)
    :split(low, high) => {
      low.one_step_further(path, index)
      high.one_step_further(path, index)
    }
  }
}
