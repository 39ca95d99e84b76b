// What it means for several routes together to lead to the right listeners, and to no others.

part of routes

// What a trail stands for.
pub spec data Place { routes: List<Route> }

spec fn place_of(routes: [read Route]) -> Place { Place { routes: routes.map(route => route) } }

pub spec fn Routes.place(self) -> Place { Place { routes: @list } }

pub spec fn Trail.place(self) -> Place {
  opaque

  match self {
    :nobody => Place { routes: [] }
    :one(route) => Place { routes: [route] }
    :several(all) => place_of(all.routes)
  }
}

pub spec fn Place.is_watched(self) -> Bool { not @routes.is_empty() }

pub spec fn Place.listeners(self) -> [Size] {
  opaque

  @routes.flat_map(route => route.listeners)
}

pub spec fn Place.for_child(self, index: Int) -> Place {
  opaque

  Place { routes: @routes.map(route => route.for_child(index)).filter(route => route.is_watched()) }
}

pub spec fn Place.serves(self, steps: [Span], listener: Size) -> Bool {
  opaque

  any route in @routes { route.serves(steps, listener) }
}

pub spec fn Place.limits(self, steps: List<Span>?, listener: Size) -> Bool {
  opaque

  every route in @routes { route.limits(steps, listener) }
}

// Whether it leads to each listener from all that it selected, and from nowhere else.
pub spec fn Place.is_for(self, selections: [Selection]) -> Bool {
  (every selection in selections { @serves(selection.steps, selection.listener) })
    and every listener: Size {
      every steps: List<Span>? {
        not (every selection in selections { has_steps(selection, 0, steps, listener) })
          or @limits(steps, listener)
      }
    }
}

pub proof fn Place.serves_part(self, steps: [Span], listener: Size) {
  require @serves(steps, listener)
  claim @is_watched() and (not steps.is_empty() or @listeners().has(listener))
}

pub proof fn Place.serves_child(self, steps: [Span], listener: Size, index: Int) {
  require @serves(steps, listener), 0 <= index < past_every_child, picks(steps, index)
  claim @for_child(index).serves(steps_from(steps, 1), listener)
}

pub proof fn Place.limits_part(self, steps: List<Span>?, listener: Size) {
  require @limits(steps, listener), @listeners().has(listener)
  claim steps is some(rest) and rest.is_empty()
}

pub proof fn Place.limits_child(self, steps: List<Span>?, listener: Size, index: Int) {
  require @limits(steps, listener), 0 <= index < past_every_child
  claim @for_child(index).limits(steps_inside(steps, index), listener)
}

proof fn Place.has_same_children(self, a: Int, b: Int) {
  require every route in @routes { identical(route.for_child(a), route.for_child(b)) }
  claim identical(@for_child(a), @for_child(b))
}

proof fn one_more_route(routes: [read Route], done: Int, index: Int) {
  require 0 <= done < routes.size

  spec inner = routes[done].for_child(index)
  spec earlier = place_of(routes[..done]).for_child(index).routes
  claim identical(
    place_of(routes[..done + 1]).for_child(index).routes,
    if inner.is_watched() { earlier + [inner] } else { earlier },
  )
}
