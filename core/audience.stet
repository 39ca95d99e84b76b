// Who watches a part: those that the routes lead to, and those whose single is the part or is
// around it. A crowd can be large, and most changed bytes in a part may be padding. So nobody is
// listed until there's something to tell.

import ./routes { Trail }
import ./singles { Single }

pub data Audience { trail: Trail, nearest: read Ring? = none }

// The singles of one part, and of the nearest part around it that has any.
pub type Ring { own: [Single], outer: read Ring? }

spec fn Ring.singles(self) -> [Single] {
  if @outer is some(outer) { outer.singles() + @own } else { @own }
}

pub spec fn Audience.singles(self) -> [Single] {
  if @nearest is some(ring) { ring.singles() } else { [] }
}

pub inline fn Audience.has_singles(self) -> Bool { @nearest is not none }

// Returns none unless it's quick to see that there's just one, who isn't a single.
pub inline fn Audience.only_listener(self) -> Size? {
  if @has_singles() { none } else { @trail.only_listener() }
}

pub inline fn Audience.child(self, index: Size) -> Audience {
  proved require index < 1 << 56

  Audience { trail: @trail.child(index), nearest: @nearest }
}

// Calls `visit` with the audience and the node's own singles, which are all that it lacks.
pub inline fn Audience.with_singles<E>(self, own: [Single], visit: fn(Audience) fails E) fails E {
  if own.is_empty() { return visit(self) }
  ring = Ring { own, outer: @nearest }
  visit(Audience { trail: @trail, nearest: ring })
}

// Calls `tell` with those that the routes lead to and the singles, each in order.
pub inline fn Audience.with_lists(self, tell: fn([Size], [Single])) {
  var merged = List<Single>()
  if @nearest is some(ring) and ring.outer is not none { merged = ring.merge() }
  singles = if @nearest is some(ring) and ring.outer is none { ring.own } else { merged[..] }

  @trail.with_listeners(routed => tell(routed, singles))
}

fn Ring.merge(self) -> List<Single> {
  claim every single: Single { result.has(single) == @singles().has(single) }

  outer = @outer else return @own.list()
  (outer.merge() + @own).sorted_by(single => single.listener)
}

// The listeners in either of two lists that are in order.
pub type Listeners { routed: [Size], singles: [Single], i: Size = 0, j: Size = 0 }
  where i <= routed.size, j <= singles.size

pub inline fn Listeners.new(routed: [Size], singles: [Single]) -> Listeners {
  Listeners { routed, singles }
}

pub spec fn Listeners.has(self, listener: Int) -> Bool {
  (any k in @i..@routed.size { @routed[k] == listener })
    or any k in @j..@singles.size { @singles[k].listener == listener }
}

pub spec fn Listeners.count(self) -> Int { @routed.size - @i + @singles.size - @j }

// Returns them in order.
pub inline fn Listeners.next(edit self) -> Size? {
  claim every listener: Size {
    (old self).has(listener) == (@has(listener) or result == listener)
  }

  claim if result is none { @count() == 0 } else { @count() < (old self).count() }

  if @i < @routed.size and (@j == @singles.size or @routed[@i] < @singles[@j].listener) {
    @i += 1
    return @routed[@i - 1]
  }

  single = try @singles.get(@j)
  @j += 1
  single.listener
}
