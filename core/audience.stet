// Who watches a part: those that the routes lead to, and those whose single is the part or is
// around it.

import ./routes { Trail }
import ./singles { Single, lists }

pub data Audience { trail: Trail, singles: [Single] }

pub inline fn Audience.child(self, index: Size) -> Audience {
  proved require index < 1 << 56

  Audience { trail: @trail.child(index), singles: @singles }
}

// Calls `visit` with the audience and the node's own singles, which are all that it lacks.
pub inline fn Audience.with_singles<E>(self, own: [Single], visit: fn(Audience) fails E) fails E {
  var merged = List<Single>()
  if not own.is_empty() and not @singles.is_empty() { merged = merge(@singles, own) }
  singles = if own.is_empty() { @singles } else if @singles.is_empty() { own } else { merged[..] }

  visit(Audience { trail: @trail, singles })
}

fn merge(a: [Single], b: [Single]) -> List<Single> {
  claim every listener: Int {
    lists(result, listener) == (lists(a, listener) or lists(b, listener))
  }

  (a.list() + b).sorted_by(single => single.listener)
}

// The listeners in either of two lists that are in order.
pub type Listeners { routed: [Size], singles: [Single], i: Size = 0, j: Size = 0 }
  where i <= routed.size, j <= singles.size

pub inline fn Listeners.new(routed: [Size], singles: [Single]) -> Listeners {
  Listeners { routed, singles }
}

pub spec fn Listeners.has(self, listener: Int) -> Bool {
  (any k in @i..@routed.size { @routed[k] == listener })
    or any k in @j..@singles.size { @singles[k].listener == listener }
}

pub spec fn Listeners.count(self) -> Int { @routed.size - @i + @singles.size - @j }

// Returns them in order.
pub inline fn Listeners.next(edit self) -> Size? {
  claim every listener: Size {
    (old self).has(listener) == (@has(listener) or result == listener)
  }

  claim if result is none { @count() == 0 } else { @count() < (old self).count() }

  if @i < @routed.size and (@j == @singles.size or @routed[@i] < @singles[@j].listener) {
    @i += 1
    return @routed[@i - 1]
  }

  single = try @singles.get(@j)
  @j += 1
  single.listener
}
