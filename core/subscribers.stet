// A watcher's subscribers, and the route to them.

import ./event { Subscription }
import ./node { Span }
import ./route as routes { Route }

pub data Subscriber { id: Subscription, steps: List<Span>, has_left: Bool = false }

// The route is rebuilt just before it's next needed, so that many calls of `add` or `remove` in a
// row cost one rebuild. Those who have left stay in the list until then.
pub type Subscribers {
  pub readonly list: List<Subscriber>,  // In order of id.
  pub readonly route: Route,
  is_route_stale: Bool = false,
  next_id: Subscription = 0,
}

pub fn Subscribers.new() -> Subscribers { Subscribers { list: [], route: routes.build([]) } }

pub fn Subscribers.add(edit self, take steps: List<Span>) -> Subscription {
  id = @next_id
  @next_id += 1
  @list.push(Subscriber { id, steps })
  @is_route_stale = true
  id
}

pub fn Subscribers.remove(edit self, id: Subscription) -> Bool {
  position = @list.partition_point(subscriber => subscriber.id < id)
  edit found = @list.get(position) else return false
  if found.id != id or found.has_left { return false }
  found.has_left = true
  @is_route_stale = true
  true
}

pub fn Subscribers.refresh_route(edit self) {
  if not @is_route_stale { return }
  @list.retain(subscriber => not subscriber.has_left)
  @route = routes.build(@list.map(subscriber => subscriber.steps[..]))
  @is_route_stale = false
}
