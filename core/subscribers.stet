// A watcher's subscribers, and the route to them.

import ./baseline { Baseline }
import ./event { Subscription }
import ./node { Extent, Span }
import ./route as routes { Route }
import ./threshold { Threshold }

pub data Subscriber { id: Subscription, steps: List<Span>, filter: Filter?, has_left: Bool = false }

// A subscriber with no threshold needs no baseline, as it was told of everything in the last block.
pub data Filter { threshold: Threshold, baseline: Baseline }

// Says that a part was reported to the subscriber at this position.
pub data Receipt { listener: Size, extent: Extent }

// The route is rebuilt just before it's next needed, so that many calls of `add` or `remove` in a
// row cost one rebuild. Those who have left stay in the list until then.
pub type Subscribers {
  pub readonly list: List<Subscriber>,  // In order of id.
  pub readonly route: Route,
  is_route_stale: Bool = false,
  next_id: Subscription = 0,
}

pub fn Subscribers.new() -> Subscribers { Subscribers { list: [], route: routes.build([]) } }

pub fn Subscribers.add(edit self, take steps: List<Span>, take filter: Filter?) -> Subscription {
  id = @next_id
  @next_id += 1
  @list.push(Subscriber { id, steps, filter })
  @is_route_stale = true
  id
}

pub fn Subscribers.remove(edit self, id: Subscription) -> Bool {
  position = @list.partition_point(subscriber => subscriber.id < id)
  edit found = @list.get(position) else return false
  if found.id != id or found.has_left { return false }
  found.has_left = true
  @is_route_stale = true
  true
}

// Those who haven't left, with their baselines.
pub spec fn Subscribers.current(self) -> [Subscriber] {
  @list.filter(subscriber => not subscriber.has_left)
}

pub fn Subscribers.refresh_route(edit self) {
  claim identical(@current(), (old self).current())

  if not @is_route_stale { return }
  @list.retain(subscriber => not subscriber.has_left)
  @route = routes.build(@list.map(subscriber => subscriber.steps[..]))
  @is_route_stale = false
}

pub fn Subscribers.move_baselines(edit self, receipts: [Receipt], block: [u8]) {
  for receipt in receipts {
    if edit @list[receipt.listener].filter is some(filter) {
      filter.baseline.record(receipt.extent, block)
    }
  }
}
