// A watcher's subscribers, and the indexes that say who watches each part.

import ./baseline { Baseline }
import ./event { Event, Subscription }
import ./node { Node, Span }
import ./route as routes { Route, Selection }
import ./scalar { Scalar }
import ./singles { Singles }
import ./threshold { Threshold }

pub data Subscriber {
  id: Subscription,
  filter: Box<Filter>?,
  is_routed: Bool,  // Whether it's in the route, and not among the singles.
  has_left: Bool = false,
}

// A subscriber with no threshold needs no baseline, as it was told of everything in the last block.
pub data Filter { threshold: Threshold, baseline: Baseline }

// The indexes know each subscriber by its position in the list, and call that a *listener*. They're
// brought up to date just before they're next needed, so that many calls of `add` or `remove` in a
// row cost one rebuild. Those who have left stay in the list, and among the singles, until they
// outnumber the rest.
pub type Subscribers {
  pub readonly list: List<Subscriber> = [],  // In order of id.
  pub readonly singles: Singles,
  pub readonly route: Route,
  selections: List<Selection> = [],  // What the route is built from.
  is_route_stale: Bool = false,
  left_count: Size = 0,
  next_id: Subscription = 0,
}

pub fn Subscribers.new() -> Subscribers {
  Subscribers { singles: Singles(), route: routes.build([]) }
}

pub fn Subscribers.add(
  edit self,
  root: Node,
  take steps: List<Span>,
  take filter: Box<Filter>?,
) -> Subscription {
  id = @next_id
  @next_id += 1
  listener = @list.size
  is_routed = not @singles.add(root, steps, listener)
  if is_routed {
    @selections.push(Selection { listener, steps })
    @is_route_stale = true
  }

  @list.push(Subscriber { id, filter, is_routed })
  id
}

pub fn Subscribers.remove(edit self, id: Subscription) -> Bool {
  position = @list.partition_point(subscriber => subscriber.id < id)
  edit found = @list.get(position) else return false
  if found.id != id or found.has_left { return false }
  found.has_left = true
  found.filter = none
  if found.is_routed { @is_route_stale = true }
  @left_count += 1
  true
}

// Those who haven't left, with their baselines.
pub spec fn Subscribers.current(self) -> [Subscriber] {
  @list.filter(subscriber => not subscriber.has_left)
}

pub fn Subscribers.refresh_indexes(edit self) {
  claim identical(@current(), (old self).current())

  if @is_route_stale {
    @selections.retain(selection => not @list[selection.listener].has_left)
  }

  if 2 * @left_count > @list.size { @drop_those_who_left() }
  @singles.sort()
  if @is_route_stale {
    @route = routes.build(@selections)
    @is_route_stale = false
  }
}

fn Subscribers.drop_those_who_left(edit self) {
  claim identical(@current(), (old self).current())

  var positions = List<Size?>(), staying: Size = 0
  for subscriber in @list {
    positions.push(if subscriber.has_left { none } else { staying })
    staying += Int(not subscriber.has_left)
  }

  @singles.renumber(positions)
  for edit selection in @selections {
    selection.listener = positions[selection.listener] else panic("those who left were dropped")
  }

  @list.retain(subscriber => not subscriber.has_left)
  @left_count = 0
  @is_route_stale = true
}

// Whether they're the same subscribers, with the same thresholds.
pub spec fn Subscribers.has_same_terms(self, other: Subscribers) -> Bool {
  @list.size == other.list.size and every i, subscriber in @list {
    subscriber.id == other.list[i].id
      and subscriber.has_left == other.list[i].has_left
      and identical(subscriber.filter?.threshold, other.list[i].filter?.threshold)
  }
}

// Whether only those who have one of the events have new last reported values.
pub spec fn Subscribers.follows(self, earlier: Subscribers, events: [Event]) -> Bool {
  @has_same_terms(earlier) and every i, subscriber in earlier.list {
    identical(@list[i], subscriber) or any event in events { event.subscription == subscriber.id }
  }
}

// Notes that a subscriber has been told this number, so that its threshold is measured from there.
pub inline fn Subscribers.note_number(
  edit self,
  listener: Size,
  scalar: Scalar,
  offset: Int,
  bits: u64,
) {
  claim if @list[listener].filter is some(filter) {
    filter.baseline.bits_at(scalar, offset) == bits
  }

  claim @has_same_terms(old self)
  claim every i in 0..@list.size { i == listener or identical(@list[i], (old @list)[i]) }

  if edit @list[listener].filter is some(filter) { filter.baseline.store(scalar, offset, bits) }
}

// The same for the whole of a part, with the value that it has in this block.
pub inline fn Subscribers.note_part(
  edit self,
  listener: Size,
  node: Node,
  shift: Size,
  block: [u8],
) {
  claim @has_same_terms(old self)
  claim every i in 0..@list.size { i == listener or identical(@list[i], (old @list)[i]) }

  if edit @list[listener].filter is some(filter) { filter.baseline.record(node, shift, block) }
}
