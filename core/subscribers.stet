// A watcher's subscribers, and the indexes that say who watches each part.

part proofs/subscribers

import ./baseline { Baseline }
import ./event { Event, Subscription }
import ./interests { ids_along, passes }
import ./news { Note, has_note }
import ./node { Node, NodeId, Span }
import ./overdue { Overdue, Search, lists }
import ./parts { Part, are_steps_of }
import ./route_tree { Selection }
import ./routes { Allowance, Routes }
import ./scalar { Scalar }
import ./singles { Single, Singles }
import ./threshold { Threshold }
import ./threshold_news { Lowering, has_new_threshold }

pub data Subscriber {
  id: Subscription,
  filter: Box<Filter>?,
  is_routed: Bool,  // Whether it's in a route, and not among the singles.
  has_left: Bool = false,
  steps: List<Span>,  // What it selected.
}

// A subscriber with no threshold needs no baseline, as it was told of everything in the last block.
pub data Filter { threshold: Threshold, baseline: Baseline }

// For a subscriber whose last reported values are those in this block.
pub fn new_filter(threshold: Threshold?, root: Node, steps: [Span], block: [u8]) -> Box<Filter>? {
  spec whole = Part(root, 0)
  proved require whole.is_in(block.size), are_steps_of(root, steps)
  claim if result is some(own) { own.baseline.is_caught_up(whole, steps, block) }

  prove every number: Part {
    if whole.shows(block, steps, number) { whole.selects(steps, number) }
  } by {
    parts.shown_is_selected(whole, block, steps, number)
  }

  Box.of(Filter { threshold: try threshold, baseline: Baseline(root, steps, block) })
}

// The indexes know each subscriber by its position in the list, and call that a *listener*. They're
// brought up to date just before they're next needed, so that many calls of `add` or `remove` in a
// row cost one rebuild. Those who have left are then in neither index, but they stay in the list
// until they outnumber the rest.
pub type Subscribers {
  pub readonly list: List<Subscriber> = [],  // In order of id.
  pub readonly singles: Singles,
  pub readonly routes: Routes,
  allowance: Allowance,
  selections: List<Selection> = [],  // What the routes are built from.
  are_routes_stale: Bool = false,
  left_count: Size = 0,
  pub readonly root: ProofOnly<Node>,
}
  claim every subscriber in @list { are_steps_of(@root, subscriber.steps) }
  claim every subscriber in @list {
    if subscriber.filter is some(filter) {
      filter.baseline.covers_all(Part(@root, 0), subscriber.steps)
    }
  }
  claim @root.is_root() and @singles.suits(@root)
  claim are_in_order(@list)
  // Nobody is lost from the indexes.
  claim every listener, subscriber in @list {
    subscriber.has_left
      or if subscriber.is_routed {
        is_among(@selections, listener, subscriber.steps)
      } else {
        @singles.holds(Part(@root, 0), subscriber.steps, listener)
      }
  }
  claim @are_routes_stale or every selection in @selections {
    @routes.place().serves(selection.steps, selection.listener)
  }
  claim every id: NodeId { @singles.interest_in(id) == interest_of(@list, @root, id) }
  // Nobody is in them for anything else.
  claim @singles.has_only(Part(@root, 0), steps_of(@list)) and @singles.keeps_up_with(@list)
  claim every selection in @selections {
    @list.get(selection.listener) is some(subscriber)
      and subscriber.is_routed
      and subscriber.steps == selection.steps
      and (@are_routes_stale or not subscriber.has_left)
  }
  claim @are_routes_stale or every listener: Size {
    @routes.place().limits(routed_steps(@list, listener), listener)
  }

// Tests lower the allowance, to share a few subscribers among several routes.
pub fn Subscribers.new(root: ProofOnly<Node>, allowance: Allowance = Allowance {}) -> Subscribers {
  proved require root.is_root()

  Subscribers { singles: Singles(), routes: Routes([], allowance), allowance, root }
}

pub fn Subscribers.add(
  edit self,
  id: Subscription,
  root: Node,
  take steps: List<Span>,
  take filter: Box<Filter>?,
) {
  proved require identical(root, @root), are_steps_of(root, steps)
  proved require every earlier in @list { earlier.id < id }
  proved require if filter is some(own) { own.baseline.covers_all(Part(root, 0), steps) }
  claim @list.size == (old @list).size + 1 and identical(@list[..@list.size - 1], old @list)
  claim @list.last() is some(added)
    and added.id == id
    and added.steps == steps
    and not added.has_left
    and identical(added.filter, filter)

  listener = @list.size
  is_routed = not @singles.add(root, steps, listener)
  prove every i, subscriber in @list {
    if (old @singles).holds(Part(root, 0), subscriber.steps, i) {
      @singles.holds(Part(root, 0), subscriber.steps, i)
    }
  }

  if is_routed {
    @selections.push(Selection { listener, steps })
    @are_routes_stale = true
  }

  @list.push(Subscriber { id, filter, is_routed, steps })
}

// Returns its position in the list, or none if it has ended.
pub fn Subscribers.find(self, id: Subscription) -> Size? {
  claim every i, subscriber in @list {
    (result == i) == (subscriber.id == id and not subscriber.has_left)
  }

  claim if result is some(listener) {
    listener < @list.size and every i, subscriber in @list { i == listener or subscriber.id != id }
  }

  position = @list.partition_point(subscriber => subscriber.id < id)
  found = try @list.get(position)
  if found.id == id and not found.has_left { position } else { none }
}

pub fn Subscribers.remove(edit self, root: Node, id: Subscription) -> Bool {
  proved require identical(root, @root)
  claim @list.size == (old @list).size
    and every i, subscriber in old @list { subscriber.id == id or identical(@list[i], subscriber) }

  claim result == any subscriber in old @list { subscriber.id == id and not subscriber.has_left }
  claim every subscriber in @list { subscriber.id != id or subscriber.has_left }

  listener = @find(id) else return false
  edit found = @list[listener]
  found.has_left = true
  found.filter = none
  if found.is_routed { @are_routes_stale = true } else { @singles.remove(root, found.steps) }
  @left_count += 1

  true
}

pub fn Subscribers.refresh_indexes(edit self) {
  claim @are_all_served() and @are_limited()
  claim @have_forgotten_those_who_left() and have_ids_among(@list, old @list)
  claim identical(@current(), (old self).current())

  if @are_routes_stale {
    @selections.retain(selection => not @list[selection.listener].has_left)
  }

  spec untidy = @singles
  @singles.tidy(@list)
  proof @singles.has_only_as(untidy, Part(@root, 0), steps_of(@list))
  if 2 * @left_count > @list.size { @drop_those_who_left() }

  if @are_routes_stale {
    @routes = Routes(@selections, @allowance)
    @are_routes_stale = false
  }

  // The search is slow without this step.
  prove every id: NodeId {
    not @singles.has_interest_in(id)
      or any one in @list { not one.has_left and passes(@root, one.steps, id) > 0 }
  }
}

fn Subscribers.drop_those_who_left(edit self) {
  proved require every selection in @selections { not @list[selection.listener].has_left }
  proved require @singles.is_tidy()
  claim @singles.is_tidy() and every subscriber in @list { not subscriber.has_left }
  claim identical(@current(), (old self).current()) and have_ids_among(@list, old @list)

  (positions, sources) = new_positions(@list)
  @singles.renumber(positions)
  for i in 0..@selections.size {
    invariant @selections.size == (old @selections).size and every k, selection in old @selections {
      @selections[k].steps == selection.steps
        and if k < i {
          positions.get(selection.listener) == some(some(@selections[k].listener))
        } else {
          @selections[k].listener == selection.listener
        }
    }

    @selections[i].listener = positions[@selections[i].listener] else never
  }

  @list.retain(subscriber => not subscriber.has_left)
  prove every j in 0..@list.size {
    every i in 0..j { @list[i].id < @list[j].id }
  } by {
    prove sources[i] < sources[j]
    prove identical(@list[i], (old @list)[sources[i]])
      and identical(@list[j], (old @list)[sources[j]])
  }

  proof @singles.has_only_renumbered(
    old @singles,
    positions,
    Part(@root, 0),
    steps_of(old @list),
    steps_of(@list),
  )
  @left_count = 0
  @are_routes_stale = true
  prove every i, subscriber in @list {
    if subscriber.is_routed {
      is_among(@selections, i, subscriber.steps)
    } else {
      @singles.holds(Part(@root, 0), subscriber.steps, i)
    }
  } by {
    prove identical(subscriber, (old @list)[sources[i]]) and not subscriber.has_left
    if not subscriber.is_routed {
      @singles.holds_as(old @singles, positions, Part(@root, 0), subscriber.steps, sources[i], i)
    }
  }
}

// Returns where each subscriber will be once those who left are gone, and where those came from.
fn new_positions(list: [Subscriber]) -> (List<Size?>, ProofOnly<List<Size>>) {
  claim result.0.size == list.size and are_sources(result.1, list, result.0)

  var positions = List<Size?>(), staying: Size = 0
  spec var sources = List<Size>()
  for done, subscriber in list {
    invariant positions.size == done
      and sources.size == staying
      and are_sources(sources, list[..done], positions)

    positions.push(if subscriber.has_left { none } else { staying })
    staying += Int(not subscriber.has_left)
    spec sources = if subscriber.has_left { sources } else { sources + [done] }
  }

  (positions, proof_only(sources))
}

// Notes that a subscriber has been told this number, so that its threshold is measured from there.
pub inline fn Subscribers.note_number(
  edit self,
  listener: Size,
  scalar: Scalar,
  offset: Size,
  bits: u64,
  note: ProofOnly<Note>,
  block: ProofOnly<List<u8>>,
) {
  proved require @can_note(note, block),
    note.listener == listener,
    note.part.node.kind == :scalar(scalar)
  proved require offset == note.part.start(),
    bits == note.part.bits_in(block),
    scalar.can_hold(bits)
  claim @has_noted(old self, [note], block)

  if edit @list[listener].filter is some(filter) {
    filter.baseline.store(scalar, offset, bits, proof_only(note.part), block)
  }
}

// The same for the whole of a part, with the value that it has in this block.
pub inline fn Subscribers.note_part(
  edit self,
  listener: Size,
  node: Node,
  shift: Size,
  block: [u8],
  note: ProofOnly<Note>,
) {
  proved require @can_note(note, block),
    note.listener == listener,
    identical(note.part, Part(node, shift))
  claim @has_noted(old self, [note], block)

  if edit @list[listener].filter is some(filter) { filter.baseline.record(node, shift, block) }
}

// The same for all that it selected.
pub fn Subscribers.note_all(edit self, listener: Size, root: Node, block: [u8]) {
  spec whole = Part(root, 0)
  proved require listener < @list.size, identical(root, @root)
  proved require whole.is_in(block.size), whole.counts_fit(block)
  claim identical(self, Subscribers { ..old self, list: @list }) and @list.size == (old @list).size
  claim every i, was in old @list {
    @list[i].has_terms_of(was)
      and (identical(@list[i], was) or (i == listener and was.filter is not none))
  }

  claim if @list[listener].filter is some(filter) {
    filter.baseline.is_caught_up(whole, @list[listener].steps, block)
  }

  edit subscriber = @list[listener]
  if edit subscriber.filter is some(filter) {
    filter.baseline.catch_up(root, 0, subscriber.steps, block)
  }
}

// Returns the events that the old threshold has held back and the new one doesn't. The indexes know
// nothing of thresholds, so they stay as they are.
pub fn Subscribers.set_threshold(
  edit self,
  listener: Size,
  threshold: Threshold?,
  root: Node,
  block: [u8],
) -> List<Event> {
  spec whole = Part(root, 0)
  proved require listener < @list.size, not @list[listener].has_left, identical(root, @root)
  proved require whole.is_in(block.size), whole.counts_fit(block)
  claim identical(self, Subscribers { ..old self, list: @list }) and @list.size == (old @list).size
  claim every i, was in old @list { i == listener or identical(@list[i], was) }
  claim has_new_threshold(@list[listener], (old @list)[listener], threshold, result, whole, block)
  claim if identical((old @list)[listener].filter?.threshold, threshold) {
    identical(self, old self) and result.is_empty()
  }

  @list[listener].set_threshold(threshold, root, block)
}

fn Subscriber.set_threshold(
  edit self,
  threshold: Threshold?,
  root: Node,
  block: [u8],
) -> List<Event> {
  spec whole = Part(root, 0)
  proved require whole.is_in(block.size), whole.counts_fit(block), are_steps_of(root, @steps)
  proved require if @filter is some(own) { own.baseline.covers_all(whole, @steps) }
  claim if @filter is some(own) { own.baseline.covers_all(whole, @steps) }
  claim has_new_threshold(self, old self, threshold, result, whole, block)
  claim if identical((old self).filter?.threshold, threshold) {
    identical(self, old self) and result.is_empty()
  }

  edit filter = @filter else {
    @filter = new_filter(threshold, root, @steps, block)
    return []
  }

  events = if filter.threshold.is_above(threshold) {
    report_overdue(edit filter.baseline, @id, threshold, root, @steps, block)
  } else {
    []
  }

  if threshold is some(own) { filter.threshold = own } else { @filter = none }
  events
}

fn report_overdue(
  edit baseline: Baseline,
  id: Subscription,
  threshold: Threshold?,
  root: Node,
  steps: [Span],
  block: [u8],
) -> List<Event> {
  spec whole = Part(root, 0)
  spec lowering = Lowering { root: whole, block, steps, reported: old baseline, threshold }
  proved require whole.is_in(block.size), whole.counts_fit(block), baseline.covers_all(whole, steps)
  claim lowering.is_paid(result, id) and lowering.is_remembered(baseline)
  claim baseline.keeps_up(old baseline, block)

  numbers = Search { block, memory: :by_index(baseline), threshold }.find(root, 0, steps)
  record_all(edit baseline, numbers, block)
  proof recording_remembers(lowering, baseline, numbers)
  events = numbers.map(number => number.event(id, number.node.path(number.shift)))
  prove every i, number in numbers {
    lowering.owes(number.part()) and lowering.is_event_of(events[i], number.part())
  }

  events
}

fn record_all(edit baseline: Baseline, numbers: [Overdue], block: [u8]) {
  proved require every one in numbers {
    one.part().end() <= block.size and baseline.covers(one.part().start(), one.node.size)
  }

  claim has_recorded(baseline, old baseline, numbers, block)

  for number in numbers { baseline.record(number.node, number.shift, block) }
}
