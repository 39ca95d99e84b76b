// Compares a watcher with a model that decodes both blocks whole and compares the values. The model
// knows nothing of words, offsets or routes.

import fieldwatch { BadThreshold, Layout, Reading, Subscription, Value, Watcher }
import ./key_model { by_position, is_label, place_of, view }
import ./plain_decoder { controls_in, decode }

// In a path, each range has one element, and a key is a member that has its label for a name.
pub type Step = member(Text) | range(Int, Int) | key(name: Text, number: i128?)
type Part { path: List<Step>, value: Value }
type Difference { kind: Text, path: List<Step>, was: Value, now: Value }
type Heard { id: Subscription, path: List<Step>, text: Text }

// `told` has the last value that the subscriber was given for each path.
type Subscriber {
  id: Subscription,
  selector: List<Step>,
  threshold: F64,
  told: Map<List<Step>, Value>,
}

pub fn spell(path: [Step]) -> Text {
  text = path
    .map(step => match step {
      :member(name) => if is_label(name) { name } else { ".{name}" }
      :key(name, number) => if number is some(own) { "[{name}={own}]" } else { "[{name}=*]" }
      :range(start, end) => if end == start + 1 { "[{start}]" } else { "[{start}..{end}]" }
    })
    .join("")

  text.trim_prefix(".")
}

fn indexes_in(path: [Step]) -> List<Int> {
  path.filter_map(step => if step is :range(index, _) { index } else { none })
}

fn has_key(selector: [Step]) -> Bool { selector.any(step => step is :key(_, _)) }

fn Part.seen_by(self, selector: [Step]) -> Part {
  if has_key(selector) { Part { path: @path, value: view(@value, selector) } } else { self }
}

fn Part.children(self) -> List<Part> {
  match @value {
    :record(fields) => fields.map(((name, value)) => @child(:member(name), value))
    :array(values) => List.filled_by(values.size, i => @child(:range(i, i + 1), values[i]))
    :alternative(name, value) => [@child(:member(name), value)]
    else => []
  }
}

fn Part.child(self, step: Step, value: Value) -> Part { Part { path: @path + [step], value } }

fn Part.with_descendants(self) -> List<Part> {
  [self] + @children().flat_map(child => child.with_descendants())
}

fn Step.picks(self, step: Step) -> Bool {
  if self is :range(start, end) and step is :range(index, _) { return start <= index < end }
  if self is :key(_, number) and step is :member(label) {
    return number is none or label == spell([self])
  }

  self == step
}

fn Part.select(self, selector: [Step]) -> List<Part> {
  [step, ..] = selector else return [self]
  @children()
    .filter(child => step.picks(child.path[@path.size]))
    .flat_map(child => child.select(selector[1..]))
}

fn Subscriber.covers(self, path: [Step]) -> Bool {
  if @selector.size > path.size { return false }
  for i, step in @selector {
    if not step.picks(path[i]) { return false }
  }

  true
}

fn Subscriber.tell(edit self, part: Part) {
  for inner in part.with_descendants() { @told[inner.path] = inner.value }
}

fn tag_of(value: Value) -> Text {
  match value {
    :alternative(name, _) => name
    :unknown_tag(tag) => "{tag}"
    else => ""
  }
}

fn differences(was: Part, now: Part) -> List<Difference> {
  whole = Difference { kind: "changed", path: now.path, was: was.value, now: now.value }
  if tag_of(was.value) != tag_of(now.value) { return [Difference { ..whole, kind: "replaced" }] }
  if was.value is :float(a) and now.value is :float(b) {
    return if a.bits() == b.bits() or (a.is_nan() and b.is_nan()) { [] } else { [whole] }
  }

  if now.value is not (:record(_) | :array(_) | :alternative(_, _)) {
    return if was.value == now.value { [] } else { [whole] }
  }

  (olds, news) = (was.children(), now.children())
  var found = List<Difference>()
  for child in news {
    if olds.first_where(other => other.path.last() == child.path.last()) is some(earlier) {
      found.append(differences(earlier, child))
    } else {
      found.push(Difference { kind: "added", path: child.path, was: :inactive, now: child.value })
    }
  }

  for child in olds {
    if not news.any(other => other.path.last() == child.path.last()) {
      found.push(Difference { kind: "removed", path: child.path, was: child.value, now: :inactive })
    }
  }

  found
}

// The same difference, as it looks from each part inside the old value and then the new one.
fn Difference.inside(self) -> List<Difference> {
  gone = Part { path: @path, value: @was }.with_descendants()
  come = Part { path: @path, value: @now }.with_descendants()
  gone[1..].map(part => Difference {
    kind: @kind,
    path: part.path,
    was: part.value,
    now: :inactive,
  })
    + come[1..].map(part => Difference {
      kind: @kind,
      path: part.path,
      was: :inactive,
      now: part.value,
    })
}

fn is_near(a: Value, b: Value, threshold: F64) -> Bool {
  if a is :int(x) and b is :int(y) { return F64((x - y).abs()) < threshold }
  a is :float(x) and b is :float(y) and (x - y).abs() < threshold
}

fn Subscriber.hear(edit self, change: Difference, controls: Set<Text>) -> Heard? {
  is_control = controls.has(
    change.path
      .map(step => if step is :member(name) and not is_label(name) { ".{name}" } else { "[]" })
      .join("")
  )
  was = copy if change.kind == "changed" { @told[change.path] } else { change.was }
  if not is_control and is_near(was, change.now, @threshold) { return none }
  @tell(Part { path: change.path, value: change.now })
  text = "{@id}: {spell(change.path)} {change.kind}: {was} -> {change.now}"
  Heard { id: @id, path: change.path, text }
}

fn expected_events(
  edit subscribers: [Subscriber],
  changes: [Difference],
  controls: Set<Text>,
  by_key: Bool,
) -> List<Heard> {
  var events = List<Heard>()
  for change in changes {
    for i, seen in [change] + change.inside() {
      for edit subscriber in subscribers {
        if has_key(subscriber.selector) != by_key { continue }
        is_for_it =
          subscriber.covers(seen.path) and (i == 0 or subscriber.selector.size == seen.path.size)
        if is_for_it and subscriber.hear(seen, controls) is some(event) { events.push(event) }
      }
    }
  }

  events
}

// A watcher and the model, which are given the same calls.
pub type Trial {
  layout: Layout,
  controls: Set<Text>,  // The paths of the fields that are counts or tags.
  watcher: Watcher,
  root: Part,
  subscribers: List<Subscriber> = [],
}

// The watcher has to be new, with this layout and block.
pub fn Trial.new(layout: Layout, block: [u8], take watcher: Watcher) -> Trial {
  Trial {
    layout,
    controls: Set.of(controls_in(layout)),
    watcher,
    root: Part { path: [], value: decode(layout, block, false, Map()) },
  }
}

pub fn Trial.subscriber_count(self) -> Size { @subscribers.size }

pub fn Trial.subscribe(edit self, selector: [Step], threshold: F64 = 0.0) {
  id = @watcher.subscribe(spell(selector), threshold)
  var subscriber = Subscriber { id, selector, threshold, told: Map() }
  subscriber.tell(@root.seen_by(selector))
  @subscribers.push(subscriber)
}

pub fn Trial.unsubscribe(edit self, position: Size) {
  expect @watcher.unsubscribe(@subscribers.remove(position).id)
}

// Returns whether the block was accepted.
pub fn Trial.update(edit self, block: [u8]) -> Bool {
  value = decode(@layout, block, false, Map()) catch refusal {
    outcome = "{@watcher.update(block).size} events" catch error { "{error}" }
    expect outcome == "{refusal}"
    return false
  }

  root = Part { path: [], value }
  expect @watcher.update(block)
      .map(event => "{event.subscription}: {event} at {event.path.indexes()}")
    == @events_for(root)
  @root = root
  true
}

fn Trial.events_for(edit self, root: Part) -> List<Text> {
  var events =
    expected_events(edit @subscribers, differences(@root, root), @controls, by_key: false)
  if not @subscribers.any(subscriber => has_key(subscriber.selector)) {
    return events.map(event => "{event.text} at {indexes_in(event.path)}")
  }

  // Sorting in the events by key mustn't change the order of these.
  expect events.is_sorted_by(event => (place_of(event.path, @layout, root.value), Int(event.id)))
  for i in 0..@subscribers.size {
    selector = copy @subscribers[i].selector
    if not has_key(selector) { continue }
    changes = differences(@root.seen_by(selector), root.seen_by(selector))
    events.append(expected_events(edit @subscribers[i..i + 1], changes, @controls, by_key: true))
  }

  placed = events.map(event => {
    current = by_position(event.path, root.value)
    path = current else by_position(event.path, @root.value) else panic("it's in neither block")
    order = (place_of(path, @layout, root.value), Int(event.id), current is not none)
    (order, "{event.text} at {indexes_in(path)}")
  })

  placed.sorted().map(((_, text)) => text)
}

fn Trial.select(self, selector: [Step]) -> List<Part> { @root.seen_by(selector).select(selector) }

// Checks that these are the selected parts of the last block that was accepted.
fn Trial.check_readings(self, readings: [Reading], selector: [Step]) {
  expect readings.map(reading => "{reading.path}: {reading.value} at {reading.path.indexes()}")
    == @select(selector).map(part => {
      path = by_position(part.path, @root.value) else panic("it was selected in this block")
      "{spell(part.path)}: {part.value} at {indexes_in(path)}"
    })
}

pub fn Trial.read(self, selector: [Step]) {
  @check_readings(@watcher.read(spell(selector)), selector)
}

pub fn Trial.catch_up(edit self, position: Size) {
  readings = @watcher.catch_up(@subscribers[position].id)
  @check_readings(readings, @subscribers[position].selector)
  for part in @select(@subscribers[position].selector) { @subscribers[position].tell(part) }
}

// Whichever way the threshold goes, each part is compared with what its subscriber was last given.
pub fn Trial.set_threshold(edit self, position: Size, threshold: F64) {
  (id, selector) = (@subscribers[position].id, copy @subscribers[position].selector)
  if threshold < 0.0 or not threshold.is_finite() {
    expect @watcher.set_threshold(id, threshold) fails BadThreshold { .. }
    return
  }

  @subscribers[position].threshold = threshold
  var expected = List<Text>()
  for part in @select(selector).flat_map(part => part.with_descendants()) {
    if part.value is not (:int(_) | :float(_)) { continue }
    shown = Part { path: part.path, value: @subscribers[position].told[part.path] }
    for change in differences(shown, part) {
      event = @subscribers[position].hear(change, @controls) else continue
      path = by_position(part.path, @root.value) else panic("it was selected in this block")
      expected.push("{event.text} at {indexes_in(path)}")
    }
  }

  expect @watcher.set_threshold(id, threshold)
      .map(event => "{event.subscription}: {event} at {event.path.indexes()}")
    == expected
}

// Checks that no active number is as far as the threshold from what its subscriber was last given.
pub fn Trial.check_gauges(self) {
  for subscriber in @subscribers {
    for part in @select(subscriber.selector).flat_map(part => part.with_descendants()) {
      if part.value is not (:int(_) | :float(_)) { continue }
      shown = Part { path: part.path, value: subscriber.told[part.path] }
      expect differences(shown, part).is_empty()
        or is_near(shown.value, part.value, subscriber.threshold)
    }
  }
}
