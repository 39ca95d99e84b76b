// Compares a watcher with a model that decodes both blocks whole and compares the values. The model
// knows nothing of words, offsets or routes.

import fieldwatch { BadThreshold, Field, FieldPath, Layout, Reading, Subscription, Value, Watcher }
import random
import ./key_model { by_position, is_label, keys_in, place_of, view }
import ./plain_decoder { controls_in, decode }
import ./random_layouts { Generator, size_of }

// In a path, each range has one element, and a key is a member that has its label for a name.
pub type Step = member(Text) | range(Int, Int) | key(name: Text, number: i128?)
type Part { path: List<Step>, value: Value }
type Difference { kind: Text, path: List<Step>, was: Value, now: Value }
type Heard { id: Subscription, path: List<Step>, text: Text }

// `told` has the last value that the subscriber was given for each path.
type Subscriber {
  id: Subscription,
  selector: List<Step>,
  threshold: F64,
  told: Map<List<Step>, Value>,
}

fn spell(path: [Step]) -> Text {
  text = path
    .map(step => match step {
      :member(name) => if is_label(name) { name } else { ".{name}" }
      :key(name, number) => if number is some(own) { "[{name}={own}]" } else { "[{name}=*]" }
      :range(start, end) => if end == start + 1 { "[{start}]" } else { "[{start}..{end}]" }
    })
    .join("")

  text.trim_prefix(".")
}

fn indexes_in(path: [Step]) -> List<Int> {
  path.filter_map(step => if step is :range(index, _) { index } else { none })
}

fn has_key(selector: [Step]) -> Bool { selector.any(step => step is :key(_, _)) }

fn Part.seen_by(self, selector: [Step]) -> Part {
  if has_key(selector) { Part { path: @path, value: view(@value, selector) } } else { self }
}

fn Part.children(self) -> List<Part> {
  match @value {
    :record(fields) => fields.map(((name, value)) => @child(:member(name), value))
    :array(values) => List.filled_by(values.size, i => @child(:range(i, i + 1), values[i]))
    :alternative(name, value) => [@child(:member(name), value)]
    else => []
  }
}

fn Part.child(self, step: Step, value: Value) -> Part { Part { path: @path + [step], value } }

fn Part.with_descendants(self) -> List<Part> {
  [self] + @children().flat_map(child => child.with_descendants())
}

fn Step.picks(self, step: Step) -> Bool {
  if self is :range(start, end) and step is :range(index, _) { return start <= index < end }
  if self is :key(_, number) and step is :member(label) {
    return number is none or label == spell([self])
  }

  self == step
}

fn Part.select(self, selector: [Step]) -> List<Part> {
  [step, ..] = selector else return [self]
  @children()
    .filter(child => step.picks(child.path[@path.size]))
    .flat_map(child => child.select(selector[1..]))
}

fn Subscriber.covers(self, path: [Step]) -> Bool {
  if @selector.size > path.size { return false }
  for i, step in @selector {
    if not step.picks(path[i]) { return false }
  }

  true
}

fn Subscriber.tell(edit self, part: Part) {
  for inner in part.with_descendants() { @told[inner.path] = inner.value }
}

fn tag_of(value: Value) -> Text {
  match value {
    :alternative(name, _) => name
    :unknown_tag(tag) => "{tag}"
    else => ""
  }
}

fn differences(was: Part, now: Part) -> List<Difference> {
  whole = Difference { kind: "changed", path: now.path, was: was.value, now: now.value }
  if tag_of(was.value) != tag_of(now.value) { return [Difference { ..whole, kind: "replaced" }] }
  if was.value is :float(a) and now.value is :float(b) {
    return if a.bits() == b.bits() or (a.is_nan() and b.is_nan()) { [] } else { [whole] }
  }

  if now.value is not (:record(_) | :array(_) | :alternative(_, _)) {
    return if was.value == now.value { [] } else { [whole] }
  }

  (olds, news) = (was.children(), now.children())
  var found = List<Difference>()
  for child in news {
    if olds.first_where(other => other.path.last() == child.path.last()) is some(earlier) {
      found.append(differences(earlier, child))
    } else {
      found.push(Difference { kind: "added", path: child.path, was: :inactive, now: child.value })
    }
  }

  for child in olds {
    if not news.any(other => other.path.last() == child.path.last()) {
      found.push(Difference { kind: "removed", path: child.path, was: child.value, now: :inactive })
    }
  }

  found
}

// The same difference, as it looks from each part inside the old value and then the new one.
fn Difference.inside(self) -> List<Difference> {
  gone = Part { path: @path, value: @was }.with_descendants()
  come = Part { path: @path, value: @now }.with_descendants()
  gone[1..].map(part => Difference {
    kind: @kind,
    path: part.path,
    was: part.value,
    now: :inactive,
  })
    + come[1..].map(part => Difference {
      kind: @kind,
      path: part.path,
      was: :inactive,
      now: part.value,
    })
}

fn is_near(a: Value, b: Value, threshold: F64) -> Bool {
  if a is :int(x) and b is :int(y) { return F64((x - y).abs()) < threshold }
  a is :float(x) and b is :float(y) and (x - y).abs() < threshold
}

fn Subscriber.hear(edit self, change: Difference, controls: Set<Text>) -> Heard? {
  is_control = controls.has(
    change.path
      .map(step => if step is :member(name) and not is_label(name) { ".{name}" } else { "[]" })
      .join("")
  )
  was = copy if change.kind == "changed" { @told[change.path] } else { change.was }
  if not is_control and is_near(was, change.now, @threshold) { return none }
  @tell(Part { path: change.path, value: change.now })
  text = "{@id}: {spell(change.path)} {change.kind}: {was} -> {change.now}"
  Heard { id: @id, path: change.path, text }
}

fn expected_events(
  edit subscribers: [Subscriber],
  changes: [Difference],
  controls: Set<Text>,
  by_key: Bool,
) -> List<Heard> {
  var events = List<Heard>()
  for change in changes {
    for i, seen in [change] + change.inside() {
      for edit subscriber in subscribers {
        if has_key(subscriber.selector) != by_key { continue }
        is_for_it =
          subscriber.covers(seen.path) and (i == 0 or subscriber.selector.size == seen.path.size)
        if is_for_it and subscriber.hear(seen, controls) is some(event) { events.push(event) }
      }
    }
  }

  events
}

// Picks any part of the layout, whether or not it's active, with any ranges on the way to it.
fn any_selector(edit rng: random.Rng, layout: Layout) -> List<Step> {
  if rng.below(5) == 0 { return [] }
  match layout {
    :big_endian(inner) | :little_endian(inner) => any_selector(edit rng, inner)
    :array(capacity, element) | :counted(_, capacity, element) =>
      [any_range(edit rng, capacity)] + any_selector(edit rng, element)
    :record(_, fields) => any_member(edit rng, fields.map(field => (field.name, field.layout)))
    :union(_, _, options) => any_member(edit rng, options.map(one => (one.name, one.layout)))
    :bit_fields(_, fields) => any_member(edit rng, fields.map(field => (field.name, Layout.u8)))
    else => []
  }
}

fn any_member(edit rng: random.Rng, members: [(Text, Layout)]) -> List<Step> {
  (name, layout) = rng.choice(members) else return []
  [Step.member(name)] + any_selector(edit rng, layout)
}

// The same, but usually with a key, if the layout has a place for one.
fn any_keyed_selector(edit rng: random.Rng, layout: Layout) -> List<Step> {
  for _ in 0..rng.below(8) {
    var selector = any_selector(edit rng, layout)
    if add_key(edit rng, layout, edit selector) { return selector }
  }

  any_selector(edit rng, layout)
}

fn add_key(edit rng: random.Rng, layout: Layout, edit selector: [Step]) -> Bool {
  if selector.is_empty() { return false }
  step = copy selector[0]
  match layout {
    :big_endian(inner) | :little_endian(inner) => add_key(edit rng, inner, edit selector)
    :array(_, element) | :counted(_, _, element) => {
      if rng.below(2) == 0 and add_key(edit rng, element, edit selector[1..]) { return true }
      keys = keys_in(element)
      if keys.is_empty() { return false }
      key = keys[rng.below(keys.size) * rng.below(2)]
      selector[0] = :key(key.name, if rng.below(2) == 0 { none } else { rng.choice(key.numbers) })
      true
    }
    :record(_, fields) => fields.any(
      field => step == :member(field.name) and add_key(edit rng, field.layout, edit selector[1..])
    )
    :union(_, _, options) => options.any(
      one => step == :member(one.name) and add_key(edit rng, one.layout, edit selector[1..])
    )
    else => false
  }
}

fn any_range(edit rng: random.Rng, capacity: Size) -> Step {
  (a, b) = (rng.below(capacity + 1), rng.below(capacity + 1))
  match rng.below(3) {
    0 if a < capacity => :range(a, a + 1)
    1 => :range(0, capacity)
    else => :range(min(a, b), max(a, b))
  }
}

// A watcher and the model, which are given the same calls.
pub type Trial {
  layout: Layout,
  controls: Set<Text>,  // The paths of the fields that are counts or tags.
  watcher: Watcher,
  root: Part,
  subscribers: List<Subscriber> = [],
}

// The watcher has to be new, with this layout and block.
pub fn Trial.new(layout: Layout, block: [u8], take watcher: Watcher) -> Trial {
  Trial {
    layout,
    controls: Set.of(controls_in(layout)),
    watcher,
    root: Part { path: [], value: decode(layout, block, false, Map()) },
  }
}

pub fn Trial.subscribe(edit self, selector: [Step], threshold: F64 = 0.0) {
  id = @watcher.subscribe(spell(selector), threshold)
  var subscriber = Subscriber { id, selector, threshold, told: Map() }
  subscriber.tell(@root.seen_by(selector))
  @subscribers.push(subscriber)
}

pub fn Trial.unsubscribe(edit self, position: Size) {
  expect @watcher.unsubscribe(@subscribers.remove(position).id)
}

// Returns whether the block was accepted.
pub fn Trial.update(edit self, block: [u8]) -> Bool {
  value = decode(@layout, block, false, Map()) catch refusal {
    outcome = "{@watcher.update(block).size} events" catch error { "{error}" }
    expect outcome == "{refusal}"
    return false
  }

  root = Part { path: [], value }
  expect @watcher.update(block)
      .map(event => "{event.subscription}: {event} at {event.path.indexes()}")
    == @events_for(root)
  @root = root
  true
}

fn Trial.events_for(edit self, root: Part) -> List<Text> {
  var events =
    expected_events(edit @subscribers, differences(@root, root), @controls, by_key: false)
  if not @subscribers.any(subscriber => has_key(subscriber.selector)) {
    return events.map(event => "{event.text} at {indexes_in(event.path)}")
  }

  // Sorting in the events by key mustn't change the order of these.
  expect events.is_sorted_by(event => (place_of(event.path, @layout, root.value), Int(event.id)))
  for i in 0..@subscribers.size {
    selector = copy @subscribers[i].selector
    if not has_key(selector) { continue }
    changes = differences(@root.seen_by(selector), root.seen_by(selector))
    events.append(expected_events(edit @subscribers[i..i + 1], changes, @controls, by_key: true))
  }

  placed = events.map(event => {
    current = by_position(event.path, root.value)
    path = current else by_position(event.path, @root.value) else panic("it's in neither block")
    order = (place_of(path, @layout, root.value), Int(event.id), current is not none)
    (order, "{event.text} at {indexes_in(path)}")
  })

  placed.sorted().map(((_, text)) => text)
}

fn Trial.select(self, selector: [Step]) -> List<Part> { @root.seen_by(selector).select(selector) }

// Checks that these are the selected parts of the last block that was accepted.
fn Trial.check_readings(self, readings: [Reading], selector: [Step]) {
  expect readings.map(reading => "{reading.path}: {reading.value} at {reading.path.indexes()}")
    == @select(selector).map(part => {
      path = by_position(part.path, @root.value) else panic("it was selected in this block")
      "{spell(part.path)}: {part.value} at {indexes_in(path)}"
    })
}

pub fn Trial.read(self, selector: [Step]) {
  @check_readings(@watcher.read(spell(selector)), selector)
}

pub fn Trial.catch_up(edit self, position: Size) {
  readings = @watcher.catch_up(@subscribers[position].id)
  @check_readings(readings, @subscribers[position].selector)
  for part in @select(@subscribers[position].selector) { @subscribers[position].tell(part) }
}

// Whichever way the threshold goes, each part is compared with what its subscriber was last given.
pub fn Trial.set_threshold(edit self, position: Size, threshold: F64) {
  (id, selector) = (@subscribers[position].id, copy @subscribers[position].selector)
  if threshold < 0.0 or not threshold.is_finite() {
    expect @watcher.set_threshold(id, threshold) fails BadThreshold { .. }
    return
  }

  @subscribers[position].threshold = threshold
  var expected = List<Text>()
  for part in @select(selector).flat_map(part => part.with_descendants()) {
    if part.value is not (:int(_) | :float(_)) { continue }
    shown = Part { path: part.path, value: @subscribers[position].told[part.path] }
    for change in differences(shown, part) {
      event = @subscribers[position].hear(change, @controls) else continue
      path = by_position(part.path, @root.value) else panic("it was selected in this block")
      expected.push("{event.text} at {indexes_in(path)}")
    }
  }

  expect @watcher.set_threshold(id, threshold)
      .map(event => "{event.subscription}: {event} at {event.path.indexes()}")
    == expected
}

// Checks that no active number is as far as the threshold from what its subscriber was last given.
fn Trial.check_gauges(self) {
  for subscriber in @subscribers {
    for part in @select(subscriber.selector).flat_map(part => part.with_descendants()) {
      if part.value is not (:int(_) | :float(_)) { continue }
      shown = Part { path: part.path, value: subscriber.told[part.path] }
      expect differences(shown, part).is_empty()
        or is_near(shown.value, part.value, subscriber.threshold)
    }
  }
}

const thresholds = [0.0, 0.0, 0.25, 1.0, 1.5, 2.0, 2.001, 3.0, 600.0]

// One of those, or now and then one that's refused.
fn any_new_threshold(edit rng: random.Rng) -> F64 {
  if rng.below(8) == 0 { return [-1.0, F64.nan(), F64.infinity()][rng.below(3)] }
  thresholds[rng.below(thresholds.size)]
}

fn Trial.any_selector(self, edit rng: random.Rng, has_keys: Bool) -> List<Step> {
  if has_keys { any_keyed_selector(edit rng, @layout) } else { any_selector(edit rng, @layout) }
}

// Runs random blocks, while up to `crowd` random subscribers come and go.
fn Trial.run(
  edit self,
  edit generator: Generator,
  edit rng: random.Rng,
  rounds: Size,
  crowd: Size,
  has_keys: Bool = false,
) {
  var block = List.filled(size_of(@layout), u8(0))
  for _ in 0..rounds {
    if @subscribers.size >= crowd and rng.below(4) == 0 { @unsubscribe(rng.below(crowd)) }
    if @subscribers.size < crowd {
      @subscribe(@any_selector(edit rng, has_keys), thresholds[rng.below(thresholds.size)])
    }

    var next = copy block
    if not has_keys or rng.below(4) > 0 { generator.disturb(@layout, edit next) }
    if has_keys and rng.below(2) == 0 { generator.move_elements(@layout, edit next) }
    if @update(next) { block = next }
    @read(@any_selector(edit rng, has_keys))
    if rng.below(3) == 0 { @catch_up(rng.below(@subscribers.size)) }
    if rng.below(3) == 0 {
      @set_threshold(rng.below(@subscribers.size), any_new_threshold(edit rng))
    }

    if rng.below(4) == 0 { @check_gauges() }
  }
}

pub fn check_any_layout<E>(seed: u32, new_watcher: fn(Layout, [u8]) -> Watcher fails E) {
  var generator = Generator(seed), rng = random.stream(seed, 1)
  layout = generator.record(2 + rng.below(4), [])
  block = List.filled(size_of(layout), u8(0))
  var trial = Trial(layout, block, new_watcher(layout, block))
  trial.run(edit generator, edit rng, 40, 6)
}

// Rows of small records, with so few subscribers that a field often has just one.
pub fn check_long_arrays<E>(seed: u32, new_watcher: fn(Layout, [u8]) -> Watcher fails E) {
  var generator = Generator(seed), rng = random.stream(seed, 1)
  layout = Layout.array(
    1 + rng.below(2),
    :array(12 + rng.below(12), generator.record(1 + rng.below(2), [])),
  )
  block = List.filled(size_of(layout), u8(0))
  var trial = Trial(layout, block, new_watcher(layout, block))
  trial.run(edit generator, edit rng, 25, 1 + rng.below(4))
}

// Lists whose elements move about, with subscribers by key and by index.
pub fn check_keys<E>(seed: u32, new_watcher: fn(Layout, [u8]) -> Watcher fails E) {
  var generator = Generator(seed), rng = random.stream(seed, 1)
  layout = generator.with_lists(1 + rng.below(3))
  block = List.filled(size_of(layout), u8(0))
  var trial = Trial(layout, block, new_watcher(layout, block))
  trial.run(edit generator, edit rng, 24, 1 + rng.below(8), has_keys: true)
}

// With so many, someone is usually inside each alternative of a union.
pub fn check_crowd<E>(
  seed: u32,
  size: Size,
  rounds: Size,
  new_watcher: fn(Layout, [u8]) -> Watcher fails E,
) {
  var generator = Generator(seed), rng = random.stream(seed, 1)
  layout = generator.with_lists(1)
  block = List.filled(size_of(layout), u8(0))
  var trial = Trial(layout, block, new_watcher(layout, block))
  for _ in 0..size {
    trial.subscribe(any_keyed_selector(edit rng, layout), thresholds[rng.below(thresholds.size)])
  }

  trial.run(edit generator, edit rng, rounds, size, has_keys: true)
}

test "a watcher gives the model's events, in its order" (seed: u32) {
  check_any_layout(seed, (layout, block) => Watcher(layout, block))
}

test "it does so in long arrays too" (seed: u32) {
  check_long_arrays(seed, (layout, block) => Watcher(layout, block))
}

test "and for subscribers by key, among the others" (seed: u32) {
  check_keys(seed, (layout, block) => Watcher(layout, block))
}

test "and for a crowd by key and by index" (seed: u32) {
  check_crowd(seed, 30, 8, (layout, block) => Watcher(layout, block))
}

// A coarse threshold lets many numbers drift, so that lowering it has plenty to report.
test "and when thresholds swing between coarse and fine" (seed: u32) {
  var generator = Generator(seed), rng = random.stream(seed, 1)
  layout = generator.with_lists(1 + rng.below(3))
  var block = List.filled(size_of(layout), u8(0))
  var trial = Trial(layout, block, Watcher(layout, block))
  for _ in 0..6 { trial.subscribe(any_keyed_selector(edit rng, layout)) }

  for threshold in [600.0, 3.0, 1e30, 2.0, 600.0, 0.0] {
    for position in 0..6 { trial.set_threshold(position, threshold) }
    trial.check_gauges()
    for _ in 0..4 {
      var next = copy block
      generator.disturb(layout, edit next)
      if rng.below(2) == 0 { generator.move_elements(layout, edit next) }
      if trial.update(next) { block = next }
    }
  }
}

// The paths are from every call that gives any, by index and by key, while the elements move about.
test "two paths from one watcher are equal exactly when they print alike" (seed: u32) {
  var generator = Generator(seed), rng = random.stream(seed, 1)
  layout = generator.with_lists(1 + rng.below(2))
  var block = List.filled(size_of(layout), u8(0))
  var watcher = Watcher(layout, block), paths = List<FieldPath>()
  selectors = List.filled_by(6, _ => spell(any_keyed_selector(edit rng, layout)))
  gauges = selectors.map(selector => watcher.subscribe(selector, threshold: 2.0))
  for _ in 0..16 {
    var next = copy block
    generator.disturb(layout, edit next)
    generator.move_elements(layout, edit next)
    events = watcher.update(next) catch _ { continue }
    block = next

    pick = rng.below(gauges.size)
    overdue = watcher.set_threshold(gauges[pick], thresholds[rng.below(thresholds.size)])
    readings = watcher.read(selectors[pick]) + watcher.catch_up(gauges[rng.below(gauges.size)])
    paths.append((events + overdue).map(event => event.path))
    paths.append(readings.map(reading => reading.path))
  }

  rng.shuffle(edit paths)
  sample = paths.first_items(150).map(path => (path, "{path}"))
  for (a, a_text) in sample {
    for (b, b_text) in sample { expect (a == b) == (a_text == b_text) }
  }
}

// Subscriptions to one element are filed by pages of 4,096 bytes, and the layouts above seldom have
// two of those.
test "and for a crowd in one element, when a page's edge cuts through it" (seed: u32) {
  var generator = Generator(seed), rng = random.stream(seed, 1)
  inner = generator.record(3 + rng.below(2), [])
  start = size_of(inner).round_up(4096) + 4096 - rng.below(size_of(inner))
  layout = Layout.array(1, :record(start + size_of(inner), [Field("far", start, inner)]))
  var block = List.filled(size_of(layout), u8(0))
  var trial = Trial(layout, block, Watcher(layout, block))
  for _ in 0..60 {
    selector = [Step.range(0, 1), :member("far")] + any_selector(edit rng, inner)
    trial.subscribe(selector, thresholds[rng.below(thresholds.size)])
  }

  for _ in 0..15 {
    var next = copy block
    generator.disturb(inner, edit next[start..])
    if trial.update(next) { block = next }
    for _ in 0..5 { trial.catch_up(rng.below(60)) }
    for _ in 0..5 {
      trial.set_threshold(rng.below(60), any_new_threshold(edit rng))
    }
  }
}
