// Gives random calls to a watcher and to the model in model.tests, which have to agree.

import fieldwatch { Field, Layout, Watcher }
import random
import ./model { Step, Trial }
import ./random_layouts { Generator, size_of }
import ./random_selectors { any_keyed_selector, any_new_threshold, any_selector, any_threshold }

pub type Scenario =
  | any_layout
  // Rows of small records, with so few subscribers that a field often has just one.
  | long_arrays
  // Lists whose elements move about, with subscribers by key and by index.
  | moving_elements
  // With so many subscribers, someone is usually inside each alternative of a union.
  | crowd(size: Size, rounds: Size)
  // A coarse threshold lets many numbers drift, so that lowering it has plenty to report.
  | swinging_thresholds
  // Subscriptions to one element are filed by pages of 4,096 bytes, and the other layouts seldom
  // have two of those.
  | page_edge

// The block is the last one that was accepted.
type Run { generator: Generator, rng: random.Rng, layout: Layout, block: List<u8>, trial: Trial }

pub fn check<E>(scenario: Scenario, seed: u32, new_watcher: fn(Layout, [u8]) -> Watcher fails E) {
  var generator = Generator(seed), rng = random.stream(seed, 1)
  layout = scenario.draw_layout(edit generator, edit rng)
  block = List.filled(size_of(layout), u8(0))
  trial = Trial(layout, block, new_watcher(layout, block))
  var run = Run { generator, rng, layout, block, trial }
  match scenario {
    :any_layout => run.mix_calls(40, 6)
    :long_arrays => run.mix_calls(25, 1 + run.rng.below(4))
    :moving_elements => run.mix_calls(24, 1 + run.rng.below(8), has_keys: true)
    :crowd(size, rounds) => {
      for _ in 0..size { run.subscribe(has_keys: true) }
      run.mix_calls(rounds, size, has_keys: true)
    }
    :swinging_thresholds => run.swing_thresholds()
    :page_edge => run.crowd_far_field()
  }
}

fn Scenario.draw_layout(self, edit generator: Generator, edit rng: random.Rng) -> Layout {
  match self {
    :any_layout => generator.record(2 + rng.below(4), [])
    :long_arrays =>
      :array(1 + rng.below(2), :array(12 + rng.below(12), generator.record(1 + rng.below(2), [])))
    :moving_elements | :swinging_thresholds => generator.with_lists(1 + rng.below(3))
    :crowd(_, _) => generator.with_lists(1)
    :page_edge => {
      inner = generator.record(3 + rng.below(2), [])
      start = size_of(inner).round_up(4096) + 4096 - rng.below(size_of(inner))
      :array(1, :record(start + size_of(inner), [Field("far", start, inner)]))
    }
  }
}

fn Run.draw_selector(edit self, has_keys: Bool) -> List<Step> {
  if has_keys { any_keyed_selector(edit @rng, @layout) } else { any_selector(edit @rng, @layout) }
}

fn Run.subscribe(edit self, has_keys: Bool) {
  @trial.subscribe(@draw_selector(has_keys), any_threshold(edit @rng))
}

fn Run.update(edit self, take next: List<u8>) {
  if @trial.update(next) { @block = next }
}

// Makes every kind of call, while up to `crowd` subscribers come and go.
fn Run.mix_calls(edit self, rounds: Size, crowd: Size, has_keys: Bool = false) {
  for _ in 0..rounds {
    if @trial.subscriber_count() >= crowd and @rng.below(4) == 0 {
      @trial.unsubscribe(@rng.below(crowd))
    }

    if @trial.subscriber_count() < crowd { @subscribe(has_keys) }

    var next = copy @block
    if not has_keys or @rng.below(4) > 0 { @generator.disturb(@layout, edit next) }
    if has_keys and @rng.below(2) == 0 { @generator.move_elements(@layout, edit next) }
    @update(next)

    count = @trial.subscriber_count()
    @trial.read(@draw_selector(has_keys))
    if @rng.below(3) == 0 { @trial.catch_up(@rng.below(count)) }
    if @rng.below(3) == 0 {
      @trial.set_threshold(@rng.below(count), any_new_threshold(edit @rng))
    }

    if @rng.below(4) == 0 { @trial.check_gauges() }
  }
}

fn Run.swing_thresholds(edit self) {
  for _ in 0..6 { @trial.subscribe(@draw_selector(has_keys: true)) }

  for threshold in [600.0, 3.0, 1e30, 2.0, 600.0, 0.0] {
    for position in 0..6 { @trial.set_threshold(position, threshold) }
    @trial.check_gauges()
    for _ in 0..4 {
      var next = copy @block
      @generator.disturb(@layout, edit next)
      if @rng.below(2) == 0 { @generator.move_elements(@layout, edit next) }
      @update(next)
    }
  }
}

// Every subscription and every change is inside the one field, which lies across a page's edge.
fn Run.crowd_far_field(edit self) {
  :array(_, :record(_, [far])) = copy @layout else panic("expected the layout for a page's edge")
  for _ in 0..60 {
    selector = [Step.range(0, 1), :member(far.name)] + any_selector(edit @rng, far.layout)
    @trial.subscribe(selector, any_threshold(edit @rng))
  }

  for _ in 0..15 {
    var next = copy @block
    @generator.disturb(far.layout, edit next[far.offset..])
    @update(next)
    for _ in 0..5 { @trial.catch_up(@rng.below(60)) }
    for _ in 0..5 {
      @trial.set_threshold(@rng.below(60), any_new_threshold(edit @rng))
    }
  }
}

fn check_usual_watcher(scenario: Scenario, seed: u32) {
  check(scenario, seed, (layout, block) => Watcher(layout, block))
}

test "a watcher agrees with the model for any layout" (seed: u32) {
  check_usual_watcher(:any_layout, seed)
}

test "a watcher agrees with the model in long arrays" (seed: u32) {
  check_usual_watcher(:long_arrays, seed)
}

test "a watcher agrees with the model when elements that are followed by key move" (seed: u32) {
  check_usual_watcher(:moving_elements, seed)
}

test "a watcher agrees with the model for a crowd by key and by index" (seed: u32) {
  check_usual_watcher(:crowd(30, 8), seed)
}

test "a watcher agrees with the model when thresholds swing between coarse and fine" (seed: u32) {
  check_usual_watcher(:swinging_thresholds, seed)
}

test "a watcher agrees with the model for a crowd in an element across a page's edge" (seed: u32) {
  check_usual_watcher(:page_edge, seed)
}
