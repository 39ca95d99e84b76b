// Compares the times of calls that should cost about the same. Each is the best of many tries,
// taken in turn. On a busy machine, a try that has the cores to itself is several times as fast as
// the rest, so both sides need the same chance of one.

import fieldwatch { Layout, Watcher }

const min_tries = 10
const patience = 30s
pub const max_ratio = 3

pub data TooSlow { work: Text, actual: Duration, ratio: Int, usual: Duration }

pub TooSlow is Shown {
  fn text(self) -> Text {
    "{@work} took {@actual}, which is over {@ratio} times {@usual}"
  }
}

pub data UnexpectedEvent { event: Text }

// `run` does the work, or the usual work that it's compared with.
pub fn check_times<E>(work: Str, run: fn(Bool) fails E, ratio: Int = max_ratio) fails E | TooSlow {
  var actual = forever, usual = forever, tries = 0
  deadline = Clock.monotonic() + patience

  // If only the usual work has had a quiet try, go on. More tries can't raise the limit.
  while tries < min_tries or (actual > usual * ratio and Clock.monotonic() < deadline) {
    start = Clock.monotonic()
    run(false)
    middle = Clock.monotonic()

    // A shorter try is likelier to be left alone, so this one lasts as long as the other may.
    for _ in 0..ratio { run(true) }

    actual = min(actual, middle - start)
    usual = min(usual, (Clock.monotonic() - middle) / ratio)
    tries += 1
  }

  if actual > usual * ratio { fail TooSlow { work, actual, ratio, usual } }
}

// The threshold lets a subscriber cover a change, and still not hear of it.
pub fn watcher_for(
  layout: Layout,
  zeros: [u8],
  selectors: [Text],
  threshold: F64 = 2.0,
) -> Watcher {
  var watcher = Watcher(layout, zeros)
  for selector in selectors { _ = watcher.subscribe(selector, threshold) }
  watcher
}

// Takes both watchers from zeros to the block and back, which nobody should hear of.
pub fn check_watchers(
  work: Str,
  take actual: Watcher,
  take usual: Watcher,
  block: [u8],
  ratio: Int = max_ratio,
) {
  zeros = List.filled(block.size, u8(0))
  check_times(work, is_usual => {
    edit watcher = if is_usual { usual } else { actual }
    events = watcher.update(block) + watcher.update(zeros)
    if events.first() is some(event) { fail UnexpectedEvent { event: "{event}" } }
  }, ratio)
}

// The whole crowd has to cost about what its first 200 do.
pub fn check_crowd(
  work: Str,
  layout: Layout,
  crowd: [Text],
  block: [u8],
  threshold: F64 = 2.0,
  ratio: Int = max_ratio,
) {
  zeros = List.filled(block.size, u8(0))
  all = watcher_for(layout, zeros, crowd, threshold)
  check_watchers(work, all, watcher_for(layout, zeros, crowd[..200], threshold), block, ratio)
}
