// Cuts a block into windows, which are compared and walked on several cores at once. A core gets
// the same windows in each update, so most of both copies stays in its cache, and that gains as
// much as the extra cores do.

part proofs/windows

import parallel
import ./key_blocks { Blocks }
import ./changes { LineNumber, list_changes }
import ./event { Event }
import ./findings { Findings, can_tell, tell_all }
import ./news { Note, Scene, has_all, has_note, moves_only_if_told, is_named }
import ./node { BadCount, Node, Span }
import ./parts { Part, are_equal }
import ./proofs/duties { Duty, Plan }
import ./routes { Place }
import ./subscribers { Subscriber, Subscribers }
import ./transition { News }
import ./walk

// A block up to this size is one window, since waking other cores would cost more than it saves.
const solo_size = 512 * 1024
const usual_count = 32

pub type WindowSize = Int where 1 <= it <= changes.max_compared

// What the last survey found in one window. The lists keep their room from one update to the next.
type Window { lines: List<LineNumber> = [], findings: Findings, refusal: BadCount? = none }

pub type Windows {
  list: List<Window> = [],
  pub readonly size: WindowSize = solo_size,
  // Nothing after this is active in either block, so it isn't compared or copied.
  pub readonly end: Size = 0,
  fixed_size: WindowSize?,
}

// Tests fix the size, to put the edges of windows all over a small block.
pub fn Windows.new(fixed_size: WindowSize? = none) -> Windows { Windows { fixed_size } }

fn size_for(end: Size) -> WindowSize {
  if end <= solo_size { return solo_size }
  min(end.ceil_div(usual_count).round_up(changes.line_size), changes.max_compared)
}

fn count_for(end: Size, size: WindowSize) -> Size {
  claim result > 0 and result * size >= end
  claim (result - 1) * size < end or (result == 1 and end == 0)

  max(end.ceil_div(size), 1)
}

inline fn span_of(k: Size, size: WindowSize, end: Size) -> Span {
  require k * size <= end

  Span { start: k * size, end: min(k * size + size, end) }
}

// The last window's walk also has whatever lies beyond it.
inline fn bounds_of(span: Span, end: Size, block_size: Size) -> Span {
  Span { start: span.start, end: if span.end == end { block_size } else { span.end } }
}

// Finds what differs between the blocks, and who is to hear of it. It changes nothing else.
pub fn Windows.survey(edit self, root: Node, subscribers: Subscribers, before: [u8], after: [u8])
    fails BadCount {
  spec scene = Scene(root, before, after)
  require before.size == after.size == root.size
  proved require root.is_root(), scene.root.counts_fit(before)
  proved require subscribers.are_all_served(),
    subscribers.are_limited(),
    identical(subscribers.root, root)
  claim succeeds == scene.is_acceptable()
  claim if succeeds { @has_compared(before, after) }
  claim if succeeds {
    @has_only_truths(scene, subscribers) and @has_all_owed(scene, subscribers)
  }

  claim @end == max(root.active_end_in(before), root.active_end_in(after))

  spec plan = Plan(root, subscribers, before, after)
  proof plan.starts_right(subscribers)
  end = max(root.active_end(before), root.active_end(after))
  size = @fixed_size else size_for(end)
  count = count_for(end, size)
  (@end, @size) = (end, size)
  @list.truncate(count)
  while @list.size < count { @list.push(Window { findings: Findings() }) }

  if count == 1 {
    @list[0].survey(root, subscribers, before, after, Span { start: 0, end }, end)
  } else {
    edit list = @list[..]
    parallel.each_index(count, k => {
      list[k].survey(root, subscribers, before, after, span_of(k, size, end), end)
    })
  }

  // This is all that the rest of the proof needs to know of the windows.
  prove every k, window in @list {
    window.has_surveyed(plan, subscribers.routes.place(), span_of(k, size, end), end)
  }

  for window in @list {
    if window.refusal is some(error) { fail error }
  }

  proof @miss_nothing(plan, subscribers)
}

inline fn Window.survey(
  edit self,
  root: Node,
  subscribers: Subscribers,
  before: [u8],
  after: [u8],
  span: Span,
  active_end: Size,
) {
  spec plan = Plan(root, subscribers, before, after)
  require before.size == after.size, span.start <= span.end <= after.size
  require span.end - span.start <= changes.max_compared
  proved require plan.scene.has(plan.scene.root), root.is_root(), root.size == after.size
  proved require plan.lists_only_watchers(plan.scene.root, subscribers.routes.place())
  proved require plan.is_ready(), active_end >= plan.scene.old_end()
  claim @has_surveyed(plan, subscribers.routes.place(), span, active_end)

  @refusal = none
  lines = changes.compare(before, after, span, edit @lines)

  // Other windows' counts and tags can matter here, so only a window that's alone can stop early.
  if lines.is_empty() and span.start == 0 and span.end == active_end {
    proof equal_blocks_have_no_duties(plan, subscribers.routes.place())
    @findings.clear()
    return
  }

  bounds = bounds_of(span, active_end, after.size)
  walk.find(root, subscribers, before, after, bounds, lines, edit @findings) catch error {
    @refusal = error
  }
}

// Returns the events of a survey that succeeded, and moves the subscribers' baselines to match.
// It stays on one core, since the events' paths all count references to the same few templates.
pub fn Windows.report(
  self,
  root: Node,
  edit subscribers: Subscribers,
  before: [u8],
  after: [u8],
) -> List<Event> {
  spec scene = Scene(root, before, after)
  proved require scene.has(scene.root), scene.is_acceptable(), identical(subscribers.root, root)
  proved require @has_only_truths(scene, subscribers), @has_all_owed(scene, subscribers)
  claim scene.is_reported(result, old subscribers, subscribers)

  var events = List<Event>()
  count = @list.sum(window => i128(window.findings.event_count))
  events.reserve_exact(Size.of(count) else panic("the findings fit in memory"))
  spec var told = List<Note>()
  for window in @list {
    invariant scene.are_true(told, (old subscribers).list)
      and tell_all(events, told, old subscribers, before, after)

    spec (earlier, so_far, notes) = (events, subscribers, window.findings.notes)
    prove every note in notes {
      root.contains(note.part.node) and can_tell(note, subscribers, before, after)
    } by {
      can_be_told(scene, note, old subscribers)
    }

    window.findings.report(root, before, after, edit subscribers, edit events)
    proof subscribers.notes_add_up(old subscribers, so_far, told, notes, after)
    spec told = told + notes
  }

  proof @report_all(scene, told, events, old subscribers, subscribers)
  events
}

// Returns the blocks of the last survey for the walk by key, with the changed lines marked.
pub fn Windows.marked(self, before: [u8], after: [u8]) -> Blocks {
  from before, after
  proved require @has_compared(before, after)
  claim result.before == before and result.after == after

  var marks = List.filled(after.size / changes.line_size + 2, u8(0))
  for k, window in @list {
    for number in window.lines {
      // A window's lines needn't be in step with the block's.
      start = k * @size + Int(number) * changes.line_size
      marks[start / changes.line_size] = 1
      marks[start.ceil_div(changes.line_size)] = 1
    }
  }

  Blocks { before, after, marks, window_size: @size }
}

// Makes all that's active in `after` the same in `before`.
pub fn Windows.apply(self, edit before: [u8], after: [u8]) {
  proved require @has_compared(before, after)
  claim are_equal(before, after, 0, @end)

  spec was = before
  prove every at in 0..@end {
    was[at] == after[at] or changes.is_listed(@list[at / @size].lines, at - at / @size * @size)
  } by {
    // Each byte before the end is in just one window.
    windows_cover_once(@end, @size, at)
  }

  if @list.all(window => window.lines.is_empty()) { return }
  edit compared = before[..@end]
  if @list is [window] {
    changes.apply(edit compared, after, window.lines)
    return
  }

  parallel.each_index(@list.size, k => {
    invariant every at in 0..@end {
      compared[at] == if at < k * @size { after[at] } else { was[at] }
    }

    changes.apply(edit compared.chunk_up_to(k, @size), after[k * @size..], @list[k].lines)
  })
}
