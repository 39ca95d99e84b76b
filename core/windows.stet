// Cuts a block into windows, which are compared and walked on several cores at once. A core gets
// the same windows in each update, so most of both copies stays in its cache, and that gains as
// much as the extra cores do.

import parallel
import ./changes { LineNumber }
import ./event { Event }
import ./findings { Findings }
import ./node { BadCount, Node, Span }
import ./subscribers { Subscribers }
import ./walk

// A block up to this size is one window, since waking other cores would cost more than it saves.
const solo_size = 512 * 1024
const usual_count = 32

// What the last survey found in one window. The lists keep their room from one update to the next.
type Window { lines: List<LineNumber> = [], findings: Findings }

pub type Windows {
  list: List<Window> = [],
  size: Size = 0,
  end: Size = 0,  // Nothing after this is active in either block, so it isn't compared or copied.
  fixed_size: Size?,
}

// Tests fix the size, to put the edges of windows all over a small block.
pub fn Windows.new(fixed_size: Size? = none) -> Windows { Windows { fixed_size } }

fn size_for(end: Size) -> Size {
  if end <= solo_size { return solo_size }
  min(end.ceil_div(usual_count).round_up(changes.line_size), changes.max_compared)
}

// Finds what differs between the blocks, and who is to hear of it. It changes nothing else.
pub fn Windows.survey(edit self, root: Node, subscribers: Subscribers, before: [u8], after: [u8])
    fails BadCount {
  end = max(root.active_end(before), root.active_end(after))
  size = @fixed_size else size_for(end)
  count = max(end.ceil_div(size), 1)
  (@end, @size) = (end, size)
  @list.truncate(count)
  while @list.size < count { @list.push(Window { findings: Findings() }) }

  if count == 1 {
    @list[0].survey(root, subscribers, before, after, Span { start: 0, end }, end)
    return
  }

  edit list = @list[..]
  parallel.each_index(count, k => {
    span = Span { start: k * size, end: min((k + 1) * size, end) }
    list[k].survey(root, subscribers, before, after, span, end)
  })
}

inline fn Window.survey(
  edit self,
  root: Node,
  subscribers: Subscribers,
  before: [u8],
  after: [u8],
  span: Span,
  active_end: Size,
) fails BadCount {
  lines = changes.compare(before, after, span, edit @lines)

  // Other windows' counts and tags can matter here, so only a window that's alone can stop early.
  if lines.is_empty() and span.start == 0 and span.end == active_end {
    @findings.clear()
    return
  }

  // The last window also has whatever lies beyond it.
  bounds = Span {
    start: span.start,
    end: if span.end == active_end { after.size } else { span.end },
  }

  walk.find(root, subscribers, before, after, bounds, lines, edit @findings)
}

// Returns the events of a survey that succeeded, and moves the subscribers' baselines to match.
// It stays on one core, since the events' paths all count references to the same few templates.
pub fn Windows.report(
  self,
  root: Node,
  edit subscribers: Subscribers,
  before: [u8],
  after: [u8],
) -> List<Event> {
  var events = List<Event>()
  events.reserve_exact(@list.sum(window => window.findings.event_count))
  for window in @list {
    window.findings.report(root, before, after, edit subscribers, edit events)
  }

  events
}

// Makes all that's active in `after` the same in `before`.
pub fn Windows.apply(self, edit before: [u8], after: [u8]) {
  if @list.all(window => window.lines.is_empty()) { return }
  edit compared = before[..@end]
  if @list is [window] {
    changes.apply(edit compared, after, window.lines)
    return
  }

  parallel.each_index(@list.size, k => {
    changes.apply(edit compared.chunk_up_to(k, @size), after[k * @size..], @list[k].lines)
  })
}
