// Where a group of selections lies, and how to cut it into two groups that lie apart.

import ./node { Span }
import ./route { Selection, past_every_child }

// Whether the bounds pick all that the steps do.
pub spec fn enclose(bounds: [Span], steps: [Span]) -> Bool {
  bounds.size <= steps.size and every depth, span in bounds {
    span.start <= steps[depth].start and steps[depth].end <= span.end
  }
}

// Returns the narrowest steps that pick all that either does.
pub fn join(take bounds: List<Span>, steps: [Span]) -> List<Span> {
  claim enclose(result, old bounds) and enclose(result, steps)

  bounds.truncate(steps.size)
  for depth in 0..bounds.size {
    bounds[depth] = Span {
      start: min(bounds[depth].start, steps[depth].start),
      end: max(bounds[depth].end, steps[depth].end),
    }
  }

  bounds
}

pub fn around(selections: [read Selection]) -> List<Span> {
  claim every selection in selections { enclose(result, selection.steps) }

  var bounds = copy (selections.first() else return []).steps
  for selection in selections { bounds = join(bounds, selection.steps) }

  bounds
}

pub spec fn admit(bounds: [Span], path: [Size]) -> Bool {
  every depth in 0..min(bounds.size, path.size) {
    bounds[depth].start <= path[depth] < bounds[depth].end
  }
}

// Whether the path stays inside the bounds, for as many levels as both have.
pub inline fn meet(bounds: [Span], path: [Size]) -> Bool {
  claim result == admit(bounds, path)

  for depth in 0..min(bounds.size, path.size) {
    if not bounds[depth].start <= path[depth] < bounds[depth].end { return false }
  }

  true
}

// A selection's edges are numbered from 0: its first step's start, that step's end, and so on.
fn edge_of(selection: Selection, edge: Size) -> Size {
  span = selection.steps.get(edge / 2) else Span { start: 0, end: past_every_child }
  if edge % 2 == 0 { span.start } else { span.end }
}

// Parts the selections whose edge is before `position` from the rest.
pub data Cut { edge: Size, position: Size }

pub fn Cut.is_after(self, selection: Selection) -> Bool { edge_of(selection, @edge) < @position }

// Finds the next edge on which the selections differ, going round from `first_edge`, and cuts its
// range in the middle. Returns none if they're all alike.
pub fn next_cut(selections: [read Selection], first_edge: Size) -> Cut? {
  claim if result is some(cut) {
    (any one in selections { cut.is_after(one) })
      and any one in selections { not cut.is_after(one) }
  }

  edges = 2 * try selections.map(selection => selection.steps.size).max()
  for turn in 0..edges {
    edge = (first_edge + turn) % edges
    positions = selections.map(selection => edge_of(selection, edge))
    (low, high) = (try positions.min(), try positions.max())
    if low < high { return Cut { edge, position: (low + high + 1) / 2 } }
  }

  none
}
