// Cuts a crowd of selections into groups that are alike.

import ./route_tree { Selection, everything }

// A smaller group would save less than it costs to ask one more route.
const min_size = 16

// Whether the groups have all of the selections, and no others.
pub spec fn share_out(groups: [List<read Selection>], selections: [read Selection]) -> Bool {
  (every one in selections {
    any group in groups { is_among(group, one) }
  })
    and every group in groups {
      every one in group { is_among(selections, one) }
    }
}

pub spec fn is_among(selections: [read Selection], selection: Selection) -> Bool {
  any one in selections { identical(one, selection) }
}

// Returns from 2 up to `most` groups, each in the order that it had.
pub fn cut_up(selections: [read Selection], cut: Cut, most: Size) -> List<List<read Selection>> {
  proved require cut.parts(selections), most >= 2
  claim share_out(result, selections) and result.size <= most
  claim every group in result { group.size < selections.size }
  claim terminates
  decreases (selections.size, 0)

  low = selections.filter(selection => cut.is_after(selection))
  high = selections.filter(selection => not cut.is_after(selection))
  share = Size((i128(most) * low.size / selections.size).clamp(1, most - 1))

  // allow(deep-input): Each half has fewer groups to make than the whole.
  cut_further(low, share) + cut_further(high, most - share)
}

fn cut_further(selections: [read Selection], most: Size) -> List<List<read Selection>> {
  proved require most >= 1
  claim share_out(result, selections) and result.size <= most
  claim every group in result { group.size <= selections.size }
  decreases (selections.size, 1)

  if most > 1 and selections.size > min_size and best_cut(selections) is some(cut) {
    return cut_up(selections, cut, most)
  }

  [selections.list()]
}

// Each step has two measures, which are where it starts and how long it is.
data Measure { depth: Size, is_length: Bool }

fn Measure.of(self, selection: Selection) -> Int {
  span = selection.steps.get(@depth) else everything
  if @is_length { span.end - span.start } else { span.start }
}

// Parts the selections whose measure is less than `position` from the rest.
pub data Cut { measure: Measure, position: Int }

fn Cut.is_after(self, selection: Selection) -> Bool { @measure.of(selection) < @position }

pub spec fn Cut.parts(self, selections: [read Selection]) -> Bool {
  (any one in selections { @is_after(one) }) and any one in selections { not @is_after(one) }
}

// Returns none if they're all alike. Otherwise it cuts a measure's range in the middle, and favors
// the depths where the steps are long. Those are what overlap. And a group whose long steps agree
// selects nearly every combination of its steps, so a sieve seldom lets it through for nothing.
pub fn best_cut(selections: [read Selection]) -> Cut? {
  claim if result is some(cut) { cut.parts(selections) }

  var best: Cut? = none, best_score = 0.0
  for depth in 0..try selections.map(selection => selection.steps.size).max() {
    invariant if best is some(cut) { cut.parts(selections) }

    overlap = selections.sum(one => F64(Measure { depth, is_length: true }.of(one) - 1))
    for is_length in [true, false] {
      measure = Measure { depth, is_length }
      values = selections.map(selection => measure.of(selection))
      (low, high) = (try values.min(), try values.max())
      score = F64(high - low) * overlap
      if low < high and (best is none or score > best_score) {
        (best, best_score) = (Cut { measure, position: low + (high - low + 1) / 2 }, score)
      }
    }
  }

  best
}
