// Finds the numbers that a threshold has held back, and that a lower one doesn't. An update only
// looks at what has changed, so it would never come to them.

import ./baseline { Baseline }
import ./event { Event, Subscription }
import ./key_spots { Element, Spot }
import ./node { Node, Span }
import ./parts { Part }
import ./path { FieldPath }
import ./scalar { Scalar }
import ./threshold { Threshold }
import ./threshold_news { is_far }

pub data Overdue { node: read Node, shift: Size, scalar: Scalar, reported: u64, current: u64 }

pub spec fn Overdue.part(self) -> Part { Part(@node, @shift) }

pub spec fn lists(all: [Overdue], number: Part) -> Bool {
  any one in all { identical(one.part(), number) }
}

pub fn Overdue.event(self, subscription: Subscription, take path: FieldPath) -> Event {
  Event {
    subscription,
    kind: :changed,
    path,
    old_value: @scalar.decode(@reported),
    new_value: @scalar.decode(@current),
  }
}

// Where a subscription's last reported values are. By key they're those of one element.
pub type Memory = by_index(read Baseline) | by_key(held: read Map<Spot, u64>, element: Element)

spec fn Memory.covers(self, part: Part) -> Bool {
  match self {
    :by_index(baseline) => baseline.covers(part.start(), part.node.size)
    :by_key(_, element) => element.distance <= part.shift
  }
}

spec fn Memory.covers_all(self, part: Part, steps: [Span]) -> Bool {
  match self {
    :by_index(baseline) => baseline.covers_all(part, steps)
    :by_key(_, element) => element.distance <= part.shift
  }
}

// With no threshold, any difference is overdue.
pub data Search { block: [u8], memory: Memory, threshold: Threshold? }

spec fn Search.last_reported(self, number: Part, scalar: Scalar) -> u64 {
  match @memory {
    :by_index(baseline) => baseline.bits_at(scalar, number.start())
    :by_key(held, Element { key, distance }) => {
      home = Size.of(number.shift - distance) else return 0
      held.get(Spot { key, node: number.node.id, home }) else number.bits_in(@block)
    }
  }
}

spec fn Search.is_overdue(self, number: Part) -> Bool {
  number.node.kind is :scalar(scalar)
    and is_far(@threshold, scalar, @last_reported(number, scalar), number.bits_in(@block))
}

spec fn Search.are_true(self, all: [Overdue]) -> Bool {
  every one in all {
    one.node.kind == :scalar(one.scalar)
      and one.reported == @last_reported(one.part(), one.scalar)
      and one.current == one.part().bits_in(@block)
      and one.part().is_in(@block.size)
      and @memory.covers(one.part())
  }
}

// Returns those among the active numbers that the steps select, in order.
pub fn Search.find(self, node: Node, shift: Size, steps: [Span]) -> List<Overdue> {
  from node
  spec part = Part(node, shift)
  proved require part.is_in(@block.size), part.counts_fit(@block), @memory.covers_all(part, steps)
  claim @are_true(result)
  claim every number: Part {
    lists(result, number) == (part.shows(@block, steps, number) and @is_overdue(number))
  }

  var found = List<Overdue>()
  @visit(node, shift, steps, edit found)
  found
}

fn Search.visit(self, node: Node, shift: Size, steps: [Span], edit found: List<Overdue>) {
  from node
  spec part = Part(node, shift)
  proved require part.is_in(@block.size), part.counts_fit(@block), @memory.covers_all(part, steps)
  proved require @are_true(found)
  claim @are_true(found)
  claim every number: Part {
    lists(found, number)
      == (lists(old found, number) or (part.shows(@block, steps, number) and @is_overdue(number)))
  }

  decreases part.height()

  if node.kind is :scalar(scalar) and steps.is_empty() {
    current = scalar.load(@block, node.offset + shift)
    reported = match @memory {
      :by_index(baseline) => baseline.load(scalar, node.offset + shift)
      :by_key(held, element) => held.get(element.spot(node, shift)) else current
    }

    if is_due(@threshold, scalar, reported, current) {
      found.push(Overdue { node, shift, scalar, reported, current })
    }

    return
  }

  active = node.active(@block, shift)
  picked = if steps is [step, ..] { step.intersection(active) } else { active }
  rest = steps[min(1, steps.size)..]
  for index in picked.start..picked.end {
    invariant @are_true(found) and every number: Part {
      lists(found, number)
        == (lists(old found, number)
          or (@is_overdue(number)
            and any done in picked.start..index { part.child(done).shows(@block, rest, number) }))
    }

    proof parts.child_is_in(part, @block.size, index)
    prove every target: Part {
      not part.child(index).selects(rest, target) or part.selects(steps, target)
    }

    @visit(node.child(index), node.child_shift(shift, index), rest, edit found)
  }
}

inline fn is_due(threshold: Threshold?, scalar: Scalar, reported: u64, current: u64) -> Bool {
  own = threshold else return scalar.differs(reported, current)
  own.is_reached(scalar, reported, current)
}
