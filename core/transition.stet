// What can happen to a part between two blocks. Both walks report in these terms, and so do the
// specs that judge them. The specs spell out each transition, and use none of the constants here.

import ./event { EventKind }
import ./node { Node }
import ./parts { Part }
import ./value { Value }

// The blocks in which a part is active.
pub type Presence = before | after | both

// What happened to the whole of a part.
pub data Transition { kind: EventKind, presence: Presence }

// All that there is to tell of one part. A number's values are its bits.
pub type News = number(old_bits: u64, new_bits: u64) | whole(Transition)

pub const change = Transition { kind: :changed, presence: :both }
pub const replacement = Transition { kind: :replaced, presence: :both }
pub const addition = Transition { kind: :added, presence: :after }
pub const removal = Transition { kind: :removed, presence: :before }
pub const switch_out = Transition { kind: :replaced, presence: :before }
pub const switch_in = Transition { kind: :replaced, presence: :after }

// Returns the old and new values of a part that has these shifts in the two blocks.
pub inline fn Transition.values(
  self,
  node: Node,
  before: [u8],
  was: Size,
  after: [u8],
  now: Size,
) -> (Value, Value) {
  proved require @presence is :after
    or (Part(node, was).is_in(before.size) and Part(node, was).counts_fit(before))
  proved require @presence is :before
    or (Part(node, now).is_in(after.size) and Part(node, now).counts_fit(after))

  (
    if @presence is :after { Value.inactive } else { node.decode(before, was) },
    if @presence is :before { Value.inactive } else { node.decode(after, now) },
  )
}
