// Names a number inside an element that's followed by key, in a way that doesn't change when the
// element moves. A follower files its last reported values under these names.

import ./node { Node, NodeId }
import ./parts { Part }

// The home is the shift that the number would have if its element were the first in its array.
pub data Spot { key: u64, node: NodeId, home: Size }

// The element that has this key. It now lies `distance` bytes after the first in its array.
pub data Element { key: u64, distance: Size }

pub inline fn Element.new(array: Node, index: Size, key: u64) -> Element {
  proved require array.kind is :array(_), index < Part(array, 0).child_count()

  Element { key, distance: array.child_shift(0, index) }
}

// Returns the spot of the number inside it that now has this shift.
pub inline fn Element.spot(self, number: Node, shift: Size) -> Spot {
  proved require @distance <= shift

  Spot { key: @key, node: number.id, home: shift - @distance }
}
