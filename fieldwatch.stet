// Compares successive copies of a block of bytes, and says which named fields changed.

pub module

import ./core/compile { compile }
import ./core/layout
import ./core/node { Node }
import ./core/path
import ./core/selector as selectors
import ./core/value

pub type Layout = layout.Layout
pub type Field = layout.Field
pub type LayoutError = layout.LayoutError
pub type LayoutProblem = layout.LayoutProblem

pub type FieldPath = path.FieldPath
pub type Value = value.Value
pub type Reading = selectors.Reading
pub type SelectorError = selectors.SelectorError
pub type SelectorProblem = selectors.SelectorProblem

// A block has to be exactly as large as its layout.
pub data WrongSize { expected: Size, actual: Size }

pub WrongSize is Shown {
  fn text(self) -> Text {
    "the block has {@actual} bytes, but its layout has {@expected}"
  }
}

pub type Watcher {
  root: Node,
  block: List<u8>,  // The last one that was accepted.
}

pub fn Watcher.new(description: Layout, first_block: [u8]) -> Watcher
    fails LayoutError | WrongSize {
  root = compile(description)
  if first_block.size != root.size {
    fail WrongSize { expected: root.size, actual: first_block.size }
  }

  Watcher { root, block: first_block }
}

// Returns the current value of each active part that the selector picks, in order.
pub fn Watcher.read(self, selector: Str) -> List<Reading> fails SelectorError {
  var readings = List<Reading>()
  selectors.collect(@root, 0, selectors.resolve(@root, selector), @block, edit readings)
  readings
}
