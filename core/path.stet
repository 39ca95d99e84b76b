// The path of one part of a block. It's only spelled out on request, so making one doesn't
// allocate.

// An element's stride is its size in bytes.
pub type Step = member(Text) | element(stride: Size)

// The template is shared by every instance of a node, and the shift (see node.stet) picks one. An
// array fits inside one element of the array around it, so dividing the shift by each stride in
// turn gives back the indexes.
pub type FieldPath { template: Frozen<List<Step>>, shift: Size }

FieldPath is Equal

pub fn instance(template: Frozen<List<Step>>, shift: Size) -> FieldPath {
  FieldPath { template, shift }
}

// Returns the array indexes, outermost first. For "racks[2].fans[5].speed" they're 2 and 5.
pub fn FieldPath.indexes(self) -> List<Int> {
  var indexes = List<Int>(), rest = @shift
  for step in @template.value {
    if step is :element(stride) {
      indexes.push(rest / stride)
      rest %= stride
    }
  }

  indexes
}

pub FieldPath is Shown {
  fn text(self) -> Text { spell(@template.value, @indexes()) }
}

// Any element that there's no index for is written as `[]`.
pub fn spell(template: [Step], indexes: [Int]) -> Text {
  var text = "", used = 0
  for step in template {
    match step {
      :member(name) => {
        if not text.is_empty() { text.push('.') }
        text.add(name)
      }
      :element(_) => {
        if indexes.get(used) is some(index) { text.add("[{index}]") } else { text.add("[]") }
        used += 1
      }
    }
  }

  text
}
