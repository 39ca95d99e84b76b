// The path of one part of a block. It's only spelled out on request, so making one doesn't
// allocate, unless it has a key.

pub type Stride = Size where it > 0

// An element's stride is its size in bytes.
pub type Step = member(Text) | element(stride: Stride)

// The key that stands for the index at this depth, as in "[id=42]".
pub data PathKey { depth: Size, name: Frozen<Text>, number: i128 }

// Most paths lead through just one array, so its stride is kept at hand.
pub type Template { pub readonly steps: Frozen<List<Step>>, only_stride: Stride?, key: PathKey? }

Template is Equal

pub fn Template.new(steps: [Step]) -> Template {
  strides = steps.filter_map(step => if step is :element(stride) { stride } else { none })
  only_stride = if strides is [stride] { stride } else { none }
  Template { steps: Frozen.of(copy steps), only_stride, key: none }
}

// The template is shared by every instance of a node, and the shift (see node.stet) picks one. An
// array fits inside one element of the array around it, so dividing the shift by each stride in
// turn gives back the indexes.
pub type FieldPath { template: Frozen<Template>, shift: Size }

// Two paths from one layout are equal if they print alike, so a key's position doesn't count.
FieldPath is Equal {
  fn equals(self, other: Self) -> Bool {
    @shift_without_position() == other.shift_without_position() and @template == other.template
  }
}

// Returns the shift that it would have if its key's element were the first in its array.
fn FieldPath.shift_without_position(self) -> Int {
  key = @template.key else return @shift
  var rest = @shift
  for depth, step in @template.steps {
    if step is :element(stride) {
      if depth == key.depth { return @shift - rest + rest % stride }
      rest %= stride
    }
  }

  @shift
}

pub inline fn instance(template: Frozen<Template>, shift: Size) -> FieldPath {
  FieldPath { template, shift }
}

pub spec fn is_instance(path: FieldPath, template: Frozen<Template>, shift: Int) -> Bool {
  identical(path.template, template) and path.shift == shift
}

pub inline fn steps_of(path: FieldPath) -> [Step] { path.template.steps }
pub inline fn shift_of(path: FieldPath) -> Size { path.shift }

// A path with a key has a template of its own, so that no other path has to have room for one.
pub fn with_key(path: FieldPath, take key: PathKey) -> FieldPath {
  FieldPath { template: Frozen.of(Template { ..path.template.value, key }), shift: path.shift }
}

pub spec fn is_keyed_instance(
  path: FieldPath,
  template: Frozen<Template>,
  shift: Int,
  key: i128,
) -> Bool {
  identical(path.template.steps, template.steps) and path.shift == shift and path.key() == key
}

// Returns the element's key, if the selector had one. For "jobs[id=42].level" it's 42.
pub fn FieldPath.key(self) -> i128? { @template.key?.number }

// Returns the array indexes, outermost first. For "racks[2].fans[5].speed" they're 2 and 5. For a
// key they have its element's position.
pub inline fn FieldPath.indexes(self) -> List<Int> {
  if @template.only_stride is some(stride) { [@shift / stride] } else { @any_indexes() }
}

fn FieldPath.any_indexes(self) -> List<Int> {
  var indexes = List<Int>(), rest = @shift
  for step in @template.steps {
    if step is :element(stride) {
      indexes.push(rest / stride)
      rest %= stride
    }
  }

  indexes
}

pub FieldPath is Shown {
  fn text(self) -> Text { spell(@template.steps, @indexes(), @template.key) }
}

// Any element that there's no index for is written as `[]`.
pub fn spell(template: [Step], indexes: [Int], key: PathKey? = none) -> Text {
  var text = "", used = 0
  for depth, step in template {
    match step {
      :member(name) => {
        if not text.is_empty() { text.push('.') }
        text.add(name)
      }
      :element(_) => {
        if key is some(own) and own.depth == depth {
          text.add("[{own.name.value}={own.number}]")
        } else if indexes.get(used) is some(index) {
          text.add("[{index}]")
        } else {
          text.add("[]")
        }

        used += 1
      }
    }
  }

  text
}
