// What a part of a block holds, once it's decoded.

import codec

pub type Value =
  | inactive   // The part isn't in use. Only an event's old or new value can be this.
  | int(i128)  // This has room for every u64 and every i64.
  | float(F64)
  | flag(Bool)
  | string(Text)
  | bytes(List<u8>)              // Raw bytes, or a text field that isn't valid UTF-8.
  | record(List<(Text, Value)>)  // Each field with its name, in order of offset.
  | array(List<Value>)           // Just the active elements.
  | alternative(name: Text, contents: Value)
  | unknown_tag(i128)  // A union whose tag names none of its alternatives.

pub Value is Shown {
  fn text(self) -> Text {
    match self {
      :inactive => "inactive"
      :int(number) => "{number}"
      :float(number) => "{number}"
      :flag(is_set) => "{is_set}"
      :string(string) => "\"{string}\""
      :bytes(bytes) => "0x{codec.hex(bytes)}"
      :record(fields) => "\{{fields.map(((name, field)) => "{name}: {field}").join(", ")}}"
      :array(elements) => "[{elements.map(element => "{element}").join(", ")}]"
      :alternative(name, :record([])) => name
      :alternative(name, contents) => "{name}({contents})"
      :unknown_tag(tag) => "unknown tag {tag}"
    }
  }
}
