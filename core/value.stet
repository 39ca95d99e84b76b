// What a part of a block holds, once it's decoded.

pub type Value =
  | int(i128)  // This has room for every u64 and every i64.
  | float(F64)
  | flag(Bool)

pub Value is Shown {
  fn text(self) -> Text {
    match self {
      :int(number) => "{number}"
      :float(number) => "{number}"
      :flag(is_set) => "{is_set}"
    }
  }
}
