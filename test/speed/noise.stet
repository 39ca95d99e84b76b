// Noise in padding or inactive storage mustn't be made slow by how many subscriptions cover it.

import fieldwatch { Alternative, BitField, Field, Layout }
import random
import ./timing { check_crowd }

pub fn check() {
  noise_under_sliding_ranges()
  var rng = random.new(0)
  for hideout in Hideout.all {
    for cover in Cover.all { noise_under_any_crowd(hideout, cover, edit rng) }
  }
}

// Byte 4 of a tank is its head's padding, and byte 20 is after the end of its name.
fn noise_under_sliding_ranges() {
  head = Layout.record(8, [Field("level", 0, :u32)])
  tanks = Layout.array(65_536, :record(64, [Field("head", 0, head), Field("name", 8, :text(16))]))
  crowd = List.filled_by(10_000, k => "[{3 * k}..{3 * k + 30_000}]")
  for byte in [4, 20] {
    var block = List.filled(65_536 * 64, u8(0))
    for i in 0..65_536 { block[64 * i + byte] = 1 }
    check_crowd("noise in byte {byte} under 10,000 ranges", tanks, crowd, block, threshold: 0.0)
  }
}

// Each of these has 4 bytes, and its last is padding or inactive storage while `zero` is 0.
type Hideout = record | text | short_alternative | unknown_tag | counted_array | bit_fields

fn Hideout.layout(self) -> Layout {
  match self {
    :record => :record(4, [Field("level", 0, :u16)])
    :text => :text(4)
    :short_alternative => :union("zero", 4, [Alternative(0, "a", :u8), Alternative(1, "b", :u32)])
    :unknown_tag => :union("zero", 4, [Alternative(1, "b", :u32)])
    :counted_array => :counted("zero", 4, :u8)
    :bit_fields => :bit_fields(4, [BitField("on", 0, :flag), BitField("mode", 1, :unsigned(3))])
  }
}

// How a crowd covers the slots of 16,000 tanks.
type Cover = ranges | ranges_of_parts | ranges_after_key | ranges_before_key | single_elements

fn Cover.pick(self, edit rng: random.Rng) -> Text {
  range = "[{rng.below(8000)}..{8000 + rng.below(8000)}]"
  match self {
    :ranges => "[0].tanks{range}"
    :ranges_of_parts => "[0].tanks{range}.slots{["", "[0]", "[..].x"][rng.below(3)]}"
    :ranges_after_key => "[id=*].tanks{range}"
    :ranges_before_key => "[0].tanks{range}.slots[id=*]"
    :single_elements => if rng.below(2) == 0 { "[0]" } else { "[0].tanks[{rng.below(16_000)}]" }
  }
}

// There's noise in every tank, at any depth, under a crowd that would hear of a real change there.
fn noise_under_any_crowd(hideout: Hideout, cover: Cover, edit rng: random.Rng) {
  var contents = hideout.layout()
  for _ in 0..rng.below(3) {
    contents = if rng.below(2) == 0 {
      :array(1, contents)
    } else {
      :record(4, [Field("y", 0, contents)])
    }
  }

  slot = Layout.record(8, [Field("id", 0, :u8), Field("x", 4, contents)])
  tank = Layout.record(64, [Field("zero", 0, :u8), Field("slots", 8, :array(2, slot))])
  size = 64 + 16_000 * 64
  device = Layout.record(size, [Field("id", 0, :u8), Field("tanks", 64, :array(16_000, tank))])

  var block = List.filled(size, u8(0))
  for i in 0..16_000 { block[64 + 64 * i + 15] = 1 }
  crowd = List.filled_by(6000, _ => cover.pick(edit rng))
  work = "noise in a {hideout.name} under {cover.name}"
  check_crowd(work, :array(1, device), crowd, block, threshold: 0.0)
}
