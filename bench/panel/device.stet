// A device with many channels, which sends its whole state to a control panel many times a second.

import fieldwatch { Alternative, BitField, Field, Layout }
import random

const header_size = 64
const channel_size = 64
const max_bands = 8

// Where a channel's fields are. Its level is at 0, and two bytes of padding follow the count.
const status_at = 4
const tag_at = 8
const band_count_at = 9
const padding_at = 10
const source_at = 12
const name_at = 16
const bands_at = 32

pub fn layout(capacity: Size) -> Layout {
  status = Layout.bit_fields(4, [
    BitField("is_on", 0, :flag),
    BitField("is_muted", 1, :flag),
    BitField("is_clipping", 2, :flag),
    BitField("has_fault", 3, :flag),
    BitField("priority", 4, :unsigned(4)),
  ])

  sources = [Alternative(0, "off"), Alternative(1, "line", :u32), Alternative(2, "tone", :f32)]
  channel = Layout.record(channel_size, [
    Field("level", 0, :f32),
    Field("status", status_at, status),
    Field("source_tag", tag_at, :u8),
    Field("band_count", band_count_at, :u8),
    Field("source", source_at, :union("source_tag", 4, sources)),
    Field("name", name_at, :text(16)),
    Field("bands", bands_at, :counted("band_count", max_bands, :f32)),
  ])

  :record(header_size + capacity * channel_size, [
    Field("sequence", 0, :u64),
    Field("channel_count", 8, :u32),
    Field("channels", header_size, :counted("channel_count", capacity, channel)),
  ])
}

pub type Device { pub readonly block: List<u8>, capacity: Size, active: Size, rng: random.Rng }

pub fn Device.new(capacity: Size, active: Size) -> Device {
  var block = List.filled(header_size + capacity * channel_size, u8(0)), rng = random.new(1)
  block.store_le32(8, u32(active))
  for channel in 0..capacity {
    at = header_size + channel * channel_size
    block.store_le32(at, F32(rng.below(100)).bits())
    block[at + tag_at] = u8(rng.below(3))
    block[at + band_count_at] = u8(rng.below(max_bands + 1))
    block.store_le32(at + source_at, F32(440).bits())
    name = "channel {channel}"
    block[at + name_at..at + name_at + name.size].copy_from(name)
    for band in 0..max_bands { block.store_le32(at + bands_at + 4 * band, F32(band).bits()) }
  }

  Device { block, capacity, active, rng }
}

// Makes the next copy. The numbers of changes are in proportion to the active channels.
pub fn Device.advance(edit self, number: Size) {
  if number % 10 == 3 { return }
  @block.store_le64(0, u64(number))
  if number % 50 == 49 {
    amount: F32 = if number % 100 == 49 { 3.0 } else { -3.0 }
    for channel in 0..@active { @move_level(header_size + channel * channel_size, amount) }
  }

  for _ in 0..@active.ceil_div(60) {
    amount = F32(@rng.below(201) - 100) / 400.0
    @move_level(@any_channel(), if @rng.below(20) == 0 { 8.0 * amount } else { amount })
  }

  for _ in 0..@active.ceil_div(4000) {
    (status, tag, count) = (@any_channel(), @any_channel(), @any_channel())
    @block[status + status_at] ^= u8(1) << @rng.below(8)
    @block[tag + tag_at] = u8(@rng.below(3))
    @block[count + band_count_at] = u8(@rng.below(max_bands + 1))
  }

  for _ in 0..@active.ceil_div(600) {
    (padded, named) = (@any_channel(), @any_channel())
    unused = header_size + @rng.between(@active * channel_size, @capacity * channel_size - 1)
    for at in [padded + padding_at, named + name_at + 15, unused] { @block[at] +%= 1 }
  }
}

fn Device.any_channel(edit self) -> Size { header_size + @rng.below(@active) * channel_size }

fn Device.move_level(edit self, at: Size, amount: F32) {
  @block.store_le32(at, (F32.from_bits(@block.load_le32(at)) + amount).bits())
}
