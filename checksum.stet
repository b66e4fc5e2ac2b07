// Wraps saved state with its size and its CRC-32, so that damage is noticed. The size shows any
// cut, and the CRC any change within one byte. Other damage gets past about once in 2^32 times.

must only panic explicitly

import codec
import crc

const stamp_size = 12

fn stamp(state: [u8]) -> List<u8> {
  claim result.size == stamp_size
  claim result.be64(0) == u64(state.size) and result.be32(8) == crc.crc32_of(0, state)

  concat([u64(state.size).be_bytes(), crc.crc32(0, state).be_bytes()])
}

pub fn wrap_bytes(state: [u8]) -> List<u8> { concat([stamp(state), state]) }

pub fn unwrap_bytes(saved: [u8]) -> [u8]? {
  state = try saved.slice(stamp_size, saved.size)
  if saved[..stamp_size] == stamp(state) { state } else { none }
}

const json_start = `{"check":"`
const json_middle = `","state":`
const json_head_size = json_start.size + 2 * stamp_size + json_middle.size

fn json_head(state: [u8]) -> Text { json_start + codec.hex(stamp(state)) + json_middle }

// The result is JSON too. The check is of the exact text, and not of what it means.
pub fn wrap_json(state: Str) -> Text { json_head(state) + state + "}" }

pub fn unwrap_json(saved: [u8]) -> [u8]? {
  state = try saved.slice(json_head_size, saved.size - 1)
  is_intact = saved[..json_head_size] == json_head(state).bytes and saved[saved.size - 1] == '}'
  if is_intact { state } else { none }
}

pub proof fn bytes_show_change(saved: [u8], at: Size, byte: u8) {
  require at < saved.size, byte != saved[at]
  claim unwrap_bytes(saved) is none or unwrap_bytes(saved.with_item_at(at, byte)) is none

  if at >= stamp_size {
    crc.crc32_shows_change(0, saved[stamp_size..], at - stamp_size, byte)
  }
}

pub proof fn json_shows_change(saved: [u8], at: Size, byte: u8) {
  require at < saved.size, byte != saved[at]
  claim unwrap_json(saved) is none or unwrap_json(saved.with_item_at(at, byte)) is none

  if json_head_size <= at < saved.size - 1 {
    crc.crc32_shows_change(0, saved[json_head_size..saved.size - 1], at - json_head_size, byte)
  }
}
