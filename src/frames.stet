// Packs 32-bit numbers so that vector instructions can unpack 16 at a time.
//
// The numbers go in frames of 512. Each is stored as its distance above the least in its frame, in
// as few bits as the frame's largest distance needs. A frame is:
//
//   4 bytes   its least number
//   1 byte    the width of a distance
//   the rest  rows of 16 little-endian 32-bit words. Number n is in lane n % 16, and a lane's
//             distances fill its words from the lowest bit up.
must not panic

import ./bits
import ./pages { BadCube }

const lanes = 16
const frame_size = 512
const header_size = 5
const row_size = 64

type Width = Int where 0 <= it <= 32

pub simd fn pack(edit out: List<u8>, numbers: [u32]) {
  for first in 0..numbers.size by frame_size {
    frame = numbers[first..min(first + frame_size, numbers.size)]
    var least = u32.max_value(), most = u32(0)
    for number in frame { (least, most) = (min(least, number), max(most, number)) }
    width = (most -% least).bit_width()
    out.put_le32(least)
    out.push(u8(width))
    if width > 0 { pack_frame(edit out, frame, least, width) }
  }
}

inline fn pack_frame(edit out: List<u8>, frame: [u32], least: u32, width: Width) {
  var pending = [u32(0); lanes], used = 0
  for first in 0..frame.size by lanes {
    var row = [least; lanes]
    if first + lanes <= frame.size {
      for k in 0..lanes { row[k] = frame[first + k] }
    } else {
      for k, number in frame[first..] { row[k] = number }
    }

    for k in 0..lanes { row[k] -%= least }
    for k in 0..lanes { pending[k] |= row[k] <<% used }
    if used + width >= 32 {
      put_row(edit out, pending)
      for k in 0..lanes { pending[k] = (row[k] >> 1) >> (31 - used) }
    }

    used = (used + width) % 32
  }

  if used > 0 { put_row(edit out, pending) }
}

inline fn put_row(edit out: List<u8>, row: [u32; lanes]) { out.put_le32s(row, word => word) }

// The most numbers that are unpacked at once.
pub const capacity = 4096

pub type Count = Int where 0 <= it <= capacity

// Unpacks `count` numbers from the start of `bytes`, and returns how many bytes they took. It may
// overwrite the rest of `out`.
pub simd fn unpack(bytes: [u8], count: Count, edit out: [u32; capacity]) -> Size fails BadCube {
  claim if succeeds { result <= bytes.size }

  var at: Size = 0
  for number in 0..count.ceil_div(frame_size) {
    if at > bytes.size - header_size { fail :damaged }
    width = Width.of(bytes[at + 4]) else fail :damaged
    first = number * frame_size
    row_count = min(count - first, frame_size).ceil_div(lanes)
    end = at + header_size + (row_count * width).ceil_div(32) * row_size
    if end > bytes.size { fail :damaged }
    edit frame = out[first..first + row_count * lanes]
    unpack_frame(bytes[at + header_size..end], bytes.load_le32(at), width, edit frame)
    at = end
  }

  at
}

inline fn unpack_frame(packed: [u8], least: u32, width: Width, edit frame: [u32]) {
  if packed.size < row_size {
    frame.fill(least)
    return
  }

  mask = u32(bits.low(width))
  var low_at = 0, used = 0
  for row in 0..frame.size / lanes {
    // The last row has no next one, and needs none of its bits.
    high_at = min(low_at + row_size, packed.size - row_size)
    (low, high) = (packed[low_at..low_at + row_size], packed[high_at..high_at + row_size])
    edit numbers = frame[row * lanes..row * lanes + lanes]
    for k in 0..lanes {
      distance = (low.load_le32(4 * k) >> used) | ((high.load_le32(4 * k) <<% 1) <<% (31 - used))
      numbers[k] = least +% (distance & mask)
    }

    if used + width >= 32 { low_at = high_at }
    used = (used + width) % 32
  }
}
