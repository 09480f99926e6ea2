fn packed(numbers: [u32]) -> List<u8> {
  var bytes = List<u8>()
  pack(edit bytes, numbers)
  bytes
}

fn unpacked(bytes: [u8], count: Count) -> List<u32> {
  var out = [u32(0); capacity]
  size = unpack(bytes, count, edit out)
  expect size == bytes.size
  out[..count]
}

test "the format, worked by hand" {
  expect packed([]).is_empty()
  expect packed([9, 9, 9]) == [9, 0, 0, 0, 0]

  var numbers = List.filled(17, u32(10))
  (numbers[0], numbers[1], numbers[16]) = (13, 11, 15)
  expect packed(numbers) == concat([[u8(10), 0, 0, 0, 3], [u8(0b101_011), 0, 0, 0, 1], [u8(0); 59]])
}

test "numbers read back" (numbers: List<u32>) {
  few = numbers.first_items(capacity)
  expect unpacked(packed(few), few.size) == few
}

test "every width, at the edges of a row and of a frame" {
  for width in 1..=32 {
    for size in [2, 16, 17, 511, 512, 513, capacity] {
      numbers = List.filled_by(size, i => {
        noise = if i == 1 { u32.max_value() } else { u32(i) *% 0x9e37_79b9 }
        u32.max_value() - (noise >> (32 - width))
      })

      expect packed(numbers)[4] == width
      expect unpacked(packed(numbers), size) == numbers
    }
  }
}

test "an impossible size or width is damage" {
  expect unpacked([9, 0, 0, 0], 1) fails BadCube.damaged
  expect unpacked([9, 0, 0, 0, 1, 0], 1) fails BadCube.damaged
  expect unpacked(concat([[u8(9), 0, 0, 0, 33], [u8(0); 128]]), 1) fails BadCube.damaged
}
