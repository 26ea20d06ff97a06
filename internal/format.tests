fn with_check(start: [u8]) -> List<u8> { concat([start, crc.crc32(0, start).le_bytes()]) }

test "numbers read back as they were written" (numbers: List<u64>) {
  expect read(write(numbers)) == numbers
}

// The check value is from zlib.
test "the bytes are a header, varints and a CRC-32" {
  expect write([0, 300]) == ['S', 'E', 'Q', 'S', 1, 0, 0xac, 0x02, 0x77, 0xea, 0xd9, 0x44]
}

test "another header or version is refused, even if its check value is right" {
  var start = header
  start[each(0..header.size)] = each(0, 2, 255)
  expect read(with_check(start)) is none
  expect read(with_check(header)) is some([])
}

test "a number that's cut short or has more than 64 bits is refused" {
  expect read(with_check(concat([header, [0x80]]))) is none
  expect read(with_check(concat([header, [u8(0xff); 9], [2]]))) is none
  expect read(with_check(concat([header, [u8(0xff); 9], [1]]))) is some([0xffff_ffff_ffff_ffff])
}
