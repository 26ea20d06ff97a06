// Saved bytes are a header, a list of numbers and a check value. recipe.stet says what the numbers
// mean. Every later release has to read this version, so a change needs a new one beside it.

import crc
import leb128

// "SEQS", and then the version.
const header: [u8; 5] = ['S', 'E', 'Q', 'S', 1]

const check_size = 4

pub fn write(numbers: [u64]) -> List<u8> {
  var bytes = List<u8>()
  bytes.extend(header)
  for number in numbers { leb128.put(edit bytes, number) }
  bytes.put_le32(crc.crc32(0, bytes))
  bytes
}

// Returns none if the bytes are damaged, or aren't this version's.
pub fn read(bytes: [u8]) -> List<u64>? {
  end = bytes.size - check_size
  if end < header.size or bytes[..header.size] != header { return none }
  if bytes.le32(end) != crc.crc32(0, bytes[..end]) { return none }

  body = bytes[header.size..end]
  var numbers = List<u64>(), at = 0
  while at < body.size { numbers.push(try leb128.read(body, edit at)) }
  numbers
}
