// Saved bytes are a header, a list of numbers and a check value. recipe.stet says what the numbers
// mean. Every later release has to read this version, so a change needs a new one beside it.

import crc
import leb128

// "SEQS", and then the version.
const header: [u8; 5] = ['S', 'E', 'Q', 'S', 1]

const check_size = 4

pub fn write(numbers: [u64]) -> List<u8> {
  claim is_intact(result), numbers_in(result) == numbers

  var bytes = List<u8>()
  bytes.extend(header)
  for at, number in numbers {
    invariant bytes + varints(numbers[at..]) == header + varints(numbers)

    leb128.put(edit bytes, number)
  }

  bytes.put_le32(crc.crc32(0, bytes))
  proof varints_read_back(numbers)
  bytes
}

// Returns none if the bytes are damaged, or aren't this version's.
pub fn read(bytes: [u8]) -> List<u64>? {
  claim never panics
  claim terminates
  claim (result is not none) == is_intact(bytes)
  claim if result is some(found) { found == numbers_in(bytes) }

  end = bytes.size - check_size
  if end < header.size or bytes[..header.size] != header { return none }
  if bytes.le32(end) != crc.crc32(0, bytes[..end]) { return none }

  body = bytes[header.size..end]
  var numbers = List<u64>(), at = 0
  while at < body.size {
    invariant 0 <= at <= body.size, are_varints(body[at..]) == are_varints(body)
    invariant numbers + values_of(body[at..]) == values_of(body)

    numbers.push(try leb128.read(body, edit at))
  }

  numbers
}

// The rest is for proofs.

pub spec fn is_intact(bytes: [u8]) -> Bool {
  end = bytes.size - check_size
  end >= header.size
    and bytes[..header.size] == header
    and bytes[end..].le32(0) == crc.crc32_of(0, bytes[..end])
    and are_varints(body_of(bytes))
}

pub spec fn numbers_in(bytes: [u8]) -> [u64] { values_of(body_of(bytes)) }

spec fn body_of(bytes: [u8]) -> [u8] {
  if bytes.size < header.size + check_size {
    []
  } else {
    bytes[header.size..bytes.size - check_size]
  }
}

spec fn varints(numbers: [u64]) -> [u8] {
  if numbers.size == 0 { [] } else { leb128.encoding(numbers[0]) + varints(numbers[1..]) }
}

spec fn are_varints(bytes: [u8]) -> Bool {
  size = leb128.end(bytes, 0)
  if size == 0 { bytes.size == 0 } else { are_varints(bytes[size..]) }
}

spec fn values_of(bytes: [u8]) -> [u64] {
  size = leb128.end(bytes, 0)
  if size == 0 { [] } else { [leb128.first(bytes)] + values_of(bytes[size..]) }
}

proof fn varints_read_back(numbers: [u64]) {
  decreases numbers.size
  claim are_varints(varints(numbers)), values_of(varints(numbers)) == numbers

  if numbers.size > 0 { varints_read_back(numbers[1..]) }
}
