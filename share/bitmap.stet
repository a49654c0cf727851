// A set of numbers as bytes. Number n is bit n % 8 of byte n / 8, counting from the lowest bit.
import bitset { BitSet }

pub fn encode(set: BitSet) -> List<u8> {
  var bytes = List<u8>()
  for word in set.key() { bytes.extend(word.le_bytes()) }
  bytes
}

pub fn decode(bytes: [u8]) -> BitSet {
  var words = List.filled(bytes.size.ceil_div(8), u64(0))
  for at, byte in bytes { words[at / 8] |= u64(byte) << (at % 8 * 8) }
  BitSet.of_words(words)
}

expect decode([0b101, 0, 0, 0, 0, 0, 0, 0, 0b1000_0000, 0]).list() == [0, 2, 71]
expect decode([]).is_empty()

test "a set reads back" (numbers: List<u16>) {
  set = BitSet.of(numbers.map(number => Size(number)))
  expect decode(encode(set)).list() == set.list()
}
