// A set of numbers as bytes. Number n is bit n % 8 of byte n / 8, counting from the lowest bit.
import bitset { BitSet }

pub spec fn has(bytes: [u8], number: Int) -> Bool {
  0 <= number < 8 * bytes.size and ((bytes[number / 8] >> (number % 8)) & 1) == 1
}

pub spec fn is_encoding_of(bytes: [u8], set: BitSet) -> Bool {
  every number: Int { has(bytes, number) == set.has(number) }
}

pub fn encode(set: BitSet) -> List<u8> {
  claim is_encoding_of(result, set)

  var bytes = List<u8>()
  words = set.key()
  prove every number: Int {
    set.has(number) == (0 <= number < 64 * words.size and has_bit(words[number / 64], number % 64))
  }

  for at, word in words {
    invariant bytes.size == 8 * at
    invariant every number in 0..64 * at {
      has(bytes, number) == has_bit(words[number / 64], number % 64)
    }

    bytes.extend(word.le_bytes())
  }

  bytes
}

pub fn decode(bytes: [u8]) -> BitSet {
  claim is_encoding_of(bytes, result)

  var words = List.filled(bytes.size.ceil_div(8), u64(0))
  for at, byte in bytes { words[at / 8] |= u64(byte) << (at % 8 * 8) }
  BitSet.of_words(words)
}

// A set reads back as it was written.
pub proof fn reads_back(set: BitSet) {
  claim every number: Int { decode(encode(set)).has(number) == set.has(number) }
}

expect decode([0b101, 0, 0, 0, 0, 0, 0, 0, 0b1000_0000, 0]).list() == [0, 2, 71]
expect encode(BitSet.of([0, 2, 63])) == [0b101, 0, 0, 0, 0, 0, 0, 0b1000_0000]
expect decode([]).is_empty()

test "a set reads back" (numbers: List<u16>) {
  set = BitSet.of(numbers.map(number => Size(number)))
  expect decode(encode(set)).list() == set.list()
}
