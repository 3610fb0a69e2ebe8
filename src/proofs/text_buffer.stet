part of text_buffer

spec fn digit(number: Int) -> u8 { u8('0' + number.floor_mod(10)) }

spec fn four(number: Int) -> List<u8> {
  [digit(number / 1000), digit(number / 100), digit(number / 10), digit(number)]
}

spec fn eight(number: Int) -> List<u8> { four(number / 10_000) + four(number % 10_000) }

// How many zeros come before a number that's written with eight digits.
spec fn padding(number: Int) -> Int {
  8
    - 1
    - Int(number >= 10)
    - Int(number >= 100)
    - Int(number >= 1000)
    - Int(number >= 10_000)
    - Int(number >= 100_000)
    - Int(number >= 1_000_000)
    - Int(number >= 10_000_000)
}

spec fn has_digits(word: u32, number: Int) -> Bool {
  every k in 0..4 { byte_of(word, k) + '0' == four(number)[k] }
}

spec fn has_bytes(word: u64, text: [u8]) -> Bool {
  text.size <= 8 and every k, byte in text { byte_of(word, k) == byte }
}

proof fn four_more_digits(number: Int) {
  require number >= 10_000
  claim decimal(number) == decimal(number / 10_000) + four(number % 10_000)
}

proof fn eight_more_digits(number: Int) {
  claim if number >= nine_digits {
    decimal(number) == decimal(number / 100_000_000) + eight(number % 100_000_000)
  }

  if number >= nine_digits { four_more_digits(number) }
}

proof fn up_to_four_digits(number: Int) {
  require 0 <= number < 10_000
  claim decimal(number) == four(number)[padding(number) - 4..]
}

proof fn up_to_eight_digits(number: Int) {
  require 0 <= number < nine_digits
  claim decimal(number) == eight(number)[padding(number)..]

  if number < 10_000 { up_to_four_digits(number) } else { four_more_digits(number) }
}

proof fn shifting_drops_bytes(word: u64, text: [u8], count: Int) {
  require has_bytes(word, text), text.size == 8, 0 <= count < 8
  claim has_bytes(word >> (8 * count), text[count..])
}

proof fn after_a_space(word: u64, text: [u8]) {
  require has_bytes(word, text), text.size < 8, word < 1 << 56
  claim has_bytes((word <<% 8) | ' ', " ".bytes + text)
}
