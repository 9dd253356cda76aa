// Addresses, sizes and offsets are always written in hexadecimal, with 0x before them. The prefix
// is required, so that 1000 is never read in a base that its writer didn't mean.

pub fn parse(text: Str) -> u64? { (try text.strip_prefix("0x")).parse_digits_u64(16) }

pub fn format(number: u64) -> Text { "0x{number.hex(1)}" }

expect parse("0x1aF") == 431
expect parse(each("10", "0x", "0x-1", "0x1 ", "0x10000000000000000")) is none

test "a number is read back as it was written" (number: u64) {
  expect parse(format(number)) == number
}
