// What Windows tools add to text, and an editor doesn't show. A snapshot is refused for any of it,
// and a list only for being in UTF-16.

must not panic

pub const utf16_message = "it's in UTF-16. Save it as UTF-8"
pub const mark_message = "it begins with a byte-order mark. Save it without one"
pub const crlf_message = "it ends in a carriage return. Use LF line ends"

const byte_order_mark = "\u{feff}"
const carriage_return = "\r"

pub fn is_utf16(file: [u8]) -> Bool {
  file.starts_with([0xff, 0xfe]) or file.starts_with([0xfe, 0xff])
}

pub fn has_mark(file: [u8]) -> Bool { file.starts_with(byte_order_mark) }

pub fn without_mark(file: [u8]) -> [u8] { file.strip_prefix(byte_order_mark) else file }

// Whether the line with this number, counting from 1, ends in a carriage return and a line feed.
pub fn has_crlf_at(file: [u8], line: Int) -> Bool {
  var rest = file
  for _ in 1..line { rest = rest.cut('\n').1 else return false }
  rest.cut('\n') is (text, some(_)) and text.ends_with(carriage_return)
}

pub fn without_carriage_return(line: [u8]) -> [u8] { line.strip_suffix(carriage_return) else line }
