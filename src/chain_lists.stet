// A list has a chain on each line, as `find` prints them, and may have empty lines and comments.
import ./chains { Chain, Offset, is_best_first }
import ./hex
import ./snapshot_files
import ./windows_text

must not panic

const max_root: u64 = 0xffff_ffff_ffff
const max_offsets = 255
const blanks = ascii_set(" \t")

pub table Problem  | message: Str {
  utf16            | windows_text.utf16_message
  not_a_chain      | "expected a name in quotes, and then numbers with a comma before each"
  bad_name         | snapshot_files.Problem.bad_name.message
  bad_root         | "the first number must be hexadecimal, from 0x0 to 0xffffffffffff"
  bad_offset       | "an offset must be hexadecimal, from 0x0 to 0xffffffff"
  too_many_offsets | "a chain can't have more than 255 offsets"
}

pub data BadLine { number: Int, problem: Problem }

// Returns each chain once, in the order that `find` prints them.
pub fn parse(list: [u8]) -> List<Chain> fails BadLine {
  claim if succeeds { is_best_first(result) }
  claim if succeeds {
    every chain: Chain {
      result.has(chain) == any line in windows_text.without_mark(list).split('\n') {
        parse_line(line) returns found and found == chain
      }
    }
  }

  if windows_text.is_utf16(list) { fail BadLine { number: 1, problem: :utf16 } }

  var listed = List<Chain>()
  for index, line in windows_text.without_mark(list).split('\n') {
    found = parse_line(line) catch problem { fail BadLine { number: index + 1, problem } }
    if found is some(chain) { listed.push(chain) }
  }

  best_first(listed)
}

// Returns none for an empty line or a comment.
fn parse_line(line: [u8]) -> Chain? fails Problem {
  content = windows_text.without_carriage_return(line).trim_chars(blanks)
  if content.is_empty() or content.starts_with("#") { return none }

  // The name may hold commas, so it's taken off before the rest is split.
  text = content.utf8() else fail :not_a_chain
  ("", some(after_quote)) = text.cut('"') else fail :not_a_chain
  (name, some(after_name)) = after_quote.cut('"') else fail :not_a_chain
  if not snapshot_files.is_valid_name(name) { fail :bad_name }
  numbers = after_name.trim_chars(blanks).strip_prefix(",") else fail :not_a_chain

  (root_text, offsets_text) = numbers.cut(',')
  root = parse_number(root_text, max_root) else fail :bad_root
  var offsets = List<Offset>()
  if offsets_text is some(fields) {
    for field in fields.split(',') {
      offset = parse_number(field, 0xffff_ffff) else fail :bad_offset
      if offsets.size == max_offsets { fail :too_many_offsets }
      offsets.push(Int(offset))
    }
  }

  Chain { module_name: name, root: Int(root), offsets }
}

fn parse_number(field: Str, limit: u64) -> u64? {
  number = try hex.parse(field.trim_chars(blanks))
  if number <= limit { number } else { none }
}

fn best_first(take listed: List<Chain>) -> List<Chain> {
  claim is_best_first(result)
  claim every chain: Chain { result.has(chain) == (old listed).has(chain) }

  var sorted = listed
  sorted.sort_by(chain => sort_key(chain))
  prove every j in 0..sorted.size {
    every i in 0..j { not (sort_key(sorted[j]) < sort_key(sorted[i])) }
  }

  // Only equal chains have equal keys, so the keys then ascend strictly.
  sorted.dedup()
  prove every j in 0..sorted.size {
    every i in 0..j { sort_key(sorted[i]) < sort_key(sorted[j]) }
  }

  prove every j in 0..sorted.size {
    every i in 0..j { sorted[i].comes_before(sorted[j]) }
  } by {
    keys_are_in_order(sorted[i], sorted[j])
  }

  sorted
}

// `Chain.comes_before` as a key, so that each sum is worked out only once.
fn sort_key(chain: Chain) -> (Int, i128, Str, Int, [Offset]) {
  sum = chain.offsets.sum(offset => i128(offset))
  (chain.offsets.size, sum, chain.module_name, chain.root, chain.offsets)
}

proof fn keys_are_in_order(a: Chain, b: Chain) {
  claim if sort_key(a) < sort_key(b) { a.comes_before(b) }
}
