// The text that `import` reads and `export` writes. Each row is a line, in one of two forms:
//
//     KEY <tab> ROW
//     <tab> KEY <tab> ROW in base64      for a row with a line feed in it
//
// Nothing is escaped, so backslashes, tabs and carriage returns in a row stand for themselves.
// A line's ending is a line feed, along with one carriage return if that comes just before it.
// The last line has an ending too, or input that was cut off would pass for a shorter row.
part proofs/lines

import codec
import ./records { Key }

pub data Line { key: Key, text: List<u8> }

pub table Problem | message: Str {
  cut_off         | "the input may be cut off; if this line is whole, end it with a line feed"
  no_tab          | "expected a key, a tab and a row"
  bad_key         | records.key_rule
  bad_base64      | "the key is blank, or the row isn't base64 with a line feed in it"
}

pub data BadLine { number: Size, problem: Problem }

const base64 = codec.Base64Options { url: false, padded: true }

pub fn write(edit out: List<u8>, key: Key, text: [u8]) {
  if text.has('\n') {
    out.extend("\t{key}\t{codec.base64(text)}\n")
  } else {
    out.extend("{key}\t")
    out.extend(text)

    // Before a plain line feed, the row's own carriage return would be read as part of the ending.
    if text.ends_with("\r") { out.push('\r') }
    out.push('\n')
  }
}

// The finished lines of some input, without their endings.
spec fn lines_in(input: [u8]) -> [[u8]] {
  decreases input.size

  end = input.find('\n') else return []
  size = if end > 0 and input[end - 1] == '\r' { end - 1 } else { end }
  [input[..size]] + lines_in(input[end + 1..])
}

// Returns the first line without its ending, and the input after it, or none if it has no ending.
fn cut_line(input: [u8]) -> ([u8], [u8])? {
  claim if result is some((line, after)) { lines_in(input) == [line] + lines_in(after) }

  (line, after) = input.cut('\n')
  (line.strip_suffix("\r") else line, try after)
}

spec fn spells(line: [u8], row: Line) -> Bool {
  line == row.key.bytes + ['\t'] + row.text
    or line == ['\t'] + row.key.bytes + ['\t'] + codec.base64_encoded(row.text, base64)
}

fn parse_line(line: [u8]) -> Line {
  claim if succeeds { spells(line, result) }

  is_base64 = line.starts_with("\t")
  (name, some(row)) = line[Int(is_base64)..].cut('\t') else fail Problem.no_tab
  key = records.parse_key(name) else fail Problem.bad_key
  if not is_base64 { return Line { key, text: row } }

  // A line whose first cell is blank starts with a tab too, and many a word passes for base64. So
  // this form is only accepted just as `write` gives it.
  text = codec.from_base64_exact(row, base64) else fail Problem.bad_base64
  if not text.has('\n') { fail Problem.bad_base64 }
  Line { key, text }
}

spec fn is_finished(input: [u8]) -> Bool {
  input.is_empty() or input == records.byte_order_mark.bytes or input.last() == '\n'
}

// Spreadsheets start their files with a byte-order mark, which is dropped.
pub fn parse(input: [u8]) -> List<Line> {
  // Input that ends in the middle of a line gives no rows at all.
  claim if succeeds { is_finished(input) }

  // Each row is just what its line spells, so no part of an ending gets into one.
  spec lines = lines_in(input.strip_prefix(records.byte_order_mark) else input)
  claim if succeeds {
    result.size == lines.size and every at, row in result { spells(lines[at], row) }
  }

  var parsed = List<Line>(), rest = input.strip_prefix(records.byte_order_mark) else input
  while not rest.is_empty() {
    invariant if rest.is_empty() { is_finished(input) } else { rest.last() == input.last() }
    invariant parsed.size <= lines.size and lines[parsed.size..] == lines_in(rest)

    number = parsed.size + 1
    (line, after) = cut_line(rest) else fail BadLine { number, problem: :cut_off }
    parsed.push(parse_line(line) catch problem { fail BadLine { number, problem } })
    rest = after
  }

  parsed
}
