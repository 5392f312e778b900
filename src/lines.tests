test "what's written reads back" (rows: List<Line>) {
  var out = List<u8>()
  for row in rows { write(edit out, row.key, row.text) }
  expect parse(out) == rows
}

test "wherever an export is cut, it gives whole rows or names the unfinished line" (
  rows: List<Line>,
) {
  var out = List<u8>()
  for at, row in rows {
    start = out.size
    write(edit out, row.key, row.text)
    for end in start + 1..out.size {
      var refusal: BadLine? = none
      _ = parse(out[..end]) catch e { refusal = e }
      expect refusal is some(bad)
        and bad.number == at + 1
        and bad.problem.message.contains("cut off")
    }

    expect parse(out) == rows[..at + 1]
  }
}

test "a row is taken as it stands" {
  expect parse("\u{feff}a\tx\\n\ty\r\nb\t\n\tc\tMQoy\nd\tlast\n") == [
    Line { key: "a", text: "x\\n\ty".bytes },
    Line { key: "b", text: [] },
    Line { key: "c", text: "1\n2".bytes },
    Line { key: "d", text: "last".bytes },
  ]
}

test "just the one carriage return before a line feed is dropped" {
  expect parse("a\t\r\nb\t\r\r\nc\t\rx\ry\r\r\r\nd\tx\r\t\n\te\tDQo=\r\n") == [
    Line { key: "a", text: [] },
    Line { key: "b", text: "\r".bytes },
    Line { key: "c", text: "\rx\ry\r\r".bytes },
    Line { key: "d", text: "x\r\t".bytes },
    Line { key: "e", text: "\r\n".bytes },
  ]
}

test "a Windows ending doesn't make a bad line good" {
  expect parse("a\tx\r\n\r\nb\ty\r\n") fails BadLine { number: 2, problem: :no_tab }
  expect parse("\u{feff}\r\n") fails BadLine { number: 1, problem: :no_tab }
  expect parse("a\r\tx\r\n") fails BadLine { number: 1, problem: :bad_key }
  expect parse("a\tx\n\rb\ty\n") fails BadLine { number: 2, problem: :bad_key }
  expect parse("\ta\tMQoy\r\r\n") fails BadLine { number: 1, problem: :bad_base64 }
  expect parse("a\tx\rb\ty\r") fails BadLine { number: 1, problem: :cut_off }
  expect parse("a\tx\r\n\r") fails BadLine { number: 2, problem: :cut_off }
}

test "carriage returns and line feeds read back, wherever they are in a row" {
  pieces = ["", "\r", "\n", "\t", "x"]
  row = Line { key: "a", text: "{each(pieces)}{each(pieces)}{each(pieces)}".bytes }
  var out = List<u8>()
  write(edit out, row.key, row.text)
  expect parse(out) == [row]
}

test "a bad line is named" {
  expect parse("a\tx\n\nb\ty") fails BadLine { number: 2, problem: :no_tab }
  expect parse("\t\tx\n") fails BadLine { number: 1, problem: :bad_key }
  expect parse("a\tx\n\u{feff}b\ty\n") fails BadLine { number: 2, problem: :bad_key }
  expect parse("\ta\t!\n") fails BadLine { number: 1, problem: :bad_base64 }
}

test "an unfinished last line may be cut off, whatever else is wrong with it" {
  line = each("b\ty", "b\ty\r", "no tab", "\t\tx", "\tb\t!", " ", "\u{feff}")
  expect parse("a\tx\n{line}") fails BadLine { number: 2, problem: :cut_off }
  expect parse(records.byte_order_mark.bytes[..2]) fails BadLine { number: 1, problem: :cut_off }
}

test "a line whose key was left blank isn't taken for base64" {
  expect parse("a\tRuby\tJapan\n\tNude\tNorway\n") fails BadLine { number: 2, .. }
  expect parse("\tRuby\tPeru\n") fails BadLine { number: 1, .. }

  // This one spells a row that ends in a carriage return.
  expect parse("\tRuby\tIRAN\r\n") fails BadLine { number: 1, .. }
}

const cells = ["", "Ruby", "Norway", "Cocoa", "Cocoa\r", "anti-age", "12", "MQoy", "Cg==", "Cg"]

test "a line is only accepted if it's just what its row would be written as, but for its ending" {
  line = "{each(cells)}\t{each(cells)}\t{each(cells)}\n"
  rows = parse(line) catch _ { return }
  var out = List<u8>()
  for row in rows { write(edit out, row.key, row.text) }

  // None of these rows ends in a carriage return, so none is written with a Windows ending.
  expect out == line.replace("\r\n", "\n").bytes
}

type Reading = rows(List<Line>) | refused(BadLine)

fn reading_of(input: Str) -> Reading {
  :rows(parse(input) catch e { return :refused(e) })
}

test "a sheet gives the same rows or the same refusal, whichever ending each line has" {
  sheet = ["", "a", "a\t", "a\tx", "a\t\rx\ty", "a\r\tx", "\ta\tMQoy", "\ta\tPeru"]
  (mark, first, second) = (each("", "\u{feff}"), each(sheet), each(sheet))
  expect reading_of("{mark}{first}{each("\n", "\r\n")}{second}{each("\n", "\r\n")}")
    == reading_of("{mark}{first}\n{second}\n")
}
