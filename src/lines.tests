test "what's written reads back" (rows: List<Line>) {
  var out = List<u8>()
  for row in rows { write(edit out, row.key, row.text) }
  expect parse(out) == rows
}

test "wherever an export is cut, it gives whole rows or names the unfinished line" (
  rows: List<Line>,
) {
  var out = List<u8>()
  for at, row in rows {
    start = out.size
    write(edit out, row.key, row.text)
    for end in start + 1..out.size {
      var refusal: BadLine? = none
      _ = parse(out[..end]) catch e { refusal = e }
      expect refusal is some(bad)
        and bad.number == at + 1
        and bad.problem.message.contains("cut off")
    }

    expect parse(out) == rows[..at + 1]
  }
}

test "a row is taken as it stands" {
  expect parse("\u{feff}a\tx\\n\ty\r\nb\t\n\tc\tMQoy\nd\tlast\n") == [
    Line { key: "a", text: "x\\n\ty\r".bytes },
    Line { key: "b", text: [] },
    Line { key: "c", text: "1\n2".bytes },
    Line { key: "d", text: "last".bytes },
  ]
}

test "a bad line is named" {
  expect parse("a\tx\n\nb\ty") fails BadLine { number: 2, problem: :no_tab }
  expect parse("\t\tx\n") fails BadLine { number: 1, problem: :bad_key }
  expect parse("a\tx\n\u{feff}b\ty\n") fails BadLine { number: 2, problem: :bad_key }
  expect parse("\ta\t!\n") fails BadLine { number: 1, problem: :bad_base64 }
}

test "an unfinished last line may be cut off, whatever else is wrong with it" {
  line = each("b\ty", "b\ty\r", "no tab", "\t\tx", "\tb\t!", " ", "\u{feff}")
  expect parse("a\tx\n{line}") fails BadLine { number: 2, problem: :cut_off }
  expect parse(records.byte_order_mark.bytes[..2]) fails BadLine { number: 1, problem: :cut_off }
}

test "a line whose key was left blank isn't taken for base64" {
  expect parse("a\tRuby\tJapan\n\tNude\tNorway\n") fails BadLine { number: 2, .. }
  expect parse("\tRuby\tPeru\n") fails BadLine { number: 1, .. }
}

const cells = ["", "Ruby", "Norway", "Cocoa", "Cocoa\r", "anti-age", "12", "MQoy", "Cg==", "Cg"]

test "a line is only accepted if it's just what its row would be written as" {
  line = "{each(cells)}\t{each(cells)}\t{each(cells)}\n"
  rows = parse(line) catch _ { return }
  var out = List<u8>()
  for row in rows { write(edit out, row.key, row.text) }
  expect out == line.bytes
}
