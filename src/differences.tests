const lipstick = "Velvet Matte Lipstick; shade: Ruby; label: English; ships to: Norway"

fn round_trip(anchor: [u8], row: [u8]) -> List<u8>? { apply(anchor, Encoder(anchor).encode(row)) }

test "the format, worked by hand" {
  encoder = Encoder(lipstick)
  expect encoder.encode(lipstick) == [0, 0, 68]
  expect encoder.encode(lipstick.replace("Ruby", "Coral"))
    == [0, 0, 30, 5, 'C', 'o', 'r', 'a', 'l', 34, 34]
  expect encoder.encode("new") == [3, 'n', 'e', 'w', 0, 0]
  expect encoder.encode("").is_empty()
}

test "text that has moved is copied, and not stored again" {
  expect Encoder(lipstick).encode(lipstick[35..] + lipstick[..35]) == [0, 35, 33, 0, 0, 35]
}

test "one change in a text that repeats itself takes two steps" {
  anchor = "0123456789".repeat(10)
  row = anchor[..55] + "x" + anchor[56..]
  expect Encoder(anchor).encode(row) == [0, 0, 55, 1, 'x', 56, 44]
}

test "a difference that's cut short or reaches outside its anchor is refused" {
  expect apply("abc", [0, 1, 2]) == "bc".bytes
  expect apply("abc", [0, 1, 3]) is none
  expect apply("abc", [0, 4, 0]) is none
  expect apply("abc", [2, 'x']) is none
  expect apply("abc", [0, 1]) is none
  expect apply("abc", [0, 0xff, 0xff, 0xff, 0xff, 0xff, 0xff, 0xff, 0xff, 0xff, 1, 1]) is none
}

test "any row reads back from any anchor" (anchor: List<u8>, row: List<u8>) {
  expect round_trip(anchor, row) == row
}

test "a row that's spliced from its anchor reads back" (splices: List<(List<u8>, u8, u8)>) {
  var row = List<u8>()
  for (new_text, from, size) in splices {
    row.extend(new_text)
    row.extend(lipstick.bytes[Int(from) % lipstick.size..].first_items(size))
  }

  expect round_trip(lipstick, row) == row
}
