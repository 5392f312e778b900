import splitmix
import ./catalog

fn shared_count(row: [u8], anchor: [u8]) -> Size {
  wanted = of_row(row)
  of_anchor(anchor).count(sample => wanted.has(sample))
}

test "the samples are the lowest hashes, each once" (piece: List<u8>) {
  text = piece + piece
  all = List.filled_by(
    max(text.size - 7, 0),
    at => u32.wrap(splitmix.mix(text.load_le64(at) +% splitmix.increment)),
  )
  expect of_row(text) == Set.of(all).keys().sorted().first_items(16)
}

test "a product shares more samples with its own variants than with other products" {
  for product in 0..50 {
    anchor = catalog.record(product, 0, 0)
    expect shared_count(catalog.record(product, 0, 1), anchor)
      > shared_count(catalog.record(product + 1, 0, 0), anchor)
  }
}

test "text that's put in front doesn't change the samples of the rest" {
  text = catalog.prose(1, 1000)
  expect shared_count("new" + text, text) >= 13
}

test "texts are clustered with the first one that's much like them" {
  var clustering = Clustering()
  for variant in 0..3 {
    for product in 0..100 {
      expect clustering.place("{catalog.prose(product, 200)}; shade {variant}") == product
    }
  }

  // A text with no samples is like no other.
  for cluster in 100..103 { expect clustering.place("short") == cluster }
}
