// Finds the anchor that a text differs least from.
import ./delta { Encoder }
import ./records { AnchorId, Records, Row }
import ./samples

// These keep a search's work the same however many anchors there are.
const max_anchors_per_sample = 32
const max_comparisons = 8

// Returns the anchors that share the most samples with `text`. A sample has one vote to divide
// among its anchors, so wording that every row has counts for little.
fn likely_anchors(edit records: Records, text: [u8]) -> List<AnchorId> {
  var votes = Map<AnchorId, F64>()
  for sample in samples.of_row(text) {
    ids = records.anchors_with(sample, max_anchors_per_sample)
    for id in ids { votes.get_or_insert(id, 0.0) += 1.0 / F64(ids.size) }
  }

  votes.keys().sorted_by(id => -votes[id]).first_items(max_comparisons)
}

// Returns `text` as a difference, or none if no anchor that was found would halve its size.
// `previous` is the anchor that the row had before this edit, which is always tried.
pub fn best_difference(edit records: Records, text: [u8], previous: AnchorId?) -> Row? {
  var ids = likely_anchors(edit records, text)
  if previous is some(id) { ids.push_unique(id) }

  var best: Row? = none, size_to_beat = text.size / 2 + 1
  for id in ids {
    anchor = records.anchor(id)
    delta = Encoder(anchor.text).encode(text)
    if delta.size < size_to_beat {
      size_to_beat = delta.size
      best = :difference(id, delta)
    }
  }

  best
}
