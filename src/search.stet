// Finds an anchor that a text differs little from.
import ./differences { Encoder }
import ./grouping
import ./records { AnchorId, Contents, Records, Row }
import ./samples

// These keep a search's work the same however many anchors there are.
const max_anchors_per_sample = 32
const max_most_voted = 8

// Returns the anchors that share the most samples with `text`. A sample has one vote to divide
// among its anchors, so wording that every row has counts for little.
//
// Each sample's oldest anchor is returned too. The votes shift as anchors are added, so by them
// alone, a product's rows that arrive far apart would join different families.
fn likely_anchors(edit records: Records, text: [u8]) -> List<AnchorId> {
  var votes = Map<AnchorId, F64>(), oldest = List<AnchorId>()
  for sample in samples.of_row(text) {
    ids = records.anchors_with(sample, max_anchors_per_sample)
    if ids.first() is some(id) { oldest.push(id) }
    for id in ids { votes.get_or_insert(id, 0.0) += 1.0 / F64(ids.size) }
  }

  Set.of(votes.keys().sorted_by(id => -votes[id]).first_items(max_most_voted) + oldest).keys()
}

// The row is a difference that reads as this text, and takes at most half its size.
pub spec fn fits(held: Contents, row: Row, text: [u8]) -> Bool {
  row is :difference(id, difference)
    and held.anchors.get(id) is some(anchor)
    and differences.spelled(anchor.text, difference) == text
    and 2 * difference.size <= text.size
}

// Returns `text` as a difference, or none if no anchor that was found would halve its size.
// `previous` is the anchor that the row had before this edit, which is always tried.
pub fn best_difference(edit records: Records, text: [u8], previous: AnchorId?) -> Row? {
  claim identical(records.contents, old records.contents)
  claim if records.is_faithful() { (old records).is_faithful() }
  claim if succeeds and records.is_faithful() and result is some(row) {
    fits(records.contents, row, text)
  }

  var ids = likely_anchors(edit records, text)
  if previous is some(id) { ids.push_unique(id) }

  // Ids go up, so this puts the oldest anchor first.
  ids.sort()
  var best: Row? = none
  for id in ids {
    invariant if records.is_faithful() and best is some(row) { fits(records.contents, row, text) }

    anchor = records.anchor(id)

    // It would take far longer to compare than the row, and every other row might try it too.
    if grouping.is_far_longer(anchor.text, text) { continue }
    difference = Encoder(anchor.text).encode(text)
    if not grouping.is_worth_storing(difference, text) { continue }
    if best is not some(:difference(_, older)) or grouping.beats_older_anchor(difference, older) {
      best = :difference(id, difference)
    }
  }

  best
}
