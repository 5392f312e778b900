// The rules for which rows are stored together, and the numbers in them.
//
// search.stet uses them to find a row an anchor, remedies.stet when an anchor goes away, and
// reviews.stet when rows have drifted. Each of those has its own limit on how many rows or
// anchors it tries, and review_timing.stet says when a review is due.

// The half rule: a row is only stored as a difference if that takes at most half its size.
pub fn is_worth_storing(difference: [u8], text: [u8]) -> Bool { 2 * difference.size <= text.size }

// A later anchor has to save over one part in this many of the difference from an older one.
const later_anchor_margin = 8

// If a few bytes decided, rows that are alike would scatter among families, and no review would see
// enough of them to give them an anchor of their own.
pub fn beats_older_anchor(difference: [u8], from_older: [u8]) -> Bool {
  difference.size < from_older.size - from_older.size / later_anchor_margin
}

// A text is far longer than another if it's over this many times the size, and this many bytes
// more.
const far_longer_ratio = 16
const far_longer_margin = 4096

// Comparing two texts takes as long as the longer one needs, so work that's meant to be in
// proportion to the other has to allow for this.
pub fn is_far_longer(text: [u8], other: [u8]) -> Bool {
  text.size > far_longer_ratio * other.size + far_longer_margin
}

// A row has drifted if its difference is over one part in this many of its anchor's size.
const drift_margin = 8

// A row that hasn't drifted has little to gain from a new anchor.
pub fn has_drifted(difference: [u8], anchor: [u8]) -> Bool {
  drift_margin * difference.size > anchor.size
}

// In a review, a row goes with a new anchor if that at least halves its difference.
pub fn is_worth_moving(new_difference: [u8], old_difference: [u8]) -> Bool {
  2 * new_difference.size <= old_difference.size
}

// About what a new anchor's record and its listings under its samples take, beyond its text.
const anchor_overhead = 200

// A review only makes a new anchor if the rows then take fewer bytes, with that overhead counted.
pub fn is_worth_an_anchor(size_with: Int, size_without: Int) -> Bool {
  size_with + anchor_overhead < size_without
}
