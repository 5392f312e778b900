// When a family is reviewed. Each has a countdown, which starts when the family is made or
// reviewed, and goes down as dependents come and go.
import ./family { Family }
import ./grouping
import ./records { AnchorId, Records }

// A review reads every row, so it waits for a number of edits that's in proportion to them. Each
// edit then pays for about this many rows.
const rows_per_edit = 2

// A dependent that's far longer than its anchor delays a review by this many edits for each
// anchor's length in it.
const edits_per_anchor_length = 2

// How many more edits a row would count as if its difference were as long as itself.
const full_drift_weight = 16

// How many edits a dependent counts as when it leaves.
pub const departure_weight = 1

// The same when it comes. One that's far from its anchor counts as several, so drift brings a
// review sooner.
pub fn arrival_weight(difference: [u8], text: [u8]) -> Size {
  1 + full_drift_weight * difference.size / (text.size + 1)
}

fn edits_between_reviews(members: Family) -> Size {
  members.dependents.size / rows_per_edit + members.dependents.sum(dependent => {
    text = family.rebuild(members.anchor, dependent.difference)
    if grouping.is_far_longer(text, members.anchor.text) {
      edits_per_anchor_length * text.size / (members.anchor.text.size + 1)
    } else {
      0
    }
  })
}

pub fn start_countdown(edit records: Records, id: AnchorId, members: Family) {
  records.set_countdown(id, edits_between_reviews(members))
}

// Counts this many edits to an anchor's family. Returns true if a review is then due.
pub fn count_down(edit records: Records, id: AnchorId, weight: Size) -> Bool {
  remaining = records.countdown(id) - weight
  if remaining > 0 { records.set_countdown(id, remaining) }
  remaining <= 0
}
