// Picks pieces of a text by their contents, so that similar texts tend to pick the same ones.
// The search finds anchors by them, and a review finds clusters of rows.
//
// Every run of eight bytes is hashed, and the samples are the lowest hashes. They're kept in the
// file, so a change to how they're picked is a change to its format.
import splitmix

pub type Sample = u32

const piece_size = 8
const max_samples = 16

// The samples that a row looks for an anchor by, lowest first.
pub fn of_row(text: [u8]) -> List<Sample> {
  var lowest = List<Sample>()
  for at in 0..text.size - piece_size + 1 {
    sample = u32.wrap(splitmix.mix(text.load_le64(at) +% splitmix.increment))
    if lowest.size == max_samples and sample >= lowest[max_samples - 1] { continue }
    index = lowest.partition_point(kept => kept < sample)
    if lowest.get(index) != sample {
      lowest.insert(index, sample)
      lowest.truncate(max_samples)
    }
  }

  lowest
}

// The samples that an anchor is listed under. A short one has fewer, or its listing would take
// more room than it does.
pub fn of_anchor(text: [u8]) -> List<Sample> { of_row(text).first_items(4 + text.size / 64) }

// Sorts texts into numbered clusters, without comparing each with all the others.
pub type Clustering {
  leaders: List<List<Sample>> = [],       // the samples of each cluster's first text
  first_with: Map<Sample, Size> = Map(),  // the first cluster whose leader has a sample
}

pub fn Clustering.new() -> Clustering { Clustering {} }

// Returns the cluster whose leader has the most of this text's samples, if that's at least half of
// them. Otherwise the text leads a new cluster.
pub fn Clustering.place(edit self, text: [u8]) -> Size {
  own = of_row(text)
  met = Set.of(own.filter_map(sample => copy @first_with.get(sample))).keys()
  scores = met.map(cluster => (cluster, own.count(sample => @leaders[cluster].has(sample))))
  if scores.max_by(((_, shared)) => shared) is some((cluster, shared)) and 2 * shared >= own.size {
    return cluster
  }

  for sample in own { _ = @first_with.get_or_insert(sample, @leaders.size) }
  @leaders.push(own)
  @leaders.size - 1
}
