// A difference spells a row in terms of an anchor. It's a run of steps, and each step is:
//
//     varint: the size of the new text
//     the new text
//     varint: where in the anchor to copy from
//     varint: how many bytes to copy
part proofs/differences

import leb128

// The shortest match that's worth a step, and the size of the pieces that are looked up.
const min_match = 8

// A longer anchor has only some of its pieces indexed, evenly spaced, which bounds the memory.
const max_indexed = 1 << 20

// The row that a difference stands for, if it's well formed and stays inside its anchor.
pub spec fn spelled(anchor: [u8], difference: [u8]) -> List<u8>? {
  decreases difference.size

  if difference.size == 0 { return [] }
  text_start = leb128.end(difference, 0)
  text_end = text_start + Int(leb128.first(difference))
  if text_start == 0 or text_end > difference.size { return none }
  from_onward = difference[text_end..]
  if leb128.end(from_onward, 0) == 0 { return none }
  size_onward = from_onward[leb128.end(from_onward, 0)..]
  if leb128.end(size_onward, 0) == 0 { return none }
  from = Int(leb128.first(from_onward))
  to = from + Int(leb128.first(size_onward))
  if to > anchor.size { return none }
  more = try spelled(anchor, size_onward[leb128.end(size_onward, 0)..])
  difference[text_start..text_end] + anchor[from..to] + more
}

data Step { new_text: [u8], from: Size, size: Size }

// Returns the number at the start of `input`, and the bytes after it.
fn read_size(input: [u8]) -> (Size, [u8])? {
  var at = 0
  number = try leb128.read(input, edit at)
  (try Size.of(number), input[at..])
}

// Returns the step at the start of `difference`, and the bytes after it.
fn read_step(difference: [u8]) -> (Step, [u8])? {
  (text_size, text_onward) = try read_size(difference)
  if text_size > text_onward.size { return none }
  (from, size_onward) = try read_size(text_onward[text_size..])
  (size, rest) = try read_size(size_onward)
  (Step { new_text: text_onward[..text_size], from, size }, rest)
}

// Returns the row that `difference` spells, or none if it isn't a difference from this anchor.
pub fn apply(anchor: [u8], difference: [u8]) -> List<u8>? {
  claim result == spelled(anchor, difference)

  var row = List<u8>(), rest = difference
  while not rest.is_empty() {
    invariant if spelled(anchor, rest) is some(more) {
      spelled(anchor, difference) == row + more
    } else {
      spelled(anchor, difference) is none
    }

    (step, after_step) = try read_step(rest)
    if step.from + step.size > anchor.size { return none }
    row.extend(step.new_text)
    row.extend(anchor[step.from..step.from + step.size])
    rest = after_step
  }

  row
}

// An anchor that's ready to have many rows compared with it.
pub type Encoder {
  pub readonly anchor: [u8],
  // For each hash, where the anchor first has a piece with that hash. These are only guesses, so
  // a collision or an unused slot costs space and never changes a row.
  positions: List<Size>,
}

fn slot_of(text: [u8], at: Size, slot_count: Size) -> Size {
  Int((text.load_le64(at) *% 0x9e37_79b9_7f4a_7c15) >> 32) & (slot_count - 1)
}

pub fn Encoder.new(anchor: [u8]) -> Encoder {
  stride = anchor.size / max_indexed + 1
  piece_count = max(anchor.size - min_match + 1, 0).ceil_div(stride)
  var positions = List<Size>.filled(2 << piece_count.bit_width(), 0)
  for piece in reverse 0..piece_count {
    at = piece * stride
    positions[slot_of(anchor, at, positions.size)] = at
  }

  Encoder { anchor, positions }
}

data Match { from: Size, size: Size }

fn match_at(anchor: [u8], from: Size, text: [u8]) -> Match {
  if from > anchor.size { return Match { from: 0, size: 0 } }
  Match { from, size: anchor[from..].common_prefix(text).size }
}

fn common_suffix_size(a: [u8], b: [u8]) -> Size {
  claim result <= min(a.size, b.size) and a[a.size - result..] == b[b.size - result..]

  var size = 0
  while size < min(a.size, b.size) and a[a.size - 1 - size] == b[b.size - 1 - size] { size += 1 }
  size
}

// Looks in the anchor for the start of `text`: at `expected`, and where the hash table points.
fn Encoder.find(self, text: [u8], expected: Size) -> Match {
  require text.size >= min_match
  claim result.from + result.size <= @anchor.size and result.size <= text.size
  claim @anchor[result.from..result.from + result.size] == text[..result.size]

  in_line = match_at(@anchor, expected, text)
  moved = match_at(@anchor, @positions[slot_of(text, 0, @positions.size)], text)
  if moved.size > in_line.size { moved } else { in_line }
}

fn Encoder.put_step(self, edit difference: List<u8>, step: Step) {
  proved require step.from + step.size <= @anchor.size and spelled(@anchor, difference) is not none
  claim if spelled(@anchor, old difference) is some(start) {
    spelled(@anchor, difference)
      == start + step.new_text + @anchor[step.from..step.from + step.size]
  }

  proof step_reads_back(@anchor, step.new_text, step.from, step.size)
  proof spells_in_parts(@anchor, difference, step_bytes(step.new_text, step.from, step.size))
  leb128.put(edit difference, u64(step.new_text.size))
  difference.extend(step.new_text)
  leb128.put(edit difference, u64(step.from))
  leb128.put(edit difference, u64(step.size))
}

// Returns a difference that spells `row`.
pub fn Encoder.encode(self, row: [u8]) -> List<u8> {
  claim spelled(@anchor, result) == row

  // `expected` is where the anchor would be if the new text replaced just as many bytes. Trying it
  // keeps the two in line when the anchor repeats itself.
  var difference = List<u8>(), done = 0, at = 0, expected = 0
  while at + min_match <= row.size {
    invariant spelled(@anchor, difference) == row[..done]

    found = @find(row[at..], expected)
    if found.size >= min_match {
      // The match may have begun at a piece that isn't in the table.
      back = common_suffix_size(@anchor[..found.from], row[done..at])
      @put_step(edit difference, Step {
        new_text: row[done..at - back],
        from: found.from - back,
        size: back + found.size,
      })

      at += found.size
      done = at
      expected = found.from + found.size
    } else {
      at += 1
      expected += 1
    }
  }

  if done < row.size {
    @put_step(edit difference, Step { new_text: row[done..], from: 0, size: 0 })
  }

  difference
}
