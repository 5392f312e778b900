// Lemmas for the proof that a difference spells its row.
part of differences

spec fn step_bytes(new_text: [u8], from: Size, size: Size) -> List<u8> {
  leb128.encoding(new_text.size) + new_text + leb128.encoding(from) + leb128.encoding(size)
}

proof fn step_reads_back(anchor: [u8], new_text: [u8], from: Size, size: Size) {
  require from + size <= anchor.size, new_text.size <= 1 << 56
  claim spelled(anchor, step_bytes(new_text, from, size)) == new_text + anchor[from..from + size]
}

proof fn number_ignores_what_follows(input: [u8], more: [u8]) {
  require leb128.end(input, 0) > 0
  claim leb128.end(input + more, 0) == leb128.end(input, 0)
  claim leb128.first(input + more) == leb128.first(input) by { unfold leb128.value 11 }
}

// Two differences that are joined spell their two texts, joined.
proof fn spells_in_parts(anchor: [u8], first: [u8], second: [u8]) {
  require spelled(anchor, first) is not none
  decreases first.size
  claim if spelled(anchor, first) is some(start) and spelled(anchor, second) is some(end) {
    spelled(anchor, first + second) == start + end
  }

  if first.size > 0 {
    text_end = leb128.end(first, 0) + Int(leb128.first(first))
    from_onward = first[text_end..]
    size_onward = from_onward[leb128.end(from_onward, 0)..]
    rest = size_onward[leb128.end(size_onward, 0)..]
    number_ignores_what_follows(first, second)
    number_ignores_what_follows(from_onward, second)
    number_ignores_what_follows(size_onward, second)
    spells_in_parts(anchor, rest, second)
  }
}
