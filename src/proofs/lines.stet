// The proof that a sheet has the same lines, whichever endings it was saved with.
part of lines

pub data SavedLine { text: List<u8>, has_windows_ending: Bool }

spec fn saved(sheet: [SavedLine]) -> [u8] {
  line = sheet.first() else return []
  line.text + (if line.has_windows_ending { ['\r', '\n'] } else { ['\n'] }) + saved(sheet[1..])
}

// A line that ends in a carriage return of its own needs a Windows ending, which `write` gives it.
pub proof fn endings_are_ignored(sheet: [SavedLine]) {
  require every line in sheet {
    not line.text.has('\n') and (line.has_windows_ending or line.text.last() != '\r')
  }

  decreases sheet.size
  claim lines_in(saved(sheet)) == sheet.map(line => line.text)

  if sheet.first() is some(line) {
    skip_to_is(saved(sheet), 0, '\n', line.text.size + Int(line.has_windows_ending))
    endings_are_ignored(sheet[1..])
  }
}
