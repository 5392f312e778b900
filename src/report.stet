// How the rows are stored, and what that saves.
import ./records { Records }
import ./store

pub data Report {
  whole_rows: Int = 0,
  differences: Int = 0,
  hidden_copies: Int = 0,
  row_bytes: Int = 0,     // what the rows would take if each were stored whole
  stored_bytes: Int = 0,  // anchors, hidden or not, and differences
  file_bytes: Int,        // with keys, indexes and spare room
  free_bytes: Int,        // in pages that are waiting to be used again
}

pub fn measure(edit records: Records) -> Report {
  (file_bytes, free_bytes) = records.file_usage()
  var report = Report { file_bytes, free_bytes }
  for (_, anchor) in records.all_anchors() {
    report.stored_bytes += anchor.text.size
    if anchor.owner is none { report.hidden_copies += 1 }
  }

  for (_, row) in records.all_rows() {
    report.row_bytes += store.text_of(edit records, row).size
    match row {
      :whole(_) => report.whole_rows += 1
      :difference(_, changes) => {
        report.differences += 1
        report.stored_bytes += changes.size
      }
    }
  }

  report
}

// It's rounded toward zero, so 100.0% never stands for a little less.
fn percentage(part: Int, whole: Int) -> Text {
  if whole == 0 { return "" }
  tenths = (1000 * part / whole).abs()
  "  ({if part < 0 { "-" } else { "" }}{tenths / 10}.{tenths % 10}%)"
}

fn line(label: Str, number: Int, note: Str = "") -> Text {
  "{label.pad_end(16)}{number.with_commas().pad_start(14)}{note}\n"
}

pub fn Report.text(self) -> Text {
  saved = @row_bytes - @stored_bytes
  line("rows", @whole_rows + @differences)
    + line("  whole", @whole_rows)
    + line("  differences", @differences)
    + line("hidden copies", @hidden_copies)
    + line("row bytes", @row_bytes)
    + line("stored bytes", @stored_bytes)
    + line("saved bytes", saved, percentage(saved, @row_bytes))
    + line("file bytes", @file_bytes)
    + line("  free", @free_bytes)
}

// A line for each row: its key, its size, its stored size and its form, with tabs between them.
pub fn listing(edit records: Records) -> Text {
  var out = ""
  for (key, row) in records.all_rows() {
    size = store.text_of(edit records, row).size
    match row {
      :whole(_) => out.add("{key}\t{size}\t{size}\twhole\n")
      :difference(id, changes) => {
        anchor = if records.anchor(id).owner is some(owner) {
          "row {owner}"
        } else {
          "hidden copy {id}"
        }

        out.add("{key}\t{size}\t{changes.size}\tdiffers from {anchor}\n")
      }
    }
  }

  out
}

test percentage {
  0, 0         => ""
  1, 3         => "  (33.3%)"
  9999, 10_000 => "  (99.9%)"
  -1, 200      => "  (-0.5%)"
}
