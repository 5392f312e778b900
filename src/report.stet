// What `report` and `list` print: how the rows are stored, and what that saves.
part proofs/report

import ./records { Anchor, AnchorId, Contents, Key, Records, Row, is_list_of }
import ./store

pub data Report {
  whole_rows: Int = 0,
  differences: Int = 0,
  hidden_copies: Int = 0,
  row_bytes: Int = 0,     // what the rows would take if each were stored whole
  stored_bytes: Int = 0,  // anchors, hidden or not, and differences
  file_bytes: Int,        // with keys, indexes and spare room
  free_bytes: Int,        // in pages that are waiting to be used again
}

pub fn Report.rows(self) -> Int { @whole_rows + @differences }

spec fn text_size(held: Contents, row: Row) -> Int {
  if store.text_in(held, row) is some(text) { text.size } else { 0 }
}

// Every number but the file's two is true of these records.
pub spec fn is_true_of(report: Report, held: Contents) -> Bool {
  rows = held.rows.entry_list()
  report.whole_rows == rows.sum(entry => Int(entry.value is :whole(_)))
    and report.differences == rows.sum(entry => Int(entry.value is not :whole(_)))
    and report.hidden_copies
      == held.anchors.entry_list().sum(entry => Int(entry.value.owner is none))
    and report.row_bytes == rows.sum(entry => text_size(held, entry.value))
    and report.stored_bytes == store.stored_bytes(held)
}

pub fn measure(edit records: Records) -> Report {
  spec held = old records.contents
  claim if succeeds and records.is_faithful() { is_true_of(result, held) }
  claim identical(records.contents, held)
  claim if records.is_faithful() { (old records).is_faithful() }

  usage = records.file_usage()
  var report = Report { file_bytes: usage.file_bytes, free_bytes: usage.free_bytes }
  anchors = records.all_anchors()
  for at, (_, anchor) in anchors {
    invariant report.stored_bytes == anchors[..at].sum(pair => pair.1.text.size)
    invariant report.hidden_copies == anchors[..at].sum(pair => Int(pair.1.owner is none))

    report.stored_bytes += anchor.text.size
    if anchor.owner is none { report.hidden_copies += 1 }
  }

  rows = records.all_rows()
  for at, (_, row) in rows {
    // Each number is true of the rows so far.
    invariant identical(records.contents, held)
    invariant report.whole_rows == rows[..at].sum(pair => Int(pair.1 is :whole(_)))
    invariant report.differences == rows[..at].sum(pair => Int(pair.1 is not :whole(_)))
    invariant report.stored_bytes
      == anchors.sum(pair => pair.1.text.size)
        + rows[..at].sum(pair => store.difference_size(pair.1))
    invariant if records.is_faithful() {
      is_list_of(held.rows, rows)
        and is_list_of(held.anchors, anchors)
        and report.row_bytes == rows[..at].sum(pair => text_size(held, pair.1))
    }

    report.row_bytes += store.text_of(edit records, row).size
    match row {
      :whole(_) => report.whole_rows += 1
      :difference(_, difference) => {
        report.differences += 1
        report.stored_bytes += difference.size
      }
    }
  }

  proof if records.is_faithful() {
    sum_of_anchors(held, anchors, anchor => anchor.text.size)
    sum_of_anchors(held, anchors, anchor => Int(anchor.owner is none))
    sum_of_rows(held, rows, row => Int(row is :whole(_)))
    sum_of_rows(held, rows, row => Int(row is not :whole(_)))
    sum_of_rows(held, rows, row => store.difference_size(row))
    sum_of_rows(held, rows, row => text_size(held, row))
  }

  report
}

// It's rounded toward zero, so 100.0% never stands for a little less.
fn percentage(part: Int, whole: Int) -> Text {
  if whole == 0 { return "" }
  tenths = (1000 * part / whole).abs()
  "  ({if part < 0 { "-" } else { "" }}{tenths / 10}.{tenths % 10}%)"
}

fn line(label: Str, number: Int, note: Str = "") -> Text {
  "{label.pad_end(16)}{number.with_commas().pad_start(14)}{note}\n"
}

pub fn Report.text(self) -> Text {
  saved = @row_bytes - @stored_bytes
  on_disk = @row_bytes - @file_bytes
  line("rows", @rows())
    + line("  whole", @whole_rows)
    + line("  differences", @differences)
    + line("hidden copies", @hidden_copies)
    + line("row bytes", @row_bytes)
    + line("stored bytes", @stored_bytes)
    + line("saved bytes", saved, percentage(saved, @row_bytes))
    + line("file bytes", @file_bytes)
    + line("  free", @free_bytes)
    + line("saved on disk", on_disk, if on_disk > 0 { percentage(on_disk, @row_bytes) } else { "" })
}

// A line for each row: its key, its size, its stored size and its form, with tabs between them.
pub fn listing(edit records: Records) -> Text {
  var out = ""
  for (key, row) in records.all_rows() {
    size = store.text_of(edit records, row).size
    match row {
      :whole(_) => out.add("{key}\t{size}\t{size}\twhole\n")
      :difference(id, difference) => {
        anchor = if records.anchor(id).owner is some(owner) {
          "row {owner}"
        } else {
          "hidden copy {id}"
        }

        out.add("{key}\t{size}\t{difference.size}\tdiffers from {anchor}\n")
      }
    }
  }

  out
}

test percentage {
  0, 0         => ""
  1, 3         => "  (33.3%)"
  9999, 10_000 => "  (99.9%)"
  -1, 200      => "  (-0.5%)"
}

test "what's saved on disk has a percentage only if it's above 0" {
  (row_bytes, last_line) = each(
    (0, "saved on disk          -32,768"),
    (32_767, "saved on disk               -1"),
    (32_768, "saved on disk                0"),
    (32_769, "saved on disk                1  (0.0%)"),
    (100_000, "saved on disk           67,232  (67.2%)"),
  )

  expect Report { row_bytes, file_bytes: 32_768, free_bytes: 0 }.text().ends_with("\n{last_line}\n")
}
