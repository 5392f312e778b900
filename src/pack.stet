// The work of `pack`, and what it prints. It regroups a store's rows, unless that would take more
// room, and rewrites the records tightly.
import ./records { Records }
import ./report { Report }
import ./store

pub data Packing { before: Report, after: Report }

pub fn pack(edit records: Records) -> Packing {
  spec was = old records.contents

  // No row is lost, added or changed, and the store is still one that `put` and `remove` cover.
  claim if succeeds and records.is_faithful() {
    store.has_same_rows(was, records.contents)
      and (if store.is_sound(was) { store.is_sound(records.contents) })
      and if store.is_lean(was) { store.is_lean(records.contents) }
  }

  // The stored bytes don't go up, and are reported truly.
  claim if succeeds and records.is_faithful() {
    store.stored_bytes(records.contents) <= store.stored_bytes(was)
      and report.is_true_of(result.before, was)
      and report.is_true_of(result.after, records.contents)
  }

  // Packing writes new checksums and indexes, under which damage would look sound.
  claim before Records.packed(_) { store.check returned _ }
  claim if succeeds { store.check returned _ }

  store.check(edit records)
  before = report.measure(edit records)

  // An old store is allowed to gain a ledger.
  page_limit = records.pages_before_ledger()
  as_grouped = records.packed()
  store.regroup_all(edit records)
  records.replace(records.packed())
  regrouped = report.measure(edit records)
  if regrouped.stored_bytes <= before.stored_bytes and records.pages_before_ledger() <= page_limit {
    return Packing { before, after: regrouped }
  }

  records.replace(as_grouped)
  if records.pages_before_ledger() > page_limit { panic("the same records need no more pages") }
  Packing { before, after: report.measure(edit records) }
}

fn line(label: Str, before: Int, after: Int) -> Text {
  "{label}: {before.with_commas()} before, {after.with_commas()} after\n"
}

pub fn Packing.text(self) -> Text {
  "packed {@after.rows().with_noun("row", "rows")}\n"
    + line("stored bytes", @before.stored_bytes, @after.stored_bytes)
    + line("file bytes", @before.file_bytes, @after.file_bytes)
}
