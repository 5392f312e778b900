// Lemmas that turn a sum over a list of the records into one over the store.
part of report

proof fn sum_of_rows(held: Contents, rows: [(Key, Row)], term: fn(Row) -> Int) {
  require is_list_of(held.rows, rows)
  claim rows.sum(pair => term(pair.1)) == held.rows.entry_list().sum(entry => term(entry.value))

  store.sum_by_list(
    held.rows,
    entry => term(entry.value),
    rows,
    pair => pair.0,
    pair => term(pair.1),
  )
}

proof fn sum_of_anchors(held: Contents, anchors: [(AnchorId, Anchor)], term: fn(Anchor) -> Int) {
  require is_list_of(held.anchors, anchors)
  claim anchors.sum(pair => term(pair.1))
    == held.anchors.entry_list().sum(entry => term(entry.value))

  store.sum_by_list(
    held.anchors,
    entry => term(entry.value),
    anchors,
    pair => pair.0,
    pair => term(pair.1),
  )
}
