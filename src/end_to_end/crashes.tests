// A change is all or nothing, whichever file operation meets a kill, a power loss or a failing
// disk.
import server/scenarios { check_all_or_nothing, read_file_bytes }
import ../catalog
import ../main
import ./machine { output_of, with_store }
import ./stores { put_hub, leave_free_pages }

test "whatever fails as a store is made, it's whole or isn't there" with scenarios {
  scenarios.run(main.main, autostart: false, () => {
    check_all_or_nothing("s init", reads: ["s check"])
  })
}

test "whatever fails, a row that grows the file is there or isn't" with scenarios {
  with_store(() => {
    _ = output_of("put a one")
    check_all_or_nothing("s put b", "0123456789".repeat(900), reads: ["s export", "s check"])
  })
}

test "whatever fails as an anchor is hidden, no dependent is stranded" with scenarios {
  with_store(() => {
    put_hub()
    check_all_or_nothing("s put hub other", reads: ["s export", "s check"])
  })
}

// Enough dependents of `shade0` that promoting one of them changes several pages.
fn import_shades() {
  rows = List.filled_by(120, i => "shade{i}\t{catalog.record(1, 0, min(i, 1))}; batch {i}\n")
  _ = output_of("import", rows.join(""))
}

test "whatever fails as a dependent is promoted, no other is stranded" with scenarios {
  with_store(() => {
    import_shades()
    check_all_or_nothing("s remove shade0", reads: ["s export", "s check"])
    expect read_file_bytes("s/pages") is some(pages) and not pages.contains("shade=Ruby")
  })
}

test "whatever fails as an import picks new anchors, it's all there or none is" with scenarios {
  set_time_limit(120s)
  with_store(() => {
    import_shades()
    french = List.filled_by(20, i => "shade{5 * i}\t{catalog.record(1, 1, i)}\n")
    check_all_or_nothing("s import", french.join(""), reads: ["s export", "s check"])
    expect output_of("report").contains("whole                      2\n")
  })
}

test "whatever fails as a store is packed, it's as it was or it's packed" with scenarios {
  with_store(() => {
    put_hub()
    leave_free_pages()
    check_all_or_nothing("s pack", reads: ["s export", "s check", "s list", "s report"])
  })
}

test "whatever fails as packing regroups the rows, none is lost" with scenarios {
  with_store(() => {
    text = catalog.prose(1, 900)
    _ = output_of("put b", text[..300])
    _ = output_of("put a", text)
    leave_free_pages()
    check_all_or_nothing("s pack", reads: ["s export", "s check", "s list", "s report"])
    expect output_of("list").ends_with("differs from row a\n")
  })
}
