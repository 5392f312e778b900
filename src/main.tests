// These tests run the real main on a simulated machine.
import codec
import file_details
import io
import sim
import unix { Metadata }
import server/scenarios {
  CommandResult, HostProcess, check_all_or_nothing, check_concurrent, main_host, read_file_bytes,
  remove_file, run_command, start_command, wait, write_file,
}
import ./catalog

// Runs a command on the store `s`, expects it to succeed, and returns what it printed.
fn output_of(arguments: Str, input: [u8] = []) -> Text {
  ran = run_command("s {arguments}", input)
  expect ran.exit_code == 0 and ran.stderr == ""
  ran.stdout
}

fn with_store(scene: fn()) {
  scenarios.run(main, autostart: false, () => {
    _ = output_of("init")
    scene()
  })
}

fn refused(exit_code: Int, message: Str) -> CommandResult {
  CommandResult { exit_code, stderr: "rowdiff: {message}\n" }
}

test "a row can be added, replaced, read and removed" with scenarios {
  with_store(() => {
    _ = output_of("put a one")
    _ = output_of("put b", "two\nlines\r\n")
    _ = output_of("put empty", "")
    _ = output_of("put a three")
    expect output_of("get a") == "three"
    expect output_of("get b") == "two\nlines\r\n"
    expect output_of("get empty") == ""

    _ = output_of("remove a")
    expect run_command("s get a") == refused(1, "there's no row a")
    expect run_command("s remove a") == refused(1, "there's no row a")
  })
}

test "a small catalog goes through both remedies, and is listed" with scenarios {
  lipstick = "Lipstick: castor oil, candelilla wax, shea butter and mica. "
  blush = "Blush: talc, kaolin, zinc stearate, iron oxides, vitamin E; "
  mascara = "Mascara: aqua, beeswax, gum arabic, panthenol, jojoba seeds."
  tint = "Dewy Tint with squalane. Keep out of reach of children. Net 3.5 grams."
  with_store(() => {
    expect output_of(
      "import",
      """
        Kit\t{lipstick}{blush}{mascara}
        Duo-1\t{lipstick}{blush}
        Duo-2\t{blush}{mascara}
        Duo-3\t{mascara}{lipstick}
        Sand\tDraft.
        Ruby\t{tint}
        Coral\t{tint} Coral.
        Sand\tSand blush.

        """,
    ) == "imported 8 rows\n"
    expect output_of("remove Kit")
      == "kept a hidden copy: 192 bytes, against 360 by promoting Duo-1\n"
    expect output_of("put Ruby Discontinued.")
      == "promoted Coral: 77 bytes, against 83 with a hidden copy\n"
    expect output_of("put -- -sale '-10% in May'") == ""
    expect run_command("s init") == refused(2, "s is already a store")
    expect run_command("s get Kit") == refused(1, "there's no row Kit")
    expect output_of("list") == """
      -sale\t11\t11\twhole
      Coral\t77\t77\twhole
      Duo-1\t120\t3\tdiffers from hidden copy 1
      Duo-2\t120\t3\tdiffers from hidden copy 1
      Duo-3\t120\t6\tdiffers from hidden copy 1
      Ruby\t13\t13\twhole
      Sand\t11\t11\twhole

      """
  })
}

test "rows are imported together, and exported in order" with scenarios {
  with_store(() => {
    write_file("in", "b\told\na\tone\nb\ttwo\n")
    expect output_of("import in") == "imported 3 rows\n"
    expect output_of("import", "\tc\tMQoy\n") == "imported 1 row\n"
    expect run_command("s import", "a\tchanged\nd\n")
      == refused(2, "line 2: expected a key, a tab and a row")
    expect run_command("s import nowhere") == refused(4, "\"nowhere\": no such file or folder")
    expect output_of("export") == "a\tone\nb\ttwo\n\tc\tMQoy\n"
  })
}

test "a catalog is edited in key order, and keeps its own export as a row" with scenarios {
  with_store(() => {
    // For each row, which of its six ingredients isn't standard. Every fourth has none.
    varied: List<Int?> = [none, 5, 4, 3, none, 1, 0, 5, none]
    rows = List.filled_by(9, n => {
      cells = List.filled_by(6, at => {
        "ingredient {at}: {if varied[n] == at { "{100 + 7 * n} mg" } else { "standard" }}; "
      })

      "0{n}\t{cells.join("")}sku 0{n}\n"
    })

    write_file("catalog.tsv", rows.join(""))
    expect output_of("import catalog.tsv") == "imported 9 rows\n"
    edited = rows.map(row => row.replace("\t", "\tNew! "))
    backup = edited.join("")
    expect output_of("import", backup) == "imported 9 rows\n"
    expect output_of("put backup", backup) == ""

    discontinued = List.filled_by(5, n => "0{n}\tDiscontinued.\n").join("")
    expect output_of("import", discontinued) == "imported 5 rows\n"
    expect output_of("get backup") == backup
    expect output_of("export")
      == discontinued + edited[5..].join("") + "\tbackup\t{codec.base64(backup)}\n"
    expect output_of("check") == "ok\n"
  })
}

fn cut_off_at(line: Size) -> CommandResult {
  refused(
    2,
    "line {line}: the input may be cut off; if this line is whole, end it with a line feed",
  )
}

test "an import that ends in the middle of a line changes nothing, and says so" with scenarios {
  with_store(() => {
    rows = "Coral\tCoral lipstick. Avoid contact with eyes.\n"
      + "Ruby\tRuby lipstick. Avoid contact with eyes.\n"
    expect output_of("import", rows) == "imported 2 rows\n"
    pages = read_file_bytes("s/pages")

    expect run_command("s import", "Coral\tCoral balm.\nRuby\tRuby lipstick. Avoid con")
      == cut_off_at(2)
    write_file("new.tsv", "Plum\tPlum tint.\nNude\tNude tint.\n\tNote\tYQpi")
    expect run_command("s import new.tsv") == cut_off_at(3)
    expect run_command("s import", "no tab here\nRuby\tRuby lip")
      == refused(2, "line 1: expected a key, a tab and a row")
    expect read_file_bytes("s/pages") == pages

    for nothing in ["", "\u{feff}"] { expect output_of("import", nothing) == "imported 0 rows\n" }
    expect output_of("put Sand", "Sand blush.") == ""
    expect output_of("export") == rows + "Sand\tSand blush.\n"
  })
}

test "an import takes Windows line endings" with scenarios {
  with_store(() => {
    write_file(
      "sheet.tsv",
      "\u{feff}Coral\tCoral lipstick.\r\nRuby\tRuby lipstick.\t3.5 g\r\nBlank\t\r\n",
    )
    expect output_of("import sheet.tsv") == "imported 3 rows\n"
    expect output_of("get Coral") == "Coral lipstick."
    expect output_of("import", "Sand\tSand blush.\n\tNote\tYQpi\r\nPlum\tPlum\rtint.\r\n")
      == "imported 3 rows\n"
    expect output_of("get Note") == "a\nb"

    expect run_command("s import", "Coral\tCoral balm.\r\n\r\nNude\tNude tint.\r\n")
      == refused(2, "line 2: expected a key, a tab and a row")
    expect run_command("s import", "Coral\tCoral balm.\r\nNude\tNude tint.\r") == cut_off_at(2)
    expect output_of("export")
      == "Blank\t\nCoral\tCoral lipstick.\n\tNote\tYQpi\n"
        + "Plum\tPlum\rtint.\nRuby\tRuby lipstick.\t3.5 g\nSand\tSand blush.\n"
  })
}

test "a row keeps its last carriage return until its sheet is imported again" with scenarios {
  with_store(() => {
    _ = output_of("put Coral", "Coral lipstick.\r")
    exported = output_of("export")
    expect exported == "Coral\tCoral lipstick.\r\r\n"
    _ = output_of("import", exported)
    _ = output_of("pack")
    expect output_of("get Coral") == "Coral lipstick.\r"

    _ = output_of("import", "Coral\tCoral lipstick.\r\n")
    expect output_of("get Coral") == "Coral lipstick."
  })
}

test "each kind of failure has its exit code" with scenarios {
  with_store(() => {
    expect run_command("s frobnicate").exit_code == 2
    expect run_command("s init") == refused(2, "s is already a store")
    expect run_command("t put a b") == refused(2, "t isn't a store, but `init` makes one")
    expect run_command("s put '' b") == refused(2, records.key_rule)
    expect run_command("s put 'a\tb' c") == refused(2, records.key_rule)

    var pages = read_file_bytes("s/pages") else panic("init makes it")
    pages[5000] ^= 1
    write_file("s/pages", pages)
    expect run_command("s get a") == refused(3, "s is damaged: page 1 fails its checksum")
  })
}

test "a key that's refused for its byte-order mark is told why" with scenarios {
  with_store(() => {
    joined = run_command("s import", "\u{feff}a\tone\n\u{feff}b\ttwo\n")
    expect joined.exit_code == 2 and joined.stderr.contains("byte-order mark")
  })
}

test "a reader that goes away ends the tool with 141" with scenarios {
  with_store(() => {
    _ = output_of("put a one")
    process = start_command("s get a")
    process.close_output()
    expect process.wait_for_exit(1m) == 141
  })
}

test "whatever fails, a row that grows the file is there or isn't" with scenarios {
  with_store(() => {
    _ = output_of("put a one")
    check_all_or_nothing("s put b", "0123456789".repeat(900), reads: ["s export", "s check"])
  })
}

// The anchor `hub` has three parts, and each of its dependents has two of them.
fn import_hub() {
  parts = List.filled_by(3, seed => catalog.prose(seed, 100))
  _ = output_of("put hub", parts.join(""))
  for i in 0..3 { _ = output_of("put spoke{i}", parts[i] + parts[(i + 1) % 3]) }
}

// Enough dependents of `shade0` that promoting one of them changes several pages.
fn import_shades() {
  rows = List.filled_by(120, i => "shade{i}\t{catalog.record(1, 0, min(i, 1))}; batch {i}\n")
  _ = output_of("import", rows.join(""))
}

test "the remedy is reported, with what each would take" with scenarios {
  with_store(() => {
    import_hub()

    // Hidden, it's 300 bytes and deltas of 4, 4 and 7. Promoted, the deltas would be 106 and
    // 103, which are over half of 200, so all three rows would be whole.
    expect output_of("remove hub")
      == "kept a hidden copy: 315 bytes, against 600 by promoting spoke0\n"
    _ = output_of("put a", catalog.prose(7, 100))
    _ = output_of("put b", catalog.prose(7, 100))
    expect output_of("put a other") == "promoted b: 100 bytes, against 103 with a hidden copy\n"
  })
}

test "the listing and the report, worked by hand" with scenarios {
  with_store(() => {
    expect output_of("report").contains("saved bytes                  0\n")
    import_hub()
    _ = output_of("remove hub")
    _ = output_of("put a", catalog.prose(7, 100))
    _ = output_of("put b", catalog.prose(7, 100) + "!")
    expect output_of("list") == """
      a\t100\t100\twhole
      b\t101\t7\tdiffers from row a
      spoke0\t200\t4\tdiffers from hidden copy 1
      spoke1\t200\t4\tdiffers from hidden copy 1
      spoke2\t200\t7\tdiffers from hidden copy 1

      """
    expect output_of("report") == """
      rows                         5
        whole                      1
        differences                4
      hidden copies                1
      row bytes                  801
      stored bytes               422
      saved bytes                379  (47.3%)
      file bytes              32,768
        free                       0
      saved on disk          -31,967

      """
    expect read_file_bytes("s/pages")?.size == 32_768

    _ = output_of("put long", catalog.prose(8, 9000))
    _ = output_of("remove long")
    expect output_of("report").ends_with("""
      file bytes              49,152
        free                  16,384
      saved on disk          -48,351

      """)
  })
}

// The numbers in some output, in order, without their commas.
fn numbers_in(output: Str) -> List<Int> {
  output.replace(",", "").words().filter_map(word => word.to_int())
}

type Part = Int where 0 <= it < 4
type Parts = List<Part> where 1 <= it.size <= 4
type Rows = List<Parts> where it.size <= 5

test "what a removal prints, the listing and the report all agree" (rows: Rows) with scenarios {
  with_store(() => {
    parts = List.filled_by(4, part => catalog.prose(part, 600))
    _ = output_of("put hub", parts.join(""))
    _ = output_of("put spoke", parts[0] + parts[1] + parts[2])
    var row_total = 1800
    for at, row in rows {
      _ = output_of("put row{at}", row.map(part => copy parts[part]).join(""))
      row_total += 600 * row.size
    }

    listed = output_of("list").lines().map(line => line.split('\t').map(field => copy field))
    family = listed.filter(fields => fields[0] == "hub" or fields[3] == "differs from row hub")
    family_bytes = family.sum(fields => numbers_in(fields[2])[0])
    other_bytes = listed.sum(fields => numbers_in(fields[2])[0]) - family_bytes

    printed = output_of("remove hub")
    [chosen, rejected] = numbers_in(printed) else panic("two sizes are printed")
    is_hidden = printed.starts_with("kept a hidden copy")
    expect if is_hidden { chosen < rejected } else { chosen <= rejected }
    expect family_bytes == if is_hidden { chosen } else { rejected }

    whole = output_of("list").count("\twhole\n")
    stored = other_bytes + chosen
    file = read_file_bytes("s/pages") else panic("init makes it")
    expect numbers_in(output_of("report"))[..8] == [
      rows.size + 1,
      whole,
      rows.size + 1 - whole,
      Int(is_hidden),
      row_total,
      stored,
      row_total - stored,
      file.size,
    ]
  })
}

test "whatever fails as an anchor is hidden, no dependent is stranded" with scenarios {
  with_store(() => {
    import_hub()
    check_all_or_nothing("s put hub other", reads: ["s export", "s check"])
  })
}

test "whatever fails as a dependent is promoted, no other is stranded" with scenarios {
  with_store(() => {
    import_shades()
    check_all_or_nothing("s remove shade0", reads: ["s export", "s check"])
    expect read_file_bytes("s/pages") is some(pages) and not pages.contains("shade=Ruby")
  })
}

test "whatever fails as an import picks new anchors, it's all there or none is" with scenarios {
  set_time_limit(120s)
  with_store(() => {
    import_shades()
    french = List.filled_by(20, i => "shade{5 * i}\t{catalog.record(1, 1, i)}\n")
    check_all_or_nothing("s import", french.join(""), reads: ["s export", "s check"])
    expect output_of("report").contains("whole                      2\n")
  })
}

test "whatever fails as a store is made, it's whole or isn't there" with scenarios {
  scenarios.run(main, autostart: false, () => check_all_or_nothing("s init", reads: ["s check"]))
}

test "a changed or missing byte is found, and is never read as a row" (position: u32, cuts: Bool)
    with scenarios {
  with_store(() => {
    import_hub()
    _ = output_of("put long", catalog.prose(8, 5000))
    _ = output_of("remove long")
    rows = output_of("export")
    var pages = read_file_bytes("s/pages") else panic("init makes it")
    at = Int(position) * 1021 % pages.size
    if cuts { pages.truncate(at) } else { pages[at] ^= 0x10 }
    write_file("s/pages", pages)

    expect run_command("s pack").exit_code == 3 and read_file_bytes("s/pages") == pages
    expect run_command("s check").exit_code == 3
    exported = run_command("s export")
    expect exported == CommandResult { stdout: rows }
      or (exported.exit_code == 3 and exported.stdout == "")
  })
}

// What a store held after one of its commits.
data Snapshot { pages: List<List<u8>>, rows: Text }

fn snapshot() -> Snapshot {
  file = read_file_bytes("s/pages") else panic("init makes it")
  Snapshot {
    pages: file.chunks(store_folder.page_size).map(page => copy page),
    rows: output_of("export"),
  }
}

// Rows and anchors are replaced, a chain is rewritten in place, and the file grows and frees pages.
fn history() -> List<Snapshot> {
  import_hub()
  _ = output_of("put long", catalog.prose(8, 5000))
  [
    ("put spoke0", catalog.prose(0, 100)),
    ("put long", catalog.prose(9, 5000)),
    ("remove hub", ""),
  ].map(((command, row)) => {
    _ = output_of(command, row)
    snapshot()
  })
}

test "a sound page from an earlier commit is found, and is never read as a row" with scenarios {
  with_store(() => {
    [first, second, latest] = history() else panic("there are three commits")
    for earlier in [first, second] {
      for number, stale in earlier.pages {
        if stale == latest.pages[number] { continue }
        var pages = copy latest.pages
        pages[number] = stale
        write_file("s/pages", pages.join([]))

        exported = run_command("s export")
        expect exported == CommandResult { stdout: latest.rows }
          or (exported.exit_code == 3 and exported.stdout == "")
        expect run_command("s check").exit_code == 3

        // A later change doesn't make the page pass for a current one.
        expect run_command("s pack").exit_code == 3
        _ = run_command("s put other row")
        expect run_command("s check").exit_code == 3
      }
    }
  })
}

type Commit = Int where 0 <= it < 3

// Each page is copied at a time of its own, and so is the file's size.
test "a copy made during changes has one commit's rows, or is damaged" (
  size_from: Commit,
  pages_from: [Commit; 16],
) with scenarios {
  with_store(() => {
    commits = history()
    pages = List.filled_by(commits[size_from].pages.size, number => {
      copy (commits[pages_from[number]].pages.get(number) else commits[size_from].pages[number])
    })

    write_file("s/pages", pages.join([]))
    is_whole = commits.any(commit => commit.pages == pages)
    expect run_command("s check").exit_code == if is_whole { 0 } else { 3 }
    exported = run_command("s export")
    expect commits.any(commit => exported == CommandResult { stdout: commit.rows })
      or (not is_whole and exported.exit_code == 3 and exported.stdout == "")
  })
}

// Leaves a journal in the store, by a change that has room for that but not for its new pages.
fn interrupt_a_change() {
  main_host().edit_disk((edit disk) => disk.free_bytes = 60_000)
  expect run_command("s put huge", catalog.prose(20, 100_000)).exit_code == 4
  main_host().edit_disk((edit disk) => disk.free_bytes = 1_000_000)
  expect read_file_bytes("s/journal") is not none
}

test "pages that are put back beside a later journal aren't ruined by it" with scenarios {
  with_store(() => {
    _ = output_of("put long", catalog.prose(8, 5000))
    backup = read_file_bytes("s/pages") else panic("init makes it")
    _ = output_of("put long", catalog.prose(9, 5000))
    interrupt_a_change()
    write_file("s/pages", backup)

    expect run_command("s put a one").exit_code == 3
    expect read_file_bytes("s/pages") == backup
  })
}

table Change | arguments: Str {
  add        | "s put a one"
  replace    | "s put spoke1 two"
  remove     | "s remove long"
  nothing    | "s import"
  pack       | "s pack"
}

test "a journal is either undone into a sound store, or left with its pages as they were"
    with scenarios {
  (journal_from, pages_from, made) = (each(0..3), each(0..3), each(Change.all))
  with_store(() => {
    commits = history()
    write_file("s/pages", commits[journal_from].pages.join([]))
    interrupt_a_change()
    write_file("s/pages", commits[pages_from].pages.join([]))
    files = (read_file_bytes("s/pages"), read_file_bytes("s/journal"))

    is_sound = run_command("s check").exit_code == 0
    expect is_sound or journal_from != pages_from
    expect run_command(made.arguments).exit_code == if is_sound { 0 } else { 3 }
    if is_sound {
      expect output_of("check") == "ok\n" and read_file_bytes("s/journal") is none
    } else {
      expect (read_file_bytes("s/pages"), read_file_bytes("s/journal")) == files
    }
  })
}

fn leave_free_pages() {
  _ = output_of("put long", catalog.prose(8, 9000))
  _ = output_of("remove long")
}

test "packing gives spare room back, and says how much" with scenarios {
  with_store(() => {
    expect output_of("pack")
      == "packed 0 rows\nstored bytes: 0 before, 0 after\nfile bytes: 32,768 before, 32,768 after\n"
    about = "Velvet Matte Lipstick. Ingredients: castor oil, candelilla wax, shea butter, mica."
    rows =
      "Plum\t{about} Shade: Plum. Store below 25 C.\nRuby\t{about} Shade: Ruby. Store below 25 C.\n"
    _ = output_of("import", "Leaflet\t{catalog.prose(1, 7900)}\n{rows}")
    _ = output_of("remove Leaflet")
    expect output_of("pack") == """
      packed 2 rows
      stored bytes: 123 before, 123 after
      file bytes: 45,056 before, 32,768 after

      """
    expect output_of("report") == """
      rows                         2
        whole                      1
        differences                1
      hidden copies                0
      row bytes                  226
      stored bytes               123
      saved bytes                103  (45.5%)
      file bytes              32,768
        free                       0
      saved on disk          -32,542

      """
    expect read_file_bytes("s/pages")?.size == 32_768
    expect output_of("export") == rows

    _ = output_of("remove Plum")
    expect output_of("pack").starts_with("packed 1 row\n")
    expect run_command("other pack") == refused(2, "other isn't a store, but `init` makes one")
  })
}

// Every page is sound, but there's a countdown for an anchor that doesn't exist.
fn pages_whose_records_disagree() -> List<u8> {
  with Fs, Disk, FileInfo, FileControl = system.FakeDisk.new() {
    records.create("s")
    session.change(store_folder.take_turn("s", :writable), (edit opened) => {
      _ = store.put(edit opened, "a", "one")
      opened.set_countdown(9, 1)
    })

    io.read("s/pages")
  }
}

test "packing refuses records that disagree, and leaves the files as they are" with scenarios {
  pages = pages_whose_records_disagree()
  with_store(() => {
    write_file("s/pages", pages)
    if each(false, true) { interrupt_a_change() }
    files = files_in("s")
    expect run_command("s pack")
      == refused(3, "s is damaged: the list of countdowns doesn't match the rows")
    expect files_in("s") == files
  })
}

test "whatever fails as a store is packed, it's as it was or it's packed" with scenarios {
  with_store(() => {
    import_hub()
    leave_free_pages()
    check_all_or_nothing("s pack", reads: ["s export", "s check", "s list", "s report"])
  })
}

test "whatever fails as packing regroups the rows, none is lost" with scenarios {
  with_store(() => {
    text = catalog.prose(1, 900)
    _ = output_of("put b", text[..300])
    _ = output_of("put a", text)
    leave_free_pages()
    check_all_or_nothing("s pack", reads: ["s export", "s check", "s list", "s report"])
    expect output_of("list").ends_with("differs from row a\n")
  })
}

table Concurrent | arguments: Str {
  add            | "s put b two"
  replace        | "s put a three"
  remove         | "s remove a"
  import         | "s import in"
  read           | "s export"
  pack           | "s pack"
}

test "two commands at once act as if one ran after the other" (
  first: Concurrent,
  second: Concurrent,
) with scenarios {
  set_time_limit(120s)
  with_store(() => {
    _ = output_of("put a one")
    leave_free_pages()
    write_file("in", "a\tfour\nb\tfive\n")
    check_concurrent(first.arguments, second.arguments, reads: ["s export", "s check"])
  })
}

fn files_in(folder: Str) -> Map<Text, List<u8>> {
  var files = main_host().edit_disk(disk => copy disk.files)
  files.retain((path, _) => path.starts_with("{folder}/"))
  files
}

// No command in these tests makes this many file operations.
const max_operations = 400

// Runs a command, and calls `meanwhile` just before the file operation with this number. Returns
// both results, or none if the command has fewer operations.
fn run_paused<T>(
  arguments: Str,
  operation: Size,
  meanwhile: concurrent fn() -> T,
) -> (CommandResult, T)? {
  expect operation < max_operations
  (ran, paused) =
    sim.pause_at_file_operation(operation, 1m, () => run_command(arguments), _ => meanwhile())
  (ran, try paused)
}

fn metadata_of(path: Str) -> Metadata? {
  main_host().edit_disk((edit disk) => {
    with Fs, Disk, FileInfo, FileControl = edit disk {
      file_details.metadata(system.any_path(path), true) catch e { panic("{e}") }
    }
  })
}

fn set_permissions(mode: Int, group: Int) {
  main_host().edit_disk((edit disk) => {
    with Fs, Disk, FileInfo, FileControl = edit disk {
      folder = io.Folder.open_to_edit("s") catch e { panic("{e}") }
      file_details.set_metadata(folder, "pages", mode: mode, group: group) catch e { panic("{e}") }
    }
  })
}

fn expect_none_more_open_than_pages() {
  pages = metadata_of("s/pages") else panic("init makes it")
  for path, _ in files_in("s") {
    file = metadata_of(path) else panic("it was listed")
    expect file.mode & ~pages.mode == 0
    expect (file.user, file.group) == (pages.user, pages.group)
  }
}

test "at no point in a change is any file more open than the pages" with scenarios {
  (made, mode, umask) = (each(Change.all), each(0o600, 0o660), each(0, 0o022))
  with_store(() => {
    _ = history()
    pages = read_file_bytes("s/pages") else panic("init makes it")
    main_host().edit_disk((edit disk) => disk.default_umask = umask)
    set_permissions(mode, group: 50)
    for operation in 1..=max_operations {
      write_file("s/pages", pages)
      (ran, _) =
        run_paused(made.arguments, operation, () => expect_none_more_open_than_pages()) else break
      expect ran.exit_code == 0
    }
  })
}

fn remove_files(folder: Str) {
  for path, _ in files_in(folder) { remove_file(path) }
}

fn remove_folder(name: Str) {
  remove_files(name)
  main_host().edit_disk((edit disk) => {
    with Fs, Disk, FileInfo, FileControl = edit disk {
      here = io.Folder.open_to_edit(".") catch e { panic("{e}") }
      expect FileControl.remove_folder_in(here.handle, name) is :done | :failed(:missing)
    }
  })
}

type Upset = removed | moved | folder_replaced | files_replaced | files_overwritten

// Puts these files in place of the store's. A store that's moved becomes `old`.
fn Upset.happen(self, backup: Map<Text, List<u8>>) {
  match self {
    :removed | :folder_replaced => remove_folder("s")
    :moved => {
      remove_folder("old")
      main_host().edit_disk((edit disk) => {
        with Fs, Disk, FileInfo, FileControl = edit disk {
          here = io.Folder.open_to_edit(".") catch e { panic("{e}") }
          expect FileControl.rename_new_in(here.handle, "s", here.handle, "old") is :done
        }
      })
    }
    :files_replaced => remove_files("s")
    :files_overwritten => if files_in("s").has("s/journal") { remove_file("s/journal") }
  }

  for path, contents in backup { write_file(path, contents) }
}

fn replaced() -> CommandResult {
  refused(4, "s was removed, moved or replaced before the change was saved")
}

// Until then, a change hasn't found its store, and may as well have started after a restore.
const operations_to_find = 16

test "wherever a change has got to, a restore stops it and isn't touched by it" with scenarios {
  set_time_limit(120s)
  (made, upset, was_cut_short) = (each(Change.add, :pack), each(Upset.all), each(false, true))
  with_store(() => {
    _ = output_of("put Ruby good")
    if was_cut_short and upset is :moved | :folder_replaced { interrupt_a_change() }
    backup = if upset is :removed { Map<Text, List<u8>>() } else { files_in("s") }
    _ = output_of("put Ruby bad")
    leave_free_pages()
    if was_cut_short { interrupt_a_change() }

    (files_before, rows_before) = (files_in("s"), output_of("export"))
    done = run_command(made.arguments)
    (files_after, rows_after) = (files_in("s"), output_of("export"))
    upset.happen(backup)
    as_if_later = (run_command(made.arguments), files_in("s"))

    for operation in 1..=max_operations {
      Upset.folder_replaced.happen(files_before)
      wait(1s)
      (ran, files_then) = run_paused(made.arguments, operation, () => {
        files = files_in("s")
        upset.happen(backup)
        files
      }) else break

      // This is the limit that README.md gives.
      if upset is :files_overwritten and files_then.has("s/journal") { continue }
      if operation <= operations_to_find and (ran, files_in("s")) == as_if_later { continue }
      expect files_in("s") == backup
      expect ran == replaced() or (ran == done and files_then == files_after)
      if upset is :moved {
        expect run_command("old check").exit_code == 0
        expect [rows_before, rows_after].has(run_command("old export").stdout)
      }
    }
  })
}

// Starts a command, and lets it run until it has to wait.
fn start_waiting(arguments: Str) -> HostProcess {
  process = start_command("s {arguments}")
  wait(300ms)
  expect process.exit_code() is none
  process
}

fn result_of(process: HostProcess) -> CommandResult {
  process.close_input()
  exit_code = process.wait_for_exit(1m) else panic("it has nothing to wait for")
  CommandResult { exit_code, stdout: process.stdout(), stderr: process.stderr() }
}

// Has the store alone, as a running change does, until the result is dropped.
fn hold_store() -> io.File {
  main_host().edit_disk((edit disk) => {
    with Fs, Disk, FileInfo, FileControl = edit disk {
      folder = io.Folder.open_to_edit("s") catch e { panic("{e}") }
      expect FileControl.flock(folder.handle, :exclusive) is :done
      io.File.of(folder.into_handle(), "s")
    }
  })
}

test "a restore stops a change that's still reading its input" with scenarios {
  (arguments, upset) = (each("put Ruby", "import"), each(Upset.all))
  with_store(() => {
    _ = output_of("put Ruby good")
    backup = if upset is :removed { Map<Text, List<u8>>() } else { files_in("s") }
    process = start_waiting(arguments)
    process.type_text("Ruby\tbad\n")
    upset.happen(backup)
    expect result_of(process) == replaced() and files_in("s") == backup
  })
}

test "another command's change doesn't stop one that's still reading its input" with scenarios {
  with_store(() => {
    process = start_waiting("put Ruby")
    process.type_text("new")
    _ = output_of("put Ruby old")
    if each(false, true) { interrupt_a_change() }
    expect result_of(process) == CommandResult {} and output_of("get Ruby") == "new"
  })
}

test "a restore stops a change that's waiting, and a waiting reader sees the backup"
    with scenarios {
  (made, upset) = (each(Change.all), each(Upset.all[1..]))
  with_store(() => {
    _ = output_of("put Ruby good")
    backup = files_in("s")
    _ = output_of("put Ruby bad")
    held = hold_store()
    (reader, writer) = (start_waiting("get Ruby"), start_waiting(made.arguments[2..]))
    writer.close_input()
    upset.happen(backup)
    _ = take held
    expect result_of(writer) == replaced() and files_in("s") == backup
    expect result_of(reader) == CommandResult { stdout: "good" }
  })
}

test "a reader that starts while any change is waiting sees that change" with scenarios {
  (made, readers, was_cut_short) = (each(Change.all), each(0..3), each(false, true))
  with_store(() => {
    _ = history()
    _ = output_of("put unused", catalog.prose(10, 9000))
    _ = output_of("remove unused")
    if was_cut_short { interrupt_a_change() }

    held = hold_store()
    earlier = List.filled_by(readers, _ => start_waiting("report"))
    writer = start_waiting(made.arguments[2..])
    writer.close_input()
    wait(300ms)
    later = start_waiting("report")
    _ = take held

    for process in earlier + [writer] { expect result_of(process).exit_code == 0 }
    expect result_of(later).stdout == output_of("report")
  })
}
