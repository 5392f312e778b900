// These tests run the real main on a simulated machine.
import server/scenarios {
  CommandResult, check_all_or_nothing, check_concurrent, read_file_bytes, run_command,
  start_command, write_file,
}

// Runs a command on the store `s`, expects it to succeed, and returns what it printed.
fn output_of(arguments: Str, input: [u8] = []) -> Text {
  ran = run_command("s {arguments}", input)
  expect ran.exit_code == 0 and ran.stderr == ""
  ran.stdout
}

fn with_store(scene: fn()) {
  scenarios.run(main, autostart: false, () => {
    _ = output_of("init")
    scene()
  })
}

fn refused(exit_code: Int, message: Str) -> CommandResult {
  CommandResult { exit_code, stderr: "rowdiff: {message}\n" }
}

test "a row can be added, replaced, read and removed" with scenarios {
  with_store(() => {
    _ = output_of("put a one")
    _ = output_of("put b", "two\nlines\r\n")
    _ = output_of("put empty", "")
    _ = output_of("put a three")
    expect output_of("get a") == "three"
    expect output_of("get b") == "two\nlines\r\n"
    expect output_of("get empty") == ""

    _ = output_of("remove a")
    expect run_command("s get a") == refused(1, "there's no row a")
    expect run_command("s remove a") == refused(1, "there's no row a")
  })
}

test "rows are imported together, and exported in order" with scenarios {
  with_store(() => {
    write_file("in", "b\told\na\tone\nb\ttwo\n")
    expect output_of("import in") == "imported 3 rows\n"
    expect output_of("import", "\tc\tMQoy\n") == "imported 1 row\n"
    expect run_command("s import", "a\tchanged\nd\n")
      == refused(2, "line 2: expected a key, a tab and a row")
    expect run_command("s import nowhere") == refused(4, "\"nowhere\": no such file or folder")
    expect output_of("export") == "a\tone\nb\ttwo\n\tc\tMQoy\n"
  })
}

test "each kind of failure has its exit code" with scenarios {
  with_store(() => {
    expect run_command("s init") == refused(2, "s is already a store")
    expect run_command("t put a b") == refused(2, "t isn't a store, but `init` makes one")
    expect run_command("s put '' b") == refused(2, records.key_rule)
    expect run_command("s put 'a\tb' c") == refused(2, records.key_rule)

    var pages = read_file_bytes("s/pages") else panic("init makes it")
    pages[5000] ^= 1
    write_file("s/pages", pages)
    expect run_command("s get a") == refused(3, "s is damaged: page 1 fails its checksum")
  })
}

test "a reader that goes away ends the tool with 141" with scenarios {
  with_store(() => {
    _ = output_of("put a one")
    process = start_command("s get a")
    process.close_output()
    expect process.wait_for_exit(1m) == 141
  })
}

test "whatever fails, a row that grows the file is there or isn't" with scenarios {
  with_store(() => {
    _ = output_of("put a one")
    check_all_or_nothing("s put b", "0123456789".repeat(900), reads: ["s export"])
  })
}

table Concurrent | arguments: Str {
  add            | "s put b two"
  replace        | "s put a three"
  remove         | "s remove a"
  import         | "s import in"
  read           | "s export"
}

test "two commands at once act as if one ran after the other" (
  first: Concurrent,
  second: Concurrent,
) with scenarios {
  with_store(() => {
    _ = output_of("put a one")
    write_file("in", "a\tfour\nb\tfive\n")
    check_concurrent(first.arguments, second.arguments, reads: ["s export"])
  })
}
