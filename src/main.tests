// The command line itself. The other tests of whole commands are in end_to_end/.
import server/scenarios { read_file_bytes, run_command, start_command, write_file }
import ./end_to_end/machine { output_of, refused, with_store }

test "a row can be added, replaced, read and removed" with scenarios {
  with_store(() => {
    _ = output_of("put a one")
    _ = output_of("put b", "two\nlines\r\n")
    _ = output_of("put empty", "")
    _ = output_of("put a three")
    expect output_of("get a") == "three"
    expect output_of("get b") == "two\nlines\r\n"
    expect output_of("get empty") == ""

    _ = output_of("remove a")
    expect run_command("s get a") == refused(1, "there's no row a")
    expect run_command("s remove a") == refused(1, "there's no row a")
  })
}

test "each kind of failure has its exit code" with scenarios {
  with_store(() => {
    expect run_command("s frobnicate").exit_code == 2
    expect run_command("s init") == refused(2, "s is already a store")
    expect run_command("t put a b") == refused(2, "t isn't a store, but `init` makes one")
    expect run_command("s put '' b") == refused(2, records.key_rule)
    expect run_command("s put 'a\tb' c") == refused(2, records.key_rule)

    var pages = read_file_bytes("s/pages") else panic("init makes it")
    pages[5000] ^= 1
    write_file("s/pages", pages)
    expect run_command("s get a") == refused(3, "s is damaged: page 1 fails its checksum")
  })
}

test "a reader that goes away ends the tool with 141" with scenarios {
  with_store(() => {
    _ = output_of("put a one")
    process = start_command("s get a")
    process.close_output()
    expect process.wait_for_exit(1m) == 141
  })
}
