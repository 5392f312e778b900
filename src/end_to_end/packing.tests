// What `pack` prints, gives back and refuses.
import io
import system
import server/scenarios { read_file_bytes, run_command, write_file }
import ../catalog
import ../records
import ../session
import ../store
import ../store_folder
import ./machine { files_in, output_of, refused, with_store }
import ./stores { interrupt_a_change }

test "packing gives spare room back, and says how much" with scenarios {
  with_store(() => {
    expect output_of("pack")
      == "packed 0 rows\nstored bytes: 0 before, 0 after\nfile bytes: 32,768 before, 32,768 after\n"
    about = "Velvet Matte Lipstick. Ingredients: castor oil, candelilla wax, shea butter, mica."
    rows =
      "Plum\t{about} Shade: Plum. Store below 25 C.\nRuby\t{about} Shade: Ruby. Store below 25 C.\n"
    _ = output_of("import", "Leaflet\t{catalog.prose(1, 7900)}\n{rows}")
    _ = output_of("remove Leaflet")
    expect output_of("pack") == """
      packed 2 rows
      stored bytes: 123 before, 123 after
      file bytes: 45,056 before, 32,768 after

      """
    expect output_of("report") == """
      rows                         2
        whole                      1
        differences                1
      hidden copies                0
      row bytes                  226
      stored bytes               123
      saved bytes                103  (45.5%)
      file bytes              32,768
        free                       0
      saved on disk          -32,542

      """
    expect read_file_bytes("s/pages")?.size == 32_768
    expect output_of("export") == rows

    _ = output_of("remove Plum")
    expect output_of("pack").starts_with("packed 1 row\n")
    expect run_command("other pack") == refused(2, "other isn't a store, but `init` makes one")
  })
}

// Every page is sound, but there's a countdown for an anchor that doesn't exist.
fn pages_whose_records_disagree() -> List<u8> {
  with Fs, Disk, FileInfo, FileControl = system.FakeDisk.new() {
    records.create("s")
    session.change(store_folder.take_turn("s", :writable), (edit opened) => {
      _ = store.put(edit opened, "a", "one")
      opened.set_countdown(9, 1)
    })

    io.read("s/pages")
  }
}

test "packing refuses records that disagree, and leaves the files as they are" with scenarios {
  pages = pages_whose_records_disagree()
  with_store(() => {
    write_file("s/pages", pages)
    if each(false, true) { interrupt_a_change() }
    files = files_in("s")
    expect run_command("s pack")
      == refused(3, "s is damaged: the list of countdowns doesn't match the rows")
    expect files_in("s") == files
  })
}
