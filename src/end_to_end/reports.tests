// What the remedies' messages, `list` and `report` say.
import server/scenarios { read_file_bytes, run_command }
import ../catalog
import ./machine { output_of, refused, with_store }
import ./stores { put_hub }

test "the remedy is reported, with what each would take" with scenarios {
  with_store(() => {
    put_hub()

    // Hidden, it's 300 bytes and differences of 4, 4 and 7. Promoted, the differences would be 106
    // and 103, which are over half of 200, so all three rows would be whole.
    expect output_of("remove hub")
      == "kept a hidden copy: 315 bytes, against 600 by promoting spoke0\n"
    _ = output_of("put a", catalog.prose(7, 100))
    _ = output_of("put b", catalog.prose(7, 100))
    expect output_of("put a other") == "promoted b: 100 bytes, against 103 with a hidden copy\n"
  })
}

test "a small catalog goes through both remedies, and is listed" with scenarios {
  lipstick = "Lipstick: castor oil, candelilla wax, shea butter and mica. "
  blush = "Blush: talc, kaolin, zinc stearate, iron oxides, vitamin E; "
  mascara = "Mascara: aqua, beeswax, gum arabic, panthenol, jojoba seeds."
  tint = "Dewy Tint with squalane. Keep out of reach of children. Net 3.5 grams."
  with_store(() => {
    expect output_of(
      "import",
      """
        Kit\t{lipstick}{blush}{mascara}
        Duo-1\t{lipstick}{blush}
        Duo-2\t{blush}{mascara}
        Duo-3\t{mascara}{lipstick}
        Sand\tDraft.
        Ruby\t{tint}
        Coral\t{tint} Coral.
        Sand\tSand blush.

        """,
    ) == "imported 8 rows\n"
    expect output_of("remove Kit")
      == "kept a hidden copy: 192 bytes, against 360 by promoting Duo-1\n"
    expect output_of("put Ruby Discontinued.")
      == "promoted Coral: 77 bytes, against 83 with a hidden copy\n"
    expect output_of("put -- -sale '-10% in May'") == ""
    expect run_command("s init") == refused(2, "s is already a store")
    expect run_command("s get Kit") == refused(1, "there's no row Kit")
    expect output_of("list") == """
      -sale\t11\t11\twhole
      Coral\t77\t77\twhole
      Duo-1\t120\t3\tdiffers from hidden copy 1
      Duo-2\t120\t3\tdiffers from hidden copy 1
      Duo-3\t120\t6\tdiffers from hidden copy 1
      Ruby\t13\t13\twhole
      Sand\t11\t11\twhole

      """
  })
}

test "the listing and the report, worked by hand" with scenarios {
  with_store(() => {
    expect output_of("report").contains("saved bytes                  0\n")
    put_hub()
    _ = output_of("remove hub")
    _ = output_of("put a", catalog.prose(7, 100))
    _ = output_of("put b", catalog.prose(7, 100) + "!")
    expect output_of("list") == """
      a\t100\t100\twhole
      b\t101\t7\tdiffers from row a
      spoke0\t200\t4\tdiffers from hidden copy 1
      spoke1\t200\t4\tdiffers from hidden copy 1
      spoke2\t200\t7\tdiffers from hidden copy 1

      """
    expect output_of("report") == """
      rows                         5
        whole                      1
        differences                4
      hidden copies                1
      row bytes                  801
      stored bytes               422
      saved bytes                379  (47.3%)
      file bytes              32,768
        free                       0
      saved on disk          -31,967

      """
    expect read_file_bytes("s/pages")?.size == 32_768

    _ = output_of("put long", catalog.prose(8, 9000))
    _ = output_of("remove long")
    expect output_of("report").ends_with("""
      file bytes              49,152
        free                  16,384
      saved on disk          -48,351

      """)
  })
}

// The numbers in some output, in order, without their commas.
fn numbers_in(output: Str) -> List<Int> {
  output.replace(",", "").words().filter_map(word => word.to_int())
}

type Part = Int where 0 <= it < 4
type Parts = List<Part> where 1 <= it.size <= 4
type Rows = List<Parts> where it.size <= 5

test "what a removal prints, the listing and the report all agree" (rows: Rows) with scenarios {
  with_store(() => {
    parts = List.filled_by(4, part => catalog.prose(part, 600))
    _ = output_of("put hub", parts.join(""))
    _ = output_of("put spoke", parts[0] + parts[1] + parts[2])
    var row_total = 1800
    for at, row in rows {
      _ = output_of("put row{at}", row.map(part => copy parts[part]).join(""))
      row_total += 600 * row.size
    }

    listed = output_of("list").lines().map(line => line.split('\t').map(field => copy field))
    family = listed.filter(fields => fields[0] == "hub" or fields[3] == "differs from row hub")
    family_bytes = family.sum(fields => numbers_in(fields[2])[0])
    other_bytes = listed.sum(fields => numbers_in(fields[2])[0]) - family_bytes

    printed = output_of("remove hub")
    [chosen, rejected] = numbers_in(printed) else panic("two sizes are printed")
    is_hidden = printed.starts_with("kept a hidden copy")
    expect if is_hidden { chosen < rejected } else { chosen <= rejected }
    expect family_bytes == if is_hidden { chosen } else { rejected }

    whole = output_of("list").count("\twhole\n")
    stored = other_bytes + chosen
    file = read_file_bytes("s/pages") else panic("init makes it")
    expect numbers_in(output_of("report"))[..8] == [
      rows.size + 1,
      whole,
      rows.size + 1 - whole,
      Int(is_hidden),
      row_total,
      stored,
      row_total - stored,
      file.size,
    ]
  })
}
