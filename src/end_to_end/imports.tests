// What `import` accepts and refuses, and what `export` gives back.
import codec
import server/scenarios { CommandResult, read_file_bytes, run_command, write_file }
import ../catalog
import ./machine { output_of, refused, with_store }

test "rows are imported together, and exported in order" with scenarios {
  with_store(() => {
    write_file("in", "b\told\na\tone\nb\ttwo\n")
    expect output_of("import in") == "imported 3 rows\n"
    expect output_of("import", "\tc\tMQoy\n") == "imported 1 row\n"
    expect run_command("s import", "a\tchanged\nd\n")
      == refused(2, "line 2: expected a key, a tab and a row")
    expect run_command("s import nowhere") == refused(4, "\"nowhere\": no such file or folder")
    expect output_of("export") == "a\tone\nb\ttwo\n\tc\tMQoy\n"
  })
}

test "a catalog is edited in key order, and keeps its own export as a row" with scenarios {
  with_store(() => {
    // For each row, which of its six ingredients isn't standard. Every fourth has none.
    varied: List<Int?> = [none, 5, 4, 3, none, 1, 0, 5, none]
    rows = List.filled_by(9, n => {
      cells = List.filled_by(6, at => {
        "ingredient {at}: {if varied[n] == at { "{100 + 7 * n} mg" } else { "standard" }}; "
      })

      "0{n}\t{cells.join("")}sku 0{n}\n"
    })

    write_file("catalog.tsv", rows.join(""))
    expect output_of("import catalog.tsv") == "imported 9 rows\n"
    edited = rows.map(row => row.replace("\t", "\tNew! "))
    backup = edited.join("")
    expect output_of("import", backup) == "imported 9 rows\n"
    expect output_of("put backup", backup) == ""

    discontinued = List.filled_by(5, n => "0{n}\tDiscontinued.\n").join("")
    expect output_of("import", discontinued) == "imported 5 rows\n"
    expect output_of("get backup") == backup
    expect output_of("export")
      == discontinued + edited[5..].join("") + "\tbackup\t{codec.base64(backup)}\n"
    expect output_of("check") == "ok\n"
  })
}

fn cut_off_at(line: Size) -> CommandResult {
  refused(
    2,
    "line {line}: the input may be cut off; if this line is whole, end it with a line feed",
  )
}

test "an import that ends in the middle of a line changes nothing, and says so" with scenarios {
  with_store(() => {
    rows = "Coral\tCoral lipstick. Avoid contact with eyes.\n"
      + "Ruby\tRuby lipstick. Avoid contact with eyes.\n"
    expect output_of("import", rows) == "imported 2 rows\n"
    pages = read_file_bytes("s/pages")

    expect run_command("s import", "Coral\tCoral balm.\nRuby\tRuby lipstick. Avoid con")
      == cut_off_at(2)
    write_file("new.tsv", "Plum\tPlum tint.\nNude\tNude tint.\n\tNote\tYQpi")
    expect run_command("s import new.tsv") == cut_off_at(3)
    expect run_command("s import", "no tab here\nRuby\tRuby lip")
      == refused(2, "line 1: expected a key, a tab and a row")
    expect read_file_bytes("s/pages") == pages

    for nothing in ["", "\u{feff}"] { expect output_of("import", nothing) == "imported 0 rows\n" }
    expect output_of("put Sand", "Sand blush.") == ""
    expect output_of("export") == rows + "Sand\tSand blush.\n"
  })
}

test "an import takes Windows line endings" with scenarios {
  with_store(() => {
    write_file(
      "sheet.tsv",
      "\u{feff}Coral\tCoral lipstick.\r\nRuby\tRuby lipstick.\t3.5 g\r\nBlank\t\r\n",
    )
    expect output_of("import sheet.tsv") == "imported 3 rows\n"
    expect output_of("get Coral") == "Coral lipstick."
    expect output_of("import", "Sand\tSand blush.\n\tNote\tYQpi\r\nPlum\tPlum\rtint.\r\n")
      == "imported 3 rows\n"
    expect output_of("get Note") == "a\nb"

    expect run_command("s import", "Coral\tCoral balm.\r\n\r\nNude\tNude tint.\r\n")
      == refused(2, "line 2: expected a key, a tab and a row")
    expect run_command("s import", "Coral\tCoral balm.\r\nNude\tNude tint.\r") == cut_off_at(2)
    expect output_of("export")
      == "Blank\t\nCoral\tCoral lipstick.\n\tNote\tYQpi\n"
        + "Plum\tPlum\rtint.\nRuby\tRuby lipstick.\t3.5 g\nSand\tSand blush.\n"
  })
}

test "a row keeps its last carriage return until its sheet is imported again" with scenarios {
  with_store(() => {
    _ = output_of("put Coral", "Coral lipstick.\r")
    exported = output_of("export")
    expect exported == "Coral\tCoral lipstick.\r\r\n"
    _ = output_of("import", exported)
    _ = output_of("pack")
    expect output_of("get Coral") == "Coral lipstick.\r"

    _ = output_of("import", "Coral\tCoral lipstick.\r\n")
    expect output_of("get Coral") == "Coral lipstick."
  })
}

test "a key that's refused for its byte-order mark is told why" with scenarios {
  with_store(() => {
    joined = run_command("s import", "\u{feff}a\tone\n\u{feff}b\ttwo\n")
    expect joined.exit_code == 2 and joined.stderr.contains("byte-order mark")
  })
}
