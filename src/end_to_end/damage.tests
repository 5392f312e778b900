// Damage is found, and is never read as a row or made worse.
import server/scenarios { CommandResult, read_file_bytes, run_command, write_file }
import ../catalog
import ./machine { output_of, with_store }
import ./stores { Change, history, put_hub, interrupt_a_change }

test "a changed or missing byte is found, and is never read as a row" (position: u32, cuts: Bool)
    with scenarios {
  with_store(() => {
    put_hub()
    _ = output_of("put long", catalog.prose(8, 5000))
    _ = output_of("remove long")
    rows = output_of("export")
    var pages = read_file_bytes("s/pages") else panic("init makes it")
    at = Int(position) * 1021 % pages.size
    if cuts { pages.truncate(at) } else { pages[at] ^= 0x10 }
    write_file("s/pages", pages)

    expect run_command("s pack").exit_code == 3 and read_file_bytes("s/pages") == pages
    expect run_command("s check").exit_code == 3
    exported = run_command("s export")
    expect exported == CommandResult { stdout: rows }
      or (exported.exit_code == 3 and exported.stdout == "")
  })
}

test "a sound page from an earlier commit is found, and is never read as a row" with scenarios {
  with_store(() => {
    [first, second, latest] = history() else panic("there are three commits")
    for earlier in [first, second] {
      for number, stale in earlier.pages {
        if stale == latest.pages[number] { continue }
        var pages = copy latest.pages
        pages[number] = stale
        write_file("s/pages", pages.join([]))

        exported = run_command("s export")
        expect exported == CommandResult { stdout: latest.rows }
          or (exported.exit_code == 3 and exported.stdout == "")
        expect run_command("s check").exit_code == 3

        // A later change doesn't make the page pass for a current one.
        expect run_command("s pack").exit_code == 3
        _ = run_command("s put other row")
        expect run_command("s check").exit_code == 3
      }
    }
  })
}

type Commit = Int where 0 <= it < 3

// Each page is copied at a time of its own, and so is the file's size.
test "a copy made during changes has one commit's rows, or is damaged" (
  size_from: Commit,
  pages_from: [Commit; 16],
) with scenarios {
  with_store(() => {
    commits = history()
    pages = List.filled_by(commits[size_from].pages.size, number => {
      copy (commits[pages_from[number]].pages.get(number) else commits[size_from].pages[number])
    })

    write_file("s/pages", pages.join([]))
    is_whole = commits.any(commit => commit.pages == pages)
    expect run_command("s check").exit_code == if is_whole { 0 } else { 3 }
    exported = run_command("s export")
    expect commits.any(commit => exported == CommandResult { stdout: commit.rows })
      or (not is_whole and exported.exit_code == 3 and exported.stdout == "")
  })
}

test "pages that are put back beside a later journal aren't ruined by it" with scenarios {
  with_store(() => {
    _ = output_of("put long", catalog.prose(8, 5000))
    backup = read_file_bytes("s/pages") else panic("init makes it")
    _ = output_of("put long", catalog.prose(9, 5000))
    interrupt_a_change()
    write_file("s/pages", backup)

    expect run_command("s put a one").exit_code == 3
    expect read_file_bytes("s/pages") == backup
  })
}

test "a journal is either undone into a sound store, or left with its pages as they were"
    with scenarios {
  (journal_from, pages_from, made) = (each(0..3), each(0..3), each(Change.all))
  with_store(() => {
    commits = history()
    write_file("s/pages", commits[journal_from].pages.join([]))
    interrupt_a_change()
    write_file("s/pages", commits[pages_from].pages.join([]))
    files = (read_file_bytes("s/pages"), read_file_bytes("s/journal"))

    is_sound = run_command("s check").exit_code == 0
    expect is_sound or journal_from != pages_from
    expect run_command("s {made.arguments}").exit_code == if is_sound { 0 } else { 3 }
    if is_sound {
      expect output_of("check") == "ok\n" and read_file_bytes("s/journal") is none
    } else {
      expect (read_file_bytes("s/pages"), read_file_bytes("s/journal")) == files
    }
  })
}
