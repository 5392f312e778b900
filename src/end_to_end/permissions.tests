// No file that has rows in it is more open than the pages.
import file_details
import io
import system
import unix { Metadata }
import server/scenarios { main_host, read_file_bytes, write_file }
import ./machine { files_in, max_operations, on_machine, run_paused, with_store }
import ./stores { Change, history }

fn metadata_of(path: Str) -> Metadata? {
  on_machine(() => file_details.metadata(system.any_path(path), true))
}

fn set_permissions(mode: Int, group: Int) {
  on_machine(() => {
    file_details.set_metadata(io.Folder.open_to_edit("s"), "pages", mode: mode, group: group)
  })
}

fn expect_none_more_open_than_pages() {
  pages = metadata_of("s/pages") else panic("init makes it")
  for path, _ in files_in("s") {
    file = metadata_of(path) else panic("it was listed")
    expect file.mode & ~pages.mode == 0
    expect (file.user, file.group) == (pages.user, pages.group)
  }
}

test "at no point in a change is any file more open than the pages" with scenarios {
  (made, mode, umask) = (each(Change.all), each(0o600, 0o660), each(0, 0o022))
  with_store(() => {
    _ = history()
    pages = read_file_bytes("s/pages") else panic("init makes it")
    main_host().edit_disk((edit disk) => disk.default_umask = umask)
    set_permissions(mode, group: 50)
    for operation in 1..=max_operations {
      write_file("s/pages", pages)
      (ran, _) =
        run_paused(made.arguments, operation, () => expect_none_more_open_than_pages()) else break
      expect ran.exit_code == 0
    }
  })
}
