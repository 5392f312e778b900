// A restore stops a change, and isn't touched by it.
import io
import system
import server/scenarios { CommandResult, main_host, remove_file, run_command, wait, write_file }
import ./machine {
  files_in, hold_store, max_operations, on_machine, output_of, refused, result_of, run_paused,
  start_waiting, with_store,
}
import ./stores { Change, interrupt_a_change, leave_free_pages, write_edits }

fn remove_files(folder: Str) {
  for path, _ in files_in(folder) { remove_file(path) }
}

fn remove_folder(name: Str) {
  remove_files(name)
  on_machine(() => io.remove(system.any_path(name)))
}

type Upset = removed | moved | folder_replaced | files_replaced | files_overwritten

// Puts these files in place of the store's. A store that's moved becomes `old`.
fn Upset.happen(self, backup: Map<Text, List<u8>>) {
  match self {
    :removed | :folder_replaced => remove_folder("s")
    :moved => {
      remove_folder("old")
      on_machine(() => io.rename_new("s", "old"))
    }
    :files_replaced => remove_files("s")
    :files_overwritten => if files_in("s").has("s/journal") { remove_file("s/journal") }
  }

  for path, contents in backup { write_file(path, contents) }
}

fn replaced() -> CommandResult {
  refused(4, "s was removed, moved or replaced before the change was saved")
}

// Until then, a change hasn't found its store, and may as well have started after a restore.
const operations_to_find = 16

test "wherever a change has got to, a restore stops it and isn't touched by it" with scenarios {
  set_time_limit(120s)
  (made, upset, was_cut_short) = (each(Change.add, :pack), each(Upset.all), each(false, true))
  with_store(() => {
    _ = output_of("put Ruby good")
    if was_cut_short and upset is :moved | :folder_replaced { interrupt_a_change() }
    backup = if upset is :removed { Map<Text, List<u8>>() } else { files_in("s") }
    _ = output_of("put Ruby bad")
    leave_free_pages()
    if was_cut_short { interrupt_a_change() }

    (files_before, rows_before) = (files_in("s"), output_of("export"))
    done = run_command("s {made.arguments}")
    (files_after, rows_after) = (files_in("s"), output_of("export"))
    upset.happen(backup)
    as_if_later = (run_command("s {made.arguments}"), files_in("s"))

    for operation in 1..=max_operations {
      Upset.folder_replaced.happen(files_before)
      wait(1s)
      (ran, files_then) = run_paused(made.arguments, operation, () => {
        files = files_in("s")
        upset.happen(backup)
        files
      }) else break

      // This is the limit that README.md gives.
      if upset is :files_overwritten and files_then.has("s/journal") { continue }
      if operation <= operations_to_find and (ran, files_in("s")) == as_if_later { continue }
      expect files_in("s") == backup
      expect ran == replaced() or (ran == done and files_then == files_after)
      if upset is :moved {
        expect run_command("old check").exit_code == 0
        expect [rows_before, rows_after].has(run_command("old export").stdout)
      }
    }
  })
}

test "a restore stops a change that's still reading its input" with scenarios {
  (arguments, upset) = (each("put Ruby", "import"), each(Upset.all))
  with_store(() => {
    _ = output_of("put Ruby good")
    backup = if upset is :removed { Map<Text, List<u8>>() } else { files_in("s") }
    process = start_waiting(arguments)
    process.type_text("Ruby\tbad\n")
    upset.happen(backup)
    expect result_of(process) == replaced() and files_in("s") == backup
  })
}

test "another command's change doesn't stop one that's still reading its input" with scenarios {
  with_store(() => {
    process = start_waiting("put Ruby")
    process.type_text("new")
    _ = output_of("put Ruby old")
    if each(false, true) { interrupt_a_change() }
    expect result_of(process) == CommandResult {} and output_of("get Ruby") == "new"
  })
}

test "a restore stops a change that's waiting, and a waiting reader sees the backup"
    with scenarios {
  (made, upset) = (each(Change.all), each(Upset.all[1..]))
  with_store(() => {
    _ = output_of("put Ruby good")
    backup = files_in("s")
    _ = output_of("put Ruby bad")
    write_edits()
    held = hold_store()
    (reader, writer) = (start_waiting("get Ruby"), start_waiting(made.arguments))
    writer.close_input()
    upset.happen(backup)
    _ = take held
    expect result_of(writer) == replaced() and files_in("s") == backup
    expect result_of(reader) == CommandResult { stdout: "good" }
  })
}
