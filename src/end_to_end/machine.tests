// Runs the real main on a simulated machine, for the tests in this folder and in main.tests.
import io
import sim
import server/scenarios { CommandResult, HostProcess, main_host, run_command, start_command, wait }
import ../main

// Runs a command on the store `s`, expects it to succeed, and returns what it printed.
pub fn output_of(arguments: Str, input: [u8] = []) -> Text {
  ran = run_command("s {arguments}", input)
  expect ran.exit_code == 0 and ran.stderr == ""
  ran.stdout
}

pub fn with_store(scene: fn()) {
  scenarios.run(main.main, autostart: false, () => {
    _ = output_of("init")
    scene()
  })
}

pub fn refused(exit_code: Int, message: Str) -> CommandResult {
  CommandResult { exit_code, stderr: "rowdiff: {message}\n" }
}

// Uses the machine's files directly, as another program would.
pub fn on_machine<T>(use_files: fn() -> T fails io.Error) -> T {
  main_host().run_function(() => use_files() catch e { panic("{e}") })
}

pub fn files_in(folder: Str) -> Map<Text, List<u8>> {
  var files = main_host().edit_disk(disk => copy disk.files)
  files.retain((path, _) => path.starts_with("{folder}/"))
  files
}

// No command in these tests makes this many file operations.
pub const max_operations = 400

// Runs a command on `s`, and calls `meanwhile` just before the file operation with this number.
// Returns both results, or none if the command has fewer operations.
pub fn run_paused<T>(
  arguments: Str,
  operation: Size,
  meanwhile: concurrent fn() -> T,
) -> (CommandResult, T)? {
  expect operation < max_operations
  (ran, paused) =
    sim.pause_at_file_operation(operation, 1m, () => run_command("s {arguments}"), _ => meanwhile())
  (ran, try paused)
}

// Starts a command on `s`, and lets it run until it has to wait.
pub fn start_waiting(arguments: Str) -> HostProcess {
  process = start_command("s {arguments}")
  wait(300ms)
  expect process.exit_code() is none
  process
}

pub fn result_of(process: HostProcess) -> CommandResult {
  process.close_input()
  exit_code = process.wait_for_exit(1m) else panic("it has nothing to wait for")
  CommandResult { exit_code, stdout: process.stdout(), stderr: process.stderr() }
}

// Has the store alone, as a running change does, until the result is dropped.
pub fn hold_store() -> io.File {
  on_machine(() => {
    folder = io.Folder.open_to_edit("s")
    expect FileControl.flock(folder.handle, :exclusive) is :done
    io.File.of(folder.into_handle(), "s")
  })
}
