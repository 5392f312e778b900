// The command line, which is `rowdiff STORE COMMAND`: what each command calls, what it prints, and
// the exit code of each failure.
import cli
import io
import system
import ./damage { Damaged }
import ./lines { BadLine }
import ./pack
import ./records { Key, Records }
import ./report
import ./session { change, inspect }
import ./store
import ./store_folder { FolderProblem, Replaced, take_turn, take_turn_with_input }
import ./trees

// The claims on `put`, `remove` and `pack` cover every change, since no command has another way to
// make one.
claim never uses trees.Trees.put except [store.put, store.remove]
claim never uses trees.Trees.remove except [store.put, store.remove]
claim never uses trees.Trees.replace except [pack.pack]
claim never uses Records.commit except [session.change]

// Stores rows that are nearly the same as differences from a shared anchor row.
data Options {
  store: cli.File,  // the store's folder
  command: Command,
}

type Command =
  | init                           // make an empty store
  | put(key: Text, row: Text?)     // add or replace a row, from standard input if ROW is left out
  | get(key: Text)                 // print a row exactly, with no newline added
  | remove(key: Text)              // remove a row
  | import(file: cli.FileOrDash?)  // put each line's KEY<tab>ROW, all of them or none
  | export                         // print every row, as import reads them
  | list                           // print each row's key, size, stored size and anchor
  | report                         // print how many bytes are saved
  | check                          // read the whole store, and look for damage
  | pack                           // regroup the rows, and give spare room back

Options is cli.Cli { store as "STORE", command as "COMMAND" }

type Refusal = no_such_row(Key) | bad_key

fn key_of(argument: Str) -> Key {
  records.parse_key(system.raw_name_bytes(argument)) else fail Refusal.bad_key
}

fn describe(outcome: store.Outcome) -> Text {
  weighing = outcome.weighing else return ""
  hidden = weighing.hidden_size.with_commas()
  promoted = weighing.promoted_size.with_commas()
  if weighing.promotes() {
    "promoted {weighing.heir}: {promoted} bytes, against {hidden} with a hidden copy\n"
  } else {
    "kept a hidden copy: {hidden} bytes, against {promoted} by promoting {weighing.heir}\n"
  }
}

// Returns what to print. That's printed once the turn is over, so commands on one store can be
// piped together.
fn run(folder: Path, command: Command) -> List<u8> {
  // `pack` saves nothing unless the store was found sound, and was packed.
  claim before Records.commit(_) { command is not :pack or pack.pack returned _ }

  match command {
    :init => {
      records.create(folder)
      []
    }
    :put(name, row) => {
      key = key_of(name)
      (turn, text) = take_turn_with_input(folder, () => {
        if row is some(given) { system.raw_name_bytes(given) } else { io.read_stdin() }
      })

      change(turn, (edit opened) => describe(store.put(edit opened, key, text)).into_bytes())
    }
    :get(name) => {
      key = key_of(name)
      inspect(
        folder,
        (edit opened) => store.get(edit opened, key) else fail Refusal.no_such_row(key),
      )
    }
    :remove(name) => {
      key = key_of(name)
      change(take_turn(folder, :writable), (edit opened) => {
        describe(store.remove(edit opened, key) else fail Refusal.no_such_row(key)).into_bytes()
      })
    }
    :import(file) => {
      (turn, rows) = take_turn_with_input(folder, () => {
        lines.parse(io.reader_or_stdin(file?.path()).read_all())
      })

      change(turn, (edit opened) => {
        store.put_all(edit opened, rows)
        "imported {rows.size.with_noun("row", "rows")}\n".into_bytes()
      })
    }
    :export => inspect(folder, (edit opened) => {
      var out = List<u8>()
      for (key, row) in opened.all_rows() {
        lines.write(edit out, key, store.text_of(edit opened, row))
      }

      out
    })
    :list => inspect(folder, (edit opened) => report.listing(edit opened).into_bytes())
    :report => inspect(folder, (edit opened) => report.measure(edit opened).text().into_bytes())
    :check => inspect(folder, (edit opened) => {
      store.check(edit opened)
      copy "ok\n".bytes
    })
    :pack => change(
      take_turn(folder, :writable),
      (edit opened) => pack.pack(edit opened).text().into_bytes(),
      needs_sound_records: true,
    )
  }
}

table Exit    | code: u8 {
  no_such_row | 1
  bad_request | 2
  damaged     | 3
  io_failed   | 4
}

fn complain(exit: Exit, message: Str) -> u8 {
  io.report(exit.code, "rowdiff: {system.unquoted_line(message)}")
}

fn main() -> u8 {
  options = cli.read<Options>("rowdiff") catch e { return cli.report(e) }
  name = options.store.text()
  output = run(options.store.path(), options.command) catch e {
    return match e {
      Refusal(:no_such_row(key)) => complain(:no_such_row, "there's no row {key}")
      Refusal(:bad_key) => complain(:bad_request, records.key_rule)
      BadLine(line) => complain(:bad_request, "line {line.number}: {line.problem.message}")
      FolderProblem(:no_store) =>
        complain(:bad_request, "{name} isn't a store, but `init` makes one")
      FolderProblem(:already_a_store) => complain(:bad_request, "{name} is already a store")
      Damaged(damage) => complain(:damaged, "{name} is damaged: {damage.problem}")
      Replaced(_) =>
        complain(:io_failed, "{name} was removed, moved or replaced before the change was saved")
      io.Error(reason) => complain(:io_failed, "{reason}")
    }
  }

  io.with_stdout(print => print(output)) catch e {
    return complain(:io_failed, "the command finished, but its output was lost: {e}")
  }

  0
}
