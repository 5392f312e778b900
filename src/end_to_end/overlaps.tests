// Commands that run at the same time take turns.
import server/scenarios { check_concurrent, wait, write_file }
import ../catalog
import ./machine { hold_store, output_of, result_of, start_waiting, with_store }
import ./stores { Change, history, interrupt_a_change, leave_free_pages }

table Concurrent | arguments: Str {
  add            | "s put b two"
  replace        | "s put a three"
  remove         | "s remove a"
  import         | "s import in"
  read           | "s export"
  pack           | "s pack"
}

test "two commands at once act as if one ran after the other" (
  first: Concurrent,
  second: Concurrent,
) with scenarios {
  set_time_limit(120s)
  with_store(() => {
    _ = output_of("put a one")
    leave_free_pages()
    write_file("in", "a\tfour\nb\tfive\n")
    check_concurrent(first.arguments, second.arguments, reads: ["s export", "s check"])
  })
}

test "a reader that starts while any change is waiting sees that change" with scenarios {
  (made, readers, was_cut_short) = (each(Change.all), each(0..3), each(false, true))
  with_store(() => {
    _ = history()
    _ = output_of("put unused", catalog.prose(10, 9000))
    _ = output_of("remove unused")
    if was_cut_short { interrupt_a_change() }

    held = hold_store()
    earlier = List.filled_by(readers, _ => start_waiting("report"))
    writer = start_waiting(made.arguments[2..])
    writer.close_input()
    wait(300ms)
    later = start_waiting("report")
    _ = take held

    for process in earlier + [writer] { expect result_of(process).exit_code == 0 }
    expect result_of(later).stdout == output_of("report")
  })
}
