// Commands that run at the same time take turns.
import server/scenarios { check_concurrent, wait, write_file }
import ../catalog
import ./machine { hold_store, output_of, result_of, start_waiting, with_store }
import ./stores { Change, history, interrupt_a_change, leave_free_pages, write_edits }

test "two commands at once act as if one ran after the other" with scenarios {
  set_time_limit(120s)

  // These are a reader, and the changes that contend for the rows `a` and `spoke1`.
  rivals =
    ["s export"] + [Change.add, :replace, :remove, :import, :pack].map(made => "s {made.arguments}")
  (first, second) = (each(rivals), each(rivals))
  with_store(() => {
    _ = output_of("put spoke1 one")
    leave_free_pages()
    write_edits()
    check_concurrent(first, second, reads: ["s export", "s check"])
  })
}

test "a reader that starts while any change is waiting sees that change" with scenarios {
  (made, readers, was_cut_short) = (each(Change.all), each(0..3), each(false, true))
  with_store(() => {
    _ = history()
    _ = output_of("put unused", catalog.prose(10, 9000))
    _ = output_of("remove unused")
    if was_cut_short { interrupt_a_change() }

    held = hold_store()
    earlier = List.filled_by(readers, _ => start_waiting("report"))
    writer = start_waiting(made.arguments)
    writer.close_input()
    wait(300ms)
    later = start_waiting("report")
    _ = take held

    for process in earlier + [writer] { expect result_of(process).exit_code == 0 }
    expect result_of(later).stdout == output_of("report")
  })
}
