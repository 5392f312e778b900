// How a command uses its turn at a store: it looks at the records, or changes and saves them.
import ./records { Records }
import ./store
import ./store_folder { StoreFolder, take_turn }

pub fn inspect<T, E>(folder: Path, look: fn(edit Records) -> T fails E) -> T {
  var opened = records.open(take_turn(folder, :read_only))
  look(edit opened)
}

// Nothing is saved if `make_change` fails.
//
// Opening a store to change it undoes any journal, so long as the pages are sound. With
// `needs_sound_records`, the records have to be sound too, or both files are left as they are.
pub fn change<T, E>(
  take turn: StoreFolder,
  make_change: fn(edit Records) -> T fails E,
  needs_sound_records: Bool = false,
) -> T {
  if needs_sound_records and turn.has_journal() {
    turn.look_as_reader((take folder) => {
      var unchanged = records.open(folder)
      store.check(edit unchanged)
    })
  }

  var opened = records.open(turn)
  outcome = make_change(edit opened)
  opened.commit()
  outcome
}
