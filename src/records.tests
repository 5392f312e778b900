import system { FakeDisk }
import ./store_folder { take_turn }

with Fs, Disk, FileInfo, FileControl = FakeDisk.new()

// Row a is anchor 1, and row b depends on it.
fn sound_records() -> Records {
  create("store")
  var records = open(take_turn("store", :writable))
  id = records.add_anchor(Anchor { text: "the text of row a".bytes, owner: "a" })
  records.add_row("a", :whole(id))
  records.add_row("b", :difference(id, []))
  records
}

test "an id's key reads back, sorts as the id does, and starts no other" (
  a: AnchorId,
  b: AnchorId,
) {
  expect parse_id_key(id_key(a)) == a
  expect id_key(a).less(id_key(b)) == (a < b)
  expect id_key(a).starts_with(id_key(b)) == (a == b)
}

test "an anchor isn't removed while it has a dependent" {
  var records = sound_records()
  _ = records.remove_row("a")
  expect not records.remove_anchor_if_unused(1)
  _ = records.remove_row("b")
  expect records.remove_anchor_if_unused(1)
  expect records.check() succeeds
}

table Harm         | problem: Str {
  lose_anchor      | "row a has lost its anchor"
  lose_owner       | "anchor 1 is a stray"
  hide_owned       | "row a and its anchor disagree"
  lose_counter     | "anchor 1 is a stray"
  unlist_dependent | "the list of dependents doesn't match the rows"
  add_sample       | "the list of samples doesn't match the rows"
  add_countdown    | "the list of countdowns doesn't match the rows"
}

test "the check finds records that disagree" {
  var records = sound_records()
  expect records.check() succeeds
  harm = each(Harm.all)
  match harm {
    :lose_anchor => records.tables.remove(:anchors, id_key(1))
    :lose_owner => _ = records.remove_row("a")
    :hide_owned => records.hide_anchor(1)
    :lose_counter => records.tables.remove(:counters, next_id_key)
    :unlist_dependent => records.tables.remove(:dependents, dependent_key(1, "b"))
    :add_sample => records.tables.put(:samples, sample_key(7, 1), [])
    :add_countdown => records.set_countdown(2, 5)
  }

  var found = ""
  records.check() catch Damaged(damage) { found = damage.problem }
  expect found == harm.problem
}
