// The records that a store is made of, and the trees that hold them.
import bytes { Bytes }
import ./damage { Damaged }
import ./page_file { Access }
import ./samples { Sample }
import ./tables { Tables, Tree }

pub type Key = Text where is_key(it)

pub const byte_order_mark = "\u{feff}"

fn is_key(text: Str) -> Bool {
  text.size > 0
    and not text.starts_with(byte_order_mark)
    and text.bytes.all(byte => byte >= ' ' and byte != 0x7f)
}

pub const key_rule = "a key is UTF-8 text that isn't empty, and has no control characters"

pub fn parse_key(name: [u8]) -> Key? { Key.of(copy (try name.utf8())) }

// An id is never used twice.
pub type AnchorId = Size

// A full text, and the row that it belongs to. One with no owner is a hidden copy. An anchor is
// never a difference itself, so a row is made of its own record and one anchor.
pub data Anchor { text: List<u8>, owner: Key? }
Anchor is Bytes

// What's stored under a row's key.
pub type Row =
  | whole(AnchorId)                        // it owns this anchor
  | difference(AnchorId, delta: List<u8>)  // it's a dependent of this anchor

Row is Bytes

pub fn Row.anchor_id(self) -> AnchorId {
  match self {
    :whole(id) | :difference(id, _) => id
  }
}

const next_id_key = "next anchor"

pub type Records { tables: Tables }

pub fn create(folder: Path) { tables.create(folder) }

pub fn open(folder: Path, access: Access) -> Records {
  Records { tables: tables.open(folder, access) }
}

pub fn Records.commit(take self) { (take @tables).commit() }

// The size of the file, and of its free pages.
pub fn Records.file_usage(self) -> (Int, Int) { @tables.file_usage() }

// The number of bytes, and then the bytes. Such keys sort as their ids do, and none starts another.
fn id_key(id: AnchorId) -> List<u8> {
  size = id.bit_width().ceil_div(8)
  concat([[u8(size)], u64(id).be_bytes()[8 - size..]])
}

fn parse_id_key(key: [u8]) -> AnchorId? {
  var number: u64 = 0
  for byte in try key.slice(1, key.size) { number = (number <<% 8) | u64(byte) }
  id = try Size.of(number)
  if id_key(id) == key { id } else { none }
}

fn dependent_key(id: AnchorId, key: Key) -> List<u8> { id_key(id) + key.bytes }

fn sample_key(sample: Sample, id: AnchorId) -> List<u8> { concat([sample.be_bytes(), id_key(id)]) }

fn unreadable(tree: Tree) -> Damaged {
  Damaged { problem: "a record of the {tree.name} is malformed" }
}

fn decode<T: Bytes<bytes.Anywhere>>(tree: Tree, saved: [u8]) -> T {
  bytes.try_decode<T>(saved) else fail unreadable(tree)
}

fn Records.get<T: Bytes<bytes.Anywhere> + Owned>(edit self, tree: Tree, key: [u8]) -> T? {
  decode<T>(tree, try @tables.get(tree, key))
}

fn Records.put<T: Bytes<bytes.Anywhere>>(edit self, tree: Tree, key: [u8], record: T) {
  @tables.put(tree, key, bytes.encode(record))
}

pub fn Records.row(edit self, key: Key) -> Row? { @get<Row>(:rows, key) }

// Adds a row that isn't there, and lists it if it's a dependent.
pub fn Records.add_row(edit self, key: Key, row: Row) {
  @put(:rows, key, row)
  if row is :difference(id, _) { @tables.put(:dependents, dependent_key(id, key), []) }
}

// Returns the row that was there.
pub fn Records.remove_row(edit self, key: Key) -> Row? {
  row = try @row(key)
  @tables.remove(:rows, key)
  if row is :difference(id, _) { @tables.remove(:dependents, dependent_key(id, key)) }

  row
}

pub fn Records.replace_row(edit self, key: Key, row: Row) {
  _ = @remove_row(key)
  @add_row(key, row)
}

// In the order of their keys.
pub fn Records.all_rows(edit self) -> List<(Key, Row)> {
  @tables.scan(:rows, "").map(entry => {
    key = parse_key(entry.key) else fail unreadable(:rows)
    (key, decode<Row>(:rows, entry.value))
  })
}

pub fn Records.anchor(edit self, id: AnchorId) -> Anchor {
  @get<Anchor>(:anchors, id_key(id)) else fail Damaged { problem: "anchor {id} is missing" }
}

pub fn Records.all_anchors(edit self) -> List<(AnchorId, Anchor)> {
  @tables.scan(:anchors, "").map(entry => {
    id = parse_id_key(entry.key) else fail unreadable(:anchors)
    (id, decode<Anchor>(:anchors, entry.value))
  })
}

fn Records.next_id(edit self) -> AnchorId { @get<AnchorId>(:counters, next_id_key) else 1 }

// Adds an anchor, and lists it under its samples.
pub fn Records.add_anchor(edit self, anchor: Anchor) -> AnchorId {
  id = @next_id()
  @put(:counters, next_id_key, id + 1)
  @put(:anchors, id_key(id), anchor)
  for sample in samples.of_anchor(anchor.text) { @tables.put(:samples, sample_key(sample, id), []) }

  id
}

pub fn Records.hide_anchor(edit self, id: AnchorId) {
  hidden = Anchor { text: @anchor(id).text, owner: none }
  @put(:anchors, id_key(id), hidden)
}

// Removes an anchor, unless that would strand a dependent. Returns true if it did.
pub fn Records.remove_anchor_if_unused(edit self, id: AnchorId) -> Bool {
  if not @tables.scan(:dependents, id_key(id), 1).is_empty() { return false }
  for sample in samples.of_anchor(@anchor(id).text) {
    @tables.remove(:samples, sample_key(sample, id))
  }

  @tables.remove(:countdowns, id_key(id))
  @tables.remove(:anchors, id_key(id))
  true
}

// An anchor that has never had a dependent has no record here, and is due at its first change.
pub fn Records.countdown(edit self, id: AnchorId) -> Size {
  @get<Size>(:countdowns, id_key(id)) else 0
}

pub fn Records.set_countdown(edit self, id: AnchorId, changes: Size) {
  @put(:countdowns, id_key(id), changes)
}

// In the order of their keys.
pub fn Records.dependents_of(edit self, id: AnchorId) -> List<Key> {
  prefix = id_key(id)
  @tables.scan(:dependents, prefix)
    .map(entry => parse_key(entry.key[prefix.size..]) else fail unreadable(:dependents))
}

// The oldest first.
pub fn Records.anchors_with(edit self, sample: Sample, limit: Size) -> List<AnchorId> {
  prefix = sample.be_bytes()
  @tables.scan(:samples, prefix, limit)
    .map(entry => parse_id_key(entry.key[prefix.size..]) else fail unreadable(:samples))
}

// Fails unless every page is sound, and the rows, the anchors and their listings all agree.
pub fn Records.check(edit self) {
  @tables.check()
  anchors = Map.of_pairs(@all_anchors())
  var used = Set<AnchorId>(), dependent_keys = List<List<u8>>()
  for (key, row) in @all_rows() {
    id = row.anchor_id()
    anchor = anchors.get(id) else fail Damaged { problem: "row {key} has lost its anchor" }
    if (row is :whole(_)) != (anchor.owner == key) {
      fail Damaged { problem: "row {key} and its anchor disagree" }
    }

    if row is :difference(_, _) { dependent_keys.push(dependent_key(id, key)) }
    if row is :whole(_) or anchor.owner is none { used.add(id) }
  }

  next_id = @next_id()
  var sample_keys = List<List<u8>>()
  for id, anchor in anchors {
    if not used.has(id) or id >= next_id { fail Damaged { problem: "anchor {id} is a stray" } }
    for sample in samples.of_anchor(anchor.text) { sample_keys.push(sample_key(sample, id)) }
  }

  if @keys_in(:dependents) != dependent_keys.sorted() { fail out_of_step(:dependents) }
  if @keys_in(:samples) != sample_keys.sorted() { fail out_of_step(:samples) }
  if not @keys_in(:countdowns).all(key => parse_id_key(key) is some(id) and anchors.has(id)) {
    fail out_of_step(:countdowns)
  }
}

fn Records.keys_in(edit self, tree: Tree) -> List<List<u8>> {
  @tables.scan(tree, "").map(entry => copy entry.key)
}

fn out_of_step(tree: Tree) -> Damaged {
  Damaged { problem: "the list of {tree.name} doesn't match the rows" }
}
