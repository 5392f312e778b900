// The records that a store is made of: its rows and anchors, the lists that find them, and each
// family's countdown. They're read, changed and checked here, and tables.stet holds them.
part proofs/records

import bytes { Bytes }
import ./chains { FileUsage }
import ./damage { Damaged }
import ./samples { Sample }
import ./store_folder { StoreFolder }
import ./tables { Entries, Tables, Tree }

pub type Key = Text where is_key(it)

pub const byte_order_mark = "\u{feff}"

fn is_key(text: Str) -> Bool {
  text.size > 0
    and not text.starts_with(byte_order_mark)
    and text.bytes.all(byte => byte >= ' ' and byte != 0x7f)
}

pub const key_rule = "a key is UTF-8 text that isn't empty, has no ASCII control characters, "
  + "and doesn't start with a byte-order mark"

pub fn parse_key(name: [u8]) -> Key? {
  claim if result is some(key) { key.bytes == name }

  Key.of(copy (try name.utf8()))
}

// An id is never used twice, unless the whole store is cleared.
pub type AnchorId = Size

// A full text, and the row that it belongs to. One with no owner is a hidden copy. An anchor is
// never a difference itself, so a row is made of its own record and one anchor.
pub data Anchor { text: List<u8>, owner: Key? }
Anchor is Bytes

// What's stored under a row's key.
pub type Row =
  | whole(AnchorId)                 // it owns this anchor
  | difference(AnchorId, List<u8>)  // it's a dependent of this anchor

Row is Bytes

pub fn Row.anchor_id(self) -> AnchorId {
  match self {
    :whole(id) | :difference(id, _) => id
  }
}

const next_id_key = "next anchor"

// All the records, as a proof sees them.
pub spec data Contents { rows: SpecMap<Key, Row>, anchors: SpecMap<AnchorId, Anchor> }

spec fn no_records() -> Contents {
  Contents { rows: SpecMap<Key, Row>(), anchors: SpecMap<AnchorId, Anchor>() }
}

pub spec fn Contents.depends(self, key: Key, id: AnchorId) -> Bool {
  @rows.get(key) is some(:difference(anchor_id, _)) and anchor_id == id
}

pub spec fn Contents.has_dependents(self, id: AnchorId) -> Bool {
  any key: Key { @depends(key, id) }
}

pub spec fn Contents.with_row(self, key: Key, row: Row) -> Contents {
  Contents { rows: @rows.with_entry(key, row), anchors: @anchors }
}

pub spec fn Contents.without_row(self, key: Key) -> Contents {
  Contents { rows: @rows.without(key), anchors: @anchors }
}

pub spec fn Contents.with_anchor(self, id: AnchorId, anchor: Anchor) -> Contents {
  Contents { rows: @rows, anchors: @anchors.with_entry(id, anchor) }
}

pub spec fn Contents.without_anchor(self, id: AnchorId) -> Contents {
  Contents { rows: @rows, anchors: @anchors.without(id) }
}

// The list has each of the map's entries once, and nothing else.
pub spec fn is_list_of<K: Key, V: Equal>(map: SpecMap<K, V>, pairs: [(K, V)]) -> Bool {
  (every pair in pairs { map.get(pair.0) == pair.1 })
    and (every key, _ in map {
      any pair in pairs { pair.0 == key }
    })
    and every j in 0..pairs.size {
      every i in 0..j { pairs[i].0 != pairs[j].0 }
    }
}

pub type Records {
  tables: Tables,
  // The anchors that have been read. One may be very long, and be needed for row after row.
  decoded: Map<AnchorId, Frozen<Anchor>> = Map(),
  pub readonly contents: ProofOnly<Contents>,
  unused_id: ProofOnly<AnchorId>,
}
  claim if @tables.is_faithful { encodes(@tables.entries, @contents, @unused_id) }
  claim if @tables.is_faithful {
    every id, anchor in @decoded { @contents.anchors.get(id) == anchor.value }
  }
  claim every pub method {
    if @is_faithful() { (old self).is_faithful() }
  }

// The trees have acted as a map so far, which tables.stet explains.
pub spec fn Records.is_faithful(self) -> Bool { @tables.is_faithful }

pub fn create(folder: Path) { tables.create(folder) }

pub fn open(take folder: StoreFolder) -> Records {
  Records {
    tables: tables.open(folder),
    contents: proof_only(no_records()),
    unused_id: proof_only(1),
  }
}

pub fn Records.commit(take self) { (take @tables).commit() }

pub fn Records.file_usage(self) -> FileUsage { @tables.file_usage() }

pub fn Records.pages_before_ledger(self) -> Size { @tables.pages_before_ledger() }

// Leaves the store as a new one is.
pub fn Records.clear(edit self) {
  claim @contents.rows.is_empty() and @contents.anchors.is_empty()

  @contents = proof_only(no_records())
  @unused_id = proof_only(1)
  @decoded.clear()
  @tables.clear()
}

// All the records at one time, laid out with no room to spare.
pub type Packed {
  tables: tables.Packed,
  pub readonly contents: ProofOnly<Contents>,
  unused_id: ProofOnly<AnchorId>,
}
  claim if @tables.is_faithful { encodes(@tables.entries, @contents, @unused_id) }

pub fn Records.packed(edit self) -> Packed {
  claim identical(@contents, old @contents)
  claim if succeeds { identical(result.contents, @contents) }

  Packed { tables: @tables.packed(), contents: @contents, unused_id: @unused_id }
}

pub fn Records.replace(edit self, packed: Packed) {
  claim identical(@contents, packed.contents)

  @contents = packed.contents
  @unused_id = packed.unused_id
  @decoded.clear()
  @tables.replace(packed.tables)
}

// The number of bytes, and then the bytes. Such keys sort as their ids do, and none starts another.
fn id_key(id: AnchorId) -> List<u8> {
  claim result == id_bytes(id)

  size = id.bit_width().ceil_div(8)
  concat([[u8(size)], u64(id).be_bytes()[8 - size..]])
}

fn parse_id_key(key: [u8]) -> AnchorId? {
  claim if result is some(found) { key == id_bytes(found) }

  var number: u64 = 0
  for byte in try key.slice(1, key.size) { number = (number <<% 8) | u64(byte) }
  id = try Size.of(number)
  if id_key(id) == key { id } else { none }
}

fn dependent_key(id: AnchorId, key: Key) -> List<u8> {
  claim result == listing(id, key)

  id_key(id) + key.bytes
}

fn sample_key(sample: Sample, id: AnchorId) -> List<u8> { concat([sample.be_bytes(), id_key(id)]) }

fn unreadable(tree: Tree) -> Damaged {
  Damaged { problem: "a record of the {tree.name} is malformed" }
}

fn decode<T: Bytes<bytes.Anywhere>>(tree: Tree, saved: [u8]) -> T {
  bytes.try_decode<T>(saved) else fail unreadable(tree)
}

fn Records.get<T: Bytes<bytes.Anywhere> + Owned>(edit self, tree: Tree, key: [u8]) -> T? {
  decode<T>(tree, try @tables.get(tree, key))
}

pub fn Records.row(edit self, key: Key) -> Row? {
  claim identical(@contents, old @contents)
  claim if succeeds and @is_faithful() { result == @contents.rows.get(key) }

  @get<Row>(:rows, key)
}

// Adds a row that isn't there, and lists it if it's a dependent.
pub fn Records.add_row(edit self, key: Key, row: Row) {
  proved require if @is_faithful() { not @contents.rows.has(key) }
  claim identical(@contents, (old @contents).with_row(key, row))

  @contents = proof_only(@contents.with_row(key, row))
  @tables.put(:rows, key, bytes.encode(row))
  if row is :difference(id, _) { @tables.put(:dependents, dependent_key(id, key), []) }
}

// Returns the row that was there.
pub fn Records.remove_row(edit self, key: Key) -> Row? {
  claim if succeeds and @is_faithful() {
    result == (old @contents).rows.get(key)
      and identical(
        @contents,
        if result is none { old @contents } else { (old @contents).without_row(key) },
      )
  }

  row = try @row(key)
  @contents = proof_only(@contents.without_row(key))
  @tables.remove(:rows, key)
  if row is :difference(id, _) { @tables.remove(:dependents, dependent_key(id, key)) }

  row
}

pub fn Records.replace_row(edit self, key: Key, row: Row) {
  claim if succeeds and @is_faithful() and (old @contents).rows.has(key) {
    identical(@contents, (old @contents).without_row(key).with_row(key, row))
  }

  _ = @remove_row(key)
  @add_row(key, row)
}

// In the order of their keys.
pub fn Records.all_rows(edit self) -> List<(Key, Row)> {
  claim identical(@contents, old @contents)
  claim if succeeds and @is_faithful() { is_list_of(@contents.rows, result) }

  @tables.scan(:rows, "").map(entry => {
    key = parse_key(entry.key) else fail unreadable(:rows)
    (key, decode<Row>(:rows, entry.value))
  })
}

pub fn Records.anchor(edit self, id: AnchorId) -> Frozen<Anchor> {
  claim identical(@contents, old @contents)
  claim if succeeds and @is_faithful() { @contents.anchors.get(id) == result.value }

  if @decoded.get(id) is some(anchor) { return anchor }
  anchor = Frozen.of(@get<Anchor>(:anchors, id_key(id))
    else fail Damaged { problem: "anchor {id} is missing" })
  @decoded[id] = anchor
  anchor
}

pub fn Records.all_anchors(edit self) -> List<(AnchorId, Anchor)> {
  claim identical(@contents, old @contents)
  claim if succeeds and @is_faithful() { is_list_of(@contents.anchors, result) }

  @tables.scan(:anchors, "").map(entry => {
    id = parse_id_key(entry.key) else fail unreadable(:anchors)
    (id, decode<Anchor>(:anchors, entry.value))
  })
}

fn Records.next_id(edit self) -> AnchorId { @get<AnchorId>(:counters, next_id_key) else 1 }

// Adds an anchor, and lists it under its samples.
pub fn Records.add_anchor(edit self, anchor: Anchor) -> AnchorId {
  claim if succeeds and @is_faithful() {
    not (old @contents).anchors.has(result)
      and identical(@contents, (old @contents).with_anchor(result, anchor))
  }

  id = @next_id()
  following: AnchorId = id + 1
  @unused_id = proof_only(following)
  @contents = proof_only(@contents.with_anchor(id, anchor))
  @tables.put(:counters, next_id_key, bytes.encode(following))
  @tables.put(:anchors, id_key(id), bytes.encode(anchor))
  for sample in samples.of_anchor(anchor.text) { @tables.put(:samples, sample_key(sample, id), []) }

  id
}

pub fn Records.hide_anchor(edit self, id: AnchorId) {
  claim if succeeds and @is_faithful() {
    (old @contents).anchors.get(id) is some(was)
      and identical(@contents, (old @contents).with_anchor(id, Anchor {
        text: was.text,
        owner: none,
      }))
  }

  hidden = Anchor { text: @anchor(id).text, owner: none }
  _ = @decoded.swap_remove(id)
  @contents = proof_only(@contents.with_anchor(id, hidden))
  @tables.put(:anchors, id_key(id), bytes.encode(hidden))
}

pub fn Records.has_dependents(edit self, id: AnchorId) -> Bool {
  claim identical(@contents, old @contents)
  claim if succeeds and @is_faithful() { result == @contents.has_dependents(id) }

  not @tables.scan(:dependents, id_key(id), 1).is_empty()
}

// Removes an anchor, unless that would strand a dependent. Returns true if it did.
pub fn Records.remove_anchor_if_unused(edit self, id: AnchorId) -> Bool {
  claim if succeeds and @is_faithful() {
    result == not (old @contents).has_dependents(id)
      and identical(
        @contents,
        if result { (old @contents).without_anchor(id) } else { old @contents },
      )
  }

  if @has_dependents(id) { return false }
  for sample in samples.of_anchor(@anchor(id).text) {
    @tables.remove(:samples, sample_key(sample, id))
  }

  @tables.remove(:countdowns, id_key(id))
  _ = @decoded.swap_remove(id)
  @contents = proof_only(@contents.without_anchor(id))
  @tables.remove(:anchors, id_key(id))
  true
}

// An anchor that has never had a dependent has no record here, and is due at its first change.
pub fn Records.countdown(edit self, id: AnchorId) -> Size {
  @get<Size>(:countdowns, id_key(id)) else 0
}

pub fn Records.set_countdown(edit self, id: AnchorId, edits: Size) {
  @tables.put(:countdowns, id_key(id), bytes.encode(edits))
}

// In the order of their keys.
pub fn Records.dependents_of(edit self, id: AnchorId) -> List<Key> {
  claim identical(@contents, old @contents)
  claim if succeeds and @is_faithful() {
    (every key: Key { result.has(key) == @contents.depends(key, id) })
      and every j in 0..result.size {
        every i in 0..j { result[i] != result[j] }
      }
  }

  prefix = id_key(id)
  @tables.scan(:dependents, prefix)
    .map(entry => parse_key(entry.key[prefix.size..]) else fail unreadable(:dependents))
}

// The oldest first.
pub fn Records.anchors_with(edit self, sample: Sample, limit: Size) -> List<AnchorId> {
  prefix = sample.be_bytes()
  @tables.scan(:samples, prefix, limit)
    .map(entry => parse_id_key(entry.key[prefix.size..]) else fail unreadable(:samples))
}

// Fails unless every page is sound, and the rows, the anchors and their listings all agree.
pub fn Records.check(edit self) {
  @tables.check()
  anchors = Map.of_pairs(@all_anchors())
  var used = Set<AnchorId>(), dependent_keys = List<List<u8>>()
  for (key, row) in @all_rows() {
    id = row.anchor_id()
    anchor = anchors.get(id) else fail Damaged { problem: "row {key} has lost its anchor" }
    if (row is :whole(_)) != (anchor.owner == key) {
      fail Damaged { problem: "row {key} and its anchor disagree" }
    }

    if row is :difference(_, _) { dependent_keys.push(dependent_key(id, key)) }
    if row is :whole(_) or anchor.owner is none { used.add(id) }
  }

  next_id = @next_id()
  var sample_keys = List<List<u8>>()
  for id, anchor in anchors {
    if not used.has(id) or id >= next_id { fail Damaged { problem: "anchor {id} is a stray" } }
    for sample in samples.of_anchor(anchor.text) { sample_keys.push(sample_key(sample, id)) }
  }

  if @keys_in(:dependents) != dependent_keys.sorted() { fail out_of_step(:dependents) }
  if @keys_in(:samples) != sample_keys.sorted() { fail out_of_step(:samples) }
  if not @keys_in(:countdowns).all(key => parse_id_key(key) is some(id) and anchors.has(id)) {
    fail out_of_step(:countdowns)
  }
}

fn Records.keys_in(edit self, tree: Tree) -> List<List<u8>> {
  @tables.scan(tree, "").map(entry => copy entry.key)
}

fn out_of_step(tree: Tree) -> Damaged {
  Damaged { problem: "the list of {tree.name} doesn't match the rows" }
}
