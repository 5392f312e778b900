// Reads and changes rows, in terms of the records that hold them.
import ./records { Anchor, Key, Records, Row }

pub fn get(edit records: Records, key: Key) -> List<u8>? {
  row = try records.row(key)
  text_of(edit records, row)
}

pub fn text_of(edit records: Records, row: Row) -> List<u8> { records.anchor(row.anchor).text }

pub fn put(edit records: Records, key: Key, text: [u8]) {
  if get(edit records, key) == text { return }
  _ = remove(edit records, key)
  records.put_row(key, Row { anchor: records.add_anchor(Anchor { text, owner: key }) })
}

// Returns false if there's no such row.
pub fn remove(edit records: Records, key: Key) -> Bool {
  row = records.row(key) else return false
  records.remove_row(key)
  records.remove_anchor(row.anchor)
  true
}
