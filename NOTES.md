# Notes

## Open questions about the spec
None.

## Rules that must always hold
1. Every row reads back exactly as I stored it.
2. However rows are regrouped, each reads back exactly, from at most two stored records.
3. Editing or removing one row never changes another.
4. When an anchor goes away, the remedy that takes fewer bytes is the one chosen.
5. A kill, a power cut or a full disk leaves all of a command's change or none of it, so no
   dependent is ever stranded. A change that was reported as done stays done.
6. A damaged file is reported as damaged, and never read as a wrong row.
7. The report's numbers are true.
8. An import that ends in the middle of a line changes nothing, and says so.
9. Whatever `export` prints can be imported, and gives the same rows.
10. Packing loses, adds and changes no row, even if it's cut short.
11. Packing never makes a store take more stored bytes or more file bytes, but for the ledger that
    a store from before ledgers gains.
12. A spreadsheet gives the same rows whether it was saved with Windows line endings or with plain
    line feeds. The one exception is a last cell that ends in a carriage return, which loses it when
    it's saved with plain line feeds.
13. A command never writes a row where it's more open than `pages`.
14. A restored backup has just the rows that were backed up, whatever was running when I restored
    it. README.md gives the limits for one that's restored file by file.
15. A reader that starts while a writer is waiting sees that writer's change.

## Other rules that a user would notice
- A key is UTF-8 text that isn't empty, has no ASCII control characters, and doesn't start with a
  byte-order mark. Keys are compared and listed by their bytes.
- A row is stored as a difference only if that takes at most half its size. Otherwise it's stored
  whole, and can be an anchor. The search goes by samples, so it can miss the best anchor. A larger
  difference that an older build's promotion left is still read, and isn't damage.
- A row that's put doesn't try an anchor that's over 16 times its size and 4 KB more.
- Of the anchors that are found, a later one only wins over an older if it saves over an eighth.
- A remedy's bytes are those that the report calls stored: the anchor's text and its dependents'
  differences. Keys, indexes and spare room in pages don't count. A tie promotes.
- An anchor with up to 32 dependents has all of them tried for promotion. A larger one has a
  scattering of 32 tried, and if those lose to the hidden copy, the row nearest to the anchor too.
  So it can keep a hidden copy that an untried row would beat. The row being edited is never the one.
- In a promotion, a row whose difference would be over half its size is stored whole, and counts at
  its full size against the promotion.
- A row that's stored whole stays whole until it's edited or the store is packed, even if a similar
  row comes later.
- An anchor's dependents are reviewed after about half as many changes as there are of them, and
  sooner if the changes are large. Rows that have drifted together get their new anchor then, and
  a hidden copy is weighed against promotion again. So an edit can change how other rows are stored.
  A dependent that's over 16 times its anchor's size and 4 KB more counts as many, and delays that.
- 2,000 products with 8 shades each, whose rows have 400 bytes of common wording and 240 of their
  product's own, take at most 20% of their row bytes in a new store. That holds product by product,
  shade by shade, shuffled, and in an import for each shade. It supposes that their own texts don't
  share phrases.
- Opening a store regroups nothing. Rows that an older build stored stay as they are until their
  family is edited or the store is packed.
- A hidden copy keeps a removed or edited row's old text in the file. It goes with its last
  dependent, if not before.
- Putting the text that a row already has changes nothing.
- In an import, a later line for the same key wins, and a line with nothing but its ending is an
  error. A leading byte-order mark is dropped, and input with nothing else has 0 rows.
- An import edits the rows that others depend on last, so it may group rows otherwise than `put`s in
  the same order would. Editing every row of a catalog in one import takes at most about five times
  as long as importing it did, in any order.
- Each line of an import ends in a line feed, or in a carriage return and a line feed. Any other
  carriage return is part of its line, and doesn't end it.
- Quotes mean nothing to `import`, so a spreadsheet's cell with a line break can become two rows.
- `export` ends a line with a carriage return and a line feed if the line itself ends in a carriage
  return, so that rule 9 holds for that row. Every other line ends in a plain line feed.
- An import reports its first bad line. A last line with no line feed is reported as maybe cut off,
  whatever else is wrong with it.
- An import takes a line that starts with a tab only if, but for its ending, it's just what
  `export` would write: padded base64, of a row that has a line feed. A line with a blank key that
  has just that form is read as base64.
- A copy of the folder that's made during a change has one commit's rows, or is reported as damaged.
  A whole earlier copy that's put back is a sound store, and nothing shows that it's old.
- A copy made with hard links isn't a backup. It changes with the store, and doesn't share its
  turns.
- A journal is only undone if every page is then sound and from one commit. Otherwise the store is
  reported as damaged, and both files are left as they are.
- A store from before there were ledgers gets one at its next change, and older builds then refuse
  it. Until then each command reads all of it, and it can hide a stale page from an earlier commit.
- Only `pack` shrinks the file, and no other command packs. Freed pages are wiped and used again.
- `pack` groups the rows just as importing the export into a new store would, so it makes no hidden
  copy. If that would raise stored bytes or file bytes, every row keeps its grouping, hidden copies
  included. On a tie, the rows are regrouped.
- A packed store has no free pages, and packing it again changes no byte. It keeps its permissions.
- 2,000 products with 8 shades each, keyed from `0-P0000` to `7-P1999`, pack to at most 1,500,000
  stored bytes in a file of at most 2,500,000, in whatever order they arrived or were edited. That
  too supposes that their own texts don't share phrases.
- `pack` takes at most about twice as long as importing the export into a new store.
- One more row that's as long as the rest together makes `pack` or an import take at most about five
  times as long.
- `pack` refuses a store that `check` would call damaged, and leaves its files as they are.
- What a command that was cut short left in the folder is gone after the next change, even one that
  changes no row.
- The report's `saved on disk` is row bytes less file bytes. A percentage follows only above 0.
- Readers share a store, and a writer waits to have it alone. Readers that come later wait for it,
  once it has read its input. A reader needn't wait for writers that come after it.
- Writers that wait together may go in any order, so an earlier `put` can win over a later one.
- A reader whose store is replaced while it waits for its turn reads the new one.
- A command holds its whole input or output in memory, and prints nothing if it fails.
- A command that exits with 4 or is killed may still have made its whole change.
