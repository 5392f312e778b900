# Notes

## Open questions about the spec
None.

## Rules that must always hold
1. Every row reads back exactly as I stored it, from at most two stored records, however rows are
   regrouped.
2. Editing or removing one row never changes another.
3. When an anchor goes away, the remedy that takes fewer bytes is the one chosen.
4. A kill, a power cut or a full disk leaves all of a command's change or none of it, so no
   dependent is ever stranded. A change that was reported as done stays done.
5. A damaged file is reported as damaged, and never read as a wrong row.
6. The report's numbers are true.
7. An import that ends in the middle of a line changes nothing, and says so.
8. Whatever `export` prints can be imported, and gives the same rows.
9. A spreadsheet gives the same rows whether it was saved with Windows line endings or with plain
   line feeds. The one exception is a last cell that ends in a carriage return, which loses it when
   it's saved with plain line feeds.
10. Packing loses, adds and changes no row, even if it's cut short. It never makes a store take more
    stored bytes or more file bytes, but for the ledger that a store from before ledgers gains.
11. A command never writes a row where it's more open than `pages`.
12. A restored backup has just the rows that were backed up, whatever was running when I restored
    it. README.md gives the limits for one that's restored file by file.
13. A reader that starts while a writer is waiting sees that writer's change.

## Other rules that a user would notice
These are the ones that neither SPEC.md nor README.md gives.
- A key is UTF-8 text that isn't empty, has no ASCII control characters, and doesn't start with a
  byte-order mark. Keys are compared and listed by their bytes.
- Putting the text that a row already has changes nothing.
- Of the anchors that are found for a row, a later one only wins over an older if it saves over an
  eighth. A row that's stored whole stays whole until it's edited or the store is packed, even if a
  similar row comes later.
- A remedy's bytes are those that the report calls stored, and a tie promotes. Of over 32
  dependents, a scattering of 32 is tried, and if those lose to the hidden copy, the row nearest to
  the anchor too. A hidden copy goes with its last dependent, if not before.
- An anchor's dependents are reviewed after about half as many edits as there are of them, and
  sooner if the edits are large. A hidden copy is then weighed against promotion again. So an edit
  can change how other rows are stored, and an import may group rows otherwise than `put`s would.
- The README's 2,000 products take at most 20% of their row bytes in a new store, in each of its
  orders and in an import for each shade. Keyed from `0-P0000` to `7-P1999`, they pack to at most
  1,500,000 stored bytes in a file of at most 2,500,000, however they arrived or were edited. Both
  suppose that their own texts don't share phrases.
- One more row that's as long as the rest together makes `pack` or an import take at most about five
  times as long.
- An import drops a leading byte-order mark, and input with nothing else has 0 rows. A line with
  nothing but its ending is an error. The first bad line is the one reported, and a last line with
  no line feed is reported as maybe cut off, whatever else is wrong with it.
- `export` ends a line with a plain line feed, unless the line itself ends in a carriage return.
- `pack` regroups the rows on a tie, and leaves a damaged store's files as they are. Packing again
  changes no byte, and the file keeps its permissions. Between packs, freed pages are wiped and used
  again.
- A journal is only undone if every page is then sound and from one commit, and for `pack`, if the
  store then passes `check`. Otherwise the store is reported as damaged, and both files are left as
  they are.
- Even a change that changes no row removes what a command that was cut short left in the folder.
- A whole earlier copy that's put back is a sound store, and nothing shows that it's old.
- Readers share a store, and needn't wait for writers that come after them. A reader whose store is
  replaced while it waits reads the new one.
- The report's `saved on disk` has a percentage only if it's above 0.
- A command holds its whole input or output in memory, and prints nothing if it fails.
