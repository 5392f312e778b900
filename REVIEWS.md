# Reviews

## 2027-01-09, of 25b2df0
Three bugs were found, none of them in the new line endings.

**Tried on the built program, with nothing wrong:** 16,000 random imports, puts, removals and packs
against a plain map, with mixed endings, stray carriage returns, empty rows and keys of up to 5,000
bytes. Every Unicode character but NUL, and invalid UTF-8, in an argument. UTF-16, cut-off and
joined sheets. 600 cut, flipped or misplaced pages, and 120 kills as an import or a pack commits.
A linked folder, a store inside another, pipes, and closed or full output. Eight kinds of edit to
every row of a catalog of up to 40,000, for time.

### Bugs, worst first

**1. A backup that's restored while an import runs is changed or damaged by it.**
```sh
seq 300000 | sed 's/.*/&\tVelvet Matte Lipstick, shade &/' > big.tsv
rowdiff s init; rowdiff s put Ruby good; cp -r s backup; rowdiff s put Ruby bad
rowdiff s import big.tsv & sleep 0.5   # it takes about 4 s
rm -r s; cp -r backup s                # the whole folder, as README.md says
rowdiff s get Ruby                     # good
wait; rowdiff s get Ruby               # bad
```
- *Right:* the import fails and leaves the restored store alone, so `Ruby` stays `good`. README.md
  says to restore this way, and that a journal that doesn't belong with the pages is never written
  over them. See rules 1 and 5 too.
- *Seen:* the import exits with 4 and leaves a journal in the restored folder. `Ruby` then reads
  `bad`, which the backup never held. `check` says `ok`, and the next `put` makes it permanent.
- If the store had grown since the backup (5,000 rows, then 6,000), the restored store passes
  `check` at first. Once the import ends, `check`, `export` and `put` all say that it's damaged.
- With `mv s old` in place of `rm -r s`, the import says `imported` and exits with 0, but its rows
  are in `old` alone. Killed as it commits, it leaves `old` damaged, with its journal in `s`.

**2. One long row that contains the others makes `pack` take minutes.**
```sh
about=$(seq -s ' ' 1000 1119)
for p in $(seq 160); do for s in Ruby Coral Plum Nude Peach Mocha Sand Rose; do
  for l in en fr de ja pt no; do for d in Norway Japan Brazil Chile Canada; do
    printf 'lipstick-%s\t%s\n' "$p-$s-$l-$d" "$about Shade: $s. Label: $l. Ships to $d."
  done; done
done; done > catalog.tsv               # 38,400 rows, 26 MB
rowdiff t init; rowdiff t import catalog.tsv
rowdiff t pack                         # 0.9 s
rowdiff t export | rowdiff t put backup
rowdiff t pack                         # 181 s
```
- *Right:* a few seconds, since the store has only twice the row bytes. README.md's catalog of 67 MB
  imports in under 10 s.
- *Seen:* three minutes, while any other command has to wait. With a like catalog, 9,600 rows took
  16 s, 19,200 took 53 s and 38,400 took 176 s. No row was wrong.
- Importing the 19,201 rows' export into a new store took 45 s, against 0.5 s without the long row.
  There, `export` took 8 s, against 0.08 s in the store that it came from.
- It happened with all ten wordings that were tried for this shape of catalog. It didn't with the
  rows of test/catalog.py, whose products have much text of their own.

**3. A private store's rows are left in a journal that anyone may read.**
Put a row, run `chmod 600 s/pages` in a folder of mode 755 with umask 022, and kill an import once
`s/journal` is there.
- *Right:* the journal is no more open than `pages`. NOTES.md says that a packed store keeps its
  permissions, and nothing tells a user that the folder has to be private too.
- *Seen:* the journal has mode 644 and the row's text in the clear. It stays until the next change.

### For the owner to decide
Each of these was reproduced. All but the last two are gaps that README.md or NOTES.md names.
- **The remedy isn't always the smallest that SPEC.md could mean.** With 102 dependents, a hidden
  copy of 3,036 bytes was kept, where an untried row as anchor takes 2,438. With 20, an edited
  anchor left a hidden copy of 2,314, where its new text as anchor takes 2,226. With two, the
  half-size rule kept one of 649, where plain re-encoding would take about 605.
- **NOTES.md's figures for 2,000 products don't hold if their own text is a list of ingredients.**
  With each list drawn from the same 60 phrases, they took 24% shade by shade and 21% shuffled,
  against its 20%. They packed to 2,150,590 bytes in a file of 2,887,680, against its 1,500,000 and
  2,500,000. With 400 phrases, they packed to 1,892,721, though an import product by product takes
  under 1,500,000. README.md warns of shared phrases, but NOTES.md has no such condition.
- **A row's last carriage return is dropped without warning,** from a sheet with plain line feeds
  and from an older build's export.
- **A line with a blank key can be stored as nonsense:** `<tab>Nude<tab>Colombia`, now with a
  Windows ending too.
- **A removed row's text can still be in the file after `pack`,** as a hidden copy.
- **A store from before ledgers can pass `check` with a stale page,** and give an old row.
- **A spreadsheet's quoted cell with a line break can become two rows.** `a<tab>"one`, then
  `two"<tab>x`, is imported without warning as the rows `a` and `two"`. README.md does say that
  nothing is escaped, but the ticket's lists come from spreadsheets.
- **Under 4,096 stray bytes at the end of `pages` go unnoticed.** With 100, `check` says `ok`, file
  bytes are reported 100 too low, and `pack` left them there.

## 2027-01-09, a second review, of 1339116
Two more bugs were found. Neither loses or changes a row. The code is the same as in the review
above, so its bugs are still open, and this one looked elsewhere.

**Tried on the built program, with nothing wrong:**
- Three importers, a packer, two readers and `cp -r`, all at once on one store: 1,117 finished
  changes and 229 kills. Each export and copy had whole imports only, and no export lacked a
  finished one.
- Stores from three older builds, one from before ledgers, each left with a killed import's journal.
- A commit that's stopped by a file size limit. Ctrl-C, TERM and HUP during an import.
- Two rows of 2.2 GB, through a promotion. A million tiny rows, rows of 500 KB, and fixed-width
  rows. `pack` took under twice an import's time for each catalog that was timed.
- NOTES.md's 20% for 2,000 products, with 8 wordings, 5 layouts and 3 orders. The worst was 16.5%.
- Keys, rows and stores that look like options or commands, a closed standard input, a linked input
  file, and a store among other files whose names resemble its own.

### Bugs, worst first

**1. Editing a catalog in the order of its keys takes minutes, and in reverse it takes seconds.**
Every 40th row here is the standard formula, and the others each vary a few ingredients.
```sh
python3 - > catalog.tsv <<'END'        # 100,000 rows, 76 MB
import random; random.seed(1)
for i in range(100000):
    cells = [f"ingredient {j}: " + ("standard" if i % 40 == 0 or random.random() < .8
             else f"{random.randrange(10**5)} mg") for j in range(30)]
    print(f"{i:06}\t" + "; ".join(cells) + f"; sku {i:06}")
END
rowdiff s init; rowdiff s import catalog.tsv; cp -r s r   # 5 s
sed 's/\t.*/\tDiscontinued./' catalog.tsv > edit.tsv
tac edit.tsv | rowdiff r import        # 2 s
rowdiff s import edit.tsv              # 140 s
```
- *Right:* seconds in either order, since both give the same rows. README.md's catalog of this size
  imports in under 10 s. Key order is the usual one, since `export` prints it.
- *Seen:* 140 s, while any other command has to wait. Three other seeds took 134 s to 146 s.
- A small edit shows it too: `sed 's/\t/\tNew! /'` took 98 s, against 9 s in reverse.
- With the standard formula in every 24th, 48th or 100th row, it took about 80 s. In every 8th,
  16th or 64th, it took 16 s to 28 s, and in the first row alone, 14 s.

**2. A reader goes ahead of a writer that was already waiting, if an earlier reader is waiting too.**
```sh
seq 300000 | sed 's/.*/&\tVelvet Matte Lipstick, shade &/' > big.tsv
rowdiff t init; rowdiff t put Ruby old
rowdiff t import big.tsv & sleep 0.7   # it takes about 4 s, and the next three wait for it
rowdiff t get Ruby > /dev/null & sleep 0.3
rowdiff t put Ruby new & sleep 0.3
rowdiff t get Ruby                     # old
```
- *Right:* `new`. NOTES.md says that readers that come later than a writer wait for it, and
  README.md lists as tested that a writer waits for no reader that came after it.
- *Seen:* `old`, in 10 runs of 10. Without the first `get`, it's `new`. The `put` does land after.

### For the owner to decide
Each of these was reproduced, and no document mentions it.
- **Waiting writers aren't served in order.** Three `put`s of one key were started 0.3 s apart,
  behind an import. All succeeded, and in 4 runs of 10 the row ended as the second one's text.
- **A snapshot made with hard links (`cp -al`) isn't a backup,** since it changes with the store.
  The two folders don't wait for each other either: a `put` in one made an import in the other
  fail with `s is damaged`, though `check` then said `ok`.
- **A store can't be named as `s/.`,** which is refused as an invalid path. `.` and `s/./` work.
