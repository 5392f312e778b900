// How a writer notices that its store was restored from a backup, and when it looks.
//
// A command holds its folder and its pages open, and works through those, so a folder that takes
// their place is out of its reach. But the files may be swapped or copied over inside that folder,
// and a change to a store that has been moved away mustn't be reported as done.
//
// So a writer looks at each of these points, and nowhere else. They're in the order in which a
// change meets them, each with the harm that would come of not looking.
// - `wait_to_write`, once it has its turn. A change that was meant for the old rows would be made
//   to the backup's.
// - `look_as_reader`, once it has found the store again, and if the reading fails. It would judge
//   the backup in place of its own store, or call a half-copied one damaged.
// - `read_journal`, afterward. The journal, or the size read before it, could be the backup's.
// - `read_page`, afterward. Bytes that were copied over the file would look like damage.
// - `remove_leftovers`, first. It goes by the folder's name, and would tidy another store.
// - `save_journal`, before the journal gets its name. It would replace the backup's journal, or be
//   undone into the backup's pages. And if saving fails, since the disk would be blamed.
// - `begin_writing`, before pages are written in place. They would go over the backup's.
// - `sync_pages`, afterward. The journal that's removed or replaced next could be the backup's.
// - `shorten`, first. It would cut the backup's pages.
// - `finish_change`. It would report a change that isn't in the store that was named.
// - `fail_with`, whenever the folder is missing. The user would only be told of a missing file.
part of store_folder

// The store was removed, moved or replaced after a change found it.
pub data Replaced {}

// How a writer can tell that nobody has copied over its pages. Its own writes change the file's
// times, so once those begin, it goes by the first page, which differs from commit to commit.
type Mark = unwritten(Metadata) | first_page(List<u8>)

// Fails if the store isn't the one that was found. If its files were replaced, this first takes
// away the command's own journal, which would ruin the new ones. A folder that was moved keeps
// that, along with the pages that it's for.
fn StoreFolder.if_replaced_drop_journal_and_stop(self) {
  claim if succeeds { io.Folder.remove never called }
  claim before io.Folder.remove(_, _, _) {
    (StoreFolder.is_overwritten returned true or StoreFolder.has_own_pages returned false)
      and @own_journal is some(own)
      and last io.Folder.stat(_, name) returned found
      and name == journal_name
      and found == own
  }

  claim never uses files except [files.read, io.Folder.remove]

  if @is_in_place() and not @is_overwritten() { return }
  if (@is_overwritten() or not @has_own_pages())
      and @own_journal is some(saved)
      and @folder.stat(journal_name) == saved {
    @folder.remove(journal_name)
  }

  fail Replaced {}
}

// What has been removed can't be synced or added to, and that's then the failure to report.
fn StoreFolder.fail_with(self, failure: io.Error) {
  if failure.reason is :missing { @if_replaced_drop_journal_and_stop() }
  fail failure
}

fn is_same(found: io.Stat?, held: io.Stat?) -> Bool {
  found is some(first) and held is some(second) and first.is_same_file(second)
}

fn StoreFolder.has_own_pages(self) -> Bool { is_same(@folder.stat(@pages_name), @pages.stat()) }

fn StoreFolder.is_in_place(self) -> Bool {
  is_same(io.stat("{@path}/"), @folder.stat()) and @has_own_pages()
}

// `cp -p` can leave the size and the modification time as they were, but not `changed`. New
// permissions or a new hard link move that too, and do no harm.
fn is_rewritten(was: Metadata, now: Metadata) -> Bool {
  (now.size, now.modified) != (was.size, was.modified)
    or (now.changed != was.changed
      and (now.mode, now.user, now.group, now.links) == (was.mode, was.user, was.group, was.links))
}

fn StoreFolder.is_overwritten(self) -> Bool {
  match @mark {
    :unwritten(was) => is_rewritten(was, file_details.metadata_of(@pages))
    :first_page(page) => @pages.read_exact(0, page.size) != page
  }
}

// Other writers may have had turns since the store was found, and their writes aren't a restore.
// Their journals outlast their writes, so they leave either a journal, or a folder that has changed
// since the pages did.
fn StoreFolder.allow_for_other_writers(edit self) {
  now = file_details.metadata_of(@pages)
  if @has_journal() or now.changed <= file_details.metadata_of(@folder).modified {
    @mark = :unwritten(now)
  }
}

// From here on, the writer knows its pages by the first, as these writes will leave it.
fn StoreFolder.begin_writing(edit self, pages: Map<Size, List<u8>>) {
  first_page = if pages.get(0) is some(page) { copy page } else { @read_page(0) }
  @if_replaced_drop_journal_and_stop()
  @mark = :first_page(first_page)
}
