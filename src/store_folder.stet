// A command's turn at a store's folder, and all that it reads from or writes to the files there.
//
// A restore from a backup takes no turn, so the store's name may come to mean other files at any
// time. restores.stet says when a writer looks for one, and why. No other module has to.
part restores

import file_changes
import file_details
import io
import unix { Metadata }
import ./damage { Damaged }
import ./turns

pub type Access = read_only | writable
pub type FolderProblem = no_store | already_a_store

pub const page_size = 4096
pub const journal_name = "journal"

// A journal has this name until all of it is on the disk.
const draft_name = ".journal.new"

pub type StoreFolder {
  pub readonly access: Access,
  pub readonly pages: io.File,
  path: Path,
  folder: io.Folder,
  pages_name: Text,  // `pages` may be a link to another name in the folder
  // The pages again, to read. Syncing a removed file through `pages` would print warnings.
  to_sync: io.File,
  mark: Mark,
  lock: io.Lock? = none,
  own_journal: io.Stat? = none,  // the last that this command saved
}

pub fn create(path: Path, contents: [u8]) {
  io.make_folders(path)
  _lock = io.lock("{path}/")

  // A journal that has lost its file would be rolled back into the new one.
  if io.exists("{path}/pages") or io.exists("{path}/{journal_name}") {
    fail FolderProblem.already_a_store
  }

  io.save_new("{path}/pages", contents)
}

// Waits for a turn at the store, which lasts until the result is dropped.
pub fn take_turn(path: Path, access: Access) -> StoreFolder {
  found = find(path, access) else fail FolderProblem.no_store
  match access {
    :read_only => found.wait_to_read()
    :writable => found.wait_to_write()
  }
}

// The same for a writer that has input to read. It reads that before it waits, so that commands on
// one store can be piped together. But it finds its store first, so that the change can't go to one
// that's restored meanwhile.
pub fn take_turn_with_input<T, E>(path: Path, read_input: fn() -> T fails E) -> (StoreFolder, T) {
  found = find(path, :writable)
  input = read_input()
  match take found {
    some(store) => (store.wait_to_write(), input)
    none => (take_turn(path, :writable), input)
  }
}

// Holds the folder and its pages open, without a turn. Returns none if there's no store.
fn find(path: Path, access: Access) -> StoreFolder? {
  if not io.exists("{path}/pages") { return none }

  {
    pages_name = file_details.resolve_inside_text(path, "pages", :follow)
    folder = match access {
      :read_only => io.Folder.open_to_read(path)
      :writable => io.Folder.open_to_edit(path)
    }

    pages = match access {
      :read_only => folder.open(pages_name)
      :writable => folder.open_to_write(pages_name, create: false)
    }

    to_sync = folder.open(pages_name)
    mark = Mark.unwritten(file_details.metadata_of(pages))
    StoreFolder { access, pages, path, folder, pages_name, to_sync, mark }
  } catch io.Error { reason: :missing, .. } {
    if access is :writable { fail Replaced {} }
    return none
  }
}

// If the store is replaced meanwhile, a reader goes on to the new one.
fn StoreFolder.wait_to_read(take self) -> StoreFolder {
  @lock = turns.wait_to_read(@folder, @pages)
  if @is_in_place() { self } else { take_turn(@path, :read_only) }
}

fn StoreFolder.wait_to_write(take self) -> StoreFolder {
  @lock = turns.wait_to_write(@folder, @pages)
  @allow_for_other_writers()
  @if_replaced_drop_journal_and_stop()

  // A writer that was killed may have made or removed the journal without syncing the folder.
  @sync()
  self
}

// Shows a writer its store as a reader would find it, with any journal left where it is.
pub fn StoreFolder.look_as_reader<E>(self, look: fn(take StoreFolder) fails E) {
  {
    found = find(@path, :read_only)
    @if_replaced_drop_journal_and_stop()
    look(found else fail Replaced {})
  } catch e {
    @if_replaced_drop_journal_and_stop()
    fail e
  }
}

pub fn StoreFolder.read_page(self, number: Size) -> List<u8> {
  found = @pages.read_exact(number * page_size, page_size)
  if @access is :writable and (found is none or @is_overwritten()) {
    @if_replaced_drop_journal_and_stop()
  }

  found else fail Damaged { problem: "the file is cut short" }
}

// Writes a change's pages, and syncs them.
pub fn StoreFolder.overwrite(edit self, pages: Map<Size, List<u8>>) {
  @begin_writing(pages)
  @write_pages(pages)
}

// Gives the file the pages and the size that it had before a change that was cut short.
pub fn StoreFolder.put_back(edit self, pages: Map<Size, List<u8>>, page_count: Size) {
  @begin_writing(pages)
  @pages.resize(page_count * page_size)
  @write_pages(pages)

  // The command's own change is still to come, and until then it can go by the file's times again.
  @mark = :unwritten(file_details.metadata_of(@pages))
}

// Cuts off the pages past this many, and syncs the file.
pub fn StoreFolder.shorten(self, page_count: Size) {
  @if_replaced_drop_journal_and_stop()
  @pages.resize(page_count * page_size)
  @sync_pages()
}

fn StoreFolder.write_pages(self, pages: Map<Size, List<u8>>) {
  claim if succeeds { io.File.sync returned _ }
  claim before io.File.write_at(_, _, _) { io.File.sync never called }

  // Each of these pages is written in its place, and nothing else is.
  claim before io.File.write_at(_, at, page) {
    at % page_size == 0 and pages.get(at / page_size) == page
  }

  claim if succeeds {
    every number, _ in pages {
      any io.File.write_at(_, at, _) returned _ { at == number * page_size }
    }
  }

  numbers = pages.keys().sorted()
  for done, number in numbers {
    invariant every earlier in numbers[..done] {
      any io.File.write_at(_, at, _) returned _ { at == earlier * page_size }
    }

    @pages.write_at(number * page_size, pages[number])
  }

  @sync_pages()
}

fn StoreFolder.sync_pages(self) {
  @to_sync.sync()
  @if_replaced_drop_journal_and_stop()
}

pub fn StoreFolder.has_journal(self) -> Bool { @folder.exists(journal_name) }

pub fn StoreFolder.read_journal(self) -> List<u8>? {
  saved: List<u8>? = @folder.read(journal_name) catch io.Error { reason: :missing, .. } { none }
  if @access is :writable { @if_replaced_drop_journal_and_stop() }
  saved
}

// A journal has rows in it, so it has the permissions of `pages` from the start.
pub fn StoreFolder.save_journal(edit self, saved: [u8]) {
  // It gets its name once it's durable, and that name is durable when this returns.
  claim before io.Folder.rename(_, from, to, _, _) {
    (from, to) == (draft_name, journal_name)
      and any io.Folder.sync(_, name) returned _ { name == draft_name }
  }

  claim before io.Folder.sync(_, name) {
    if name == draft_name { io.Folder.stage returned _ } else { io.Folder.rename returned _ }
  }

  claim if succeeds {
    any io.Folder.sync(_, name) returned _ { name == "" }
  }

  claim before io.Folder.stage(_, like, contents, at, _, _, _) {
    like == old @pages_name and contents == saved and at == draft_name
  }

  claim if succeeds { io.Folder.remove never called }

  {
    @folder.stage(@pages_name, saved, at: draft_name, mode: 0o600, durable: false)
    @folder.sync(draft_name)
    draft = @folder.stat(draft_name)
    @if_replaced_drop_journal_and_stop()
    @folder.rename(draft_name, journal_name, durable: false)
    @own_journal = draft
  } catch e {
    @folder.remove(draft_name, durable: false)
    @if_replaced_drop_journal_and_stop()
    fail e
  }

  @sync()
}

fn StoreFolder.sync(self) {
  @folder.sync() catch e { @fail_with(e) }
}

pub fn StoreFolder.remove_journal(self) {
  claim if succeeds {
    any io.Folder.remove(_, name, durable) returned _ { name == journal_name and durable }
  }

  @folder.remove(journal_name)
}

// A command that was killed as it saved a file leaves part of one, under a hidden name.
pub fn StoreFolder.remove_leftovers(self) {
  claim if succeeds {
    every io.Folder.remove(_, name, _) returned _ { name == draft_name }
  }

  @if_replaced_drop_journal_and_stop()
  _ = file_changes.remove_temps(@path) catch e { @fail_with(e) }
  if @folder.exists(draft_name) { @folder.remove(draft_name) }
}

// Ends a writer's turn. This fails unless its change is in the store that was named.
pub fn StoreFolder.finish_change(take self) { @if_replaced_drop_journal_and_stop() }
