import io
import system { FakeDisk }
import ./store_folder { Access, take_turn }

with Fs, Disk, FileInfo, FileControl = FakeDisk.new()

fn open_chains(access: Access) -> Chains { open(take_turn("store", access)) }

fn new_chains() -> Chains {
  create("store", ["first".bytes])
  open_chains(:writable)
}

table Length  | size: Size {
  empty       | 0
  short       | 7
  full_page   | page_room
  just_over   | page_room + 1
  three_pages | 3 * page_room
}

type Step = add(Length) | rewrite(which: u8, Length) | free(which: u8) | close_gaps | reopen

test "chains keep their strings, and each page is in just one chain" (steps: List<Step>) {
  var chains = new_chains(), model = Map<Size, List<u8>>()
  model[1] = "first".bytes
  for turn, step in steps {
    firsts = model.keys()
    match step {
      :add(length) => {
        first = chains.add()
        model[first] = List.filled_by(length.size, i => u8.wrap(i + turn))
        chains.write(first, model[first])
      }
      :rewrite(which, length) => {
        first = firsts[Int(which) % firsts.size]
        model[first] = List.filled_by(length.size, i => u8.wrap(i + turn))
        chains.write(first, model[first])
      }
      :free(which) => if firsts.size > 1 {
        first = firsts[Int(which) % firsts.size]
        chains.free(first)
        _ = model.swap_remove(first)
      }
      :close_gaps => {
        strings = model.values()
        chains.replace(strings)
        expect chains.free_pages().is_empty()
          and chains.pages_before_ledger() == pages_to_hold(strings)
        model.clear()
        for at, string in strings { model[at + 1] = string }
      }
      :reopen => {
        chains.commit()
        chains = open_chains(:writable)
      }
    }
  }

  var pages = chains.free_pages()
  for first, string in model {
    expect chains.read(first) == string
    pages.append(chains.pages_of(first))
  }

  expect pages.sorted() == List<Size>.filled_by(chains.pages_before_ledger() - 1, i => i + 1)
}

test "freed pages are wiped, and used again before the file grows" {
  var chains = new_chains()
  chains.write(1, "secret".repeat(2000))
  chains.commit()
  chains = open_chains(:writable)
  chains.write(1, "")
  chains.commit()
  expect not Fs.files["store/pages"].contains("secret")

  chains = open_chains(:writable)
  expect [chains.add(), chains.add(), chains.add()] == [2, 3, 4]
}

test "a file that has lost whole pages is damaged" {
  new_chains().commit()
  Fs.files["store/pages"].truncate(page_size)
  expect open_chains(:read_only) fails Damaged {
    problem: "the file has 1 pages, and should have 3",
  }
}

test "a chain that runs in a circle is damage" {
  var chains = new_chains()
  chains.set_link(1, 1, "again")
  expect chains.read(1) fails Damaged { problem: "the chain at page 1 has no end" }
}

test "a file in another format is refused" {
  page_file.create("store", ["rowdiff 2\n".bytes])
  expect open_chains(:read_only) fails Damaged { problem: "the file isn't in this format" }
}

test "a ledger of several pages moves along as the file grows, and each of them is checked" {
  var chains = new_chains()
  long = List.filled_by(1100 * page_room, i => u8.wrap(i))
  chains.write(1, long)
  chains.commit()
  earlier = copy Fs.files["store/pages"]
  expect earlier.size == (1 + 1100 + 2) * page_size

  chains = open_chains(:writable)
  expect chains.read(1) == long
  chains.write(1, long[1..])
  chains.commit()
  expect open_chains(:read_only).read(1) == long[1..]

  start = each(0, 1101, 1102) * page_size
  for at in start..start + page_size { Fs.files["store/pages"][at] = earlier[at] }
  expect open_chains(:read_only) fails Damaged {
    problem: "the header and the ledger are from different commits",
  }
}

fn saved_string() -> List<u8> { open_chains(:read_only).read(1) }

data FirstHeader { page_count: Size, first_free: Size }
FirstHeader is Bytes

// The header of a store with no free pages, as it was written before there were ledgers.
pub fn header_without_ledger(page_count: Size) -> List<u8> {
  magic.bytes + bytes.encode(FirstHeader { page_count, first_free: no_page })
}

test "a store from before there were ledgers is read, and gets one at its next commit" {
  page_file.create("store", [header_without_ledger(2), link_body(no_page, "first")])
  earlier = copy Fs.files["store/pages"]
  expect saved_string() == "first".bytes

  var chains = open_chains(:writable)
  chains.write(1, "second")
  chains.commit()
  expect saved_string() == "second".bytes

  start = each(0, 1) * page_size
  for at in start..start + page_size { Fs.files["store/pages"][at] = earlier[at] }
  expect saved_string() fails Damaged { .. }
}

fn save_strings(first: Str, second: Str) {
  var chains = open_chains(:writable)
  chains.write(1, first)
  chains.write(2, second)
  chains.commit()
}

fn strings_seen(access: Access) -> Text {
  chains = open_chains(access)
  "{chains.read(1).utf8_lossy()} {chains.read(2).utf8_lossy()}"
}

test "a journal that's copied with another commit's pages never mixes the two" {
  create("store", ["a".bytes, "x".bytes])
  var copies: List<List<u8>> = [Fs.files["store/pages"]]
  save_strings("a", "y")
  copies.push(Fs.files["store/pages"])

  // This change has room for its journal, but not for its new pages.
  Fs.free_bytes = 5 * page_size
  expect save_strings("b".repeat(9 * page_room), "y") fails io.Error { reason: :full, .. }
  journal = copy Fs.files["store/journal"]
  Fs.free_bytes = 1_000_000
  for second in ["y", "z"] {
    save_strings("b", second)
    copies.push(Fs.files["store/pages"])
  }

  commit = each(0..4)
  Fs.files["store/pages"] = copies[commit]
  Fs.files["store/journal"] = journal
  access = each(Access.all)
  if commit is 1 | 2 {
    expect strings_seen(access) == "a y"
  } else {
    expect strings_seen(access) fails Damaged {
      problem: "page 2 and the ledger are from different commits",
    }
  }
}
