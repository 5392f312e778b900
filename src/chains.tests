import system { FakeDisk }

with Fs, Disk, FileInfo, FileControl = FakeDisk.new()

fn new_chains() -> Chains {
  create("store", ["first".bytes])
  open("store", :writable)
}

table Length  | size: Size {
  empty       | 0
  short       | 7
  full_page   | page_room
  just_over   | page_room + 1
  three_pages | 3 * page_room
}

type Step = add(Length) | rewrite(which: u8, Length) | free(which: u8) | reopen

test "chains keep their strings, and each page is in just one chain" (steps: List<Step>) {
  var chains = new_chains(), model = Map<Size, List<u8>>()
  model[1] = "first".bytes
  for turn, step in steps {
    firsts = model.keys()
    match step {
      :add(length) => {
        first = chains.add()
        model[first] = List.filled_by(length.size, i => u8.wrap(i + turn))
        chains.write(first, model[first])
      }
      :rewrite(which, length) => {
        first = firsts[Int(which) % firsts.size]
        model[first] = List.filled_by(length.size, i => u8.wrap(i + turn))
        chains.write(first, model[first])
      }
      :free(which) => if firsts.size > 1 {
        first = firsts[Int(which) % firsts.size]
        chains.free(first)
        _ = model.swap_remove(first)
      }
      :reopen => {
        chains.commit()
        chains = open("store", :writable)
      }
    }
  }

  var pages = chains.free_pages()
  for first, string in model {
    expect chains.read(first) == string
    pages.append(chains.pages_of(first))
  }

  expect pages.sorted() == List<Size>.filled_by(chains.page_count() - 1, i => i + 1)
}

test "freed pages are wiped, and used again before the file grows" {
  var chains = new_chains()
  chains.write(1, "secret".repeat(2000))
  chains.commit()
  chains = open("store", :writable)
  chains.write(1, "")
  chains.commit()
  expect not Fs.files["store/pages"].contains("secret")

  chains = open("store", :writable)
  expect [chains.add(), chains.add(), chains.add()] == [2, 3, 4]
}

test "a file that has lost whole pages is damaged" {
  new_chains().commit()
  Fs.files["store/pages"].truncate(page_file.page_size)
  expect open("store", :read_only) fails Damaged {
    problem: "the file has 1 pages, and should have 2",
  }
}

test "a chain that runs in a circle is damage" {
  var chains = new_chains()
  chains.pages.write(1, link_body(1, "again"))
  expect chains.read(1) fails Damaged { problem: "the chain at page 1 has no end" }
}

test "a file in another format is refused" {
  page_file.create("store", ["rowdiff 2\n".bytes])
  expect open("store", :read_only) fails Damaged { problem: "the file isn't in this format" }
}
