import system { FakeDisk }

with Fs, Disk, FileInfo, FileControl = FakeDisk.new()

const entries: List<Entry> = [
  :build(Build { id: 1, setback: none, group: ["a", "b", "北\"壁"], placed: ["a", "北\"壁"] }),
  :build(Build { id: 2, setback: :bad_fit, group: ["b", "c"], placed: [] }),
  :join(Join { id: 4, setback: :crashed, left: 1, right: 3, bridge: ["a"] }),
]

// Adds the entries that the record lacks, and counts each one that it's sure of.
fn write_the_rest(edit added: Int) {
  io.make_folders("out")
  (found, earlier) = resume("out")
  expect added <= earlier.size and earlier == entries[..earlier.size]
  var journal = take found
  for at in earlier.size..entries.size {
    journal.add(entries[at])
    added = at + 1
  }
}

test "a power cut at any moment loses no entry that was added" {
  var added = 0
  Disk.power_loss_after = each(0..45)
  write_the_rest(edit added) catch io.Error(_) {}
  Disk.restart(each(0..10))
  write_the_rest(edit added)
  expect resume("out").1 == entries
}

test "a record that's changed, cut short or partly missing is refused" {
  var added = 0
  write_the_rest(edit added)
  path = "out/{each(entries_name, seal_name)}"
  whole = copy Fs.files[path]
  for at in 0..whole.size {
    Fs.files[path] = copy whole[..at]
    expect resume("out") fails Refusal.damaged
    Fs.files[path] = whole[..at] + [whole[at] ^ 1] + whole[at + 1..]
    expect resume("out") fails Refusal.damaged
  }

  _ = Fs.files.swap_remove(path)
  expect resume("out") fails Refusal.damaged
}

test "a folder that has other things, and no record, is refused" {
  Fs.files["out/report.txt"] = []
  expect resume("out") fails Refusal.no_record
  expect io.list_names("out") == ["report.txt"]
}

test "an older version's cleaning is read" {
  line = `{"cleaned":{"removed":[2],"reported":[1],"spares":[{"id":2,"awaited_join":9}]}}`
  expect json.decode_saved<Entry>(line) is :cleaned(cleaning)
    and cleaning.spares == [SavedId { id: 2 }]
}

test "a join that removes nothing is recorded as it was before there was --clean" {
  line = `{"join":{"id":3,"left":1,"right":2,"bridge":["a"]}}`
  entry = json.decode_saved<Entry>(line)
  expect entry.removals().is_empty() and json.encode(entry) == line
}
