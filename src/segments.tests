import system { FakeDisk }

with Fs, Disk, FileInfo, FileControl = FakeDisk.new()

test "only ordinary files with exactly the history's names are listed, in order" {
  for name in [
    "frugal-00000000000020.rows",
    "frugal-100000000000000.rows",
    "frugal-99999999999999.rows",
    "frugal-00000000000003.rows.bak",
    "frugal-4.rows",
    "frugal-+0000000000005.rows",
    "frugal--0000000000006.rows",
    "frugal-00000000000007.rows/inside",
    "notes.txt",
  ] {
    Fs.files["h/{name}"] = [1, 2]
  }

  expect list_held(io.Folder.open_to_read("h"))
    == [20, 99_999_999_999_999, 100_000_000_000_000].map(start => Segment { start, size: 2 })
}

fn read_all() -> (List<List<u8>>, Ending) {
  var rows = List<List<u8>>()
  ending = read("h", 20, row => {
    expect Disk.open_count() == 0
    rows.push(row)
    true
  })

  (rows, ending)
}

test "rows are read whatever chunks they fall in, with no file held open" {
  rows = [0, 5, chunk_size - 30, 7, 3 * chunk_size, 1].map(size => List.filled(size, u8(9)))
  var chain = Chain(20), file = List<u8>()
  for row in rows { file.append(chain.frame(row)) }
  Fs.files["h/{name_of(20)}"] = file
  expect read_all() == (rows, :complete(file.size, chain))

  Fs.files["h/{name_of(20)}"] = file[..file.size - 1]
  expect read_all() == (rows[..5], :unfinished(file.size - 1))

  file[2 * chunk_size] ^= 1
  Fs.files["h/{name_of(20)}"] = file
  expect read_all() == (rows[..4], :damaged)
}

test "a file that's gone is unreadable" {
  expect read_all().1 is :unreadable(io.Error { reason: :missing, .. })
}
