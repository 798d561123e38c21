import system { FakeDisk }
import ./config { MaxKb }
import ./histories {
  add_row, history_files, keep, made_up_rows, numbered, open_keeper, total_bytes,
}

with Fs, Disk, FileInfo, FileControl = FakeDisk.new()

// Each file has to be whole, and to start where the one before it ends.
fn kept_numbers() -> List<Int> {
  var numbers = List<Int>(), end: Int? = none
  for segment in segments.list_held(io.Folder.open_to_read("h")) {
    expect end is none or end == segment.start
    end = segment.start + segment.size
    var previous: Packed? = none
    ending = segments.read("h", segment.start, bytes => {
      previous = packing.unpack(bytes, previous.take())
      packed = previous else return false
      numbers.push(packed.row().elapsed_ms)
      true
    })

    expect ending is :complete(_, _)
  }

  numbers
}

fn expect_unbroken(until: Int, at_least: Int) {
  numbers = kept_numbers()
  expect numbers.size >= at_least
  expect numbers == List.filled_by(numbers.size, i => until - numbers.size + i)
}

table Limit | max_kb: MaxKb {
  least     | 64
  more      | 65
  most      | 130
}

type ServiceCount = Int where 1 <= it <= 20
type RowCount = Int where 0 <= it <= 60
data AnyRun { limit: Limit, services: ServiceCount, rows: RowCount }

test "whatever runs there are, the history fits, stays half full and has the latest rows" (
  runs: [AnyRun; 5],
) {
  var written = 0, max_kb = 0, is_full = false
  for run in runs {
    config = numbered(run.services, run.limit.max_kb)
    expect config.mistake() is none
    if run.limit.max_kb != max_kb { is_full = false }
    max_kb = run.limit.max_kb
    var keeper = open_keeper(config)
    for row in made_up_rows(config, written, run.rows) {
      oldest = history_files()[0].path
      add_row(edit keeper, row)
      if history_files()[0].path != oldest { is_full = true }
      expect total_bytes(history_files()) <= max_kb * 1024
      if is_full { expect total_bytes(history_files()) >= max_kb * 512 }
    }

    written += run.rows
    expect_unbroken(until: written, at_least: min(written, 10))
  }
}

test "the most services that a limit accepts still leave ten rows" {
  var count = 1
  while numbered(count + 1, max_kb: 64).mistake() is none { count += 1 }
  expect count >= 20
  config = numbered(count, max_kb: 64)
  for number in 0..40 {
    keep(config, made_up_rows(config, number, 1))
    expect_unbroken(until: number + 1, at_least: min(number + 1, 10))
  }
}

test "short runs share a file, unless the limit has changed" {
  config = numbered(1, max_kb: 8192)
  for number in 0..20 { keep(config, made_up_rows(config, number, 2 * (number % 2))) }
  expect history_files().size == 1
  keep(numbered(1, max_kb: 8193), [])
  expect history_files().size == 2
}

test "a lowered limit is reached before the first row, with a pause between two files" {
  roomy = numbered(8, max_kb: 256)
  keep(roomy, made_up_rows(roomy, 0, 250))
  had = history_files().map(file => file.path)
  tight = numbered(8, max_kb: 64)
  var left_at_pauses = List<Int>()
  _ = Keeper.open(tight, tight.history else panic("it has one"), () => {
    left_at_pauses.push(history_files().count(file => had.has(file.path)))
  })

  left = history_files().count(file => had.has(file.path))
  expect left_at_pauses == List.filled_by(had.size - left - 1, i => had.size - 1 - i)
  expect 32 * 1024 <= total_bytes(history_files()) <= 64 * 1024
  expect_unbroken(until: 250, at_least: 10)
}

test "a folder that's in use is refused, and left as it is" {
  config = numbered(8, max_kb: 256)
  var first = open_keeper(config)
  for row in made_up_rows(config, 0, 100) { add_row(edit first, row) }
  before = copy Fs.files
  expect open_keeper(numbered(8, max_kb: 64)) fails io.Error { reason: :busy, .. }
  expect Fs.files == before
  add_row(edit first, made_up_rows(config, 100, 1)[0])
}

test "a file that can't be removed stops the run before the limit is passed" {
  config = numbered(8, max_kb: 64)
  keep(config, made_up_rows(config, 0, 100))
  Fs.denied = [history_files()[0].path]
  expect keep(config, made_up_rows(config, 100, 100)) fails io.Error { reason: :denied, .. }
  expect total_bytes(history_files()) <= 64 * 1024
}
