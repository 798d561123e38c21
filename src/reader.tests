import file_details
import io
import sim
import system { FakeDisk, FakeLog }
import ./histories {
  add_row, history_files, keep, made_up_rows, numbered, open_keeper, total_bytes,
}
import ./rows { Row }
import ./upsets { Upset }

with Fs, Disk, FileInfo, FileControl = FakeDisk.new(), Log = FakeLog {}

data ReadBack { rows: List<Row> = [], losses: List<Loss> = [] }

fn read_all(meanwhile: fn(Int)) -> ReadBack {
  var rows = List<Row>(), losses = List<Loss>(), after_losses = List<Int>()
  each_row(
    "h",
    loss => losses.push(loss),
    (packed, follows_loss) => {
      if follows_loss { after_losses.push(rows.size) }
      rows.push(packed.row())
      meanwhile(rows.size)
    },
  )

  // Every gap is marked on the row after it, and each mark has a warning.
  for i in 1..rows.size {
    if rows[i].elapsed_ms > rows[i - 1].elapsed_ms + 1 { expect after_losses.has(i) }
  }

  expect after_losses.size <= losses.size
  ReadBack { rows, losses }
}

fn read_now() -> ReadBack {
  read_all(_ => {})
}

fn ReadBack.numbers(self) -> List<Int> { @rows.map(row => row.elapsed_ms) }

fn ReadBack.is_unbroken(self) -> Bool {
  numbers = @numbers()
  every i in 1..numbers.size { numbers[i] == numbers[i - 1] + 1 }
}

// These rows take about 1 KB each.
fn rows(first: Size, count: Size) -> List<Row> {
  made_up_rows(numbered(8, max_kb: 64), first, count)
}

fn run(first: Size, count: Size) { keep(numbered(8, max_kb: 64), rows(first, count)) }

fn cut(name: Str, size: Size) { Fs.files[name].truncate(size) }

type Kept = Int where 0 <= it <= 2000
type Few = Int where 0 <= it <= 6

// Each run writes some rows, and then only the first bytes of one more.
test "kills lose just the rows being written, with no warning" (runs: [(Few, Kept); 4]) {
  config = numbered(8, max_kb: 256)
  var written = 0
  for (count, kept) in runs {
    var keeper = open_keeper(config)
    for row in rows(written, count) { add_row(edit keeper, row) }
    written += count
    sizes = Map.of(history_files(), file => (file.path, file.bytes.size))
    add_row(edit keeper, rows(1000, 1)[0])
    newest = history_files().last() else panic("it has been written")
    cut(newest.path, min((sizes.get(newest.path) else 0) + kept, newest.bytes.size - 1))
  }

  expect read_now() == ReadBack { rows: rows(0, written) }
}

type Damage = change(u8) | zero_block | cut_off | remove_byte | add_bytes | delete | make_folder

fn Damage.apply(self, name: Str, at: Size) {
  var bytes = copy Fs.files[name]
  match self {
    :change(bits) => bytes[at] ^= max(bits, 1)
    :zero_block => for i in at / 512 * 512..min(at / 512 * 512 + 512, bytes.size) { bytes[i] = 0 }
    :cut_off => bytes.truncate(at)
    :remove_byte => _ = bytes.remove(at)
    :add_bytes => bytes.grow_by(1 + at % 20, 7)
    :delete | :make_folder => {
      _ = Fs.files.swap_remove(name)
      if self is :make_folder { Fs.files["{name}/inside"] = [] }
      return
    }
  }

  Fs.files[name] = bytes
}

test "damage is warned of, loses only its own file's rows, and doesn't stop a new run" (
  damage: Damage,
  file: u8,
  spot: u16,
) {
  run(0, 60)
  before = read_now()
  names = history_files().map(each => each.path)

  // Without the oldest file or the end of the newest, what's left is still a whole history.
  (first, end) = match damage {
    :change(_) | :zero_block => (0, names.size)
    :delete | :make_folder => (1, names.size - 1)
    :cut_off | :remove_byte | :add_bytes => (0, names.size - 1)
  }

  index = first + Int(file) % (end - first)
  name = names[index]
  var in_file = 0
  _ = read_file("h", segments.named_in("h")[index], _ => {}, _ => in_file += 1)
  size = Fs.files[name].size
  damage.apply(name, size - 1 - Int(spot) % size)
  after = read_now()
  expect after.losses.size == 1 and after.losses[0].is_damage()
  expect after.rows == before.rows.filter(row => after.numbers().has(row.elapsed_ms))
  expect after.rows.size >= before.rows.size - in_file and size <= 64 * 1024 / 4

  run(60, 3)
  expect read_now().rows.last_items(3) == rows(60, 3)
}

test "a file that can't be read is damage, and the others are read" {
  run(0, 20)
  Fs.denied = [history_files()[1].path]
  found = read_now()
  expect found.losses is [:unreadable(_)] and found.losses[0].is_damage()
  expect found.numbers().first() == 0 and found.numbers().last() == 19
}

test "a file that the listing missed is still read" {
  run(0, 20)
  name = history_files()[1].path
  hidden = Fs.files.swap_remove(name) else panic("it's there")
  expect read_all(_ => Fs.files[name] = hidden) == ReadBack { rows: rows(0, 20) }
}

test "rows that are dropped before they're reached get a warning, and aren't damage" {
  run(0, 60)
  (stalls_at, added) = (each(1, 12), each(1, 25, 100))
  found = read_all(count => if count == stalls_at { run(60, added) })
  expect found.losses.all(loss => not loss.is_damage())
  expect found.losses.is_empty() == (added == 1)
  if added == 1 { expect found.is_unbroken() and found.numbers().has(59) }
  expect found.rows.all(row => row == rows(row.elapsed_ms, 1)[0])
}

// The log has a line for each row that the keeper has said is written.
fn next_number() -> Size { 61 + Log.lines.size }

fn carry_on_until(end: Size) {
  var keeper = open_keeper(numbered(8, max_kb: 64))
  while next_number() < end {
    add_row(edit keeper, rows(next_number(), 1)[0])
    Log.line("written")
  }
}

test "through crashes and disk errors, the limit holds and no row that was written is lost" {
  set_time_limit(120s)
  run(0, 61)
  always(
    () => total_bytes(history_files()) <= 65_536,
    () => {
      simulate(() => sim.with_crashes(() => carry_on_until(68) catch _ {}))
    },
  )

  carry_on_until(70)
  found = read_now()
  expect found.losses.is_empty() and found.rows.size >= 30

  // A row whose run ended just after writing it is written again by the next.
  var distinct = copy found.rows
  distinct.dedup()
  expect distinct == rows(70 - distinct.size, distinct.size)
}

test "a newest file that can't be written, or has become a folder, doesn't stop a new run" {
  run(0, 10)
  [_, newest] = history_files() else panic("ten rows take two files")
  file_details.chmod("h/{newest.name()}", 0o444)
  run(10, 1)
  expect read_now() == ReadBack { rows: rows(0, 11) }

  Damage.make_folder.apply(history_files()[2].path, at: 0)
  run(11, 1)
  expect read_now()
    == ReadBack { rows: rows(0, 10) + rows(11, 1), losses: [:missing_after(newest.name())] }
}

type Several = Int where 1 <= it <= 12

// `read_now` checks that each gap is warned of.
test "whatever is done to a history between two rows, the next can be read back and it fits" (
  steps: [(Upset, Upset?, Several); 6],
) {
  var written = each(0, 55)  // That's nearly full.
  var keeper = open_keeper(numbered(8, max_kb: 64))
  for row in rows(0, written) { add_row(edit keeper, row) }
  for (first, second, count) in steps {
    first.apply()
    if second is some(another) { another.apply() }
    for row in rows(written, count) {
      _ = keeper.add(row, () => {})
      expect total_bytes(history_files()) <= 65_536
    }

    found = read_now()
    expect found.rows.last_items(count) == rows(written, count) and found.numbers().is_sorted()
    written += count
  }
}

test "a full history that's touched before each row is kept whole, in as few files" {
  var keeper = open_keeper(numbered(8, max_kb: 64))
  for row in rows(0, 80) {
    Upset.back_up.apply()
    add_row(edit keeper, row)
  }

  found = read_now()
  expect found.losses.is_empty() and found.rows == rows(80 - found.rows.size, found.rows.size)
  expect found.rows.size >= 50 and history_files().size <= 10
}

test "dropped files that are put back are counted, and dropped again" {
  var keeper = open_keeper(numbered(8, max_kb: 64))
  for row in rows(0, 150) {
    if row.elapsed_ms == 50 { Upset.back_up.apply() }
    add_row(edit keeper, row)
  }

  for name in io.list_names("backup") { io.rename("backup/{name}", "h/{name}") }
  add_row(edit keeper, rows(150, 1)[0])
  expect total_bytes(history_files()) <= 65_536
  expect read_now().rows.last_items(50) == rows(101, 50)
}

test "a file that's too large to check is left for a new one if it's touched, with no warning" {
  var keeper = open_keeper(numbered(8, max_kb: 65_536))
  for row in rows(0, 700) { add_row(edit keeper, row) }
  expect history_files() is [only] and only.bytes.size > 512 * 1024
  Upset.back_up.apply()
  add_row(edit keeper, rows(700, 1)[0])
  expect history_files().size == 2 and read_now() == ReadBack { rows: rows(0, 701) }
}

test "an empty newest file that can't be added to leaves no gap" {
  run(0, 3)
  keep(numbered(8, max_kb: 65), [])
  [_, empty] = history_files() else panic("the new limit began a file")
  file_details.chmod("h/{empty.name()}", 0o444)
  run(3, 1)
  expect read_now() == ReadBack { rows: rows(0, 4) }
}
