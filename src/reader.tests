import system { FakeDisk }
import ./histories { add_row, history_files, keep_large_rows, large_rows, numbered, open_keeper }
import ./rows { Row }

with Fs, Disk, FileInfo, FileControl = FakeDisk.new()

pub data ReadBack { rows: List<Row> = [], losses: List<Loss> = [] }

fn read_all(meanwhile: fn(Int)) -> ReadBack {
  var rows = List<Row>(), losses = List<Loss>(), after_losses = List<Int>()
  each_row(
    "h",
    loss => losses.push(loss),
    (packed, follows_loss) => {
      if follows_loss { after_losses.push(rows.size) }
      rows.push(packed.row())
      meanwhile(rows.size)
    },
  )

  // Every gap is marked on the row after it, and each mark has a warning.
  for i in 1..rows.size {
    if rows[i].elapsed_ms > rows[i - 1].elapsed_ms + 1 { expect after_losses.has(i) }
  }

  expect after_losses.size <= losses.size
  ReadBack { rows, losses }
}

pub fn read_now() -> ReadBack {
  read_all(_ => {})
}

pub fn ReadBack.numbers(self) -> List<Int> { @rows.map(row => row.elapsed_ms) }

fn ReadBack.is_unbroken(self) -> Bool {
  numbers = @numbers()
  every i in 1..numbers.size { numbers[i] == numbers[i - 1] + 1 }
}

fn cut(name: Str, size: Size) { Fs.files[name].truncate(size) }

type Kept = Int where 0 <= it <= 2000
type Few = Int where 0 <= it <= 6

// Each run writes some rows, and then only the first bytes of one more.
test "kills lose just the rows being written, with no warning" (runs: [(Few, Kept); 4]) {
  config = numbered(8, max_kb: 256)
  var written = 0
  for (count, kept) in runs {
    var keeper = open_keeper(config)
    for row in large_rows(written, count) { add_row(edit keeper, row) }
    written += count
    sizes = Map.of(history_files(), file => (file.path, file.size))
    add_row(edit keeper, large_rows(1000, 1)[0])
    newest = history_files().last() else panic("it has been written")
    cut(newest.path, min((sizes.get(newest.path) else 0) + kept, newest.size - 1))
  }

  expect read_now() == ReadBack { rows: large_rows(0, written) }
}

pub type Damage = change(u8) | zero_block | cut_off | remove_byte | add_bytes | delete | make_folder

pub fn Damage.apply(self, name: Str, at: Size) {
  var bytes = copy Fs.files[name]
  match self {
    :change(bits) => bytes[at] ^= max(bits, 1)
    :zero_block => for i in at / 512 * 512..min(at / 512 * 512 + 512, bytes.size) { bytes[i] = 0 }
    :cut_off => bytes.truncate(at)
    :remove_byte => _ = bytes.remove(at)
    :add_bytes => bytes.grow_by(1 + at % 20, 7)
    :delete | :make_folder => {
      _ = Fs.files.swap_remove(name)
      if self is :make_folder { Fs.files["{name}/inside"] = [] }
      return
    }
  }

  Fs.files[name] = bytes
}

test "damage is warned of, loses only its own file's rows, and doesn't stop a new run" (
  damage: Damage,
  file: u8,
  spot: u16,
) {
  keep_large_rows(0, 60)
  before = read_now()
  names = history_files().map(each => each.path)

  // Without the oldest file or the end of the newest, what's left is still a whole history.
  (first, end) = match damage {
    :change(_) | :zero_block => (0, names.size)
    :delete | :make_folder => (1, names.size - 1)
    :cut_off | :remove_byte | :add_bytes => (0, names.size - 1)
  }

  index = first + Int(file) % (end - first)
  name = names[index]
  var in_file = 0
  _ = read_file("h", segments.named_in("h")[index], _ => {}, _ => in_file += 1)
  size = Fs.files[name].size
  damage.apply(name, size - 1 - Int(spot) % size)
  after = read_now()
  expect after.losses.size == 1 and after.losses[0].is_damage()
  expect after.rows == before.rows.filter(row => after.numbers().has(row.elapsed_ms))
  expect after.rows.size >= before.rows.size - in_file and size <= 64 * 1024 / 4

  keep_large_rows(60, 3)
  expect read_now().rows.last_items(3) == large_rows(60, 3)
}

test "a file that can't be read is damage, and the others are read" {
  keep_large_rows(0, 20)
  Fs.denied = [history_files()[1].path]
  found = read_now()
  expect found.losses is [:unreadable(_)] and found.losses[0].is_damage()
  expect found.numbers().first() == 0 and found.numbers().last() == 19
}

test "a file that the listing missed is still read" {
  keep_large_rows(0, 20)
  name = history_files()[1].path
  hidden = Fs.files.swap_remove(name) else panic("it's there")
  expect read_all(_ => Fs.files[name] = hidden) == ReadBack { rows: large_rows(0, 20) }
}

test "rows that are dropped before they're reached get a warning, and aren't damage" {
  keep_large_rows(0, 60)
  (stalls_at, added) = (each(1, 12), each(1, 25, 100))
  found = read_all(count => if count == stalls_at { keep_large_rows(60, added) })
  expect found.losses.all(loss => not loss.is_damage())
  expect found.losses.is_empty() == (added == 1)
  if added == 1 { expect found.is_unbroken() and found.numbers().has(59) }
  expect found.rows.all(row => row == large_rows(row.elapsed_ms, 1)[0])
}
