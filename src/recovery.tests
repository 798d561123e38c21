// The keeper has to carry on after crashes, disk errors and other people's changes to its folder.
// These judge it by what can be read back.
import file_details
import io
import sim
import system { FakeDisk, FakeLog }
import ./histories {
  add_row, history_files, keep, keep_large_rows, large_rows, made_up_rows, numbered, open_keeper,
  total_bytes,
}
import ./keeper { Keeper }
import ./reader { Damage, ReadBack, read_now }
import ./upsets { Upset }

with Fs, Disk, FileInfo, FileControl = FakeDisk.new(), Log = FakeLog {}

// The log has a line for each row that the keeper has said is written.
fn next_number() -> Size { 61 + Log.lines.size }

fn carry_on_until(end: Size) {
  var keeper = open_keeper(numbered(8, max_kb: 64))
  while next_number() < end {
    add_row(edit keeper, large_rows(next_number(), 1)[0])
    Log.line("written")
  }
}

test "through crashes and disk errors, the limit holds and no row that was written is lost" {
  set_time_limit(120s)
  keep_large_rows(0, 61)
  always(
    () => total_bytes(history_files()) <= 65_536,
    () => {
      simulate(() => sim.with_crashes(() => carry_on_until(68) catch _ {}))
    },
  )

  carry_on_until(70)
  found = read_now()
  expect found.losses.is_empty() and found.rows.size >= 30

  // A row whose run ended just after writing it is written again by the next.
  var distinct = copy found.rows
  distinct.dedup()
  expect distinct == large_rows(70 - distinct.size, distinct.size)
}

test "a newest file that can't be written, or has become a folder, doesn't stop a new run" {
  keep_large_rows(0, 10)
  [_, newest] = history_files() else panic("ten rows take two files")
  file_details.chmod("h/{newest.name()}", 0o444)
  keep_large_rows(10, 1)
  expect read_now() == ReadBack { rows: large_rows(0, 11) }

  Damage.make_folder.apply(history_files()[2].path, at: 0)
  keep_large_rows(11, 1)
  expect read_now() == ReadBack {
    rows: large_rows(0, 10) + large_rows(11, 1),
    losses: [:missing_after(newest.name())],
  }
}

test "an empty newest file that can't be added to leaves no gap" {
  keep_large_rows(0, 3)
  keep(numbered(8, max_kb: 65), [])
  [_, empty] = history_files() else panic("the new limit began a file")
  file_details.chmod("h/{empty.name()}", 0o444)
  keep_large_rows(3, 1)
  expect read_now() == ReadBack { rows: large_rows(0, 4) }
}

// In the tests below, the history is changed during a run.

type Several = Int where 1 <= it <= 12

// `read_now` checks that each gap is warned of.
test "whatever is done to a history between two rows, the next can be read back and it fits" (
  steps: [(Upset, Upset?, Several); 6],
) {
  var written = each(0, 55)  // That's nearly full.
  var keeper = open_keeper(numbered(8, max_kb: 64))
  for row in large_rows(0, written) { add_row(edit keeper, row) }
  for (first, second, count) in steps {
    first.apply()
    if second is some(another) { another.apply() }
    for row in large_rows(written, count) {
      _ = keeper.add(row, () => {})
      expect total_bytes(history_files()) <= 65_536
    }

    found = read_now()
    expect found.rows.last_items(count) == large_rows(written, count)
      and found.numbers().is_sorted()
    written += count
  }
}

test "a full history that's touched before each row is kept whole, in as few files" {
  var keeper = open_keeper(numbered(8, max_kb: 64))
  for row in large_rows(0, 80) {
    Upset.back_up.apply()
    add_row(edit keeper, row)
  }

  found = read_now()
  expect found.losses.is_empty() and found.rows == large_rows(80 - found.rows.size, found.rows.size)
  expect found.rows.size >= 50 and history_files().size <= 10
}

test "dropped files that are put back are counted, and dropped again" {
  var keeper = open_keeper(numbered(8, max_kb: 64))
  for row in large_rows(0, 150) {
    if row.elapsed_ms == 50 { Upset.back_up.apply() }
    add_row(edit keeper, row)
  }

  for name in io.list_names("backup") { io.rename("backup/{name}", "h/{name}") }
  add_row(edit keeper, large_rows(150, 1)[0])
  expect total_bytes(history_files()) <= 65_536
  expect read_now().rows.last_items(50) == large_rows(101, 50)
}

test "a file that's too large to check is left for a new one if it's touched, with no warning" {
  var keeper = open_keeper(numbered(8, max_kb: 65_536))
  for row in large_rows(0, 700) { add_row(edit keeper, row) }
  expect history_files() is [only] and only.size > 512 * 1024
  Upset.back_up.apply()
  add_row(edit keeper, large_rows(700, 1)[0])
  expect history_files().size == 2 and read_now() == ReadBack { rows: large_rows(0, 701) }
}

fn history_contents() -> List<(Text, List<u8>)> {
  history_files().map(file => (file.path, copy Fs.files[file.path]))
}

test "a run that loses its folder at any point leaves the new one to the run that has it" {
  (roomy, tight) = (numbered(8, max_kb: 256), numbered(8, max_kb: 64))
  keep(roomy, made_up_rows(roomy, 0, 100))
  Upset.back_up.apply()
  (loss, moment) = (each(Upset.move_folder, :remove_folder), each(1..16))
  var steps = 0, rival: Keeper? = none, theirs = List<(Text, List<u8>)>()
  ended_by: io.Error? = {
    // Its steps are the pauses between the files that it drops at first, and then its rows.
    var first = Keeper.open(tight, tight.history else panic("it has one"), () => {
      steps += 1
      if steps == moment { take_over(loss, edit rival, edit theirs) }
    })

    for row in made_up_rows(tight, 100, 20) {
      steps += 1
      if steps == moment { take_over(loss, edit rival, edit theirs) }
      add_row(edit first, row)
    }

    none
  } catch e {
    some(e)
  }

  expect history_contents() == theirs
  expect ended_by?.reason == :busy and steps <= max(moment, 6)
}

// The new folder has files of the same names.
fn take_over(loss: Upset, edit rival: Keeper?, edit theirs: List<(Text, List<u8>)>) {
  {
    loss.apply()
    Upset.restore_folder.apply()
    rival = open_keeper(numbered(8, max_kb: 256))
  } catch e {
    panic("{e}")
  }

  theirs = history_contents()
}
