// Adds rows to a history's folder, and drops the oldest to make room. Bytes that have been written
// are never changed, so readers need no lock, and a kill can only cut the last row short.
//
// Others may clear, move or replace the folder and its files, so it looks at them before each row.
part keeper/recovery

import io
import unix { FileControl }
import ./config { Config, HistoryConfig }
import ./frames { Chain }
import ./packing { Heading, Packed }
import ./rows { Row }
import ./segments { Segment }
import ./space { Space }

pub type Keeper {
  path: Path,
  folder: Claimed,
  heading: Frozen<Heading>,
  space: Space,
  older: List<Segment>,  // oldest first
  newest: Newest,
  previous: Packed? = none,  // the last row that this run wrote, if the newest file ends with it
}
  claim @space.total <= @heading.max_kb * 1024

// The lock is on this folder, wherever it's moved to. `seen` is from when it was last listed, or
// changed by this run.
type Claimed { handle: io.Folder, lock: io.Lock, seen: io.Stat }

type Newest {
  file: io.File,
  start: Size,
  size: Size,
  chain: Chain,
  seen: io.Stat,          // from when this run opened it, or last wrote to it
  is_whole: Bool = true,  // whether it then had just the rows that `size` and `chain` stand for
}

// Leaves room for the first row. A lowered limit can leave a lot to drop, so `pause` is called
// between any two files that are.
pub fn Keeper.open(config: Config, wanted: HistoryConfig, pause: fn()) -> Keeper {
  claim if succeeds {
    result.heading.max_kb == wanted.max_kb and result.total_size() <= wanted.max_kb * 1024
  }

  // It writes no rows, and drops nothing unless it has the lock.
  claim io.File.write_at never called
  claim before io.Folder.remove(_, _, _) { io.Folder.lock returned _ }

  // No file is changed by its path, which may lead to another sampler's folder by now.
  claim never uses files except [
    files.read,
    open_folder,
    claim_folder,
    io.Folder.create_new,
    io.Folder.open_to_write,
    io.Folder.remove,
  ]

  heading = Heading(config, wanted.max_kb)
  room = Space(heading)
  var folder = claim_folder(open_folder(wanted.folder))
  var older = segments.list_held(folder.handle)
  next = file_for_new_run(folder, older.last(), wanted.max_kb, room)
  newest = next.open(edit folder)
  older.retain(segment => segment.start != newest.start)
  var keeper = Keeper {
    path: wanted.folder,
    folder,
    heading: Frozen.of(heading),
    space: room,
    older,
    newest,
  }

  keeper.make_room(room.row, pause)
  keeper
}

fn open_folder(path: Path) -> io.Folder {
  io.make_folders(path, durable: false)
  io.Folder.open_to_edit(path)
}

// If the newest file could be added to, a folder that can't be written would otherwise go unnoticed
// until that was full.
fn claim_folder(take handle: io.Folder) -> Claimed {
  lock = handle.lock(wait: 0s)
  if FileControl.check_write_access_in(handle.handle, "", false) is :failed(reason) {
    fail handle.error("", reason)
  }

  Claimed { seen: stat_of(handle), handle, lock }
}

fn stat_of(folder: io.Folder) -> io.Stat { folder.stat() else fail folder.error("", :missing) }

fn begin_file(edit folder: Claimed, earliest: Size) -> Newest {
  claim if succeeds { result.size == 0 }

  // Damage may have left something else with that name.
  var start = earliest
  while folder.handle.exists(segments.name_of(start)) { start += 1 }
  file = folder.handle.create_new(segments.name_of(start), replacing: none)
  folder.seen = stat_of(folder.handle)
  Newest { seen: file.stat(), file, start, size: 0, chain: Chain(start) }
}

// A history is upset if its folder or newest file has been removed, replaced or damaged since the
// last row. A file's new date doesn't count, and nor does a change to earlier files or to others'.
pub type Condition = intact | upset

// Returns the condition that it found the history in. The row is kept at the config's path either
// way. After a failure, part of it may have been written, and no more can be added. `pause` is as
// for `open`.
pub fn Keeper.add(edit self, row: Row, pause: fn()) -> Condition {
  claim @heading.max_kb == (old @heading).max_kb
  claim if succeeds { @total_size() <= @heading.max_kb * 1024 }

  // As in `open`, no file is changed by its path.
  claim never uses files except [
    files.read,
    open_folder,
    claim_folder,
    io.Folder.create_new,
    io.Folder.open_to_write,
    io.File.close,
    Keeper.make_room,
    Keeper.write,
  ]

  // The folder may be removed just as a file is being made in it.
  @try_to_add(row, pause) catch io.Error { reason: :missing, .. } { @try_to_add(row, pause) }
}

fn Keeper.try_to_add(edit self, row: Row, pause: fn()) -> Condition {
  claim if succeeds { @total_size() <= @heading.max_kb * 1024 }

  condition: Condition = if @is_as_left() { :intact } else { @recover(row.time) }
  packed = Packed(@heading, row)
  var bytes = packed.pack(@previous)
  if @newest.size + bytes.size + frames.overhead > @space.file {
    @next_file()
    bytes = packed.pack(none)
  }

  (joint, earlier) = (@newest.size, @newest.chain)
  @newest.is_whole = false  // The chain is about to run ahead of the file.
  frame = @newest.chain.frame(bytes)
  @make_room(frame.size, pause)
  @write(frame)
  @newest.seen = @newest.file.stat()
  @newest.is_whole = @newest.is_joined_at(joint, earlier) and @newest.seen.size == @newest.size
  @previous = packed
  condition
}

// If the file was cut just before a row was written at `joint`, Linux has filled the gap with
// zeros, and its size doesn't show that.
fn Newest.is_joined_at(self, joint: Size, earlier: Chain) -> Bool {
  expected = earlier.last_bytes()
  joint == 0 or @file.read_exact(joint - expected.size, expected.size) == copy expected[..]
}

fn Newest.segment(self) -> Segment { Segment { start: @start, size: @size } }

fn Keeper.next_file(edit self) {
  claim @total_size() == (old self).total_size()

  next = begin_file(edit @folder, @newest.segment().end())
  full = replace(edit @newest, next)
  @older.push(full.segment())
  full.file.close()
}

// The sizes that were last listed, and all that has been written and dropped since.
spec fn Keeper.total_size(self) -> Int { @older.sum(segment => segment.size) + @newest.size }

fn Keeper.has_room_for(self, size: Size) -> Bool {
  claim result == (@total_size() + size <= @space.total)

  @older.sum(segment => segment.size) + @newest.size + size <= @space.total
}

fn Keeper.make_room(edit self, size: Size, pause: fn()) {
  claim if succeeds { @total_size() + size <= @space.total }

  // The earliest files go, and only while there's no room.
  claim @older.size <= (old @older).size
    and @older == (old @older)[(old @older).size - @older.size..]
  claim before Keeper.drop_oldest(keeper) { keeper.total_size() + size > keeper.space.total }

  // Files that were written under this limit are small enough to leave it at least half full.
  claim if @older.size < (old @older).size
      and size * 4 <= @space.total
      and every segment in old @older { segment.size * 4 <= @space.total } {
    @total_size() * 2 >= @space.total
  }

  while not @has_room_for(size) {
    @drop_oldest()
    if not @has_room_for(size) { pause() }
  }
}

fn Keeper.drop_oldest(edit self) {
  // A file is counted until it's gone.
  claim if succeeds {
    io.Folder.remove returned _
      and @older == (old @older)[1..]
      and @total_size() == (old self).total_size() - (old @older)[0].size
  } else {
    @older == old @older
  }

  @folder.handle.remove(segments.name_of(@older[0].start), durable: false)
  @folder.seen = stat_of(@folder.handle)
  _ = @older.remove(0)
}

fn Keeper.write(edit self, frame: [u8]) {
  // Every byte goes through here. The room for it has been made first, and it's counted.
  proved require @total_size() + frame.size <= @heading.max_kb * 1024
  claim never uses files except [io.File.write_at]
  claim before io.File.write_at(_, at, data) { at == (old @newest).size and data == frame }
  claim if succeeds { @total_size() == (old self).total_size() + frame.size }

  @newest.file.write_at(@newest.size, frame)
  @newest.size += frame.size
}
