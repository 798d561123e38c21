// Adds rows to a history's folder, and drops the oldest to make room. Bytes that have been written
// are never changed, so readers need no lock, and a kill can only cut the last row short.
import io
import unix { FileControl }
import ./config { Config, HistoryConfig }
import ./frames { Chain }
import ./history { Row }
import ./packing { Heading, Packed }
import ./segments { Segment }
import ./space { Space }

// A run has to read a file before it adds to it. A larger one would cost too much of the allowance.
const largest_file_to_resume = 512 * 1024

pub type Keeper {
  folder: Claimed,
  heading: Frozen<Heading>,
  space: Space,
  older: List<Segment>,  // oldest first
  newest: Newest,
  previous: Packed? = none,  // the last row that this run wrote
}
  claim @space.total <= @heading.max_kb * 1024

// The lock is on this folder, wherever it's moved to.
type Claimed { handle: io.Folder, lock: io.Lock }

type Newest { file: io.File, start: Size, size: Size, chain: Chain }

// Leaves room for the first row. A lowered limit can leave a lot to drop, so `pause` is called
// between any two files that are.
pub fn Keeper.open(config: Config, wanted: HistoryConfig, pause: fn()) -> Keeper {
  claim if succeeds {
    result.heading.max_kb == wanted.max_kb and result.total_size() <= wanted.max_kb * 1024
  }

  // It writes no rows, and drops nothing unless it has the lock.
  claim io.File.write_at never called
  claim before io.Folder.remove(_, _, _) { io.Folder.lock returned _ }

  // No file is changed by its path, which may lead to another sampler's folder by now.
  claim never uses files except [
    files.read,
    claim_folder,
    io.Folder.create_new,
    io.Folder.open_to_write,
    io.Folder.remove,
  ]

  heading = Heading(config, wanted.max_kb)
  room = Space(heading)
  folder = claim_folder(wanted.folder)
  var older = segments.list(folder.handle)
  newest = match older.last() {
    none => begin_file(folder, 0)
    some(last) =>
      resume_file(folder, last, wanted.max_kb, room) else begin_file(folder, last.start + last.size)
  }

  older.retain(segment => segment.start != newest.start)
  var keeper = Keeper { folder, heading: Frozen.of(heading), space: room, older, newest }

  keeper.make_room(room.row, pause)
  keeper
}

// If the newest file could be added to, a folder that can't be written would otherwise go unnoticed
// until that was full.
fn claim_folder(path: Path) -> Claimed {
  io.make_folders(path, durable: false)
  folder = io.Folder.open_to_edit(path)
  lock = folder.lock(wait: 0s)
  if FileControl.check_write_access_in(folder.handle, "", false) is :failed(reason) {
    fail io.error(path, reason)
  }

  Claimed { handle: folder, lock }
}

// Runs share a file, so that many short ones don't leave as many files. They have to have the same
// limit, since that bounds what damage to the file may lose.
fn resume_file(folder: Claimed, last: Segment, max_kb: Int, room: Space) -> Newest? {
  if last.size > min(room.file - room.row, largest_file_to_resume) { return none }
  var is_first = true
  ending = segments.read_in(folder.handle, last.start, row => {
    not replace(edit is_first, false) or packing.unpack(row, none)?.heading.max_kb == max_kb
  })

  :complete(size, chain) = ending else return none
  if size != last.size { return none }
  file = folder.handle.open_to_write(segments.name_of(last.start), create: false) catch _ {
    return none
  }

  Newest { file, start: last.start, size, chain }
}

fn begin_file(folder: Claimed, earliest: Size) -> Newest {
  claim if succeeds { result.size == 0 }

  // Damage may have left something else with that name.
  var start = earliest
  while folder.handle.exists(segments.name_of(start)) { start += 1 }
  file = folder.handle.create_new(segments.name_of(start), replacing: none)
  Newest { file, start, size: 0, chain: Chain(start) }
}

// After a failure, part of the row may have been written, and no more can be added.
pub fn Keeper.add(edit self, row: Row) {
  claim @heading.max_kb == (old @heading).max_kb
  claim if succeeds { @total_size() <= @heading.max_kb * 1024 }
  claim never uses files except [begin_file, io.File.close, Keeper.make_room, Keeper.write]

  // As in `open`, no file is changed by its path.
  claim never uses files except [
    files.read,
    claim_folder,
    io.Folder.create_new,
    io.Folder.open_to_write,
    io.Folder.remove,
    io.File.write_at,
    io.File.close,
  ]

  packed = Packed(@heading, row)
  var bytes = packed.pack(@previous)
  if @newest.size + bytes.size + frames.overhead > @space.file {
    @next_file()
    bytes = packed.pack(none)
  }

  frame = @newest.chain.frame(bytes)
  @make_room(frame.size, () => {})
  @write(frame)
  @previous = packed
}

fn Keeper.next_file(edit self) {
  claim @total_size() == (old self).total_size()

  next = begin_file(@folder, @newest.start + @newest.size)
  full = replace(edit @newest, next)
  @older.push(Segment { start: full.start, size: full.size })
  full.file.close()
}

// The sizes that were listed at the start, and all that has been written and dropped since.
spec fn Keeper.total_size(self) -> Int { @older.sum(segment => segment.size) + @newest.size }

fn Keeper.has_room_for(self, size: Size) -> Bool {
  claim result == (@total_size() + size <= @space.total)

  @older.sum(segment => segment.size) + @newest.size + size <= @space.total
}

fn Keeper.make_room(edit self, size: Size, pause: fn()) {
  claim if succeeds { @total_size() + size <= @space.total }

  // The earliest files go, and only while there's no room.
  claim @older.size <= (old @older).size
    and @older == (old @older)[(old @older).size - @older.size..]
  claim before Keeper.drop_oldest(keeper) { keeper.total_size() + size > keeper.space.total }

  // Files that were written under this limit are small enough to leave it at least half full.
  claim if @older.size < (old @older).size
      and size * 4 <= @space.total
      and every segment in old @older { segment.size * 4 <= @space.total } {
    @total_size() * 2 >= @space.total
  }

  while not @has_room_for(size) {
    @drop_oldest()
    if not @has_room_for(size) { pause() }
  }
}

fn Keeper.drop_oldest(edit self) {
  // A file is counted until it's gone.
  claim if succeeds {
    io.Folder.remove returned _
      and @older == (old @older)[1..]
      and @total_size() == (old self).total_size() - (old @older)[0].size
  } else {
    @older == old @older
  }

  @folder.handle.remove(segments.name_of(@older[0].start), durable: false)
  _ = @older.remove(0)
}

fn Keeper.write(edit self, frame: [u8]) {
  // Every byte goes through here. The room for it has been made first, and it's counted.
  proved require @total_size() + frame.size <= @heading.max_kb * 1024
  claim before io.File.write_at(_, at, data) { at == (old @newest).size and data == frame }
  claim if succeeds { @total_size() == (old self).total_size() + frame.size }

  @newest.file.write_at(@newest.size, frame)
  @newest.size += frame.size
}
