// Adds rows to a history's folder, and drops the oldest to make room. Bytes that have been written
// are never changed, so readers need no lock, and a kill can only cut the last row short.
import io
import unix { FileControl }
import ./config { Config, HistoryConfig }
import ./frames { Chain }
import ./history { Row }
import ./packing { Heading, Packed }
import ./segments { Segment }
import ./space { Space }

// A run has to read a file before it adds to it. A larger one would cost too much of the allowance.
const largest_file_to_resume = 512 * 1024

pub type Keeper {
  folder: Path,
  lock: io.Lock,
  heading: Frozen<Heading>,
  space: Space,
  older: List<Segment>,  // oldest first
  newest: Newest,
  previous: Packed? = none,  // the last row that this run wrote
}

type Newest { file: io.File, start: Size, size: Size, chain: Chain }

// Leaves room for the first row. A lowered limit can leave a lot to drop, so `pause` is called
// between any two files that are.
pub fn Keeper.open(config: Config, wanted: HistoryConfig, pause: fn()) -> Keeper {
  heading = Heading(config, wanted.max_kb)
  room = Space(heading)
  lock = claim_folder(wanted.folder)
  var older = segments.list(wanted.folder)
  newest = match older.last() {
    none => begin_file(wanted.folder, 0)
    some(last) => resume_file(wanted.folder, last, wanted.max_kb, room)
      else begin_file(wanted.folder, last.start + last.size)
  }

  older.retain(segment => segment.start != newest.start)
  var keeper = Keeper {
    folder: wanted.folder,
    lock,
    heading: Frozen.of(heading),
    space: room,
    older,
    newest,
  }

  keeper.make_room(room.row, pause)
  keeper
}

// If the newest file could be added to, a folder that can't be written would otherwise go unnoticed
// until that was full.
fn claim_folder(path: Path) -> io.Lock {
  io.make_folders(path, durable: false)
  folder = io.Folder.open_to_edit(path)
  lock = folder.lock(wait: 0s)
  if FileControl.check_write_access_in(folder.handle, "", false) is :failed(reason) {
    fail io.error(path, reason)
  }

  lock
}

// Runs share a file, so that many short ones don't leave as many files. They have to have the same
// limit, since that bounds what damage to the file may lose.
fn resume_file(folder: Path, last: Segment, max_kb: Int, room: Space) -> Newest? {
  if last.size > min(room.file - room.row, largest_file_to_resume) { return none }
  var is_first = true
  ending = segments.read(folder, last.start, row => {
    not replace(edit is_first, false) or packing.unpack(row, none)?.heading.max_kb == max_kb
  })

  :complete(size, chain) = ending else return none
  if size != last.size { return none }
  file = io.open_to_write(segments.path(folder, last.start), create: false) catch _ { return none }
  Newest { file, start: last.start, size, chain }
}

fn begin_file(folder: Path, earliest: Size) -> Newest {
  claim if succeeds { result.size == 0 }

  // Damage may have left something else with that name.
  var start = earliest
  while io.exists(segments.path(folder, start)) { start += 1 }
  file = io.create_new(segments.path(folder, start), replacing: none)
  Newest { file, start, size: 0, chain: Chain(start) }
}

// After a failure, part of the row may have been written, and no more can be added.
pub fn Keeper.add(edit self, row: Row) {
  packed = Packed(@heading, row)
  var bytes = packed.pack(@previous)
  if @newest.size + bytes.size + frames.overhead > @space.file {
    @next_file()
    bytes = packed.pack(none)
  }

  frame = @newest.chain.frame(bytes)
  @make_room(frame.size, () => {})
  @write(frame)
  @previous = packed
}

fn Keeper.next_file(edit self) {
  next = begin_file(@folder, @newest.start + @newest.size)
  full = replace(edit @newest, next)
  @older.push(Segment { start: full.start, size: full.size })
  full.file.close()
}

fn Keeper.used(self) -> Int { @older.sum(segment => segment.size) + @newest.size }

fn Keeper.has_room_for(self, size: Size) -> Bool { size <= @space.total - @used() }

fn Keeper.make_room(edit self, size: Size, pause: fn()) {
  while not @has_room_for(size) {
    io.remove(segments.path(@folder, @older[0].start), durable: false)
    _ = @older.remove(0)
    if not @has_room_for(size) { pause() }
  }
}

fn Keeper.write(edit self, frame: [u8]) {
  @newest.file.write_at(@newest.size, frame)
  @newest.size += frame.size
}
