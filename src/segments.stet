// The files of a history. Each is named for the number of bytes that were written before it, so the
// names give their order, and show if one has been cut or removed.
//
// There are two ways to reach them. The keeper goes through the folder that it holds locked, since
// the path may lead to another sampler's by now. A reader has no lock and keeps nothing open, so it
// goes by the path.
import io
import ./frames { Chain }

const chunk_size = 32 * 1024

pub data Segment { start: Size, size: Size }

pub fn Segment.end(self) -> Size { @start + @size }

pub fn name_of(start: Size) -> Text { "frugal-{start.zero_pad(14)}.rows" }

fn start_in(name: Str) -> Size? {
  digits = try (try name.strip_prefix("frugal-")).strip_suffix(".rows")
  start = try Size.of(try digits.to_int())
  if name_of(start) == name { start } else { none }
}

pub fn path(folder: Path, start: Size) -> Path { "{folder}/{name_of(start)}" }

pub fn find(folder: Path, start: Size) -> Segment? {
  described(start, try io.stat_no_follow(path(folder, start)))
}

fn described(start: Size, stat: io.Stat) -> Segment? {
  if stat.kind is :file { Segment { start, size: stat.size } } else { none }
}

// The starts that the folder has names for, oldest first.
pub fn named_in(folder: Path) -> List<Size> { starts_in(io.list_names(folder)) }

fn starts_in(names: [Text]) -> List<Size> { names.filter_map(name => start_in(name)).sorted() }

// The keeper needs every file's size, so this fails if one can't be looked up. A reader has to go
// on past that one, so it uses `named_in` and `find`. Anything else there is someone else's.
pub fn list_held(folder: io.Folder) -> List<Segment> {
  starts_in(folder.list_names())
    .filter_map(start => described(start, try folder.stat(name_of(start))))
}

pub type Ending =
  | complete(size: Size, chain: Chain)
  | unfinished(size: Size)  // its last row was cut short, or is being written now
  | damaged
  | unreadable(io.Error)

// Passes on a file's packed rows, up to any damage. `handle` returns false for one that's damaged.
// The file isn't kept open, or a stalled reader would keep its space in use after it's dropped.
pub fn read<E>(folder: Path, start: Size, handle: fn([u8]) -> Bool fails E) -> Ending {
  read_from(start, () => io.open(path(folder, start)), handle)
}

pub fn read_held(folder: io.Folder, start: Size, handle: fn([u8]) -> Bool) -> Ending {
  read_from(start, () => folder.open(name_of(start)), handle)
}

fn read_from<E>(
  start: Size,
  open: fn() -> io.File fails io.Error,
  handle: fn([u8]) -> Bool fails E,
) -> Ending {
  var chain = Chain(start), size = 0, unread = List<u8>()
  loop {
    added = read_chunk(open(), size, edit unread) catch e { return :unreadable(e) }
    if added == 0 {
      return if unread.is_empty() { :complete(size, chain) } else { :unfinished(size) }
    }

    size += added

    var used = 0
    loop {
      match chain.unframe(unread[used..]) {
        :unfinished => break
        :damaged => return :damaged
        :whole(row) => {
          if not handle(row) { return :damaged }
          used += row.size + frames.overhead
        }
      }
    }

    unread.remove_range(0, used)
  }
}

fn read_chunk(file: io.File, at: Size, edit into: List<u8>) -> Size {
  had = into.size
  into.grow_by(chunk_size, 0)
  added = file.read_at(at, edit into[had..])
  into.truncate(had + added)
  added
}
