// Reads a history's rows in the order written, while a sampler may be adding and dropping them.
import io
import ./packing { Packed }
import ./segments

// Why some rows aren't there.
pub type Loss =
  | dropped(file: Text)  // to make room, since the reading began
  | damaged(file: Text)
  | missing_after(file: Text)
  | unreadable(io.Error)

pub fn Loss.is_damage(self) -> Bool { self is not :dropped(_) }

pub fn Loss.warning(self) -> LogLine {
  match self {
    :dropped(file) => "rows in {file} were dropped before they could be read"
    :damaged(file) => "{file} is damaged, so the rest of it was skipped"
    :missing_after(file) => "the history is damaged, and rows may be missing after {file}"
    :unreadable(error) => "rows were skipped: {error}"
  }
}

// It ends with the file that was the newest when it began. It fails if the folder can't be listed.
// `handle` is also told whether a loss has been warned of since the row before.
pub fn each_row<E>(folder: Path, warn: fn(Loss), handle: fn(Packed, Bool) fails E | io.Error) {
  listed = segments.named_in(folder).filter(start => is_file(folder, start))
  var follows_loss = false
  for i, first in listed {
    var start = first
    loop {
      size = read_file(folder, start, warn, packed => {
        handle(packed, replace(edit follows_loss, false))
      }) else {
        follows_loss = true
        break
      }

      next = listed.get(i + 1) else break
      end = start + size
      if end == next { break }

      // A listing can miss a file that was made during it.
      if not (start < end < next and is_file(folder, end)) {
        name = segments.name_of(start)
        warn(
          if is_file(folder, start) {
            :missing_after(name)
          } else {
            :dropped(segments.name_of(end))
          }
        )
        follows_loss = true
        break
      }

      start = end
    }
  }
}

// One that can't be looked up counts as a file, so that trying to read it gives a warning.
fn is_file(folder: Path, start: Size) -> Bool {
  found = segments.find(folder, start) catch _ { return true }
  found is not none
}

// Returns the file's size, or none once it has warned that it couldn't read it all.
fn read_file<E>(folder: Path, start: Size, warn: fn(Loss), handle: fn(Packed) fails E) -> Size? {
  var previous: Packed? = none
  ending = segments.read(folder, start, bytes => {
    previous = packing.unpack(bytes, previous.take())
    handle(previous else return false)
    true
  })

  warn(match ending {
    :complete(size, _) | :unfinished(size) => return size
    :damaged => :damaged(segments.name_of(start))
    :unreadable(io.Error { reason: :missing, .. }) => :dropped(segments.name_of(start))
    :unreadable(error) => :unreadable(error)
  })

  none
}
