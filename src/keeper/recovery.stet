// Takes on whatever history is at the config's path, and chooses the file for the next row. A run
// does that when it begins, and again whenever someone else has changed the folder.
part of keeper

// Whether the config's path still leads to this folder, and nobody has changed that or the newest
// file. Their Stats have their dates too.
fn Keeper.is_as_left(self) -> Bool {
  io.stat(@path) == @folder.seen and @newest.is_whole and @stat_of_newest() == @newest.seen
}

// Of whatever has its name now.
fn Keeper.stat_of_newest(self) -> io.Stat? { @folder.handle.stat(segments.name_of(@newest.start)) }

fn Keeper.recover(edit self, now: Moment) -> Condition {
  there = open_folder(@path)
  stat = stat_of(there)
  is_same_folder = stat.is_same_file(@folder.seen)
  if is_same_folder { @folder.seen = stat } else { @folder = claim_folder(there) }

  listed = segments.list_held(@folder.handle)
  named = @stat_of_newest()
  change: Change = if is_same_folder { @newest.change(listed.last(), named) } else { :displaced }
  var condition = Condition.intact
  if change is not :unchanged {
    next = @file_after_change(listed.last(), now)
    condition = condition_after(change, next, @newest.size)
    @move_to(next)
  }

  @older = listed.filter(segment => segment.start != @newest.start)
  condition
}

// What the folder shows to have happened to the newest file.
type Change =
  | unchanged
  | touched    // It's in place and has its size, so only reading it can tell whether it's harmed.
  | displaced  // It was removed, replaced or resized, or isn't the last at the config's path.

// `last` is the folder's last file, and `named` is whatever has this one's name.
fn Newest.change(self, last: Segment?, named: io.Stat?) -> Change {
  stat = named else return :displaced
  if not (@is_whole and last == @segment() and stat.is_same_file(@seen)) { return :displaced }
  if stat == @seen { :unchanged } else { :touched }
}

fn condition_after(change: Change, next: NextFile, size: Size) -> Condition {
  match change {
    :unchanged => :intact
    :touched if next is :own(_) => :intact
    :touched if size > largest_file_to_resume => :intact  // It wasn't read, so no harm is known.
    :touched | :displaced => :upset
  }
}

type NextFile =
  | own(Newest)        // It ends with just what this run last wrote.
  | inherited(Newest)  // Another run left it.
  | new(start: Size)

fn NextFile.open(take self, edit folder: Claimed) -> Newest {
  match take self {
    :own(newest) | :inherited(newest) => newest
    :new(start) => begin_file(edit folder, start)
  }
}

fn Keeper.move_to(edit self, take next: NextFile) {
  follows_own_row = next is :own(_)
  @newest = next.open(edit @folder)
  if not follows_own_row { @previous = none }
}

// The next two functions differ because a new run has no rows that could have gone missing.
// - A new run inherits any file, and leaves no gap. After a change, a run has to leave one wherever
//   its rows may be missing, since that's how readers can tell.
// - A new run doesn't read a file that has no room for a row. After a change, a run reads a full
//   one too, to learn whether its rows are still there.
// - A new run removes an empty file that it can't add to, since it needs that name to leave no gap.
//   After a change, such a file may be one whose rows were cut off, so it stays.

fn file_for_new_run(folder: Claimed, last: Segment?, max_kb: Int, room: Space) -> NextFile {
  kept = last else return :new(0)
  if take resume_file(folder, kept, max_kb, room.file - room.row) is some(resumed) {
    return :inherited(resumed.newest)
  }

  if kept.size == 0 {
    folder.handle.remove(segments.name_of(kept.start), durable: false)
  }

  :new(kept.end())
}

fn Keeper.file_after_change(self, last: Segment?, now: Moment) -> NextFile {
  written = @newest.segment()
  kept = last else return :new(written.end())
  after_gap = max(written.end(), kept.end() + 1)
  resumed = resume_file(@folder, kept, @heading.max_kb, @space.file) else {
    // If it ends where this run's rows did, it either has them or has damage that readers will see.
    return :new(if kept.end() == written.end() { written.end() } else { after_gap })
  }

  if kept == written and resumed.newest.chain == @newest.chain { return :own(resumed.newest) }
  if @was_begun_since_last_row(resumed, now) { return :inherited(resumed.newest) }

  // Other rows in the place of this run's need a gap, even if they take just as many bytes.
  :new(if kept.end() == written.end() and kept != written { written.end() } else { after_gap })
}

// Another sampler may have begun a history and ended between two rows. None of this run's then
// belongs in it.
fn Keeper.was_begun_since_last_row(self, resumed: Resumed, now: Moment) -> Bool {
  (@previous, resumed.first_date) is (some(previous), some(date)) and previous.time < date <= now
}

// A run has to read a file before it adds to it. A larger one would cost too much of the allowance.
const largest_file_to_resume = 512 * 1024

type Resumed { newest: Newest, first_date: Moment? }

// Runs share a file, so that many short ones don't leave as many files. They have to have the same
// limit, since that bounds what damage to the file may lose.
fn resume_file(folder: Claimed, last: Segment, max_kb: Int, max_size: Int) -> Resumed? {
  if last.size > min(max_size, largest_file_to_resume) { return none }
  var first_date: Moment? = none
  ending = segments.read_held(folder.handle, last.start, row => {
    if first_date is not none { return true }
    first = packing.unpack(row, none) else return false
    first_date = first.time
    first.heading.max_kb == max_kb
  })

  :complete(size, chain) = ending else return none
  if size != last.size { return none }
  file = folder.handle.open_to_write(segments.name_of(last.start), create: false) catch _ {
    return none
  }

  Resumed { newest: Newest { seen: file.stat(), file, start: last.start, size, chain }, first_date }
}
