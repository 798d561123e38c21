// What an operator or a script might do to the history in "h" while a sampler is running.
import file_details
import io
import system { FakeDisk, FileTime }
import ./segments

with Fs, Disk, FileInfo, FileControl = FakeDisk.new()

pub type Upset =
  | delete_files
  | remove_folder
  | move_folder     // to "old"
  | back_up         // It touches the files too, and adds some notes.
  | restore_newest  // A file or folder that's restored is a new one, copied from the backup.
  | restore_folder
  | refile  // The same files are moved to a new folder, which takes the old one's place.
  | delete_newest
  | cut_newest
  | empty_newest
  | pad_newest
  | spoil_newest  // in place, as a shell would, and with a new date

pub fn Upset.apply(self) {
  io.make_folders("h")
  io.make_folders("backup")
  match self {
    :delete_files => for name in io.list_names("h") { io.remove("h/{name}") }
    :remove_folder => io.remove_tree("h")
    :move_folder => {
      io.remove_tree("old")
      io.rename("h", "old")
    }
    :back_up => {
      copy_folder("h", "backup")
      long_ago = FileTime.from_seconds(1_000_000_000)
      for name in io.list_names("h") { file_details.set_times("h/{name}", long_ago, long_ago) }
      io.save("h/notes.txt", "notes")
    }
    :restore_newest => {
      name = segments.name_of(segments.named_in("backup").last() else return)
      io.copy_file("backup/{name}", "copy")
      io.rename("copy", "h/{name}")
    }
    :restore_folder => copy_folder("backup", "h")
    :refile => {
      Upset.move_folder.apply()
      io.make_folders("h")
      for name in io.list_names("old") { io.rename("old/{name}", "h/{name}") }
    }
    :delete_newest => io.remove(newest_file() else return)
    :cut_newest => resize_newest(size => max(size - 3, 0))
    :empty_newest => resize_newest(_ => 0)
    :pad_newest => resize_newest(size => size + 20)
    :spoil_newest => {
      path = newest_file() else return
      file = io.open_to_write(path)
      file.write_at(file.size() / 2, "spoiled")
      file_details.set_times(path, FileTime.from_seconds(1), FileTime.from_seconds(1))
    }
  }
}

fn resize_newest(new_size: fn(Size) -> Size) {
  file = io.open_to_write(newest_file() else return)
  file.resize(new_size(file.size()))
}

fn newest_file() -> Path? { segments.path("h", try segments.named_in("h").last()) }

fn copy_folder(from: Path, to: Path) {
  io.remove_tree(to)
  io.make_folders(to)
  for name in io.list_names(from) { io.copy_file("{from}/{name}", "{to}/{name}") }
}
