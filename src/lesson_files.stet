// Makes clean copies of a lesson's folder, and notices when the lesson has been edited.
import file_details
import io
import system
import unix
import ./journal
import ./links
import ./trouble { Trouble }

// Two stamps differ if anything in the lesson changed between them. This uses the time of the last
// change to each inode, which unlike the time of modification can't be put back.
// The folder's own time is the only trace of a file that was added to it and then removed.
pub type Stamp { folder: system.FileTime?, entries: List<(Text, system.FileTime)> }

pub Stamp is Equal

// Lists the lesson, with each folder before what's in it, and without the saved attempts.
fn list(lesson: Path) -> List<io.WalkEntry> {
  var entries = io.walk(lesson, enter: below => below != journal.folder_name)
  entries.retain(entry => entry.name != journal.folder_name)
  entries
}

pub fn Stamp.of(lesson: Path) -> Stamp {
  folder = file_details.metadata(lesson, follow: true)?.changed
  entries = list(lesson).filter_map(entry => {
    metadata = try file_details.metadata(entry.path, follow: false)
    (entry.name, metadata.changed)
  })

  Stamp { folder, entries }
}

fn place_in(folder: Path, name: Str) -> Path {
  folder.inside(name) else panic("a listed name stays inside its folder")
}

// Makes the folder `destination`, which shares no file with the lesson.
pub fn copy_lesson(lesson: Path, destination: Path) {
  io.make_folders(destination, durable: false)
  for entry in list(lesson) {
    to = place_in(destination, entry.name)
    match entry.stat.kind {
      :folder => io.make_folders(to, durable: false)
      :file => file_details.copy_new(entry.path, to, durable: false)
      :link => links.copy_link(entry.name, lesson, destination, to)
      :pipe | :socket | :char_device | :block_device | :unknown => {
        fail Trouble { message: "can't copy {entry.path}, which isn't a file, a folder or a link" }
      }
    }
  }
}

// Removes a folder of copies, even if their folders have been made read-only or unreadable.
pub fn remove_copies(folder: Path) {
  io.remove_tree(folder, durable: false) catch io.Error { reason: :denied, .. } {
    _ = io.walk(folder, enter: below => {
      file_details.chmod(place_in(folder, below), 0o700)
      true
    })

    io.remove_tree(folder, durable: false)
  }
}
