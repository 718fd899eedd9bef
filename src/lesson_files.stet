// Makes clean copies of a lesson's folder, and notices when the lesson has been edited.
import file_details
import io
import system
import unix
import ./journal
import ./trouble { Trouble }

// Two stamps differ if anything in the lesson changed between them. This uses the time of the last
// change to each inode, which unlike the time of modification can't be put back.
// The folder's own time is the only trace of a file that was added to it and then removed.
pub type Stamp { folder: system.FileTime?, entries: List<(Text, system.FileTime)> }

pub Stamp is Equal

// Lists the lesson, with each folder before what's in it, and without the saved attempts.
fn list(lesson: Path) -> List<io.WalkEntry> {
  var entries = io.walk(lesson, enter: below => below != journal.folder_name)
  entries.retain(entry => entry.name != journal.folder_name)
  entries
}

pub fn Stamp.of(lesson: Path) -> Stamp {
  folder = file_details.metadata(lesson, follow: true)?.changed
  entries = list(lesson).filter_map(entry => {
    metadata = try file_details.metadata(entry.path, follow: false)
    (entry.name, metadata.changed)
  })

  Stamp { folder, entries }
}

// Returns where a link that ends up at `target` should lead in the copy. All three are absolute.
fn relocate(target: Str, lesson: Str, destination: Str) -> Text {
  if target == lesson { return destination }
  if target.strip_prefix("{lesson}/") is some(below) { "{destination}/{below}" } else { target }
}

// A link into the lesson leads into the copy, however it's spelled, and a link out of the lesson
// leads where it did. A link to nothing, or in a loop, keeps its text.
fn copy_link(link: Path, lesson: Path, destination: Path, at: Path) {
  target = {
    real = io.real_path(link.any_links())
    system.raw_name_bytes(relocate(real, io.real_path(lesson), io.real_path(destination)))
  } catch io.Error { reason: :missing | :not_folder | :invalid, .. } {
    file_details.link_target(link)
  }

  file_details.with_parent(at, (folder, name) => {
    made = FileControl.any_link_in(target, folder.handle, system.raw_name_bytes(name))
    if made is :failed(reason) { fail reason }
  })
}

// Makes the folder `destination`, which shares no file with the lesson.
pub fn copy_lesson(lesson: Path, destination: Path) {
  io.make_folders(destination, durable: false)
  for entry in list(lesson) {
    to = destination.inside(entry.name) else panic("a listed name stays inside its folder")
    match entry.stat.kind {
      :folder => io.make_folders(to, durable: false)
      :file => file_details.copy_new(entry.path, to, durable: false)
      :link => copy_link(entry.path, lesson, destination, to)
      :pipe | :socket | :char_device | :block_device | :unknown => {
        fail Trouble { message: "can't copy {entry.path}, which isn't a file, a folder or a link" }
      }
    }
  }
}
