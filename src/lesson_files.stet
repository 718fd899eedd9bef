// Makes clean copies of a lesson's folder, and notices when the lesson has been edited.
import file_details
import io
import system
import unix
import ./journal
import ./links
import ./trouble { Trouble }

// This uses the time of the last change to an inode, which unlike the time of modification can't be
// put back.
data Version { inode: Int, changed: system.FileTime }

// Two stamps differ if anything in the lesson changed between them, or what one of its links leads
// to did. The folder's own time is the only trace of a file that was added to it and then removed.
pub type Stamp { folder: Version?, entries: List<(Text, Version?)>, link_ends: List<Version?> }

pub Stamp is Equal

// Lists the lesson, with each folder before what's in it, and without the saved attempts.
fn list(lesson: Path) -> List<io.WalkEntry> {
  var entries = io.walk(lesson, enter: below => below != journal.folder_name)
  entries.retain(entry => entry.name != journal.folder_name)
  entries
}

fn version_of(path: Path, follow: Bool) -> Version? {
  found = try file_details.metadata(path, follow)
  Version { inode: found.inode, changed: found.changed }
}

pub fn Stamp.of(lesson: Path) -> Stamp {
  folder = version_of(lesson, follow: true)
  listed = list(lesson)
  entries = listed.map(entry => (entry.name, version_of(entry.path, follow: false)))
  link_ends = listed.filter(entry => entry.stat.kind is :link).map(link => {
    version_of(link.path.any_links(), follow: true) catch e {
      if links.is_dead_end(e) { none } else { fail e }
    }
  })

  Stamp { folder, entries, link_ends }
}

fn place_in(folder: Path, name: Str) -> Path {
  folder.inside(name) else panic("a listed name stays inside its folder")
}

// Gives the entry with this name in `copied` the mode and times of its original.
fn copy_metadata(original: Path, copied: io.Folder, name: Str) {
  is_top = name.is_empty()
  found = file_details.metadata(original, follow: is_top) else fail io.error(original, :missing)
  mode: Int? = match found.kind {
    :link => none
    :folder => found.mode
    else => found.mode & 0o777  // A set-ID program's copy would run as its new owner.
  }

  file_details.set_metadata(copied, name, mode, found.modified, found.accessed)
}

// Makes the folder `destination`, which shares no file with the lesson.
pub fn copy_lesson(lesson: Path, destination: Path) {
  io.make_folders(destination, durable: false)
  entries = list(lesson)
  var first_names = Map<(Int, Int), Text>()  // by the file's device and inode
  for entry in entries {
    to = place_in(destination, entry.name)
    identity = (entry.stat.device, entry.stat.inode)
    match entry.stat.kind {
      :folder => io.make_folders(to, durable: false)
      :file => if first_names.get(identity) is some(first) {
        file_details.make_hard_link(place_in(destination, first), to)
      } else {
        file_details.copy_new(entry.path, to, durable: false)
        first_names[identity] = entry.name
      }
      :link => links.copy_link(entry.name, lesson, destination, to)
      :pipe | :socket | :char_device | :block_device | :unknown => {
        fail Trouble { message: "can't copy {entry.path}, which isn't a file, a folder or a link" }
      }
    }
  }

  // A folder comes after what's in it, since filling it changes its time, and its mode may forbid
  // that.
  copied = io.Folder.open_to_edit(destination)
  for entry in reverse entries { copy_metadata(entry.path, copied, entry.name) }
  copy_metadata(lesson, copied, "")
}

// Removes a folder of copies, even if their folders have been made read-only or unreadable.
pub fn remove_copies(folder: Path) {
  io.remove_tree(folder, durable: false) catch io.Error { reason: :denied, .. } {
    _ = io.walk(folder, enter: below => {
      file_details.chmod(place_in(folder, below), 0o700)
      true
    })

    io.remove_tree(folder, durable: false)
  }
}
