// Makes clean copies of a lesson's folder, and notices when the lesson has been edited.
import file_details
import io
import system
import unix
import ./journal
import ./links
import ./trouble { Trouble }

// Each :back looks at this many names in linked folders at most. README.md gives the number.
const max_linked_names = 5000

// This uses the time of the last change to an inode, which unlike the time of modification can't be
// put back.
data Version { inode: Int, changed: system.FileTime }

// Two stamps differ if anything in the lesson changed between them, or anything that its links lead
// to did. A folder's own time is the only trace of a file that was added to it and then removed.
pub type Stamp { folder: Version?, entries: List<(Text, Version?)>, linked: List<Version?> }

pub Stamp is Equal

// Lists the lesson, with each folder before what's in it, and without the saved attempts.
fn list(lesson: Path) -> List<io.WalkEntry> {
  var entries = io.walk(lesson, enter: below => below != journal.folder_name)
  entries.retain(entry => entry.name != journal.folder_name)
  entries
}

fn Version.of(found: unix.Metadata?) -> Version? {
  found.map(file => Version { inode: file.inode, changed: file.changed })
}

// Returns none if there's nothing at the link's end.
fn end_of(link: Path) -> unix.Metadata? {
  file_details.metadata(link.any_links(), follow: true) catch e {
    if links.is_dead_end(e) { none } else { fail e }
  }
}

// A walk through all that a lesson's links lead to, which enters no folder twice.
type Survey {
  names_left: Int,
  known_folders: Set<(Int, Int)>,  // by device and inode
  unlisted: List<Path> = [],
  versions: List<Version?> = [],
}

fn Survey.note(edit self, path: Path, found: unix.Metadata?) {
  @versions.push(Version.of(found))
  if found is some(file) and file.kind is :folder {
    if @known_folders.add((file.device, file.inode)) { @unlisted.push(path.any_links()) }
  }
}

// This reads a batch at a time, so that it can give up early on a huge folder.
fn Survey.read_names(edit self, path: Path) -> List<Text> {
  folder = io.Folder.open_to_read(path)
  var names = List<Text>()
  loop {
    batch = match FileInfo.read_names(folder.handle, start: names.is_empty()) {
      :ok(entries) => entries
      :failed(reason) => fail io.error(path, reason)
    }

    if batch.is_empty() { return names.sorted() }

    @names_left -= batch.size
    if @names_left < 0 { fail io.error(path, :too_large) }
    names.append(batch.map(entry => system.decode_file_name(entry.name)))
  }
}

fn Survey.list_folders(edit self) {
  while @unlisted.pop() is some(next) {
    // The system only follows so many links in one path.
    folder = system.any_path(io.real_path(next))
    for name in @read_names(folder) {
      path: Path = "{folder}/{name}"
      found = file_details.metadata(path, follow: false)
      @note(path, if found?.kind is some(:link) { end_of(path) } else { found })
    }
  }
}

// Returns none if the folders outside the lesson that its links lead to can't all be read, or have
// more than `max_names` in them. An edit may then go unnoticed.
pub fn Stamp.of(lesson: Path, max_names: Size = max_linked_names) -> Stamp? {
  top = file_details.metadata(lesson, follow: true) else fail io.error(lesson, :missing)
  listed = list(lesson)
  entries =
    listed.map(entry => (entry.name, Version.of(file_details.metadata(entry.path, follow: false))))

  var survey = Survey { names_left: max_names, known_folders: Set.of([(top.device, top.inode)]) }
  for entry in listed {
    if entry.stat.kind is :folder {
      survey.known_folders.add((entry.stat.device, entry.stat.inode))
    }
  }

  for entry in listed {
    if entry.stat.kind is :link { survey.note(entry.path, end_of(entry.path)) }
  }

  survey.list_folders() catch e {
    if e.reason is :canceled { fail e }
    return none
  }

  Stamp { folder: Version.of(top), entries, linked: survey.versions }
}

fn place_in(folder: Path, name: Str) -> Path {
  folder.inside(name) else panic("a listed name stays inside its folder")
}

// Gives the entry with this name in `copied` the mode and times of its original.
fn copy_metadata(original: Path, copied: io.Folder, name: Str) {
  is_top = name.is_empty()
  found = file_details.metadata(original, follow: is_top) else fail io.error(original, :missing)
  mode: Int? = match found.kind {
    :link => none
    :folder => found.mode
    else => found.mode & 0o777  // A set-ID program's copy would run as its new owner.
  }

  file_details.set_metadata(copied, name, mode, found.modified, found.accessed)
}

// Makes the folder `destination`, which shares no file with the lesson.
pub fn copy_lesson(lesson: Path, destination: Path) {
  io.make_folders(destination, durable: false)
  entries = list(lesson)
  var first_names = Map<(Int, Int), Text>()  // by the file's device and inode
  for entry in entries {
    to = place_in(destination, entry.name)
    identity = (entry.stat.device, entry.stat.inode)
    match entry.stat.kind {
      :folder => io.make_folders(to, durable: false)
      :file => if first_names.get(identity) is some(first) {
        file_details.make_hard_link(place_in(destination, first), to)
      } else {
        file_details.copy_new(entry.path, to, durable: false)
        first_names[identity] = entry.name
      }
      :link => links.copy_link(entry.name, lesson, destination, to)
      :pipe | :socket | :char_device | :block_device | :unknown => {
        fail Trouble { message: "can't copy {entry.path}, which isn't a file, a folder or a link" }
      }
    }
  }

  // A folder comes after what's in it, since filling it changes its time, and its mode may forbid
  // that.
  copied = io.Folder.open_to_edit(destination)
  for entry in reverse entries { copy_metadata(entry.path, copied, entry.name) }
  copy_metadata(lesson, copied, "")
}

// Removes a folder of copies, even if their folders have been made read-only or unreadable.
pub fn remove_copies(folder: Path) {
  io.remove_tree(folder, durable: false) catch io.Error { reason: :denied, .. } {
    _ = io.walk(folder, enter: below => {
      file_details.chmod(place_in(folder, below), 0o700)
      true
    })

    io.remove_tree(folder, durable: false)
  }
}
