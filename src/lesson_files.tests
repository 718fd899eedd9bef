import system { FakeDisk }
import tasks

fn disk_with_lesson() -> FakeDisk {
  var disk = FakeDisk.new()
  for name in ["cafe/menu", "cafe/saves/ann", "cafe/.takeback/attempts.jsonl", "words/french"] {
    disk.files[name] = copy name.bytes
  }

  disk
}

with Fs, Disk, FileInfo, FileControl = disk_with_lesson()

fn make_link(target: Str, name: Str) {
  expect FileControl.any_link_in(target, io.Folder.open_to_edit("cafe").handle, name) is :done
}

test "a copy has all but the saved attempts, and changing it leaves the lesson alone" {
  copy_lesson("cafe", "copy")
  expect io.walk("copy", _ => true).map(entry => entry.name) == ["menu", "saves", "saves/ann"]
  expect io.read_text("copy/saves/ann") == "cafe/saves/ann"

  io.append_lines("copy/menu", "cake\n")
  expect io.read_text("cafe/menu") == "cafe/menu"
}

test "a link into the lesson leads into the copy" {
  make_link(each("saves", "../cafe/saves", io.real_path("cafe/saves")), "link")
  copy_lesson("cafe", "copy")
  expect io.real_path("copy/link") == io.real_path("copy/saves")
}

test "other links lead where they did" {
  make_link("../words", "shared")
  make_link("later", "dangling")
  copy_lesson("cafe", "far/away/copy")
  expect io.read_text("far/away/copy/shared/french") == "words/french"
  expect file_details.link_target("far/away/copy/dangling") == "later".bytes
  expect relocate("/cafe2/menu", "/cafe", "/copy") == "/cafe2/menu"
}

test "the stamp changes with the lesson, and not with its saved attempts" {
  before = Stamp.of("cafe")
  _ = tasks.sleep(1s)
  io.save("cafe/.takeback/attempts.jsonl", "more")
  expect Stamp.of("cafe") == before

  if each(true, false) { io.save("cafe/saves/ann", "edited") } else { io.remove("cafe/menu") }
  expect Stamp.of("cafe") != before
}

// A spare that was started meanwhile has that file.
test "the stamp changes if a file is added and then removed again" {
  before = Stamp.of("cafe")
  _ = tasks.sleep(1s)
  draft: Path = if each(true, false) { "cafe/draft" } else { "cafe/saves/draft" }
  io.save(draft, "for a moment")
  io.remove(draft)
  expect Stamp.of("cafe") != before
}
