import system { FakeDisk }
import tasks

fn disk_with_lesson() -> FakeDisk {
  var disk = FakeDisk.new()
  for name in ["cafe/menu", "cafe/saves/ann", "cafe/.takeback/attempts.jsonl", "words/french"] {
    disk.files[name] = copy name.bytes
  }

  disk
}

with Fs, Disk, FileInfo, FileControl = disk_with_lesson()

fn make_link(target: Str, name: Str) {
  expect FileControl.any_link_in(target, io.Folder.open_to_edit("cafe").handle, name) is :done
}

test "a copy has all but the saved attempts, and changing it leaves the lesson alone" {
  copy_lesson("cafe", "copy")
  expect io.walk("copy", _ => true).map(entry => entry.name) == ["menu", "saves", "saves/ann"]
  expect io.read_text("copy/saves/ann") == "cafe/saves/ann"

  io.append_lines("copy/menu", "cake\n")
  expect io.read_text("cafe/menu") == "cafe/menu"
}

test "a link into the lesson leads into the copy" {
  make_link(each("saves", "../cafe/saves", io.real_path("cafe/saves")), "link")
  copy_lesson("cafe", "copy")
  expect io.real_path("copy/link") == io.real_path("copy/saves")
}

test "other links lead where they did" {
  make_link("../words", "shared")
  make_link("later", "dangling")
  make_link("/here/cafe2/menu", "namesake")
  copy_lesson("cafe", "far/away/copy")
  expect io.read_text("far/away/copy/shared/french") == "words/french"
  expect file_details.link_target("far/away/copy/dangling") == "later".bytes
  expect file_details.link_target("far/away/copy/namesake") == "/here/cafe2/menu".bytes
}

// The pieces that a link's text is made of. "door" is outside the lesson, and leads into it.
table Stride | text: Str {
  up         | ".."
  still      | "."
  around     | "../cafe"
  door       | "../door"
  words      | "../words"
  saves      | "saves"
  current    | "current"
  shared     | "shared"
  later      | "later"
}

type Strides = List<Stride> where 1 <= it.size <= 4

// What a player might do to the files that a link passes through.
fn rearrange(folder: Path) {
  io.make_folders("{folder}/later")
  io.remove("{folder}/current")
  expect FileControl.any_link_in("later", io.Folder.open_to_edit(folder).handle, "current") is :done
}

// Where the link ends up, with the folder's own path left out.
fn end_of_link(folder: Path) -> Text? {
  end = io.real_path("{folder}/link") catch io.Error { reason: :missing, .. } { return none }
  end.replace(io.real_path(folder), "<folder>")
}

test "a link that works in the lesson works alike in the copy, whatever the player moves" (
  strides: Strides,
  is_absolute: Bool,
) {
  make_link("saves", "current")
  make_link("../words", "shared")
  expect FileControl.any_link_in("cafe/current", io.Folder.open_to_edit(".").handle, "door")
    is :done
  text = strides.map(stride => stride.text).join("/")
  make_link(if is_absolute { "{io.real_path("cafe")}/{text}" } else { text }, "link")

  copy_lesson("cafe", "far/away/copy")
  if each(false, true) {
    rearrange("cafe")
    rearrange("far/away/copy")
  }

  if end_of_link("cafe") is some(end) { expect end_of_link("far/away/copy") == end }
}

test "the stamp changes with the lesson, and not with its saved attempts" {
  before = Stamp.of("cafe")
  _ = tasks.sleep(1s)
  io.save("cafe/.takeback/attempts.jsonl", "more")
  expect Stamp.of("cafe") == before

  if each(true, false) { io.save("cafe/saves/ann", "edited") } else { io.remove("cafe/menu") }
  expect Stamp.of("cafe") != before
}

// A spare that was started meanwhile has that file.
test "the stamp changes if a file is added and then removed again" {
  before = Stamp.of("cafe")
  _ = tasks.sleep(1s)
  draft: Path = if each(true, false) { "cafe/draft" } else { "cafe/saves/draft" }
  io.save(draft, "for a moment")
  io.remove(draft)
  expect Stamp.of("cafe") != before
}

// What each of the lesson's names reads as, if it can be read.
fn readings() -> List<Text?> {
  list("cafe").map(entry => io.read_text(entry.path.any_links()) catch _ { none })
}

test "the stamp changes whenever one of the lesson's names reads differently" {
  outside = io.Folder.open_to_edit("words")
  expect FileControl.any_link_in("french", outside.handle, "chosen") is :done
  io.save("words/german", "Wort")
  make_link(each("menu", "link", "../words/french", "../words/chosen", "../words/later"), "link")
  (stamp, before) = (Stamp.of("cafe"), readings())

  _ = tasks.sleep(1s)
  match each(0..6) {
    0 => io.append_lines("cafe/menu", "cake\n")
    1 => io.append_lines("words/french", "mot\n")
    2 => io.save("words/french", "mot")
    3 => io.remove("words/french")
    4 => io.save("words/later", "mot")
    else => {
      io.remove("words/chosen")
      expect FileControl.any_link_in("german", outside.handle, "chosen") is :done
    }
  }

  expect (Stamp.of("cafe") == stamp) == (readings() == before)
}

table Place | path: Str {
  lesson    | "cafe"
  saves     | "cafe/saves"
  words     | "words"
  verbs     | "words/verbs"
  sounds    | "sounds"
  pictures  | "pictures"
}

fn Place.folder(self) -> Path { system.any_path(@path) }

// The places that can be reached from the lesson, by going into folders and along these links.
fn reachable(links: [(Place, Place)]) -> Set<Place> {
  ways: List<(Place, Place)> = [(:lesson, :saves), (:words, :verbs)]
  var found = Set.of([Place.lesson])
  for _ in Place.all {
    for (from, to) in ways + links {
      if found.has(from) { found.add(to) }
    }
  }

  found
}

test "the stamp changes with just the edits that the lesson leads to, however its links run" (
  links: List<(Place, Place)>,
  edited: Place,
) {
  for place in Place.all {
    io.make_folders(place.folder())
    io.save("{place.folder()}/card", "old")
  }

  for number, (from, to) in links {
    folder = io.Folder.open_to_edit(from.folder())
    expect FileControl.any_link_in(io.real_path(to.folder()), folder.handle, "link{number}")
      is :done
  }

  before = Stamp.of("cafe")
  _ = tasks.sleep(1s)
  card: Path = "{edited.folder()}/card"
  match each(0..5) {
    0 => io.append_lines(card, "new\n")
    1 => io.save(card, "new")
    2 => io.remove(card)
    3 => io.save("{edited.folder()}/draft", "new")
    else => {
      io.save("{edited.folder()}/draft", "for a moment")
      io.remove("{edited.folder()}/draft")
    }
  }

  expect before is not none and (Stamp.of("cafe") != before) == reachable(links).has(edited)
}

test "each name in a linked folder counts once against the limit, and the lesson's own don't" {
  make_link("saves", "inward")
  make_link("../words/french", "file")
  expect Stamp.of("cafe", max_names: 0) is not none

  io.make_folders("words/verbs")
  io.save("words/verbs/aller", "")
  for name in ["shared", "again"] { make_link("../words", name) }
  expect Stamp.of("cafe", max_names: 3) is not none and Stamp.of("cafe", max_names: 2) is none
}

test "a lesson has no stamp if a linked folder can't be listed" {
  make_link("../words", "shared")
  Fs.denied = ["words/french"]
  expect Stamp.of("cafe") is none
}
