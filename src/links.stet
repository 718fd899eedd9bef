// Copies a lesson's symbolic links, so that they lead into the copy where they led into the lesson.
import file_details
import io
import system
import unix

// Linux gives up on a path after this many links.
const max_links_in_a_path = 40

// An absolute path, as the names on the way from the root.
type Names = List<Text>

fn names_in(path: Str) -> List<Text> { path.split('/').map(name => "{name}") }

fn real_names(path: Path) -> Names { names_in(io.real_path(path)).filter(name => name != "") }

fn spell(names: [Text], more: [Text] = []) -> Text {
  "/" + [names, more].flat_map(part => part).join("/")
}

fn path_of(names: [Text]) -> Path { system.any_path(spell(names)) }

fn text_of(link: [Text]) -> Text {
  system.decode_file_name(file_details.link_target(path_of(link)))
}

// Whether a path failed because there's nothing at its end that this user can reach.
pub fn is_dead_end(error: io.Error) -> Bool {
  error.reason is :missing | :not_folder | :denied | :invalid
}

fn is_link(names: [Text]) -> Bool {
  found = file_details.metadata(path_of(names), follow: false) catch e {
    if is_dead_end(e) { none } else { fail e }
  }

  found?.kind is some(:link)
}

// Returns the text for a link's copy. It only replaces the part up to where the link last enters or
// leaves the lesson. The rest is left for the player to follow, since it may make or move those
// files.
fn relocate(link: Names, lesson: Names, destination: Names) -> Text {
  var text = text_of(link), outside_links = 0
  var here: Names = if text.starts_with("/") { [] } else { copy link[..link.size - 1] }
  var ahead = names_in(text)

  // A link in /proc leads somewhere else for each process.
  while not ahead.is_empty() and here != ["proc"] and outside_links <= max_links_in_a_path {
    name = ahead.remove(0)
    if name == "" or name == "." { continue }

    if name == ".." {
      is_leaving = here == lesson
      _ = here.pop()
      if is_leaving { text = spell(here, ahead) }
      continue
    }

    here.push(name)
    if here == lesson { text = spell(destination, ahead) }
    if not is_link(here) { continue }

    if here.starts_with(lesson) {
      // The copy has this link too, so it stays in the text.
      here = real_names(path_of(here)) catch e {
        if is_dead_end(e) { break } else { fail e }
      }
    } else {
      detour = text_of(here)
      here.truncate(if detour.starts_with("/") { 0 } else { here.size - 1 })
      ahead = names_in(detour) + ahead
      outside_links += 1
    }
  }

  text
}

// Copies the link with this name in the lesson to `at`, which is its place in `destination`.
pub fn copy_link(name: Str, lesson: Path, destination: Path, at: Path) {
  top = real_names(lesson)
  text = system.raw_name_bytes(relocate(top + names_in(name), top, real_names(destination)))
  file_details.with_parent(at, (folder, last_name) => {
    made = FileControl.any_link_in(text, folder.handle, system.raw_name_bytes(last_name))
    if made is :failed(reason) { fail reason }
  })
}
