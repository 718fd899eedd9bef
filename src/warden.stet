// Keeps a player from changing the mode, owner, times or attributes of a file outside its copy.
// Landlock doesn't cover those, so the kernel holds each such call until the copy's warden, which
// is a thread of this program, has seen which file it's for. warden.c does the work.
import glue

// It stops when it's dropped, and from then on all of those calls fail.
pub foreign type Warden

pub port Wardens {
  // `folder` is the copy's, by its real path.
  Warden.start(folder: Str) -> Warden fails glue.LibraryError

  // From now on, this thread and any program that it turns into or starts answer to the warden that
  // was started for this folder.
  answer_to_warden(folder: Str) fails glue.LibraryError
}
