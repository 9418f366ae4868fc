// Matches names and paths against the patterns in an entry point, a place or a target. As in a
// shell, they may have *, ? and [...], but a * matches slashes too.
import glob
import ./project { Project }

pub fn matches(pattern: Str, text: Str) -> Bool {
  pattern == text or glob.fnmatch(pattern, text, glob.Options {})
}

pub fn files_at(project: Project, pattern: Str) -> List<Size> {
  pieces = split_at_any_folders(pattern)
  var found = List<Size>()
  for at, file in project.files {
    if matches(pattern, file.path) or (pieces.size > 1 and matches_pieces(pieces, file.path)) {
      found.push(at)
    }
  }

  found
}

// Rewrites a pattern so that each `**/` has to match some folder. `*[/]` is any text and then a
// slash, and the brackets keep what's left of a `***/` from being read as `**/` again.
pub fn needing_folders(pattern: Str) -> Text { pattern.replace("**/", "*[/]") }

// Splits a pattern at each `**/` that begins it or follows a slash, and leaves those out.
fn split_at_any_folders(pattern: Str) -> List<Text> {
  names = pattern.split('/').list()
  var pieces = List<Text>(), piece = ""
  for name in names[..names.size - 1] {
    if name.size >= 2 and name.trim_chars("*").is_empty() {
      pieces.push(replace(edit piece, ""))
    } else {
      piece.add("{name}/")
    }
  }

  pieces + [piece + names[names.size - 1]]
}

// Whether the path has the pieces in order, with any number of folders between them.
fn matches_pieces(pieces: [Text], path: Str) -> Bool {
  var cuts: List<Size> = [0]
  for at, byte in path.bytes {
    if byte == '/' { cuts.push(at + 1) }
  }

  // To end a piece as early as it can leaves the most places for the next to start.
  var starts: List<Size> = [0]
  for piece in pieces[..pieces.size - 1] {
    earliest = cuts.find_where(
      end => starts.any(start => start <= end and matches(piece, path[start..end]))
    ) else return false
    starts = cuts[earliest..]
  }

  starts.any(start => matches(pieces[pieces.size - 1], path[start..]))
}
