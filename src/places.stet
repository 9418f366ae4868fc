// Writes a place for `--doubts`, so that entries.stet will find it again in an answer.
import glob
import ./patterns
import ./project { Project }

// Writes an item as a place, in one word that an answer can begin with.
pub fn place_of(project: Project, at: Size) -> Text {
  item = project.items[at]
  path = path_as_word(project, item.file)

  // A constant's title may be "A, B", and either name will do.
  if item.owner is none { path } else { "{path}:{item.definition.title.cut(',').0}" }
}

// The plainest spelling that names no other file, as a ? for a space would if it matched a _ too.
fn path_as_word(project: Project, file: Size) -> Text {
  path = project.files[file].path
  escaped = glob.escape(path)
  plain = [as_word(path, "?"), as_word(escaped, "?")]
  plain.first_where(word => (patterns.files_at(project, word) catch glob.Error(_) { [] }) == [file])
    else as_word(escaped, "[!!-9;-~]")  // That's anything but visible ASCII, or else a colon.
}

// Puts `wildcard` for each character that would end a word or a path, or that can't be printed.
fn as_word(path: Str, wildcard: Str) -> Text {
  var word: Text = if path.starts_with("#") { "./" } else { "" }
  for char in path.chars {
    if char is ' ' | ':' or char.is_unsafe_to_print() {
      word.add(wildcard)
    } else {
      word.push_char(char)
    }
  }

  word
}
