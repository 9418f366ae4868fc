// Finds the items that an entry point names. It's written FILE or MODULE, with an optional :NAME.
// The place in an answer is written in the same way.
import glob
import graph
import ./outline { Definition }
import ./patterns
import ./project { Meaning, Project }

pub data Entry {
  holders: List<Size>,   // The files that are run, and the classes that inherit what's named.
  named: List<Meaning>,  // The definitions and the variables that are used from outside.
}

// An entry point that matches nothing is refused, since a typing mistake would kill live code.
pub type BadEntry = no_such_file(Text) | no_such_name(Text) | bad_pattern(Text)

// It follows what the text was given as, such as "the entry point".
pub fn BadEntry.message(self) -> Text {
  match self {
    :no_such_file(entry) => "{entry} matches no Python file or module in the folder"
    :no_such_name(entry) => "{entry} matches no definition"
    :bad_pattern(entry) => "{entry} isn't a valid pattern"
  }
}

// ## Entry points and targets

pub fn find(project: Project, entry: Str) -> Entry {
  find_used(project, entry) catch glob.Error(_) { fail BadEntry.bad_pattern(entry) }
}

fn find_used(project: Project, entry: Str) -> Entry {
  (files, name) = files_and_name(project, entry, may_run: true)
  var found = Entry { holders: files.map(file => project.files[file].item), named: [] }
  pattern = name else return found
  for file in files {
    found.add_named(project, project.files[file].module, pattern)
  }

  if found.named.is_empty() { fail BadEntry.no_such_name(entry) }

  // Where several doubts lead to something, this order decides which is given as the reason.
  found.named.sort_by(it => it is :variable(_))
  found
}

// `pattern` is such as main, Till.open or test_*. The module may have imported what it names.
fn Entry.add_named(edit self, project: Project, module: Size, pattern: Str) {
  parts = pattern.split('.').list()
  var found = List<Meaning>()
  for name in project.names_in(module) {
    if patterns.matches(parts[0], name) { found.append(project.member(module, name)) }
  }

  for part in parts[1..] {
    for holder in replace(edit found, []) {
      members = project.lineage(holder).flat_map(at => project.items[at].members).filter(member => {
        project.items[member].definition.names.any(name => patterns.matches(part, name))
      })

      // A method keeps only the class that it's written in.
      if holder is :item(item) and members.any(member => project.items[member].owner != item) {
        @holders.push(item)
      }

      found.append(members.map(member => Meaning.item(member)))
    }
  }

  @named.append(found.filter(it => it is :item(_) | :variable(_)))
}

// ## Places

// The items that a place covers. Unlike an entry point, it only names what's written in its files.
pub fn find_place(project: Project, place: Str) -> Set<Size> {
  find_covered(project, place) catch glob.Error(_) { fail BadEntry.bad_pattern(place) }
}

fn find_covered(project: Project, place: Str) -> Set<Size> {
  (files, name) = files_and_name(project, place, may_run: false)
  var found = files.map(file => project.files[file].item)
  pattern = name else return Set.of(found)
  for part in pattern.split('.') {
    members = found.flat_map(at => project.items[at].members)
    found = members.filter(at => is_written_as(part, project.items[at].definition))
  }

  if found.is_empty() { fail BadEntry.no_such_name(place) }
  graph.reachable(found, at => project.items[at].members)
}

// A private method's name is mangled, so its title has the one that's written.
fn is_written_as(pattern: Str, definition: Definition) -> Bool {
  definition.names.any(name => patterns.matches(pattern, name))
    or (definition.title.cut_last('.').1 is some(written) and patterns.matches(pattern, written))
}

// ## The files that either begins with

// Returns the files that stand before the colon, and the name after it. If it `may_run` a package
// and has no name, it also runs the package's __main__.py, as `python -m` does.
fn files_and_name(project: Project, text: Str, may_run: Bool) -> (List<Size>, Str?) {
  (path_or_module, name) = text.cut_last(':')
  var files = patterns.files_at(project, path_or_module.trim_prefix("./"))
  if files.is_empty() {
    var modules = project.modules_named(path_or_module)
    if may_run and name is none {
      modules.append(project.modules_named("{path_or_module}.__main__"))
    }

    files = modules.flat_map(module => project.modules[module].files)
  }

  if files.is_empty() { fail BadEntry.no_such_file(text) }
  (files, name)
}

// ## The folder's path in front
//
// A shell completes a file's name with the folder in front, but shop/app.py may also be a path
// inside the folder shop. Where both make sense, an entry point or a target may be read both ways,
// since one too many only keeps more code. A place never is, since one too many would answer a
// lookup that wasn't meant, and code in use could be called dead.

// Takes the folder's path off an entry point or a target, unless it makes sense as it stands. If it
// only does so by way of a variable, or of a `**/` that matches no folder, either may be what's
// meant.
pub fn readings(project: Project, entry: Str, folder: Str) -> List<Text> {
  shorter = below(folder, entry)
  if shorter == entry or makes_plain_sense(project, entry) { return [entry] }

  both: List<Text> = [entry, shorter]
  valid = both.filter(text => {
    _ = find(project, text) catch _ { return false }
    true
  })

  if valid.is_empty() { [shorter] } else { valid }
}

// Whether it matches with a folder for each `**/`, and names more than variables.
fn makes_plain_sense(project: Project, entry: Str) -> Bool {
  found = find(project, patterns.needing_folders(entry)) catch _ { return false }
  found.named.is_empty() or found.named.any(it => it is :item(_))
}

// Takes the folder's path off a place only if it matches nothing as it stands.
pub fn read_place(project: Project, place: Str, folder: Str) -> Set<Size> {
  find_place(project, place) catch _ { find_place(project, below(folder, place)) }
}

fn below(folder: Str, entry: Str) -> Text {
  entry.trim_prefix("./").trim_prefix(folder.trim_prefix("./"))
}
