// Finds and parses the Python files in a folder.
import glob
import io
import ./outline { Python }
import ./project { Project, Source }

// `excluded` matches the paths, below the folder, of what's to be treated as not there.
pub fn load(folder: Path, excluded: glob.Gitignore) -> Project {
  location = io.real_path(folder)
  var sources = List<Source>()
  found = io.walk(
    folder,
    enter: below => should_enter(folder, below, excluded),
    on_failure: (below, e) => sources.push(Source.unread(below, "{e.reason}", is_folder: true)),
  )

  for entry in found {
    if is_left_out(entry.name, false, excluded) { continue }
    source = read_source(entry) catch failure {
      Source.unread(entry.name, match failure {
        io.Error(e) => "{e.reason}"
        outline.BadSource(e) => e.message
      })
    }

    if source is some(python) { sources.push(python) }
  }

  Project(location, folder.display(), sources, Python.standard_names())
}

// The positions of the files that `load` would have left out, if these had been its patterns.
pub fn files_matching(project: Project, patterns: glob.Gitignore) -> Set<Size> {
  var matching = Set<Size>()
  for at, file in project.files {
    if patterns.ignores(file.path, file.is_folder) { _ = matching.add(at) }
  }

  matching
}

// Returns none for what isn't Python.
fn read_source(entry: io.WalkEntry) -> Source? {
  match entry.stat.kind {
    :file if is_python(entry) => Source {
      path: entry.name,
      outline: Python.outline(io.read(entry.path)),
    }
    // To follow it would make a second module of the same lines.
    :link if may_be_imported(entry) => Source.unread(entry.name, "it's a symbolic link")
    else => none
  }
}

fn may_be_imported(link: io.WalkEntry) -> Bool {
  name = file_name(link.name)
  if name.has('.') { name.ends_with(".py") } else { io.stat(link.path)?.kind == :folder }
}

fn file_name(path: Str) -> Str {
  (before, after) = path.cut_last('/')
  after else before
}

fn is_left_out(path: Str, is_folder: Bool, excluded: glob.Gitignore) -> Bool {
  file_name(path).starts_with(".") or excluded.ignores(path, is_folder)
}

fn should_enter(folder: Path, below: Str, excluded: glob.Gitignore) -> Bool {
  if is_left_out(below, true, excluded) { return false }

  // A virtual environment holds other people's libraries.
  marker = folder.inside("{below}/pyvenv.cfg") else panic("a walk stays inside its folder")

  // If the folder is closed to us, the walk will report that itself.
  not (io.exists(marker) catch io.Error { reason: :denied, .. } { false })
}

// A script with no extension is read whether or not it's an entry point, so that naming it can't
// add to the dead list.
fn is_python(entry: io.WalkEntry) -> Bool {
  name = file_name(entry.name)
  if name.has('.') { return name.ends_with(".py") }

  var start = [u8(0); 256]  // Linux reads no more of a #! line than this.
  size = io.open(entry.path).read_at(0, edit start)
  (first_line, _) = start[..size].cut('\n')
  first_line.starts_with("#!") and first_line.contains("python")
}
