import ./outline { Python }
import ./project { Project, Source }

// Makes a project in /home/shop from paths and their code.
pub fn project_of(files: [(Str, Str)]) -> Project {
  Project("/home/shop", files.map(((path, code)) => Source { path, outline: Python.outline(code) }))
}
