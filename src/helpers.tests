import ./outline { Python }
import ./project { Project, Source }

// Makes a project in /home/shop from paths and their code.
pub fn project_of(files: [(Str, Str)]) -> Project {
  sources = files.map(((path, code)) => Source { path, outline: Python.outline(code) })
  Project("/home/shop", "shop", sources, Python.standard_names())
}
