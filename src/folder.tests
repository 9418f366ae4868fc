import file_details
import system { FakeDisk }
import ./links { Web }
import ./sweep

with Fs, Disk, FileInfo, FileControl = FakeDisk.new()

fn swept(app: Str, closed: Path) -> sweep.Findings {
  Fs.files["shop/app.py"] = copy app.bytes
  file_details.chmod(closed, 0)
  project = load("shop", glob.parse_gitignore(""))
  sweep.sweep(project, Web(project), ["app.py"])
}

test "a file or a folder that's closed to us stops the sweep only if it may run" {
  is_folder = each(false, true)
  Fs.files[if is_folder { "shop/locked/inner.py" } else { "shop/locked.py" }] = []
  closed: Path = if is_folder { "shop/locked" } else { "shop/locked.py" }
  found = swept("", closed)
  expect found.batches.is_empty()
  expect found.uncertain.map(it => it.reason)
    == ["not reached, but can't be read: access is denied"]
  expect swept("from locked.inner import f", closed) fails sweep.Unread { .. }
}

test "patterns match just the files that they would exclude" {
  paths: List<Text> = ["app.py", "gen.py", "gen/a.py", "gen/b_pb2.py", "lib/gen/a.py", "shut/a.py"]
  for path in paths { Fs.files["shop/{path}"] = [] }
  file_details.chmod("shop/shut", 0)
  file_details.make_symlink("gen", "shop/alias")
  first =
    each("gen", "gen/", "/gen", "gen/*", "*_pb2.py", "**/a.py", "shut/", "alias/", "alias", "*")
  patterns = glob.parse_gitignore("{first}\n{each("", "!gen/a.py", "app.py", "nowhere")}")

  project = load("shop", glob.parse_gitignore(""))
  matching = files_matching(project, patterns).map(at => project.files[at].path)
  expect project.files.map(it => it.path).filter(path => not matching.has(path))
    == load("shop", patterns).files.map(it => it.path)
}
