import file_details
import system { FakeDisk }
import ./links { Web }
import ./sweep

with Fs, Disk, FileInfo, FileControl = FakeDisk.new()

fn swept(app: Str, closed: Path) -> sweep.Findings {
  Fs.files["shop/app.py"] = copy app.bytes
  file_details.chmod(closed, 0)
  project = load("shop", glob.parse_gitignore(""))
  sweep.sweep(project, Web(project), ["app.py"])
}

test "a file or a folder that's closed to us stops the sweep only if it may run" {
  is_folder = each(false, true)
  Fs.files[if is_folder { "shop/locked/inner.py" } else { "shop/locked.py" }] = []
  closed: Path = if is_folder { "shop/locked" } else { "shop/locked.py" }
  found = swept("", closed)
  expect found.batches.is_empty()
  expect found.uncertain.map(it => it.reason)
    == ["not reached, but can't be read: access is denied"]
  expect swept("from locked.inner import f", closed) fails sweep.Unread { .. }
}
