import file_details
import system { FakeDisk }
import unix { FileControl, FileInfo }

with Fs, Disk, FileInfo, FileControl = FakeDisk.new()

// Walks `photos`, and calls `meanwhile` with each path that it finds.
fn paths_found(meanwhile: fn(Str) fails io.Error) -> List<Text> {
  var paths = List<Text>()
  walk("photos", (place, name) => {
    path = concat([place, name]).utf8_lossy()
    meanwhile(path)
    paths.push(path)
  })

  paths.sorted()
}

// A folder's place at the top, and on either side of the depth at which the walk changes its way.
fn some_depth() -> Text { "d/".repeat(each(0, 14, 15, 16, 20)) }

type Branches = List<Bool> where it.size <= 6

test "every name is found once, at any depth" (drawn: List<Branches>) {
  stem = "d/".repeat(each(0, 13))
  var paths = List<Text>()
  for at, branches in drawn {
    paths.push(
      stem + branches.map(is_left => if is_left { "l/" } else { "right/" }).join("") + "{at}"
    )
  }

  Fs.folders["photos"] = true
  for path in paths { Fs.files["photos/{path}"] = [] }
  expect paths_found(_ => {}) == paths.sorted()
}

test "a folder's later batches are read after its subfolders" {
  stem = some_depth()
  paths = List.filled_by(3000, i => if i % 100 == 0 { "{stem}{i}/a" } else { "{stem}{i}" })
  for path in paths { Fs.files["photos/{path}"] = [] }
  expect paths_found(_ => {}) == paths.sorted()
}

test "a link is a name, and isn't followed" {
  stem = some_depth()
  Fs.files["photos/{stem}02/a.jpg"] = []
  file_details.make_symlink("02", system.any_path("photos/{stem}link"))
  expect paths_found(_ => {}) == ["{stem}02/a.jpg", "{stem}link"]
}

test "a subfolder that vanishes is skipped, whatever takes its name" {
  stem = some_depth()
  for path in ["first", "gone/a", "kept/b"] { Fs.files["photos/{stem}{path}"] = [] }
  gone = system.any_path("photos/{stem}gone")
  replacement = each("", "file", "link")
  found = paths_found(path => if path == "{stem}first" {
    io.remove_tree(gone)
    if replacement == "file" { io.save(gone, "") }
    if replacement == "link" { file_details.make_symlink("kept", gone) }
  })

  expect found == ["{stem}first", "{stem}kept/b"]
}

test "a subfolder that vanishes while it's read is left, but the top folder is a failure" {
  Fs.files["photos/gone/a"] = []
  expect paths_found(_ => FileInfo.read_names.answer_next(:failed(:missing))) == ["gone/a"]

  FileInfo.read_names.answer_next(:failed(:missing))
  expect paths_found(_ => {}) fails io.Error { reason: :missing, .. }
}

test "a subfolder that can't be opened or read is a failure" {
  stem = some_depth()
  Fs.files["photos/{stem}02/a.jpg"] = []
  expect paths_found(_ => FileInfo.read_names.answer_next(:failed(:other))) fails io.Error {
    reason: :other,
    ..,
  }

  file_details.chmod(system.any_path("photos/{stem}02"), 0)
  expect paths_found(_ => {}) fails io.Error { reason: :denied, .. }
}
