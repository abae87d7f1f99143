import file_details
import system { FakeDisk }
import unix { FileControl }

with Fs, Disk, FileInfo, FileControl = FakeDisk.new()

fn names_in(folder: io.Folder) -> List<Text> {
  var names = List<Text>(), listing = Listing()
  while listing.next_batch(folder) is some(files) {
    for file in files { names.push(file.name.utf8_lossy()) }
  }

  names.sorted()
}

test "every name is passed on once, each time that the folder is read" {
  names = List.filled_by(3000, i => "{i.zero_pad(4)}.jpg")
  for name in names { Fs.files["photos/{name}"] = [] }
  folder = io.Folder.open_to_read("photos")
  expect names_in(folder) == names
  expect names_in(folder) == names
}

test "subfolders are counted and not entered" {
  Fs.files["photos/a.jpg"] = []
  Fs.files["photos/old/b.jpg"] = []
  folder = io.Folder.open_to_read("photos")
  expect names_in(folder) == ["a.jpg"]

  var listing = Listing()
  while listing.next_batch(folder) is not none {}
  expect listing.subfolders == 1
}

test "a batch that has only subfolders isn't the end of the folder" {
  Fs.files["photos/a.jpg"] = []
  folder = io.Folder.open_to_read("photos")
  FileInfo.read_names.answer_next(:ok([unix.Entry { name: "old".bytes, kind: :folder }]))
  expect names_in(folder) == ["a.jpg"]
}

test "a failure partway isn't taken for the end of the folder" {
  Fs.files["photos/a.jpg"] = []
  folder = io.Folder.open_to_read("photos")
  var listing = Listing()
  expect listing.next_batch(folder)?.size == 1
  FileInfo.read_names.answer_next(:failed(:denied))
  expect listing.next_batch(folder) fails io.Error { reason: :denied, .. }
}

test "an entry of unknown kind is looked up, without following a link" {
  Fs.files["photos/a.jpg"] = []
  Fs.files["photos/02/b.jpg"] = []
  file_details.make_symlink("02", "photos/link")
  folder = io.Folder.open_to_read("photos")
  names: List<Text> = ["a.jpg", "02", "gone", "link"]
  FileInfo.read_names.answer_next(:ok(names.map(name => unix.Entry {
    name: name.bytes,
    kind: :unknown,
  })))

  var listing = Listing()
  expect listing.next_contents(folder)
    == Contents { names: ["a.jpg".bytes, "link".bytes], subfolders: ["02".bytes] }
}
