// Streams a folder's names. It never holds more than one batch of them, and never looks at a file,
// so one that vanishes after it was listed does no harm.
import io
import unix { FileInfo }

// Passes on each name that isn't a subfolder's, and returns the number of subfolders. A name that
// comes or goes meanwhile may or may not be passed on, and no other is missed.
pub fn each_name(folder: io.Folder, visit: fn([u8])) -> Int {
  var subfolders = 0, from_start = true
  loop {
    batch = match FileInfo.read_names(folder.handle, from_start) {
      :ok(entries) => entries
      :failed(reason) => fail folder.error("", reason)
    }

    if batch.is_empty() { return subfolders }
    from_start = false
    for entry in batch {
      if entry.kind is :folder { subfolders += 1 } else { visit(entry.name) }
    }
  }
}
