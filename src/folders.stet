// Streams a folder's names. It never holds more than one batch of them, and never looks at a file,
// so one that vanishes after it was listed does no harm.
import io
import unix { FileInfo }

spec fn file_names(answer: FileInfo.read_names?) -> List<List<u8>> {
  some(:ok(entries)) = answer else return []
  entries.filter(entry => entry.kind is not :folder).map(entry => entry.name)
}

// The names that the system has listed so far, apart from subfolders'.
pub spec fn listed_names() -> List<List<u8>> {
  FileInfo.read_names.calls.flat_map(call => file_names(call.result))
}

pub spec fn has_reached_end() -> Bool {
  last FileInfo.read_names returned :ok(entries) and entries.is_empty()
}

// One reading of a folder, from its start. A name that comes or goes meanwhile may or may not be
// listed, and no other is missed.
pub type Listing { has_begun: Bool, pub readonly subfolders: Int }

pub fn Listing.new() -> Listing { Listing { has_begun: false, subfolders: 0 } }

// Returns the next entries that aren't subfolders, or none at the end of the folder.
pub fn Listing.next_batch(edit self, folder: io.Folder) -> List<unix.Entry>? {
  claim if succeeds {
    if result is some(files) {
      files.map(file => file.name) == listed_names()
    } else {
      listed_names().is_empty() and has_reached_end()
    }
  }

  var batch = match FileInfo.read_names(folder.handle, not @has_begun) {
    :ok(entries) => entries
    :failed(reason) => fail folder.error("", reason)
  }

  if batch.is_empty() { return none }
  @has_begun = true
  @subfolders += batch.count(entry => entry.kind is :folder)
  batch.retain(entry => entry.kind is not :folder)
  batch
}
