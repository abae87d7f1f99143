// Streams a folder's names. It never holds more than one batch of them, and never opens a file, so
// one that vanishes after it was listed does no harm.
import io
import system
import unix { FileInfo }

spec fn file_names(answer: FileInfo.read_names?) -> List<List<u8>> {
  some(:ok(entries)) = answer else return []
  entries.filter(entry => entry.kind is not :folder).map(entry => entry.name)
}

// The names that the system has listed so far, apart from subfolders'.
pub spec fn listed_names() -> List<List<u8>> {
  FileInfo.read_names.calls.flat_map(call => file_names(call.result))
}

pub spec fn has_reached_end() -> Bool {
  last FileInfo.read_names returned :ok(entries) and entries.is_empty()
}

// One reading of a folder, from its start. A name that comes or goes meanwhile may or may not be
// listed, and no other is missed.
pub type Listing { has_begun: Bool, pub readonly subfolders: Int }

pub fn Listing.new() -> Listing { Listing { has_begun: false, subfolders: 0 } }

// It's empty at the end of the folder.
fn Listing.next_entries(edit self, folder: io.Folder) -> List<unix.Entry> {
  entries = match FileInfo.read_names(folder.handle, not @has_begun) {
    :ok(listed) => listed
    :failed(reason) => fail folder.error("", reason)
  }

  @has_begun = true
  entries
}

// Returns the next entries that aren't subfolders, or none at the end of the folder.
pub fn Listing.next_batch(edit self, folder: io.Folder) -> List<unix.Entry>? {
  claim if succeeds {
    if result is some(files) {
      files.map(file => file.name) == listed_names()
    } else {
      listed_names().is_empty() and has_reached_end()
    }
  }

  var batch = @next_entries(folder)
  if batch.is_empty() { return none }
  @subfolders += batch.count(entry => entry.kind is :folder)
  batch.retain(entry => entry.kind is not :folder)
  batch
}

pub data Contents { names: List<List<u8>>, subfolders: List<List<u8>> }

// Returns the next entries by kind, or none at the end of the folder. A subfolder that passed for a
// name would be moved with all that's in it, so an entry of unknown kind is looked up.
pub fn Listing.next_contents(edit self, folder: io.Folder) -> Contents? {
  entries = @next_entries(folder)
  if entries.is_empty() { return none }
  var contents = Contents { names: [], subfolders: [] }
  for entry in take entries {
    kind = if entry.kind is :unknown {
      folder.stat(system.decode_file_name(entry.name))?.kind else continue
    } else {
      entry.kind
    }

    if kind is :folder {
      contents.subfolders.push(entry.name)
    } else {
      contents.names.push(entry.name)
    }
  }

  contents
}
