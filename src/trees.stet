// Streams the names in a folder and in all of its subfolders, and follows no links. The library's
// walks won't do, since they hold all of a folder's names at once.
import io
import system
import ./folders { Contents, Listing }

// Each of these levels holds an open folder and a batch of its entries. A plan needs only three.
const max_open_levels = 16

// It's none if the subfolder has vanished, even if a file or a link has taken its name.
fn open_subfolder(folder: io.Folder, path: [u8]) -> io.Folder? {
  folder.subfolder(system.decode_file_name(path)) catch io.Error {
    reason: :missing | :not_folder | :link,
    ..,
  } {
    none
  }
}

// A subfolder that's removed while it's open has no more entries.
fn next_in_subfolder(edit listing: Listing, folder: io.Folder) -> Contents? {
  listing.next_contents(folder) catch io.Error { reason: :missing, .. } { none }
}

// Calls `visit` with each name's place and the name. A place is a path like 45/67/, or is empty at
// the top.
pub fn walk(path: Path, visit: fn([u8], [u8])) {
  top = io.Folder.open_to_read(path)
  var listing = Listing()
  while listing.next_contents(top) is some(contents) { walk_batch(top, [], contents, 1, visit) }
}

fn walk_batch(
  folder: io.Folder,
  place: [u8],
  contents: Contents,
  level: Int,
  visit: fn([u8], [u8]),
) {
  for name in contents.names { visit(place, name) }
  for name in contents.subfolders {
    if level == max_open_levels {
      walk_deep(folder, place, name, visit)
    } else if open_subfolder(folder, name) is some(subfolder) {
      inner_place = concat([place, name, "/"])
      var listing = Listing()
      while next_in_subfolder(edit listing, subfolder) is some(inner) {
        walk_batch(subfolder, inner_place, inner, level + 1, visit)
      }
    }
  }
}

// A subfolder that's still to be read. Its parent's place is this much of the current one.
data Waiting { parent_size: Size, name: List<u8> }

// A tree can be deeper than the limit on open files. So from here down, each folder is read to its
// end before any of its subfolders, and only their names are kept meanwhile.
fn walk_deep(anchor: io.Folder, anchor_place: [u8], first: [u8], visit: fn([u8], [u8])) {
  var place = copy anchor_place, current: io.Folder? = none
  var waiting: List<Waiting> = [Waiting { parent_size: place.size, name: first }]
  while waiting.pop() is some(next) {
    is_in_current = next.parent_size == place.size
    place.truncate(next.parent_size)
    place.extend(next.name)
    current = if is_in_current and current is some(parent) {
      open_subfolder(parent, next.name)
    } else {
      open_subfolder(anchor, place[anchor_place.size..])
    }

    place.push('/')
    folder = current else continue
    var listing = Listing()
    while next_in_subfolder(edit listing, folder) is some(contents) {
      for name in contents.names { visit(place, name) }
      for name in contents.subfolders { waiting.push(Waiting { parent_size: place.size, name }) }
    }
  }
}
