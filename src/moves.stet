// Lists where a plan sends each name. Lines are printed a batch at a time, and never kept.
import io
import ./escapes { plain_in_name }
import ./folders { Listing }
import ./output
import ./plans { Plan }

fn move_line(plan: Plan, name: [u8]) -> Text {
  "{plan.folder_for(name)}\t{escapes.escape(name, plain_in_name)}\n"
}

pub fn list_folder(plan: Plan, path: Path) {
  folder = io.Folder.open_to_read(path)
  var listing = Listing()
  while listing.next_contents(folder) is some(contents) {
    output.print(contents.names.map(name => move_line(plan, name)).join(""))
  }
}
