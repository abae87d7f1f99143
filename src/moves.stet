// Lists where a plan sends each name. Lines are printed a batch at a time, and never kept.
import io
import ./escapes { plain_in_name }
import ./folders { Listing }
import ./output
import ./plans { Plan }

const max_name_bytes = 4096

fn move_line(plan: Plan, name: [u8]) -> Text {
  "{plan.folder_for(name)}\t{escapes.escape(name, plain_in_name)}\n"
}

pub fn list_folder(plan: Plan, path: Path) {
  folder = io.Folder.open_to_read(path)
  var listing = Listing()
  while listing.next_contents(folder) is some(contents) {
    output.print(contents.names.map(name => move_line(plan, name)).join(""))
  }
}

pub table NameProblem | message: LogLine {
  slash               | "has a /"
  too_long            | "is over 4,096 bytes"
}

pub data BadName { line_number: Int, problem: NameProblem }

// Returns the next line, or none at the end. Only a newline ends one, since a name may hold any
// other byte.
fn read_name(edit input: io.Reader, line_number: Int) -> List<u8>? {
  name = try (input.read_until('\n', max_name_bytes + 1) catch io.Error { reason: :too_large, .. } {
    fail BadName { line_number, problem: :too_long }
  })

  // The last line has no newline to count toward the reader's limit.
  if name.size > max_name_bytes { fail BadName { line_number, problem: :too_long } }
  if name.has('/') { fail BadName { line_number, problem: :slash } }
  name
}

// Answers for the names on standard input, in order.
pub fn list_input(plan: Plan) {
  var input = io.stdin(), answers = "", line_number = 0
  loop {
    line_number += 1
    line = read_name(edit input, line_number) catch e {
      output.print(answers)
      fail e
    }

    name = line else return
    if not name.is_empty() { answers.add(move_line(plan, name)) }

    // The caller may want these answers before it sends more.
    if not input.buffered().has('\n') {
      output.print(answers)
      answers.clear()
    }
  }
}
