// Compares where each name is with where a plan sends it.
import ./escapes { plain_in_name }
import ./plans { Plan }
import ./trees

const max_examples = 5

// A name that's out of place, by its path from the top, and the folder that it belongs in.
data Misplaced { path: List<u8>, folder: Text }

pub type Check {
  pub readonly checked: Int,
  pub readonly misplaced: Int,
  examples: List<Misplaced>,  // those whose paths sort first
}
  claim @examples.size == min(@misplaced, max_examples)

fn Check.new() -> Check { Check { checked: 0, misplaced: 0, examples: [] } }

fn Check.add(edit self, plan: Plan, place: [u8], name: [u8]) {
  claim @checked == old @checked + 1
  claim @misplaced == old @misplaced + if place == plan.folder_for(name).bytes { 0 } else { 1 }

  @checked += 1
  folder = plan.folder_for(name)
  if place == folder.bytes { return }
  @misplaced += 1
  path = concat([place, name])
  @examples.insert(@examples.count(example => example.path.less(path)), Misplaced { path, folder })
  @examples.truncate(max_examples)
}

pub fn run(plan: Plan, path: Path) -> Check {
  var check = Check()
  trees.walk(path, (place, name) => check.add(plan, place, name))
  check
}

pub fn Check.text(self) -> Text {
  var text = "Checked {@checked.with_noun("name")}.\n"
  if @misplaced == 0 { return text + "Every name is in place.\n" }
  text.add("{@misplaced.with_noun("name is", "names are")} out of place:\n")
  for example in @examples {
    text.add("  {escapes.escape(example.path, plain_in_name)} belongs in {example.folder}\n")
  }

  more = @misplaced - @examples.size
  if more > 0 { text.add("  and {more.with_commas()} more\n") }
  text
}
