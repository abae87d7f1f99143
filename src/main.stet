import cli
import io
import ./folders

// Compares ways of dividing an overcrowded folder into subfolders. It changes nothing.
data Options { folder: cli.File }

Options is cli.Cli { folder as "FOLDER" }

fn survey(path: Path) -> Text {
  folder = io.Folder.open_to_read(path)
  var examined = 0
  subfolders = folders.each_name(folder, _ => { examined += 1 })
  "Examined {examined.with_noun("name")}, and skipped {subfolders.with_noun("subfolder")}.\n"
}

fn main() -> u8 {
  options = cli.read<Options>("foldersplit") catch e { return cli.report(e) }
  text = survey(options.folder.path()) catch e { return io.report(2, "foldersplit: {e}") }
  io.write_stdout(text) catch e { return io.report(3, "foldersplit: output was lost: {e}") }
  0
}
