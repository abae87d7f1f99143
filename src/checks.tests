import system { FakeDisk }
import unix { FileControl, FileInfo }

with Fs, Disk, FileInfo, FileControl = FakeDisk.new()

fn last_two_digits() -> Plan {
  plans.read("foldersplit plan 1\nscheme last 2 digits\ngiven \{ad}_\{n}.jpg\n")
}

// A slash sorts between a dash and a digit, and an escape sorts unlike its byte.
table Place | path: Str {
  top       | ""
  seven     | "07/"
  eight     | "08/"
  unpadded  | "7/"
  dashed    | "07-a/"
  nested    | "07/07/"
  other     | "other/"
  accented  | "é/"
}

table Name | text: Str   | folder: Str {
  first    | "107_1.jpg" | "07/"
  second   | "207_é.png" | "07/"
  third    | "108_1.jpg" | "08/"
  misfit   | "Thumbs.db" | "other/"
  accented | "éa"        | "other/"
}

test "the check says what a slow model does" (drawn: List<(Place, Name)>) {
  files = Set.of(drawn).keys()
  Fs.folders["photos"] = true
  for (place, name) in files { Fs.files["photos/{place.path}{name.text}"] = [] }
  wrong = files
    .filter(((place, name)) => place.path != name.folder)
    .map(((place, name)) => ("{place.path}{name.text}", name.folder))
    .sorted()

  var expected = if files.size == 1 { "Checked 1 name.\n" } else { "Checked {files.size} names.\n" }
  expected.add(match wrong.size {
    0 => "Every name is in place.\n"
    1 => "1 name is out of place:\n"
    else => "{wrong.size} names are out of place:\n"
  })

  for (path, folder) in wrong.first_items(5) {
    expected.add("  {path.replace("é", `\xc3\xa9`)} belongs in {folder}\n")
  }

  if wrong.size > 5 { expected.add("  and {wrong.size - 5} more\n") }
  expect run(last_two_digits(), "photos").text() == expected
}

test "counts have commas" {
  for ad in 0..1234 { Fs.files["photos/{ad}_1.jpg"] = [] }
  text = run(last_two_digits(), "photos").text()
  expect text.starts_with("Checked 1,234 names.\n1,234 names are out of place:\n")
  expect text.ends_with("  and 1,229 more\n")
}
