import file_details
import system { FakeDisk }

with Fs, Disk, FileInfo, FileControl = FakeDisk.new()

fn write(path: Str, text: Str = "") { Fs.files["c/{path}"] = copy text.bytes }

fn surveyed() -> Survey { Survey.of(Folder.open_to_read("c")) }

test "a plant is a folder three levels down, and the rest is remarked on" {
  write("Aus/a/1/label.txt", "origin: Java")
  for path in ["Aus/a/2/2019/p.jpg", "Aus/a/.thumbs/p", "Aus/b/care.txt", "lists/a/b/c", "readme"] {
    write(path)
  }

  survey = surveyed()
  expect survey.plants.map(found => "{found.place} {found.label.facts.size}")
    == ["Aus/a/1 1", "Aus/a/2 0"]
  expect survey.files.map(file => file.text()) == ["Aus/b/care.txt"]
  expect survey.remarks
    == ["Aus/b has files but no plant's folder", "lists isn't named like a genus"]
}

test "a link is neither a plant nor a plant's own label" {
  write("Aus/a/1/label.txt", "origin: Java")
  write("Aus/a/2/p.jpg")
  file_details.make_symlink("../1/label.txt", "c/Aus/a/2/label.txt")
  file_details.make_symlink("1", "c/Aus/a/3")
  survey = surveyed()
  expect survey.plants.map(found => found.label.facts.size) == [1, 0]
  expect survey.remarks == ["Aus/a/3 is a symbolic link", "Aus/a/2/label.txt is a symbolic link"]
}

test "a damaged record or cutoff isn't taken for a missing one" {
  write("Aus/a/1/{each(".refile.json", "label.txt")}", "ignore changes before: May")
  expect surveyed() fails Refusal { .. }
}
