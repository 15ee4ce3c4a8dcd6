import system { FakeDisk }
import ./helpers { register_of }
import ./survey { Survey }

with Fs, Disk, FileInfo, FileControl = FakeDisk.new()

// Each file holds the path that it started at.
fn collection_of(paths: [Str]) -> Folder {
  for path in paths { Fs.files["c/{path}"] = copy path.bytes }
  Folder.open_to_edit("c")
}

fn plan_for(root: Folder) -> Plan {
  survey = Survey.of(root)
  Plan(register_of("2000-01-01\nAus -> Bus"), survey.plants, survey.files)
}

test "the folders that a move empties are removed" {
  root = collection_of(["Aus/a/1/p.jpg"])
  carry_out(root, plan_for(root))
  expect root.list_names() == ["Bus"]
  expect root.read_text("Bus/a/1/p.jpg") == "Aus/a/1/p.jpg"
}

test "loose files stay as they are" {
  root = collection_of(["Aus/a/1/p.jpg", "Aus/a/care.txt", "Bus/a/1"])
  carry_out(root, plan_for(root))
  expect root.list_names("Aus/a") == ["care.txt"]
  expect root.list_names("Bus/a") == ["1", "1 (was Aus a)"]
}

test "a folder that appears after the survey isn't replaced, even if it's empty" {
  root = collection_of(["Aus/a/1/p.jpg"])
  plan = plan_for(root)
  root.make_folders("Bus/a/1")
  expect carry_out(root, plan) fails io.Error { reason: :exists, .. }
  expect root.list_names("Bus/a/1").is_empty()
  carry_out(root, plan_for(root))
  expect root.exists("Bus/a/1 (was Aus a)/p.jpg")
}

test "an empty folder that's filled after the survey stays, and isn't named" {
  root = collection_of(["Aus/a/1/p.jpg"])
  for path in ["Aus/y", "Aus/z"] { root.make_folders(path) }
  spare = spare_folders(plan_for(root), Survey.of(root).empty_folders)
  root.save("Aus/y/wanted.txt", "")
  expect clear_away(root, spare) == ["Aus/z"]
  expect root.list_names("Aus") == ["a", "y"]
}

test "a file where a genus or a species should go is found beforehand" {
  root = collection_of(["Aus/a/1/p.jpg", each("Bus", "Bus/a")])
  expect check(root, plan_for(root)) fails Refusal { .. }
}

test "a note that's added to a history after the survey is kept" {
  root = collection_of(["Aus/a/1/p.jpg"])
  plan = plan_for(root)
  root.save("Aus/a/1/name-history.txt", "In bud.")
  carry_out(root, plan)
  expect root.read_text("Bus/a/1/name-history.txt").ends_with("---\nIn bud.")
}
