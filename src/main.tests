// Runs the real main on a simulated machine, whose collection is the folder c. The tests that use
// these helpers are in runs/, with a file for each subject.
import server/scenarios { CommandResult, main_host, read_file, run_command, write_file }

// Runs a test on a collection of these plants. Each has a photograph that holds its first path.
pub fn with_plants(plants: [Str], scene: fn()) {
  scenarios.run(main, autostart: false, () => {
    for plant in plants { write_file("c/{plant}/photo.jpg", plant) }
    write_file("move", "2000-01-01\nAus a -> Bus a\n")
    write_file("split", "2005-01-01\nBus a -> Bus a [origin: Malaya] | Bus b [origin: Borneo]\n")
    write_file("lump", "2010-01-01\nBus b, Aus c -> Bus c\n")
    scene()
  })
}

pub fn output_of(command: Str, input: Str = "") -> Text {
  result = run_command(command, input)
  expect (result.exit_code, result.stderr) == (0, "")
  result.stdout
}

// Returns every folder and file below `top`, with the files' contents.
pub fn tree(top: Str = "c") -> List<(Text, Text?)> {
  main_host().run_function(() => {
    root = io.Folder.open_to_read("./{top}") catch _ { panic("no collection") }
    root.walk(enter: _ => true).map(entry => {
      (copy entry.name, if entry.stat.kind is :file { root.read_text(entry.name) } else { none })
    }) catch _ {
      panic("unreadable collection")
    }
  })
}

pub fn expect_refusal(command: Str, message: Str) {
  before = tree()
  expect run_command(command) == CommandResult { exit_code: 1, stderr: "refile: {message}\n" }
  expect tree() == before
}

pub fn lines_of(command: Str, input: Str = "") -> List<Text> {
  output_of(command, input).lines().map(line => copy line)
}

pub fn load(list: Str) -> List<Text> {
  write_file("list", list)
  lines_of("load c list")
}

pub fn history_of(plant: Str) -> List<Text> {
  text = read_file("c/{plant}/name-history.txt") else panic("no history")
  text.cut_text("\n\n---").0.lines().map(line => copy line)
}

pub fn write_labels(species: Str, labels: [(Str, Str)]) {
  for (plant, label) in labels { write_file("c/{species}/{plant}/label.txt", label) }
}

pub fn make_folder(top: Str, path: Str) {
  main_host().run_function(() => {
    io.Folder.open_to_edit("./{top}").make_folders(path) catch _ { panic("couldn't make it") }
  })
}

pub fn move_by_hand(from: Str, to: Str) {
  main_host().run_function(() => {
    {
      root = io.Folder.open_to_edit("c")
      root.make_folders(to.cut_last('/').0)
      root.rename_new(from, to)
    } catch _ {
      panic("couldn't move the plant")
    }
  })
}
