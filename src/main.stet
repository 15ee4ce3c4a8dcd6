// The command line. README.md describes the collection, the lists and the labels.
import cli
import io
import printf
import time { Date }
import ./replies { Reply }
import ./asking
import ./changes { Listing, Syntax }
import ./collection { Collection }
import ./labels { Role }
import ./loaded
import ./moving
import ./places { Place }
import ./refusal { Refusal }
import ./report

// Nothing is deleted but an empty folder, and no rename replaces anything.
claim never uses files except [
  files.read,
  io.Folder.open_to_edit,
  io.Folder.lock,
  io.Folder.sync,
  io.Folder.sync_all,
  io.Folder.make_folders,
  io.Folder.rename_new,
  io.Folder.remove_folder_if_empty,
  io.Folder.save,
]

// No plant moves but as a plan says.
claim never uses io.Folder.rename_new except [moving.carry_out]

// The only files that are ever written are the program's own.
claim before io.Folder.save(_, path, _, _, _) {
  path == "loaded-name-changes.txt"
    or path.ends_with("/name-history.txt")
    or path.ends_with("/.refile.json")
}

// Refiles a collection of Genus/species/plant folders after their names have been revised.
data Options {
  dry_run: Bool,  // say what would happen, and change nothing
  command: Command,
}

type Command =
  // load dated lists of name changes, and move the plants
  | load(collection: cli.File, lists: Lists)
  // take back changes that were loaded by mistake
  | withdraw(collection: cli.File, lists: Lists)
  // catch up with new plants and labels, or finish a run that was stopped
  | tidy(collection: cli.File)
  // go through the open questions about splits, one at a time
  | ask(collection: cli.File)
  // settle a split for one plant, or correct an answer
  | answer(collection: cli.File, plant: Text, name: Text, Which)

data Which {
  date: Date?,   // the date of the split, if there are several
  role: Role?,   // the plant itself, or a hybrid's seed or pollen parent
  split: Text?,  // the name that was split, if there are several splits on that date
}

type Lists = List<cli.File> where it.size > 0

Options is cli.Cli { dry_run as "-n --dry-run", command as "COMMAND" }
Which is cli.Cli { role as "--for", split as "--split NAME" }

fn Command.collection_path(self) -> Path {
  match self {
    :load(folder, _) | :withdraw(folder, _) => folder.path()
    :tidy(folder) | :ask(folder) | :answer(folder, _, _, _) => folder.path()
  }
}

fn read_lists(files: [cli.File], syntax: Syntax) -> Listing {
  lists = files.map(file => loaded.parse_list(file.text(), io.read_text(file.path()), syntax))
  Listing {
    changes: lists.flat_map(list => list.changes),
    declarations: lists.flat_map(list => list.declarations),
  }
}

// A shell completes a plant's path with the collection in front, and a slash behind.
fn path_within(folder: cli.File, plant: Str) -> Text {
  path = plant.trim_suffix("/")
  if Place.parse(path) is not none { return path }
  path.trim_prefix("{folder.text().trim_suffix("/")}/")
}

fn run(options: Options) {
  claim if options.dry_run {
    io.Folder.save never called
      and io.Folder.rename_new never called
      and io.Folder.make_folders never called
      and io.Folder.remove_folder_if_empty never called
  }

  // What's reported as done is a plan that was carried out.
  claim before report.lines(reported, _, _, is_dry_run) {
    is_dry_run == options.dry_run and (is_dry_run or Collection.carry_out(_, reported) returned _)
  }

  claim if succeeds { report.lines returned _ }
  claim before Collection.carry_out(_, _) { Collection.check_all_in_place returned _ }

  var collection = Collection.open(options.command.collection_path(), options.dry_run)
  match options.command {
    :load(_, lists) => collection.loaded.add(read_lists(lists, :current))
    :withdraw(_, lists) => collection.loaded.withdraw(read_lists(lists, :any_version))
    :tidy(_) => {}
    :ask(_) => asking.ask_all(edit collection, options.dry_run)
    :answer(folder, plant, name, which) => collection.answer(path_within(folder, plant), Reply {
      name,
      role: which.role,
      date: which.date,
      split_name: which.split,
    })
  }

  plan = collection.plan()
  collection.check_all_in_place()
  removed = if options.dry_run {
    collection.spare_folders(plan)
  } else {
    collection.carry_out(plan)
  }

  for line in report.lines(plan, removed, collection.survey.remarks, options.dry_run) {
    Console.print(printf.replace_control_chars(line))
  }

  for change in collection.loaded.old_lines.with_authors {
    io.print_error(
      "refile: on {change.date}, \"{change.line()}\" has an author. Withdraw it, and load it without"
    )
  }
}

fn main() -> u8 {
  options = cli.read<Options>("refile") catch e { return cli.report(e) }
  run(options) catch failure {
    io.print_error(match failure {
      Refusal(refusal) => "refile: {refusal.message}"
      io.Error(e) => "refile: {e}"
    })

    return 1
  }

  0
}
