// The command line. README.md describes the collection, the lists and the labels.
import cli
import io
import printf
import ./changes { Change }
import ./collection { Collection, parse_list }
import ./refusal { Refusal }
import ./report

// Refiles a collection of Genus/species/plant folders after their names have been revised.
data Options {
  dry_run: Bool,  // say what would happen, and change nothing
  command: Command,
}

type Command =
  // load dated lists of name changes, and move the plants
  | load(collection: cli.File, lists: Lists)
  | tidy(collection: cli.File)  // catch up with new plants and labels, or finish a stopped run

type Lists = List<cli.File> where it.size > 0

Options is cli.Cli { dry_run as "-n --dry-run", command as "COMMAND" }

fn Command.collection_path(self) -> Path {
  match self {
    :load(folder, _) | :tidy(folder) => folder.path()
  }
}

fn read_lists(files: [cli.File]) -> List<Change> {
  files.flat_map(file => parse_list(file.text(), io.read_text(file.path())))
}

fn run(options: Options) {
  var collection = Collection.open(options.command.collection_path(), options.dry_run)
  match options.command {
    :load(_, lists) => collection.load(read_lists(lists))
    :tidy(_) => {}
  }

  plan = collection.plan()
  if not options.dry_run {
    collection.carry_out(plan) catch e {
      fail Refusal { message: "{e}. The work isn't finished: put that right, and run this again" }
    }
  }

  for line in report.lines(plan, collection.survey.remarks, options.dry_run) {
    Console.print(printf.replace_control_chars(line))
  }
}

fn main() -> u8 {
  options = cli.read<Options>("refile") catch e { return cli.report(e) }
  run(options) catch failure {
    io.print_error(match failure {
      Refusal(refusal) => "refile: {refusal.message}"
      io.Error(e) => "refile: {e}"
    })

    return 1
  }

  0
}
