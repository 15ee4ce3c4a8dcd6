// An open collection: its lock, its plants and the changes that it has loaded.
import io { Folder }
import ./answers { Answer }
import ./replies { Reply }
import ./changes { Change, Listing, Syntax }
import ./declarations { Declaration }
import ./glossary { Glossary }
import ./identity { Identity }
import ./moving
import ./names
import ./places { Place }
import ./plan { Plan, Plant }
import ./records
import ./refusal { Refusal }
import ./register { Register }
import ./survey { Survey }

const register_file = "loaded-name-changes.txt"
const register_heading = "# The name changes that refile has loaded. It rewrites this file.\n"

pub type Collection {
  root: Folder,
  _lock: io.Lock,
  saved_register: Text?,
  register: Register,

  // They're checked against each other only for a plan, so that one that clashes can be withdrawn.
  declarations: Set<Declaration> = Set(),

  // An earlier version told curly quotes from straight ones, so it may have loaded a line that now
  // renames a name to itself, or gives it a second fate. These stay in the file, with no effect.
  set_aside: List<Change> = [],

  // An earlier version loaded these too. They stay in force until they're withdrawn.
  pub readonly changes_with_authors: List<Change> = [],

  new_answers: Map<Place, List<Answer>> = Map(),
  pub readonly survey: Survey,
}

// Waits for any other run to finish.
pub fn Collection.open(path: Path, is_dry_run: Bool) -> Collection {
  root = if is_dry_run { Folder.open_to_read(path) } else { Folder.open_to_edit(path) }
  lock = root.lock(shared: is_dry_run)
  if not root.exists(register_file) { check_not_above_collection(root) }
  found = Survey.of(root)
  saved_register: Text? = root.read_text(register_file) catch io.Error { reason: :missing, .. } {
    // Going on would send every plant back to its first name.
    if found.plants.any(plant => plant.record is not none) {
      fail Refusal {
        message: "{register_file} is missing. Restore it, or make an empty one to undo every change",
      }
    }

    none
  }

  var collection = Collection {
    root,
    _lock: lock,
    saved_register,
    register: Register(),
    survey: found,
  }

  if saved_register is some(text) {
    saved = parse_list(register_file, text, :any_version)
    collection.restore(saved.changes)
    collection.declarations = Set.of(saved.declarations)
    collection.changes_with_authors = saved.changes.filter(change => change.has_author())
  }

  collection
}

// From there, species' folders and all manner of others would pass for plants.
fn check_not_above_collection(root: Folder) {
  inner = root.list().filter(entry => {
    // One that's closed to the owner, such as lost+found, isn't her collection.
    entry.stat.kind is :folder
      and (root.exists("{entry.name}/{register_file}") catch io.Error { reason: :denied, .. } {
        false
      })
  })

  if inner.is_empty() { return }
  paths = inner.map(entry => "\"{root.name_of(entry.name)}\"").join(" or ")
  fail Refusal {
    message: "this folder has no {register_file}, but {paths} has. Give that as the collection",
  }
}

pub fn parse_list(file_name: Str, text: Str, syntax: Syntax) -> Listing {
  changes.parse_list(text, syntax) catch bad {
    fail Refusal { message: "{file_name}:{bad.number}: {bad.mistake.message}" }
  }
}

fn Collection.restore(edit self, saved: [Change]) {
  for change in saved {
    if change.keeps_name() {
      @set_aside.push(change)
    } else {
      @register.add(change) catch _ { @set_aside.push(change) }
    }
  }
}

fn contradiction(offered: Change, held: Change) -> Refusal {
  Refusal { message: "on {offered.date}, \"{offered.line()}\" contradicts \"{held.line()}\"" }
}

pub fn Collection.load(edit self, list: Listing) {
  @declarations.extend(list.declarations)
  for change in list.changes {
    if @set_aside.has(change) { continue }
    @register.add(change) catch conflict { fail contradiction(change, conflict.held) }
  }
}

pub fn Collection.withdraw(edit self, list: Listing) {
  if list.changes.first_where(change => not @register.holds(change) and not @set_aside.has(change))
      is some(unknown) {
    fail Refusal { message: "on {unknown.date}, \"{unknown.line()}\" isn't in {register_file}" }
  }

  if list.declarations.first_where(declared => not @declarations.has(declared)) is some(unknown) {
    fail Refusal { message: "\"{unknown.line()}\" isn't in {register_file}" }
  }

  @declarations.remove_all(Set.of(list.declarations))
  for change in list.changes { @register.remove(change) }
  @changes_with_authors.retain(change => not list.changes.has(change))
  @restore(replace(edit @set_aside, []).filter(change => not list.changes.has(change)))
}

pub fn Collection.answer(edit self, path: Str, reply: Reply) {
  plants = @plan().plants
  plant = plants.first_where(candidate => candidate.found.place.text() == path)
    else fail Refusal { message: "there's no plant at {path}" }
  @add_answer(plant, reply.resolve(plant.lineages))
}

pub fn Collection.add_answer(edit self, plant: Plant, answer: Answer) {
  @new_answers.get_or_insert(plant.found.place, []).push(answer)
}

// Saves them ahead of the plant's move, so that Ctrl-C at a later question doesn't lose them.
pub fn Collection.save_answers(edit self, plant: Plant) {
  claim before moving.save_record(_, saved_at, _) {
    Collection.check_in_place(_, saved_at) returned _
  }

  place = plant.found.place
  @check_in_place(place)
  var record = plant.record
  record.add_answers(@new_answers.get(place) else [])
  moving.save_record(@root, place, record)
  @survey.identities[place].record = @root.read("{place}/{records.file_name}")
}

// The lock doesn't keep the owner out, and a run may wait for her for any length of time.
pub fn Collection.check_in_place(self, place: Place) {
  claim if succeeds {
    Identity.is_at(@survey.identities[place], _, place) returned true
  }

  if not @survey.identities[place].is_at(@root, place) {
    fail Refusal {
      message: "{place} was moved, renamed or replaced during this run, which has moved no plant. Run it again",
    }
  }
}

pub fn Collection.check_all_in_place(self) {
  claim if succeeds {
    every found in @survey.plants { Collection.check_in_place(_, found.place) returned _ }
  }

  for found in @survey.plants { @check_in_place(found.place) }
}

pub fn Collection.plan(self) -> Plan {
  for change in @set_aside {
    if not change.keeps_name()
        and @register.change_on(change.date, change.old_name.key()) is some(held)
        and names.key_of(held.line()) != names.key_of(change.line()) {
      fail contradiction(change, held)
    }
  }

  if @register.find_circle() is some(change) {
    fail Refusal { message: "on {change.date}, \"{change.line()}\" leads round in a circle" }
  }

  glossary = Glossary(@sorted_declarations()) catch clash {
    fail Refusal {
      message: "\"{clash.one.line()}\" contradicts \"{clash.other.line()}\": {clash.fault.message}",
    }
  }

  plan = Plan(@register, @survey.plants, @survey.files, @new_answers, glossary)
  moving.check(@root, plan)
  plan
}

// They're sorted, so that the order in which they were loaded shows nowhere.
fn Collection.sorted_declarations(self) -> List<Declaration> {
  @declarations.keys().sorted_by(declared => declared.line())
}

fn Collection.register_text(self) -> Text {
  register_heading + changes.format_list(Listing {
    changes: @register.changes() + @set_aside,
    declarations: @sorted_declarations(),
  })
}

pub fn Collection.spare_folders(self, plan: Plan) -> List<Text> {
  moving.spare_folders(plan, @survey.empty_folders)
}

// Returns the spare folders that it removed.
pub fn Collection.carry_out(self, plan: Plan) -> List<Text> {
  // The changes are durable before anything moves, so that any later run finishes this one's work.
  claim before moving.carry_out(_, _) {
    if @saved_register == @register_text() {
      io.Folder.sync(_, "") returned _
    } else {
      io.Folder.save(_, register_file, @register_text(), _, true) returned _
    }
  }

  // No failure of the moves passes for success.
  claim if succeeds { moving.carry_out(_, plan) returned _ }

  text = @register_text()
  if @saved_register == text { @root.sync() } else { @root.save(register_file, text) }
  {
    moving.carry_out(@root, plan)
    moving.clear_away(@root, @spare_folders(plan))
  } catch e {
    fail Refusal { message: "{e}. The work isn't finished: put that right, and run refile tidy" }
  }
}
