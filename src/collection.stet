// An open collection: its lock, its plants, its loaded lines and the answers given during this run.
import io { Folder }
import ./answers { Answer }
import ./identity { Identity }
import ./loaded { Loaded }
import ./moving
import ./places { Place }
import ./plan { Plan, Plant }
import ./records
import ./refusal { Refusal }
import ./replies { Reply }
import ./survey { Survey }

pub type Collection {
  root: Folder,
  _lock: io.Lock,

  // What the file of loaded lines held when the collection was opened.
  saved_lines: Text?,
  pub loaded: Loaded,
  new_answers: Map<Place, List<Answer>> = Map(),
  pub readonly survey: Survey,
}

// Waits for any other run to finish.
pub fn Collection.open(path: Path, is_dry_run: Bool) -> Collection {
  root = if is_dry_run { Folder.open_to_read(path) } else { Folder.open_to_edit(path) }
  lock = root.lock(shared: is_dry_run)
  if not root.exists(loaded.file_name) { check_not_above_collection(root) }
  found = Survey.of(root)
  saved_lines: Text? = root.read_text(loaded.file_name) catch io.Error { reason: :missing, .. } {
    // Going on would send every plant back to its first name.
    if found.plants.any(plant => plant.record is not none) {
      fail Refusal {
        message: "{loaded.file_name} is missing. Restore it, or make an empty one to undo every change",
      }
    }

    none
  }

  lines = Loaded.parse(saved_lines else "")
  Collection { root, _lock: lock, saved_lines, loaded: lines, survey: found }
}

// From there, species' folders and all manner of others would pass for plants.
fn check_not_above_collection(root: Folder) {
  inner = root.list().filter(entry => {
    // One that's closed to the owner, such as lost+found, isn't her collection.
    entry.stat.kind is :folder
      and (root.exists("{entry.name}/{loaded.file_name}") catch io.Error { reason: :denied, .. } {
        false
      })
  })

  if inner.is_empty() { return }
  paths = inner.map(entry => "\"{root.name_of(entry.name)}\"").join(" or ")
  fail Refusal {
    message: "this folder has no {loaded.file_name}, but {paths} has. Give that as the collection",
  }
}

pub fn Collection.answer(edit self, path: Str, reply: Reply) {
  plants = @plan().plants
  plant = plants.first_where(candidate => candidate.found.place.text() == path)
    else fail Refusal { message: "there's no plant at {path}" }
  @add_answer(plant, reply.resolve(plant.lineages))
}

pub fn Collection.add_answer(edit self, plant: Plant, answer: Answer) {
  @new_answers.get_or_insert(plant.found.place, []).push(answer)
}

// Saves them ahead of the plant's move, so that Ctrl-C at a later question doesn't lose them.
pub fn Collection.save_answers(edit self, plant: Plant) {
  claim before moving.save_record(_, saved_at, _) {
    Collection.check_in_place(_, saved_at) returned _
  }

  place = plant.found.place
  @check_in_place(place)
  var record = plant.record
  record.add_answers(@new_answers.get(place) else [])
  moving.save_record(@root, place, record)
  @survey.identities[place].record = @root.read("{place}/{records.file_name}")
}

// The lock doesn't keep the owner out, and a run may wait for her for any length of time.
pub fn Collection.check_in_place(self, place: Place) {
  claim if succeeds {
    Identity.is_at(@survey.identities[place], _, place) returned true
  }

  if not @survey.identities[place].is_at(@root, place) {
    fail Refusal {
      message: "{place} was moved, renamed or replaced during this run, which has moved no plant. Run it again",
    }
  }
}

pub fn Collection.check_all_in_place(self) {
  claim if succeeds {
    every found in @survey.plants { Collection.check_in_place(_, found.place) returned _ }
  }

  for found in @survey.plants { @check_in_place(found.place) }
}

pub fn Collection.plan(self) -> Plan {
  @loaded.check_changes()
  plan = Plan(@loaded.register, @survey.plants, @survey.files, @new_answers, @loaded.glossary())
  moving.check(@root, plan)
  plan
}

pub fn Collection.spare_folders(self, plan: Plan) -> List<Text> {
  moving.spare_folders(plan, @survey.empty_folders)
}

// Returns the spare folders that it removed.
pub fn Collection.carry_out(self, plan: Plan) -> List<Text> {
  // The changes are durable before anything moves, so that any later run finishes this one's work.
  claim before moving.carry_out(_, _) {
    if @saved_lines == @loaded.text() {
      io.Folder.sync(_, "") returned _
    } else {
      io.Folder.save(_, loaded.file_name, @loaded.text(), _, true) returned _
    }
  }

  // No failure of the moves passes for success.
  claim if succeeds { moving.carry_out(_, plan) returned _ }

  text = @loaded.text()
  if @saved_lines == text { @root.sync() } else { @root.save(loaded.file_name, text) }
  {
    moving.carry_out(@root, plan)
    moving.clear_away(@root, @spare_folders(plan))
  } catch e {
    fail Refusal { message: "{e}. The work isn't finished: put that right, and run refile tidy" }
  }
}
