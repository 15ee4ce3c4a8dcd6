// Works out where every plant belongs, without touching the disk.
import time { Date }
import ./answers { Answer }
import ./evidence { Evidence }
import ./genera { Genera }
import ./glossary { Glossary, Offspring }
import ./history
import ./labels { Label, Role }
import ./lineage { Lineage }
import ./memory { Citation }
import ./names { Name }
import ./parentage
import ./places { Place, Wish }
import ./reading
import ./records { Record, Serials, standing_record }
import ./register { Register }
import ./taxa { Taxon }
import ./unreadable

// A plant's folder, as it was found.
pub data Found {
  place: Place,
  record: Record? = none,
  label: Label = Label {},
  history: List<u8> = [],
}

pub data Plant {
  found: Found,
  record: Record,
  lineages: List<Lineage>,
  // What its parents make it, if they decide its genus.
  offspring: Offspring?,
  destination: Place,
  // Where it steps aside to, if another plant needs its folder's name.
  waiting_room: Place? = none,
}

// A plant whose name can't be read is either `left_alone`, or is among the `plants` and is put
// back. unreadable.stet says why.
pub data Plan { plants: List<Plant>, left_alone: List<Place>, genera: Genera }

pub fn Plant.moves(self) -> Bool { @destination != @found.place }

// Its name can't be read, so it has no chain to follow.
fn Plant.is_put_back(self) -> Bool { @lineages.is_empty() }

fn Plant.genus_by_parents(self) -> Name? {
  if @offspring is some(:named(genus)) { genus } else { none }
}

pub fn Plant.history_lines(self) -> List<Text> {
  history.lines(@record, @lineages, @genus_by_parents(), @destination)
}

// Returns where the run leaves each plant whose name can't be read.
pub fn Plan.unread(self) -> List<Place> {
  claim every place: Place {
    result.has(place)
      == (@left_alone.has(place)
        or any plant in @plants { plant.lineages.is_empty() and plant.destination == place })
  }

  @left_alone + @plants.filter(plant => plant.is_put_back()).map(plant => plant.destination)
}

// No two plants are bound for the same folder.
spec fn are_apart(plants: [Plant]) -> Bool {
  every later in 0..plants.size {
    every earlier in 0..later { plants[earlier].destination != plants[later].destination }
  }
}

// Whoever leaves a folder that another plant wants steps aside first, to a place that nothing else
// has or wants. So no move depends on another.
spec fn have_room(plants: [Plant]) -> Bool {
  every at, plant in plants {
    is_in_the_way = plant.destination != plant.found.place
      and any other in plants { other.destination == plant.found.place }
    is_in_the_way == (plant.waiting_room is not none)
      and if plant.waiting_room is some(room) {
        (every other in plants { other.destination != room and other.found.place != room })
          and every earlier in 0..at { plants[earlier].waiting_room != room }
      }
  }
}

spec fn Found.saved(self) -> Record? { standing_record(@record, @place) }

spec fn Found.first_taxon(self, genera: Genera) -> Taxon? {
  first = @saved()?.filed_as else @place
  reading.parse_taxon(first.genus, first.species, genera)
}

// It has the plant's own first name and cutoff, and no answers but those saved with it or just
// given.
spec fn is_own_record(record: Record, found: Found, given: [Answer]) -> Bool {
  first = found.saved()?.filed_as else found.place
  saved_answers = found.saved()?.answers else []
  cutoff = if found.saved() is some(saved) {
    saved.ignores_changes_before
  } else {
    found.record?.reached
  }

  record.filed_as.genus == first.genus
    and record.filed_as.species == first.species
    and record.ignores_changes_before == cutoff
    and (every answer in record.answers { saved_answers.has(answer) or given.has(answer) })
    and if given.last() is some(newest) {
      record.answers.has(newest)
    } else {
      record.answers == saved_answers
    }
}

spec fn later_of(one: Date?, other: Date?) -> Date? {
  if one is some(a) and other is some(b) and a < b { other } else { one else other }
}

spec fn Found.recalled(self, register: Register) -> List<Citation> {
  memory.recall(@saved()?.citations else [], @label, register)
}

spec fn Found.evidence(
  self,
  role: Role,
  first_name: Name,
  record: Record,
  register: Register,
) -> Evidence {
  Evidence {
    role,
    first_name,
    facts: @label.facts_about(role),
    answers: record.answers,
    recalled: @recalled(register),
    ignores_changes_before: later_of(@label.ignores_changes_before, record.ignores_changes_before),
  }
}

// Each of the taxon's names is followed, on the evidence of this plant and that role.
spec fn follows_each_name(
  lineages: [Lineage],
  taxon: Taxon?,
  register: Register,
  found: Found,
  record: Record,
) -> Bool {
  opaque
  names = taxon?.names() else []
  lineages.size == names.size and every at, (role, name) in names {
    lineages[at] == lineage.follow(register, found.evidence(role, name, record, register))
  }
}

// The folders have the names that the chains end at, but for a genus that the parents make. If none
// has changed, they're as first filed.
spec fn are_named_after(
  genus: Str,
  species: Str,
  lineages: [Lineage],
  offspring: Offspring?,
  taxon: Taxon?,
  filed_as: Place,
) -> Bool {
  opaque
  ends = lineages.map(followed => followed.name)
  if taxon is some(first) and offspring is some(:named(made)) {
    genus == made.words[0] and first.is_written_under(ends, genus, species)
  } else if taxon is some(first) and ends != first.names().map(((_, name)) => name) {
    first.is_written_as(ends, genus, species)
  } else {
    genus == filed_as.genus and species == filed_as.species
  }
}

spec fn Plant.is_bound_for_its_name(
  self,
  register: Register,
  glossary: Glossary,
  taxon: Taxon?,
) -> Bool {
  follows_each_name(@lineages, taxon, register, @found, @record)
    and parentage.is_decided_as(@offspring, glossary, @record.filed_as.genus, @lineages)
    and are_named_after(
      @destination.genus, @destination.species, @lineages, @offspring, taxon, @record.filed_as,
    )
}

spec fn Plant.remembers_its_label(self, register: Register) -> Bool {
  @record.citations == memory.cite(@lineages, @found.label) + @found.recalled(register)
}

// `files` are the things beside the plants' folders, whose names a plant can't have.
pub fn Plan.new(
  register: Register,
  all_found: [Found],
  files: [Place] = [],
  new_answers: Map<Place, List<Answer>> = Map(),
  glossary: Glossary = Glossary(),
) -> Plan {
  // Each plant that was found is either planned or left alone, and only once.
  claim every place: Place {
    result.plants.count(plant => plant.found.place == place) + result.left_alone.count_of(place)
      == all_found.count(found => found.place == place)
  }

  claim every plant in result.plants { all_found.has(plant.found) }

  // It's left alone only if its name can't be read.
  claim every place in result.left_alone {
    any found in all_found {
      found.place == place and found.first_taxon(result.genera) is none
    }
  }

  // Each is bound for the names that its own chains end at, in the genus that its parents make.
  claim every plant in result.plants {
    is_own_record(plant.record, plant.found, new_answers.get(plant.found.place) else [])
      and plant.is_bound_for_its_name(register, glossary, plant.found.first_taxon(result.genera))
  }

  // Each remembers what its label settles now, and the lost lines that it doesn't contradict.
  claim every plant in result.plants { plant.remembers_its_label(register) }

  // None is sent to another's folder, or to where something stays.
  claim are_apart(result.plants)
  claim have_room(result.plants)
  claim every plant in result.plants {
    every place in result.left_alone + files {
      plant.destination != place and plant.waiting_room != place
    }
  }

  recognized = recognize_all(all_found, new_answers)

  // Where the plants are now mustn't count, since that depends on what earlier runs had loaded.
  filed_under = recognized.map(record => record.filed_as.genus)
  filed_genera = Genera.of(filed_under)
  listed = register.genera().keys() + glossary.genera()
  all_genera = Genera.of(filed_under + listed, glossary.abbreviations())
  var plants = List<Plant>(), left_alone = List<Place>()
  for at, found in all_found {
    invariant every place: Place {
      plants.count(plant => plant.found.place == place) + left_alone.count_of(place)
        == all_found[..at].count(done => done.place == place)
    }

    invariant every plant in plants { all_found.has(plant.found) and plant.waiting_room is none }
    invariant every plant in plants { plant.remembers_its_label(register) }
    invariant every place in left_alone {
      any unread in all_found {
        unread.place == place and unread.first_taxon(all_genera) is none
      }
    }

    invariant every plant in plants {
      is_own_record(plant.record, plant.found, new_answers.get(plant.found.place) else [])
        and plant.is_bound_for_its_name(register, glossary, plant.found.first_taxon(all_genera))
    }

    record = recognized[at]
    filed_as = record.filed_as
    taxon = reading.parse_taxon(filed_as.genus, filed_as.species, all_genera)
    if taxon is none
        and unreadable.treatment_of(filed_as, filed_genera, all_genera) is :left_alone {
      left_alone.push(found.place)
    } else {
      plants.push(identify(register, glossary, taxon, found, record))
    }
  }

  plants.sort_by(plant => plant.seniority())
  occupied = Set.of(left_alone + files)
  separate(edit plants, occupied)
  find_waiting_rooms(edit plants, occupied)
  Plan { plants, left_alone, genera: all_genera }
}

// Returns each plant's record, with the answers that have just been given for it.
fn recognize_all(all_found: [Found], new_answers: Map<Place, List<Answer>>) -> List<Record> {
  claim result.size == all_found.size
  claim every at, found in all_found {
    is_own_record(result[at], found, new_answers.get(found.place) else [])
      and result[at].citations == (found.saved()?.citations else [])
  }

  var serials = Serials.after(all_found.filter_map(found => found.record))
  var recognized = List<Record>()
  for found in all_found {
    var record = records.recognize(found.record, found.place, found.history, edit serials)
    record.add_answers(new_answers.get(found.place) else [])
    recognized.push(record)
  }

  recognized
}

// The destination that this gives may be another plant's too. With no taxon, the plant is put back
// where it was first filed.
fn identify(
  register: Register,
  glossary: Glossary,
  taxon: Taxon?,
  found: Found,
  take record: Record,
) -> Plant {
  proved require record.citations == (found.saved()?.citations else [])
  claim result.found == found and result.waiting_room is none
  claim result.record
    == Record { ..record, reached: result.record.reached, citations: result.record.citations }
  claim result.is_bound_for_its_name(register, glossary, taxon)
  claim result.remembers_its_label(register)

  filed_as = record.filed_as
  recalled = memory.recall(record.citations, found.label, register)
  lineages = follow_each_name(register, taxon, found, record, recalled)
  offspring = parentage.decide(glossary, filed_as.genus, lineages)
  (genus, species) = folders_after(lineages, offspring, taxon, filed_as)
  record.reached = day_reached(lineages) else record.ignores_changes_before
  record.citations = memory.cite(lineages, found.label) + recalled
  destination = Place { genus, species, plant: filed_as.plant }
  Plant { found, record, lineages, offspring, destination }
}

fn follow_each_name(
  register: Register,
  taxon: Taxon?,
  found: Found,
  record: Record,
  recalled: [Citation],
) -> List<Lineage> {
  proved require recalled == found.recalled(register)
  claim follows_each_name(result, taxon, register, found, record)

  cutoff = [found.label.ignores_changes_before, record.ignores_changes_before]
    .filter_map(date => date)
    .max()
  (taxon?.names() else []).map(((role, name)) => {
    lineage.follow(register, Evidence {
      role,
      first_name: name,
      facts: found.label.facts_about(role),
      answers: copy record.answers,
      recalled: copy recalled,
      ignores_changes_before: cutoff,
    })
  })
}

// A name that hasn't changed keeps the owner's spelling.
fn folders_after(
  lineages: [Lineage],
  offspring: Offspring?,
  taxon: Taxon?,
  filed_as: Place,
) -> (Text, Text) {
  claim are_named_after(result.0, result.1, lineages, offspring, taxon, filed_as)

  renamed = taxon?.renamed(lineages.map(followed => followed.name))
  if renamed is some(changed) and offspring is some(:named(made)) {
    (made.genus(), changed.folder_under(made.genus()))
  } else if renamed is some(changed) and renamed != taxon {
    changed.folders()
  } else {
    (filed_as.genus, filed_as.species)
  }
}

// Returns the day of the first open question, or else the day after the last change.
fn day_reached(lineages: [Lineage]) -> Date? {
  first_question = lineages.filter_map(followed => followed.question?.event.change.date).min()
  last_step = lineages.filter_map(followed => followed.steps.last()?.event.change.date).max()
  first_question else last_step?.plus_days(1)
}

// The plant that has had its name longest keeps a folder name that's contested. Where the plant is
// now mustn't count, since that depends on which lists were loaded first.
fn Plant.seniority(self) -> (Int, Text, Int) {
  renamings = @lineages.flat_map(followed => {
    if followed.role is :plant and @genus_by_parents() is not none { return [] }
    followed.steps.filter_map(step => {
      if step.new_name != step.event.name { Int(step.event.change.date.day_number()) } else { none }
    })
  })

  (renamings.max() else Int.min_value(), @record.filed_as.text(), @record.serial)
}

fn separate(edit plants: List<Plant>, occupied: Set<Place>) {
  claim are_apart(plants)
  claim every plant in plants { not occupied.has(plant.destination) }

  // Nothing changes but the name of a plant's own folder.
  claim plants.size == old plants.size
  claim every at, plant in old plants {
    destination = Place { ..plant.destination, plant: plants[at].destination.plant }
    plants[at] == Plant { ..plant, destination }
  }

  wishes = plants.map(plant => {
    filed_as = plant.record.filed_as
    Wish { place: plant.destination, remark: "was {filed_as.genus} {filed_as.species}" }
  })

  destinations = places.allot(wishes, occupied)
  for at in 0..plants.size { plants[at].destination = destinations[at] }
}

// Once the plants that are in the way have stepped aside, the moves work in any order, even if two
// plants trade places.
fn find_waiting_rooms(edit plants: List<Plant>, occupied: Set<Place>) {
  proved require every plant in plants { plant.waiting_room is none }
  claim have_room(plants)
  claim every plant in plants {
    not (plant.waiting_room is some(room) and occupied.has(room))
  }

  claim plants.size == old plants.size
  claim every at, plant in old plants {
    plants[at] == Plant { ..plant, waiting_room: plants[at].waiting_room }
  }

  wanted = Set.of(plants.map(plant => plant.destination))
  var taken = occupied.union(wanted)
  taken.extend(plants.map(plant => plant.found.place))
  spec reserved = taken
  prove every place: Place {
    wanted.has(place) == any plant in plants { plant.destination == place }
  }

  prove every plant in plants {
    reserved.has(plant.destination) and reserved.has(plant.found.place)
  }

  for at, edit plant in plants {
    invariant every place: Place {
      if reserved.has(place) { taken.has(place) }
    }

    invariant every i in 0..plants.size {
      plants[i] == Plant { ..(old plants)[i], waiting_room: plants[i].waiting_room }
    }

    invariant every i in 0..at {
      (plants[i].waiting_room is not none)
        == (plants[i].destination != plants[i].found.place and wanted.has(plants[i].found.place))
    }

    invariant every i in 0..at {
      if plants[i].waiting_room is some(room) {
        taken.has(room)
          and not reserved.has(room)
          and every earlier in 0..i { plants[earlier].waiting_room != room }
      }
    }

    if plant.moves() and wanted.has(plant.found.place) {
      room = Wish { place: plant.found.place, remark: "being moved" }.first_free(taken)
      _ = taken.add(room)
      plant.waiting_room = room
    }
  }
}
