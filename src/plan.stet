// Works out where every plant belongs, without touching the disk.
import time { Date }
import ./labels { Label }
import ./lineage { Answer, Evidence, Lineage }
import ./places { Place, Wish }
import ./records { Record, Serials }
import ./register { Register }
import ./taxa { Genera, Taxon }

// A plant's folder, as it was found.
pub data Found {
  place: Place,
  record: Record? = none,
  label: Label = Label {},
  history: List<u8> = [],
}

pub data Plant {
  found: Found,
  record: Record,
  lineages: List<Lineage>,
  destination: Place,
  // Where it steps aside to, if another plant needs its folder's name.
  waiting_room: Place? = none,
}

// `strangers` are in a species folder whose name couldn't be read, and are left alone.
pub data Plan { plants: List<Plant>, strangers: List<Place>, genera: Genera }

pub fn Plant.moves(self) -> Bool { @destination != @found.place }

// Returns the places of all the plants whose names couldn't be read.
pub fn Plan.unread(self) -> List<Place> {
  @strangers + @plants.filter(plant => plant.lineages.is_empty()).map(plant => plant.destination)
}

// No two plants are bound for the same folder.
spec fn are_apart(plants: [Plant]) -> Bool {
  every later in 0..plants.size {
    every earlier in 0..later { plants[earlier].destination != plants[later].destination }
  }
}

// Whoever leaves a folder that another plant wants steps aside first, to a place that nothing else
// has or wants. So no move depends on another.
spec fn have_room(plants: [Plant]) -> Bool {
  every at, plant in plants {
    is_in_the_way = plant.destination != plant.found.place
      and any other in plants { other.destination == plant.found.place }
    is_in_the_way == (plant.waiting_room is not none)
      and if plant.waiting_room is some(room) {
        (every other in plants { other.destination != room and other.found.place != room })
          and every earlier in 0..at { plants[earlier].waiting_room != room }
      }
  }
}

// `files` are the things beside the plants' folders, whose names a plant can't have.
pub fn Plan.new(
  register: Register,
  all_found: [Found],
  files: [Place] = [],
  new_answers: Map<Place, List<Answer>> = Map(),
) -> Plan {
  // Each plant that was found is either planned or reported, and only once.
  claim every place: Place {
    result.plants.count(plant => plant.found.place == place) + result.strangers.count_of(place)
      == all_found.count(found => found.place == place)
  }

  claim every plant in result.plants { all_found.has(plant.found) }

  // None is sent to another's folder, or to where something stays.
  claim are_apart(result.plants)
  claim have_room(result.plants)
  claim every plant in result.plants {
    every place in result.strangers + files {
      plant.destination != place and plant.waiting_room != place
    }
  }

  var serials = Serials.after(all_found.filter_map(found => found.record))
  recognized = all_found.map(
    found => records.recognize(found.record, found.place, found.history, edit serials)
  )

  // Where the plants are now mustn't count, since that depends on what earlier runs had loaded.
  filed_under = recognized.map(record => record.filed_as.genus)
  filed_genera = Genera.of(filed_under)
  all_genera = Genera.of(filed_under + register.genera().keys())
  var plants = List<Plant>(), strangers = List<Place>()
  for at, found in all_found {
    invariant every place: Place {
      plants.count(plant => plant.found.place == place) + strangers.count_of(place)
        == all_found[..at].count(done => done.place == place)
    }

    invariant every plant in plants { all_found.has(plant.found) and plant.waiting_room is none }

    var record = recognized[at]
    for answer in new_answers.get(found.place) else [] { record.add_answer(answer) }
    filed_as = record.filed_as
    taxon = Taxon.parse(filed_as.genus, filed_as.species, all_genera)

    // If it's only the lists that make a name unreadable, a run with fewer may have moved the
    // plant.
    if taxon is not none
        or Taxon.parse(filed_as.genus, filed_as.species, filed_genera) is not none {
      plants.push(identify(register, taxon, found, record))
    } else {
      strangers.push(found.place)
    }
  }

  plants.sort_by(plant => plant.seniority())
  occupied = Set.of(strangers + files)
  separate(edit plants, occupied)
  find_waiting_rooms(edit plants, occupied)
  Plan { plants, strangers, genera: all_genera }
}

// The destination that this gives may be another plant's too. With no taxon, it's where the plant
// was first filed.
fn identify(register: Register, taxon: Taxon?, found: Found, take record: Record) -> Plant {
  claim result.found == found and result.waiting_room is none

  filed_as = record.filed_as
  cutoff = [found.label.ignores_changes_before, record.ignores_changes_before]
    .filter_map(date => date)
    .max()
  var lineages = List<Lineage>()
  renamed = taxon?.renamed((role, name) => {
    evidence = Evidence {
      role,
      facts: found.label.facts_about(role),
      answers: record.answers,
      citations: record.citations,
      ignores_changes_before: cutoff,
    }

    followed = lineage.follow(register, name, evidence)
    lineages.push(followed)
    followed.name
  })

  // A name that hasn't changed keeps the owner's spelling.
  (genus, species) = if renamed is some(changed) and renamed != taxon {
    changed.folders()
  } else {
    (filed_as.genus, filed_as.species)
  }

  record.reached = day_reached(lineages) else record.ignores_changes_before
  record.cite(lineages.flat_map(followed => followed.citations()), found.label)
  Plant { found, record, lineages, destination: Place { genus, species, plant: filed_as.plant } }
}

// Returns the day of the first open question, or else the day after the last change.
fn day_reached(lineages: [Lineage]) -> Date? {
  first_question = lineages.filter_map(followed => followed.question?.event.change.date).min()
  last_step = lineages.filter_map(followed => followed.steps.last()?.event.change.date).max()
  first_question else last_step?.plus_days(1)
}

// The plant that has had its name longest keeps a folder name that's contested. Where the plant is
// now mustn't count, since that depends on which lists were loaded first.
fn Plant.seniority(self) -> (Int, Text, Int) {
  renamings = @lineages.flat_map(followed => {
    followed.steps.filter_map(step => {
      if step.new_name != step.event.name { Int(step.event.change.date.day_number()) } else { none }
    })
  })

  (renamings.max() else Int.min_value(), @record.filed_as.text(), @record.serial)
}

fn separate(edit plants: List<Plant>, occupied: Set<Place>) {
  claim are_apart(plants)
  claim every plant in plants { not occupied.has(plant.destination) }

  // Nothing changes but the name of a plant's own folder.
  claim plants.size == old plants.size
  claim every at, plant in old plants {
    destination = Place { ..plant.destination, plant: plants[at].destination.plant }
    plants[at] == Plant { ..plant, destination }
  }

  wishes = plants.map(plant => {
    filed_as = plant.record.filed_as
    Wish { place: plant.destination, remark: "was {filed_as.genus} {filed_as.species}" }
  })

  destinations = places.allot(wishes, occupied)
  for at in 0..plants.size { plants[at].destination = destinations[at] }
}

// Once the plants that are in the way have stepped aside, the moves work in any order, even if two
// plants trade places.
fn find_waiting_rooms(edit plants: List<Plant>, occupied: Set<Place>) {
  proved require every plant in plants { plant.waiting_room is none }
  claim have_room(plants)
  claim every plant in plants {
    not (plant.waiting_room is some(room) and occupied.has(room))
  }

  claim plants.size == old plants.size
  claim every at, plant in old plants {
    plants[at] == Plant { ..plant, waiting_room: plants[at].waiting_room }
  }

  wanted = Set.of(plants.map(plant => plant.destination))
  var taken = occupied.union(wanted)
  taken.extend(plants.map(plant => plant.found.place))
  spec reserved = taken
  prove every place: Place {
    wanted.has(place) == any plant in plants { plant.destination == place }
  }

  prove every plant in plants {
    reserved.has(plant.destination) and reserved.has(plant.found.place)
  }

  for at, edit plant in plants {
    invariant every place: Place {
      if reserved.has(place) { taken.has(place) }
    }

    invariant plants.size == old plants.size
    invariant every i in 0..plants.size {
      plants[i] == Plant { ..(old plants)[i], waiting_room: plants[i].waiting_room }
    }

    invariant every i in at..plants.size { plants[i].waiting_room is none }
    invariant every i in 0..at {
      (plants[i].waiting_room is not none)
        == (plants[i].destination != plants[i].found.place and wanted.has(plants[i].found.place))
    }

    invariant every i in 0..at {
      if plants[i].waiting_room is some(room) {
        taken.has(room)
          and not reserved.has(room)
          and every earlier in 0..i { plants[earlier].waiting_room != room }
      }
    }

    if plant.moves() and wanted.has(plant.found.place) {
      room = Wish { place: plant.found.place, remark: "being moved" }.first_free(taken)
      _ = taken.add(room)
      plant.waiting_room = room
    }
  }
}
