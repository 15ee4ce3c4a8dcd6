// Carries out a plan. Each plant moves by one rename of its whole folder, so it's always in the
// tree and in one piece. Its record lists every place on its way before it sets out, so a run
// that's stopped at any point needs no journal: the next run recognizes the plant, and plans again.
import io { Folder }
import json
import ./history
import ./places { Place }
import ./plan { Plan, Plant }
import ./records { Record }
import ./refusal { Refusal }
import ./survey

// Refuses a plan that would be sure to stop halfway.
pub fn check(root: Folder, plan: Plan) {
  for plant in plan.plants {
    if not plant.moves() { continue }
    to = plant.destination
    if max(to.genus.size, to.species.size) > places.max_folder_name_bytes {
      fail Refusal { message: "{to.species_path()} is too long a name for a folder" }
    }

    for path in [to.genus, to.species_path()] {
      if root.stat(path) is some(stat) and stat.kind is not :folder {
        fail Refusal { message: "{plant.found.place} can't move, because {path} isn't a folder" }
      }
    }
  }
}

pub fn carry_out(root: Folder, plan: Plan) {
  // The only renames take one plant's whole folder along its own planned way.
  claim before io.Folder.rename_new(_, from, to, _) {
    any plant in plan.plants {
      (from == plant.found.place.text() and to == plant.waiting_room?.text())
        or (from == (plant.waiting_room else plant.found.place).text()
          and to == plant.destination.text())
    }
  }

  // No plant moves before every record says where its plant may be found.
  claim before io.Folder.rename_new(_, _, _, _) {
    every plant in plan.plants { announce(_, plant) returned _ }
  }

  claim if succeeds {
    every plant in plan.plants {
      write_history(_, plant) returned _
        and (plant.destination == plant.found.place
          or io.Folder.rename_new(_, _, plant.destination.text(), _) returned _)
    }
  }

  for plant in plan.plants { announce(root, plant) }
  for plant in plan.plants {
    if plant.waiting_room is some(room) { root.rename_new(plant.found.place.text(), room.text()) }
  }

  for plant in plan.plants {
    if plant.moves() {
      from = plant.waiting_room else plant.found.place
      root.make_folders(plant.destination.species_path())
      root.rename_new(from.text(), plant.destination.text())
    }

    settle_in(root, plant)
    write_history(root, plant)
  }

  // A record or a history that needed no change may be one that a stopped run never synced.
  root.sync_all(plan.plants.map(plant => plant.destination.text()))
}

// Returns the empty folders that the plan does away with, in order. A plant that passes through one
// takes it away. So those that none passed through have to go too, or they'd show how the lists
// were loaded. Plants only move among the known genera, unless a stopped run knew others.
pub fn spare_folders(plan: Plan, empty_folders: [Text]) -> List<Text> {
  wanted = Set.of(plan.plants.flat_map(plant => folders_above(plant.destination)))
  passed =
    Set.of(plan.plants.flat_map(plant => itinerary(plant)).flat_map(stop => folders_above(stop)))
  empty_folders
    .filter(path => not wanted.has(path) and (plan.genera.has(path.cut('/').0) or passed.has(path)))
    .sorted()
}

// Returns those that are gone, since the owner may have put something in one meanwhile.
pub fn clear_away(root: Folder, spare: [Text]) -> List<Text> {
  for path in spare {
    if root.remove_folder_if_empty(path) { _ = root.remove_folder_if_empty(path.cut('/').0) }
  }

  spare.filter(path => not root.exists(path))
}

fn folders_above(place: Place) -> List<Text> { [place.species_path(), place.genus] }

// Returns every place on the plant's way, including those from a run that was stopped.
fn itinerary(plant: Plant) -> List<Place> {
  var stops = plant.record.whereabouts
  if plant.waiting_room is some(room) { stops.push_unique(room) }
  stops.push_unique(plant.destination)
  stops
}

fn announce(root: Folder, plant: Plant) {
  claim if succeeds and plant.destination != plant.found.place {
    any save_record(_, place, saved) returned _ {
      place == plant.found.place
        and saved == Record { ..plant.record, whereabouts: saved.whereabouts }
        and saved.whereabouts.has(plant.destination)
        and (plant.waiting_room is not some(room) or saved.whereabouts.has(room))
        and every stop in plant.record.whereabouts { saved.whereabouts.has(stop) }
    }
  }

  record = Record { ..plant.record, whereabouts: itinerary(plant) }

  // Before a move it's saved even if it reads the same, since a stopped run may not have synced it.
  if plant.moves() or plant.found.record != record { save_record(root, plant.found.place, record) }
}

fn settle_in(root: Folder, plant: Plant) {
  stops = itinerary(plant)
  if stops.size == 1 { return }
  for stop in stops { tidy_folders_above(root, stop) }
  save_record(root, plant.destination, Record { ..plant.record, whereabouts: [plant.destination] })
}

// Removes the folders that a move has emptied. The others are synced, so that a move by a run that
// was killed is durable before the record forgets it.
fn tidy_folders_above(root: Folder, place: Place) {
  for path in folders_above(place) {
    if root.stat(path)?.kind == :folder and not root.remove_folder_if_empty(path) {
      root.sync(path)
    }
  }
}

fn write_history(root: Folder, plant: Plant) {
  // It's saved, unless the file already has it.
  claim if succeeds {
    told = plant.history_lines()
    history.updated(plant.found.history, told) == plant.found.history
      or any io.Folder.save(_, path, _, _, _) returned _ {
        path == "{plant.destination}/{history.file_name}"
      }
  }

  // What's saved is its own history, above whatever the file was last seen to hold.
  claim before io.Folder.save(_, path, contents, _, _) {
    last survey.read_if_present(_, read_path) returned existing
      and read_path == path
      and contents == history.updated(existing else [], plant.history_lines())
  }

  lines = plant.history_lines()
  if history.updated(plant.found.history, lines) == plant.found.history { return }

  // It's read again, in case the owner has added a note since the survey.
  path = "{plant.destination}/{history.file_name}"
  root.save(path, history.updated(survey.read_if_present(root, path) else [], lines))
}

pub fn save_record(root: Folder, place: Place, record: Record) {
  claim if succeeds {
    any io.Folder.save(_, path, contents, _, is_durable) returned _ {
      path == "{place}/{records.file_name}" and contents == "{json.encode(record)}\n" and is_durable
    }
  }

  root.save("{place}/{records.file_name}", "{json.encode(record)}\n")
}
