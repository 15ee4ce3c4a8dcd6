import ./helpers { date, fresh, name, place, register_of }
import ./labels { Role }
import ./model { Epithet, Genus, Given, Orchid, Parent, Revisions, Species }

fn routes(list: Str, all_found: [Found]) -> List<Text> {
  Plan(register_of(list), all_found).plants
    .map(plant => {
      via = plant.waiting_room.map(room => " > {room}") else ""
      "{plant.found.place}{via} > {plant.destination}"
    })
    .sorted()
}

test "in a lump, the plant that was there first keeps its folder's name" {
  list = "2000-01-01\nAus b -> Aus c\n2010-01-01\nAus a -> Aus c"
  expect routes(list, [fresh("Aus/a/1"), fresh("Aus/b/1"), fresh("Aus/b/2"), fresh("Aus/c/2")]) == [
    "Aus/a/1 > Aus/c/1 (was Aus a)",
    "Aus/b/1 > Aus/c/1",
    "Aus/b/2 > Aus/c/2 (was Aus b)",
    "Aus/c/2 > Aus/c/2",
  ]
}

test "a plant has had its name since the last change that altered it" {
  list = "2000-01-01\nAus a -> Aus z\n2001-01-01\nAus b -> Aus c\n2002-01-01\nAus z -> Aus c"
  stayed = fresh("Aus/b/1", "origin: Java")
  split = "\n2003-01-01\nAus c -> Aus c [origin: Java] | Aus d"
  expect routes(list + each("", split), [fresh("Aus/a/1"), stayed])
    == ["Aus/a/1 > Aus/c/1 (was Aus a)", "Aus/b/1 > Aus/c/1"]
}

test "a folder that's renamed by hand doesn't displace a plant that was first filed under that name" {
  first = Record {
    filed_as: place("Aus/a/1"),
    serial: 2,
    whereabouts: [place("Bus/a/1 (was Aus a)")],
  }

  second = Record { filed_as: place("Aus/a/2"), serial: 1, whereabouts: [place("Bus/a/2")] }
  expect routes("2000-01-01\nAus -> Cus", [
    Found { place: place("Bus/a/1"), record: second },
    Found { place: place("Bus/a/1 (was Aus a)"), record: first },
  ]) == ["Bus/a/1 (was Aus a) > Cus/a/1", "Bus/a/1 > Cus/a/1 (was Aus a)"]
}

test "of a label's cutoff and a refiled plant's, the later counts" {
  (on_label, on_record) = each(("1990-01-01", "2010-01-01"), ("2010-01-01", "1990-01-01"))
  here = place("Aus/a/1")
  found = Found {
    place: here,
    record: Record {
      filed_as: here,
      serial: 1,
      whereabouts: [here],
      ignores_changes_before: date(on_record),
    },
    label: Label.parse("ignore changes before: {on_label}"),
  }

  expect routes("2000-01-01\nAus -> Bus", [found]) == ["Aus/a/1 > Aus/a/1"]
}

test "a new plant at a moved one's old path doesn't displace it" {
  record = Record { filed_as: place("Aus/a/1"), serial: 1, whereabouts: [place("Bus/a/1")] }
  expect routes("2000-01-01\nAus -> Bus", [
    fresh("Aus/a/1"),
    Found { place: place("Bus/a/1"), record },
  ]) == ["Aus/a/1 > Bus/a/1 (was Aus a)", "Bus/a/1 > Bus/a/1"]
}

test "plants that trade places step aside first" {
  list = "2000-01-01\nAus -> Cus\n2001-01-01\nBus -> Aus\n2002-01-01\nCus -> Bus"
  expect routes(list, [fresh("Aus/a/1"), fresh("Bus/a/1")])
    == ["Aus/a/1 > Aus/a/1 (being moved) > Bus/a/1", "Bus/a/1 > Bus/a/1 (being moved) > Aus/a/1"]
}

test "an unchanged hybrid keeps its spelling, and an unreadable one is left out" {
  expect routes("", [fresh("Aus/A. a×b/1"), fresh("Aus/a x b x c/1")])
    == ["Aus/A. a×b/1 > Aus/A. a×b/1"]
}

test "a hybrid's own genus changes only when a list says so" {
  list = "2000-01-01\nAus -> Bus\nAbara -> Bus"
  expect routes(list, [fresh("Abara/Aus a x Bus b/1"), fresh("Hybrids/Aus a x Bus b/1")])
    == ["Abara/Aus a x Bus b/1 > Bus/a x b/1", "Hybrids/Aus a x Bus b/1 > Hybrids/Bus a x Bus b/1"]
}

test "a genus that a plant was only moved to isn't known" {
  record = Record { filed_as: place("Aus/z/1"), serial: 1, whereabouts: [place("Tan/z/1")] }
  expect routes("2000-01-01\nAus a -> Bus a", [
    fresh("Aus/a x Tan Chay/1"),
    Found { place: place("Tan/z/1"), record },
  ]) == ["Aus/a x Tan Chay/1 > Bus/a x Aus Tan Chay/1", "Tan/z/1 > Aus/z/1"]
}

test "a parent in brackets may be a natural hybrid of a known genus" {
  expect routes("2000-01-01\nBus -> Cus", [fresh("Aus/Noorita (x a x Bus x b)/1")])
    == ["Aus/Noorita (x a x Bus x b)/1 > Aus/Noorita (×a x Cus ×b)/1"]
}

fn answer_of(given: Given) -> Answer {
  Answer {
    role: Role.from_name(given.whose.name) else panic("not a role"),
    date: date("{given.year}-01-01"),
    split_name: name(given.split_name),
    choice: name(given.choice),
    branch: name(given.branch),
  }
}

// Trying each name as the seed parent's makes sure that every revision is met. The twin that nobody
// has answered for shows if one plant's answers reach another.
fn variations_of(orchid: Orchid) -> List<Orchid> {
  var orchids = List<Orchid>()
  for genus in Genus.all {
    for epithet in Epithet.all {
      for is_variety in [false, true] {
        seed = Parent { ..orchid.seed, species: Species { genus, epithet, is_variety } }
        orchids += [Orchid { ..orchid, seed }, Orchid { seed, pollen: orchid.pollen }]
      }
    }
  }

  orchids
}

test "each plant's place, questions and history are the model's" (
  drawn_orchids: [Orchid; 3],
  drawn: Revisions,
) {
  revisions = model.loadable(drawn)
  orchids = drawn_orchids.flat_map(orchid => variations_of(orchid))
  var all_found = List<Found>(), new_answers = Map<Place, List<Answer>>()
  for at, orchid in orchids {
    filed_as = place("{orchid.path_after([])}/{at}")
    all_found.push(Found { place: filed_as, label: Label.parse(orchid.label()) })
    new_answers[filed_as] = orchid.answers(revisions).map(given => answer_of(given))
  }

  plants = Plan(register_of(model.list_of(revisions)), all_found, new_answers: new_answers).plants
  for at, orchid in orchids {
    [plant] = plants.filter(plant => plant.found == all_found[at]) else panic("not planned once")
    expect plant.destination.text() == "{orchid.path_after(revisions)}/{at}"
    expect plant.lineages.map(followed => followed.question is not none)
      == orchid.trails(revisions).map(trail => trail.waits)
    expect plant.history_lines() == orchid.history(revisions)
  }
}
