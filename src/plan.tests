import ./helpers { place, register_of }

fn routes(list: Str, all_found: [Found]) -> List<Text> {
  Plan(register_of(list), all_found).plants
    .map(plant => {
      via = plant.waiting_room.map(room => " > {room}") else ""
      "{plant.found.place}{via} > {plant.destination}"
    })
    .sorted()
}

fn fresh(path: Str) -> Found { Found { place: place(path) } }

test "in a lump, the plant that was there first keeps its folder's name" {
  list = "2000-01-01\nAus b -> Aus c\n2010-01-01\nAus a -> Aus c"
  expect routes(list, [fresh("Aus/a/1"), fresh("Aus/b/1"), fresh("Aus/b/2"), fresh("Aus/c/2")]) == [
    "Aus/a/1 > Aus/c/1 (was Aus a)",
    "Aus/b/1 > Aus/c/1",
    "Aus/b/2 > Aus/c/2 (was Aus b)",
    "Aus/c/2 > Aus/c/2",
  ]
}

test "a new plant at a moved one's old path doesn't displace it" {
  record = Record { filed_as: place("Aus/a/1"), serial: 1, whereabouts: [place("Bus/a/1")] }
  expect routes("2000-01-01\nAus -> Bus", [
    fresh("Aus/a/1"),
    Found { place: place("Bus/a/1"), record },
  ]) == ["Aus/a/1 > Bus/a/1 (was Aus a)", "Bus/a/1 > Bus/a/1"]
}

test "plants that trade places step aside first" {
  list = "2000-01-01\nAus -> Cus\n2001-01-01\nBus -> Aus\n2002-01-01\nCus -> Bus"
  expect routes(list, [fresh("Aus/a/1"), fresh("Bus/a/1")])
    == ["Aus/a/1 > Aus/a/1 (being moved) > Bus/a/1", "Bus/a/1 > Bus/a/1 (being moved) > Aus/a/1"]
}

test "an unchanged hybrid keeps its spelling, and an unreadable one is left out" {
  expect routes("", [fresh("Aus/A. a×b/1"), fresh("Aus/a x b x c/1")])
    == ["Aus/A. a×b/1 > Aus/A. a×b/1"]
}

test "a hybrid's own genus changes only when a list says so" {
  list = "2000-01-01\nAus -> Bus\nAbara -> Bus"
  expect routes(list, [fresh("Abara/Aus a x Bus b/1"), fresh("Hybrids/Aus a x Bus b/1")])
    == ["Abara/Aus a x Bus b/1 > Bus/a x b/1", "Hybrids/Aus a x Bus b/1 > Hybrids/Bus a x Bus b/1"]
}

test "a genus that a plant was only moved to isn't known" {
  record = Record { filed_as: place("Aus/z/1"), serial: 1, whereabouts: [place("Tan/z/1")] }
  expect routes("2000-01-01\nAus a -> Bus a", [
    fresh("Aus/a x Tan Chay/1"),
    Found { place: place("Tan/z/1"), record },
  ]) == ["Aus/a x Tan Chay/1 > Bus/a x Aus Tan Chay/1", "Tan/z/1 > Aus/z/1"]
}

test "a parent in brackets may be a natural hybrid of a known genus" {
  expect routes("2000-01-01\nBus -> Cus", [fresh("Aus/Noorita (x a x Bus x b)/1")])
    == ["Aus/Noorita (x a x Bus x b)/1 > Aus/Noorita (×a x Cus ×b)/1"]
}
