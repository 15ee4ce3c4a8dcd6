import ./helpers { name, register_of }

const older = "1990-01-01\nAus b -> Aus c\nAus a -> Aus b | Aus c\n"
const newer = "2000-01-01\nAus -> Bus\nAus a -> Cus a\n"

test "neither the order of the lists nor a repeat makes a difference" {
  expect register_of(newer + older + newer).changes() == register_of(older + newer).changes()
}

test "a name's changes come by date, and a species' before its genus's" {
  expect register_of(newer + older).changes_to(name("Aus A alba")).map(change => change.line())
    == ["Aus a -> Aus b | Aus c", "Aus a -> Cus a", "Aus -> Bus"]
}

test "a name can't have two fates on one day" {
  expect register_of(newer + "Aus a -> Dus a") fails Conflict { .. }
}

test "renames may return to an old name, but not within a day" {
  expect register_of(older + newer + "Aus c -> Aus b").find_circle() is none
  circle = each("Bus -> Aus", "Cus a -> Aus a", "Bus z -> Aus z", "Dus a -> Dus a")
  expect register_of(newer + circle).find_circle() is not none
}
