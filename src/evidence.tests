import ./helpers { filed, name, outcome, planned }

// Each _ is a space, of any kind.
const spellings: List<Text> = [
  "Bus_×b",
  "Bus_×_b",
  "Bus_x_b",
  "Bus_X_B",
  "Bus_x_b_var._c",
  "Bus_x_xanthina",
  "Bus_xanthina",
  "Bus_×_b_‘Kay’s’",
  "Bus_x_e\u{301}lan",
  "Bus_Miss_Joaquim",
]

test "a label may spell a name in any way that a list can, and in any case" {
  (spelled, role) = (each(spellings).replace("_", each(" ", " \t", "\u{a0}")), each(Role.all))
  listed = each(copy spelled, name(spelled).text())
  written = each(copy spelled, spelled.lower_ascii(), spelled.upper_ascii())
  found = filed("Aus a f. v", role, ["name: {written}{each("", " f. v")}"])
  expect outcome(planned("2000-01-01\nAus a -> {listed} | Aus n", found), role)
    == "{name(listed)} f. v"

  // Nor can its spelling get it past a clue that rules it out.
  expect outcome(planned("2000-01-01\nAus a -> Aus a | Aus n [name: not {listed}]", found), role)
    == "Aus a f. v?"
}
