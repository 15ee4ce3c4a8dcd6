import ./labels { Label }

// Says whether the label shows every fact of the clue.
fn shows(label: Str, clue: Str) -> Bool {
  list = "2000-01-01\nAus a -> Aus b [{clue}] | Aus c"
  :split(branches) = changes.parse_list(list).changes[0].outcome else panic("not a split")
  shown = facts_shown(Label.parse(label).facts, branches)
  branches[0].clues[0].all(fact => shown.has(fact))
}

test "not fits any other value, even one that has the word inside a longer one" {
  value = each("Sumatra", "Sabah", "Borneoland", "exBorneo", "Borneo2", "2Borneo", "éBorneo", "Bor")
  expect shows("origin: {value}\nnote: Borneo", "origin: not Borneo")
}

test "not doesn't fit if any line has the word, whatever the other lines say" {
  value = each(
    "Borneo",
    "Sarawak, BORNEO",
    "Borneo?",
    "(Borneo)",
    "Borneo’s coast",
    "ex_Borneo",
    "Borneoland or Borneo",
    "probably not Borneo",
  )
  label = each("_", "origin: Java\n_", "_\norigin: Java").replace("_", "origin: {value}")
  expect not shows(label, "origin: not Borneo")
}

test "a label with no line for the field doesn't say what the plant is not" {
  label = each("", "origin:", "lip: red", "# origin: Java", "seed parent origin: Java")
  expect not shows(label, "origin: not Borneo")
}

test "a line that says just what the clue does fits" {
  expect shows("Origin: Not  borneo\n{each("", "origin: Borneo")}", "origin: not Borneo")
}

test "a phrase is found whatever its case and spacing, even where it overlaps itself" {
  expect not shows("origin: west NEW \t Guinea", "origin: NOT\u{a0}new   guinea")
  expect not shows("origin: Tabora Bora Bora", "origin: not Bora Bora")
  expect not shows("origin: La Re\u{301}union", "origin: not RÉUNION")
  expect not shows("name: Aus a ‘Kay’s’", "name: not 'Kay's'")
  expect shows("origin: Guinea, new form", "origin: not New Guinea")
}

test "not counts only as a whole first word with more after it" {
  value = each("notched", "not", "not-red", "lip not red", "knot red")
  expect shows("lip: {value}", "lip: {value}")
  expect not shows(each("lip: white", "lip: {value} edge"), "lip: {value}")
}

table Piece | text: Str {
  letter    | "a"
  accented  | "é"
  digit     | "1"
  space     | " "
  dash      | "—"
}

test "a word is mentioned just when it's one of the text's" (pieces: List<Piece>) {
  text = pieces.map(piece => piece.text).join("")
  word = each("a", "é", "aa", "a1")
  expect mentions(text, word) == text.replace("—", " ").words().has(word)
}

test "a vague value is no evidence for a not, and doesn't object to a line that is" {
  value = each("UNKNOWN", "N/a", "?", "Java (?)", "-", "— …", "Not", "not Java", "not-Java")
  expect not shows("origin: {value}\nlip: red", "origin: not Borneo")
  expect shows("origin: {value}\norigin: {each("Java", "not Borneo")}", "origin: not Borneo")
  expect shows("origin: {value}", "origin: {value}")
}

test "a value that only looks vague is evidence" {
  value = each("unknown island", "Java, not Bali", "Nottingham", "noté", "NA", "7", "爪哇")
  expect shows("origin: {value}", "origin: not Borneo")
}
