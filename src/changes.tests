import ./helpers { date, name }

const sample = """
  # A list with every part of the format.
  V. = Vanda
  2012-05-31
  Aranda = Vanda × Arachnis
  Vanda teres -> Papilionanthe teres  # a rename
  Aus a, Aus b -> Aus c
  Ascocentrum -> Vanda

  1995-01-01
  Aus c -> Bus d [Origin: Borneo; lip:  Pale  Green] [origin: Sabah] | Aus c
  """

test "a list has renames, lumps and splits under their dates" {
  changes = parse_list(sample).changes
  expect changes.map(change => "{change.date} {change.line()}") == [
    "2012-05-31 Vanda teres -> Papilionanthe teres",
    "2012-05-31 Aus a -> Aus c",
    "2012-05-31 Aus b -> Aus c",
    "2012-05-31 Ascocentrum -> Vanda",
    "1995-01-01 Aus c -> Aus c | Bus d [origin: borneo; lip: pale green] [origin: sabah]",
  ]
}

test "formulas and abbreviations may come anywhere, and need no date" {
  expect parse_list(sample).declarations.map(declaration => declaration.line())
    == ["V. = Vanda", "Aranda = Arachnis x Vanda"]
}

test "a formula is the same in any order, with any sign and spacing" {
  genera = each("Aus_Bus_Cus", "Cus_Aus_Bus", "Bus_Aus_Cus").replace("_", each(" x ", "  X ", "×"))
  expect parse_list("Abara{each("=", " = ")}{genera} # three")
    == parse_list("Abara = Aus x Bus x Cus")
}

test "a clue may have an equals sign in it" {
  expect parse_list("2000-01-01\nAus a -> Aus a | Aus b [count: 2n=38]").changes.size == 1
}

test "a lump renames each of its names but the one that survives, wherever that's listed" {
  (lumped, survivor) = each(("Aus a", "Aus c"), ("Aus", "Cus"), ("Aus a var. b", "Aus a"))
  var listed: List<Text> = [lumped, lumped.replace("Aus", "Bus")]
  renames = listed.map(old_name => "{old_name} -> {survivor}\n").join("")
  listed.insert(each(0..=2), each(copy survivor, survivor.upper_ascii()))
  expect parse_list("2000-01-01\n{listed.join(", ")} -> {survivor}")
    == parse_list("2000-01-01\n{renames}")
}

test "a list that was saved on Windows is read" {
  expect parse_list("\u{feff}2000-01-01\r\nAus -> Bus\r\n").changes
    == [Change { date: date("2000-01-01"), old_name: name("Aus"), outcome: :rename(name("Bus")) }]
}

test "a mistake is reported with its line" {
  expect parse_list("Aus a -> Aus b") fails BadLine { number: 1, mistake: :undated }
  cases: List<(Str, Mistake)> = [
    ("2000-02-30", :not_a_change),
    ("Aus a -> Aus b, Aus c", :bad_name),
    ("Aus a -> Aus b -> Aus c", :bad_name),
    ("Aus a (Roxb.) Lindl. -> Aus b", :bad_name),
    ("Aus a -> Aus ../b", :bad_name),
    ("Aus a ->", :bad_name),
    ("Aus a -> Bus", :mixed_ranks),
    ("Aus a -> Aus b [Borneo] | Aus c", :bad_clue),
    ("Aus a -> Aus b [origin:] | Aus c", :bad_clue),
    ("Aus a -> Aus b [] | Aus c", :bad_clue),
    ("Aus a -> Aus b [origin: Borneo]", :clue_on_rename),
    ("Aus a -> Aus b | Aus B", :repeated_branch),
    ("A. a -> Aus b", :bad_name),
    ("Abara = Aus", :bad_formula),
    ("Abara = Aus Bus", :bad_formula),
    ("Abara = Aus x", :bad_formula),
    ("Abara = x Aus x Bus", :bad_formula),
    ("Abara = Aus x x Bus", :bad_formula),
    ("Abara = Aus x Bus x AUS", :bad_formula),
    ("Abara = Aus x B.", :bad_formula),
    ("Abara = Aus x Bus b", :bad_formula),
    ("Abara = Aus x Bus = Cus", :bad_formula),
    ("Abara Ivy = Aus x Bus", :bad_formula),
    ("../Abara = Aus x Bus", :bad_formula),
    ("= Aus x Bus", :bad_formula),
    ("A. =", :bad_abbreviation),
    ("a. = Aus", :bad_abbreviation),
    ("A.B. = Aus", :bad_abbreviation),
    ("A. = Au.", :bad_abbreviation),
    ("A. = Aus a", :bad_abbreviation),
    ("Ab. = Aus x Bus", :bad_abbreviation),
  ]
  for (line, expected) in cases {
    _ = parse_list("2000-01-01\n{line}") catch bad {
      expect bad == BadLine { number: 2, mistake: expected }
      continue
    }

    panic("a mistake was accepted")
  }
}

test "an author is refused after any species or natural hybrid, wherever it stands in a line" {
  species = "Aus {each("a", "×a", "x A")}" + each(
    "",
    " var. b",
    " forma B",
    " subsp. B f. C",
    " 'B'",
    " ‘Kay’s Choice’",
    " 'Jones' Pride'",
    ` "B C D"`,
  )
  author = each("Lindl.", "L.", "Rchb. f.", "hort. ex O'Brien", "de Vogel", "Émile", "Sw. 'B'")
  line = each("_ -> Bus b", "Bus b -> _", "Bus b, _ -> Bus c", "Bus b -> Bus c | _ [origin: Java]")
  expect not parse_list("2000-01-01\n{line.replace("_", species)}").changes.is_empty()
  expect parse_list("2000-01-01\n{line.replace("_", "{species} {author}")}") fails BadLine {
    number: 2,
    mistake: :bad_name,
  }
}

test "a line that only an earlier version could load is read in any version's syntax" {
  list = "2000-01-01\n" + each("Aus a Lindl. -> Aus b", "Aus a -> Aus b | Aus B")
  expect parse_list(list, :current) fails BadLine { number: 2, .. }
  expect parse_list(list, :any_version).changes.size == 1
}

test "a damaged list is refused, or reads back the same once written" (edits: List<(u8, Char)>) {
  var chars = sample.char_list()
  for (position, new_char) in edits.first_items(3) { chars[Int(position) % chars.size] = new_char }
  listing = parse_list(chars.map(c => "{c}").join("")) catch _ { return }
  expect parse_list(format_list(listing)) == listing
}

// Names and facts are saved in a normal form. A saved list that's refused would stop every run.
test "a list reads back the same, whichever character in it is changed by saving" {
  for code in 0x80..0x2_0000 {
    letter = "{Char.of(u32(code)) else continue}"
    if unicode.name_key(letter) == letter { continue }
    for line in [
      "Aus a -> Aus b{letter}c",
      "Aus a -> Aus b [lip: a{letter}b] | Aus c",
      "Abara = Aus x B{letter}us",
      "A{letter}. = Aus",
    ] {
      listing = parse_list("2000-01-01\n{line}") catch _ { continue }
      expect parse_list(format_list(listing)) == listing
    }
  }
}

test "a Greek question mark is the semicolon that it looks like" {
  expect parse_list("2000-01-01\nAus a -> Aus b\u{37e}c") fails BadLine { mistake: :bad_name, .. }
  expect parse_list("2000-01-01\nAus a -> Aus b [lip: red\u{37e} scent: none] | Aus c")
    == parse_list("2000-01-01\nAus a -> Aus b [lip: red; scent: none] | Aus c")
}
