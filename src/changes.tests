import ./helpers { date, name }

const sample = """
  # A list with every part of the format.
  2012-05-31
  Vanda teres -> Papilionanthe teres  # a rename
  Aus a, Aus b -> Aus c
  Ascocentrum -> Vanda

  1995-01-01
  Aus c -> Bus d [Origin: Borneo; lip:  Pale  Green] [origin: Sabah] | Aus c
  """

test "a list has renames, lumps and splits under their dates" {
  changes = parse_list(sample)
  expect changes.map(change => "{change.date} {change.line()}") == [
    "2012-05-31 Vanda teres -> Papilionanthe teres",
    "2012-05-31 Aus a -> Aus c",
    "2012-05-31 Aus b -> Aus c",
    "2012-05-31 Ascocentrum -> Vanda",
    "1995-01-01 Aus c -> Aus c | Bus d [origin: borneo; lip: pale green] [origin: sabah]",
  ]
}

test "a lump renames each of its names but the one that survives, wherever that's listed" {
  (lumped, survivor) = each(("Aus a", "Aus c"), ("Aus", "Cus"), ("Aus a var. b", "Aus a"))
  var listed: List<Text> = [lumped, lumped.replace("Aus", "Bus")]
  renames = listed.map(old_name => "{old_name} -> {survivor}\n").join("")
  listed.insert(each(0..=2), each(copy survivor, survivor.upper_ascii()))
  expect parse_list("2000-01-01\n{listed.join(", ")} -> {survivor}")
    == parse_list("2000-01-01\n{renames}")
}

test "a list that was saved on Windows is read" {
  expect parse_list("\u{feff}2000-01-01\r\nAus -> Bus\r\n")
    == [Change { date: date("2000-01-01"), old_name: name("Aus"), outcome: :rename(name("Bus")) }]
}

test "a mistake is reported with its line" {
  expect parse_list("Aus a -> Aus b") fails BadLine { number: 1, mistake: :undated }
  cases: List<(Str, Mistake)> = [
    ("2000-02-30", :not_a_change),
    ("Aus a -> Aus b, Aus c", :bad_name),
    ("Aus a -> Aus b -> Aus c", :bad_name),
    ("Aus a (Roxb.) Lindl. -> Aus b", :bad_name),
    ("Aus a -> Aus ../b", :bad_name),
    ("Aus a ->", :bad_name),
    ("Aus a -> Bus", :mixed_ranks),
    ("Aus a -> Aus b [Borneo] | Aus c", :bad_clue),
    ("Aus a -> Aus b [origin:] | Aus c", :bad_clue),
    ("Aus a -> Aus b [] | Aus c", :bad_clue),
    ("Aus a -> Aus b [origin: Borneo]", :clue_on_rename),
    ("Aus a -> Aus b | Aus B", :repeated_branch),
  ]
  for (line, expected) in cases {
    _ = parse_list("2000-01-01\n{line}") catch bad {
      expect bad == BadLine { number: 2, mistake: expected }
      continue
    }

    panic("a mistake was accepted")
  }
}

test "an author is refused after any species or natural hybrid, wherever it stands in a line" {
  species = "Aus {each("a", "×a", "x A")}" + each(
    "",
    " var. b",
    " forma B",
    " subsp. B f. C",
    " 'B'",
    " ‘Kay’s Choice’",
    " 'Jones' Pride'",
    ` "B C D"`,
  )
  author = each("Lindl.", "L.", "Rchb. f.", "hort. ex O'Brien", "de Vogel", "Émile", "Sw. 'B'")
  line = each("_ -> Bus b", "Bus b -> _", "Bus b, _ -> Bus c", "Bus b -> Bus c | _ [origin: Java]")
  expect not parse_list("2000-01-01\n{line.replace("_", species)}").is_empty()
  expect parse_list("2000-01-01\n{line.replace("_", "{species} {author}")}") fails BadLine {
    number: 2,
    mistake: :bad_name,
  }
}

test "a damaged list is refused, or reads back the same once written" (edits: List<(u8, Char)>) {
  var chars = sample.char_list()
  for (position, new_char) in edits.first_items(3) { chars[Int(position) % chars.size] = new_char }
  changes = parse_list(chars.map(c => "{c}").join("")) catch _ { return }
  expect parse_list(format_list(changes)) == changes
}

// Names and facts are saved in a normal form. A saved list that's refused would stop every run.
test "a list reads back the same, whichever character in it is changed by saving" {
  for code in 0x80..0x2_0000 {
    letter = "{Char.of(u32(code)) else continue}"
    if unicode.name_key(letter) == letter { continue }
    for line in ["Aus a -> Aus b{letter}c", "Aus a -> Aus b [lip: a{letter}b] | Aus c"] {
      changes = parse_list("2000-01-01\n{line}") catch _ { continue }
      expect parse_list(format_list(changes)) == changes
    }
  }
}

test "a Greek question mark is the semicolon that it looks like" {
  expect parse_list("2000-01-01\nAus a -> Aus b\u{37e}c") fails BadLine { mistake: :bad_name, .. }
  expect parse_list("2000-01-01\nAus a -> Aus b [lip: red\u{37e} scent: none] | Aus c")
    == parse_list("2000-01-01\nAus a -> Aus b [lip: red; scent: none] | Aus c")
}
