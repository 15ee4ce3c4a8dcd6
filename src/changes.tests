import ./helpers { date, name }

const sample = """
  # A list with every part of the format.
  2012-05-31
  Vanda teres -> Papilionanthe teres  # a rename
  Aus a, Aus b -> Aus c
  Ascocentrum -> Vanda

  1995-01-01
  Aus c -> Bus d [Origin: Borneo; lip:  Pale  Green] [origin: Sabah] | Aus c
  """

test "a list has renames, lumps and splits under their dates" {
  changes = parse_list(sample)
  expect changes.map(change => "{change.date} {change.line()}") == [
    "2012-05-31 Vanda teres -> Papilionanthe teres",
    "2012-05-31 Aus a -> Aus c",
    "2012-05-31 Aus b -> Aus c",
    "2012-05-31 Ascocentrum -> Vanda",
    "1995-01-01 Aus c -> Aus c | Bus d [origin: borneo; lip: pale green] [origin: sabah]",
  ]
}

test "a list that was saved on Windows is read" {
  expect parse_list("\u{feff}2000-01-01\r\nAus -> Bus\r\n")
    == [Change { date: date("2000-01-01"), old_name: name("Aus"), outcome: :rename(name("Bus")) }]
}

test "a mistake is reported with its line" {
  expect parse_list("Aus a -> Aus b") fails BadLine { number: 1, mistake: :undated }
  cases: List<(Str, Mistake)> = [
    ("2000-02-30", :not_a_change),
    ("Aus a -> Aus b, Aus c", :bad_name),
    ("Aus a -> Aus b -> Aus c", :bad_name),
    ("Aus a (Roxb.) Lindl. -> Aus b", :bad_name),
    ("Aus a -> Aus ../b", :bad_name),
    ("Aus a ->", :bad_name),
    ("Aus a -> Bus", :mixed_ranks),
    ("Aus a -> Aus b [Borneo] | Aus c", :bad_clue),
    ("Aus a -> Aus b [] | Aus c", :bad_clue),
    ("Aus a -> Aus b [origin: Borneo]", :clue_on_rename),
    ("Aus a -> Aus b | Aus B", :repeated_branch),
  ]
  for (line, expected) in cases {
    _ = parse_list("2000-01-01\n{line}") catch bad {
      expect bad == BadLine { number: 2, mistake: expected }
      continue
    }

    panic("a mistake was accepted")
  }
}

test "a damaged list is refused, or reads back the same once written" (edits: List<(u8, Char)>) {
  var chars = sample.char_list()
  for (position, new_char) in edits.first_items(3) { chars[Int(position) % chars.size] = new_char }
  changes = parse_list(chars.map(c => "{c}").join("")) catch _ { return }
  expect parse_list(format_list(changes)) == changes
}
