import ./helpers { name }

fn ranks_of(text: Str) -> Text { name(text).ranks().map(rank => rank.text()).join(" < ") }

test "spacing, case and the sign of a natural hybrid don't matter" {
  expect name("  Vanda \t teres ").text() == "Vanda teres"
  expect name("Vanda Sanderiana").key() == name("Vanda sanderiana").key()
  expect name("Vanda {each("x ", "× ", "×")}boumaniae").text() == "Vanda ×boumaniae"
}

test "a name can't be a cross, a hidden folder or a path" {
  text =
    each("", "teres", "V. teres", "Vanda ..", "Vanda .a", "Vanda a/b", "Vanda a x b", "Vanda x")
  expect Name.parse(text) is none
}

test "a variety is below its species, and a grex is only below its genus" {
  expect ranks_of("Vanda teres alba") == "Vanda teres alba < Vanda teres < Vanda"
  expect ranks_of("Vanda Tan Chay Yan") == "Vanda Tan Chay Yan < Vanda"
  expect ranks_of("Vanda Miss Joaquim 'Agnes'")
    == "Vanda Miss Joaquim 'Agnes' < Vanda Miss Joaquim < Vanda"
}

test "renaming a rank keeps what's below it" {
  variety = name("Vanda teres var. alba")
  expect variety.with_rank_renamed(name("Vanda teres"), name("Papilionanthe teres"))
    == name("Papilionanthe teres var. alba")
  expect variety.with_rank_renamed(variety, name("Vanda alba")) == name("Vanda alba")
}
