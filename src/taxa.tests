import ./genera { Genera }
import ./helpers { name }
import ./reading

// Respells a folder for Vanda teres and Arachnis Maggie Oei moving to Papilionanthe.
fn respelled(path: Str) -> Text? {
  (genus, species) = path.cut('/')
  taxon = try reading.parse_taxon(genus, try species, Genera.of(["Arachnis"]))
  new_names = taxon.names().map(((_, old_name)) => {
    is_moved = old_name.text() is "Vanda teres" | "Arachnis Maggie Oei"
    if is_moved { name("Papilionanthe {old_name.epithet()}") } else { old_name }
  })

  (new_genus, new_species) = taxon.renamed(new_names).folders()
  "{new_genus}/{new_species}"
}

test "a species' folder keeps its style" {
  expect respelled("Vanda/teres") == "Papilionanthe/teres"
  expect respelled("Vanda/Vanda teres") == "Papilionanthe/Papilionanthe teres"
}

test "a hybrid goes with its seed parent, and names the other's genus if that differs" {
  expect respelled("Vanda/teres × dearei") == "Papilionanthe/teres × Vanda dearei"
  expect respelled("Vanda/teres×dearei") == "Papilionanthe/teres × Vanda dearei"
  expect respelled("Vanda/dearei x teres") == "Vanda/dearei x Papilionanthe teres"
  expect respelled("Vanda/teres X teres") == "Papilionanthe/teres X teres"
  expect respelled("Vanda/V. teres x V. dearei")
    == "Papilionanthe/Papilionanthe teres x Vanda dearei"
}

test "a hybrid may be filed under its pollen parent's genus, or one of its own" {
  expect respelled("Vanda/Aerides rosea × Vanda teres")
    == "Papilionanthe/Aerides rosea × Papilionanthe teres"
  expect respelled("Aranda/Arachnis hookeriana × Vanda teres")
    == "Aranda/Arachnis hookeriana × Papilionanthe teres"
}

test "after a grex, a second parent may still name the grex's genus" {
  expect respelled("Vanda/Arachnis Ishbel x {each("A.", "Arachnis")} teres")
    == "Vanda/Arachnis Ishbel x Arachnis teres"
}

test "a parent may be a grex or a natural hybrid" {
  expect respelled("Vanda/teres × Dr. Anek") == "Papilionanthe/teres × Vanda Dr. Anek"
  expect respelled("Vanda/Mme. de la Rue × teres") == "Vanda/Mme. de la Rue × Papilionanthe teres"
  expect respelled("Vanda/dearei × Arachnis Maggie Oei")
    == "Vanda/dearei × Papilionanthe Maggie Oei"
  expect respelled("Vanda/x boumaniae x teres") == "Vanda/×boumaniae x Papilionanthe teres"
  expect respelled("Vanda/Vanda x boumaniae") == "Vanda/Vanda ×boumaniae"
}

test "only a known genus can begin a natural hybrid" {
  expect respelled("Vanda/teres x Aerides x Jansonii") is none
  expect respelled("Vanda/Arachnis x Maingayi x teres")
    == "Vanda/Arachnis ×Maingayi x Arachnis teres"
}

test "a grex that begins with initials is read if they can't be a genus, or follow one" {
  expect respelled("Vanda/teres x T.M.A. Mandai") == "Papilionanthe/teres x Vanda T.M.A. Mandai"
  expect respelled("Vanda/teres x Vanda J. Smith") == "Papilionanthe/teres x Vanda J. Smith"
  expect respelled("Vanda/teres x J. Smith") is none
}

test "a title, initials and a clone in quotes gain no space" {
  pollen =
    each("Dr.Anek", "T.M.A.Mandai", "V.K. Smith", "dearei 'Blue(ish)'", "dearei ‘Jones’ Kay’s(2)’")
  expect respelled("Vanda/teres x {pollen}") == "Papilionanthe/teres x Vanda {pollen}"
}

test "an apostrophe doesn't hide a remark" {
  pollen = each("King's Ransom", "'t Hart")
  expect respelled("Vanda/teres x {pollen}(big)") == "Papilionanthe/teres x Vanda {pollen} (big)"
}

test "a genus is known in any case" {
  expect respelled("Vanda/teres x ARACHNIS Ishbel") == "Papilionanthe/teres x ARACHNIS Ishbel"
}

test "only small words between capitalized ones make a grex" {
  species = each("Cattleya rex 'Alba'", "Cattleya rex var. Alba", "Cattleya alba Queen")
  expect respelled("Vanda/teres x {species}") == "Papilionanthe/teres x {species}"
  expect respelled("Vanda/teres x Arachnis x Maingayi")
    == "Papilionanthe/teres x Arachnis ×Maingayi"
}

test "a selfing's name is spelled like a species'" {
  expect respelled("Vanda/V. teres x self") == "Papilionanthe/Papilionanthe teres x self"
  expect respelled("Vanda/x boumaniae x self") == "Vanda/×boumaniae x self"
  expect respelled("Aranda/Arachnis Maggie Oei ('A' x 'B')")
    == "Papilionanthe/Maggie Oei ('A' x 'B')"
}

test "a parent that merely begins like a selfing's ending is still a parent" {
  pollen = each("sibirica", "dearei 'B'", "Self Portrait")
  expect respelled("Vanda/teres x {pollen}") == "Papilionanthe/teres x Vanda {pollen}"
}

test "a selfing of a cross isn't guessed at" {
  folder = each("teres x dearei", "teres x Pukele", "Pukele x teres", "(teres x dearei)")
  expect respelled("Vanda/{folder} x self") is none
  expect respelled("Vanda/Noorita ({folder} x self)") is none
}

test "a grex and its bracketed parents may have clones, remarks and abbreviations" {
  expect respelled("Vanda/V. Noorita 'A' (big) (V. teres x V. dearei (pale))")
    == "Vanda/Vanda Noorita 'A' (big) (Papilionanthe teres x Vanda dearei (pale))"
}

test "a name that merely begins like a changed one is left as it is" {
  expect respelled("Vanda/teresae × dearei") == "Vanda/teresae × dearei"
}

test "what can't be read isn't guessed at" {
  folder = each("teres x dearei x tricolor", "teres x", "teres x A. rosea", "2019", "Vanda", " ")
  expect respelled("Vanda/{folder}") is none
}
