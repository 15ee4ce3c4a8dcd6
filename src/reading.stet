// Reads a species folder's name. README.md gives the rules, under Odd spellings.
import unicode
import ./genera { Genera }
import ./labels { Role }
import ./names { Name }
import ./taxa { Hybrid, Mention, Parents, Pedigree, Taxon }
import ./wording { Brackets, words_of }

pub fn parse_taxon(genus_folder: Str, species_folder: Str, genera: Genera) -> Taxon? {
  if not names.is_genus(genus_folder) { return none }
  genus = try Name.parse(genus_folder)
  folder = wording.with_remarks_spaced(species_folder)
  if Brackets.around_sign(folder) is some(brackets) {
    return parse_bracketed(folder, brackets, genus.genus(), genera)
  }

  words = words_of(folder)
  if before_selfing_sign(words) is some(name) {
    return parse_selfing(folder, name, genus.genus(), genera)
  }

  parents = parse_parents(words, genus.genus(), genera, is_bracketed: false)
    else return :species(try parse_own_name(words, genus.genus(), genera))
  :hybrid(Hybrid { genus, genus_owner: owner_of(parents, genus.genus()), parents })
}

// With a sign in brackets, it can only be a selfing, or a grex and its two parents.
fn parse_bracketed(folder: Str, brackets: Brackets, genus: Str, genera: Genera) -> Taxon? {
  if not brackets.is_last or Brackets.around_sign(brackets.inside) is not none { return none }
  name = words_of(brackets.before)
  inside = words_of(brackets.inside)
  if before_selfing_sign(inside) is some(selfed) {
    if selfed.any(word => names.is_cross_sign(word)) { return none }
    return parse_selfing(folder, name, genus, genera)
  }

  grex = try parse_own_name(name, genus, genera)
  if not grex.name.is_grex() { return none }
  parents = try parse_parents(inside, genus, genera, is_bracketed: true)
  rest = wording.after_words(folder, name)
  (opening, some(closing)) =
    rest.cut_text(unicode.trim(brackets.inside)) else panic("the parents don't follow the grex")
  :pedigree(Pedigree { grex, opening, parents, closing })
}

// Returns the words before the last sign, if what follows it makes the cross a selfing.
fn before_selfing_sign(words: [Str]) -> List<Str>? {
  sign_at = try words.find_last_where(word => names.is_cross_sign(word))
  partner = words[sign_at + 1..].map(word => word.lower_ascii())
  is_selfing = match partner {
    ["self" | "sib"] => true
    ["self" | "sib", ..] => wording.is_quoted(partner[1..].join(" "))
    else => wording.is_quoted(partner.join(" "))
  }

  if is_selfing { copy words[..sign_at] } else { none }
}

// The name is read like any species', unless it begins with a known genus.
fn parse_selfing(folder: Str, name: [Str], genus: Str, genera: Genera) -> Taxon? {
  selfed = if genera.has(try name.first()) {
    parse_parent(name, genus, genera)
  } else {
    parse_own_name(name, genus, genera)
  }

  :selfing(try selfed, wording.after_words(folder, name))
}

// A sign may also mark a natural hybrid's name, so each is tried in turn.
fn parse_parents(words: [Str], genus: Str, genera: Genera, is_bracketed: Bool) -> Parents? {
  for at, sign in words {
    if not names.is_cross_sign(sign) { continue }
    if is_unknown(words[..at]) or is_unknown(words[at + 1..]) { continue }
    seed = parse_parent(genera.written_out(words[..at]), genus, genera) else continue
    second = genera.written_out(words[at + 1..])
    var pollen = parse_parent(second, seed.name.genus(), genera) else continue

    // A grex's genus is its own, and says nothing of the other parent's.
    is_genus_left_out = pollen.name.genus() == seed.name.genus() and not pollen.repeats_genus
    if is_genus_left_out and seed.name.is_grex() and not is_bracketed {
      pollen = parse_in_genus(second, genus) else continue
    }

    // A genus that had to be written doesn't show her habit, so go by the other parent.
    if pollen.name.genus() != seed.name.genus() { pollen.repeats_genus = seed.repeats_genus }
    return Parents { seed, sign, pollen }
  }

  none
}

fn is_unknown(parent: [Str]) -> Bool { parent is [only] and only.equals_no_case_ascii("unknown") }

fn owner_of(parents: Parents, genus: Str) -> Role {
  if names.is_same_genus(parents.seed.name.genus(), genus) {
    :seed
  } else if names.is_same_genus(parents.pollen.name.genus(), genus) {
    :pollen
  } else {
    :plant
  }
}

fn parse_parent(words: [Str], implied_genus: Str, genera: Genera) -> Mention? {
  if words is [first, second, ..] and names.is_genus(first) {
    // In Pukele x teres x dearei, the first two parents look like the natural hybrid Pukele ×teres.
    if names.is_cross_sign(second) and not genera.has(first) { return none }
    if not names.is_same_genus(first, implied_genus)
        and (genera.has(first) or begins_with_epithet(words[1..])) {
      return Mention { name: try Name.parse(words.join(" ")), repeats_genus: false }
    }
  }

  parse_in_genus(words, implied_genus)
}

fn begins_with_epithet(words: [Str]) -> Bool {
  first = words.first() else return false
  unicode.is_lower(first.char_list()[0]) and not continues_grex(words)
}

// After a capitalized word, a grex goes on with another, and may have small words in between.
fn continues_grex(words: [Str]) -> Bool {
  words.first_where(word => not is_small_word(word)) is some(next) and names.is_capitalized(next)
}

fn is_small_word(word: Str) -> Bool {
  letters = unicode.nfc(word).char_list()
  letters.size <= 3 and letters.all(c => unicode.is_lower(c)) and not names.is_cross_sign(word)
}

// Outside a parent, a declared abbreviation counts only if it stands for the folder's genus.
fn parse_own_name(words: [Str], genus: Str, genera: Genera) -> Mention? {
  in_full = genera.written_out(words)
  parse_in_genus(
    if names.is_same_genus(try in_full.first(), genus) { in_full } else { words },
    genus,
  )
}

// The genus may be repeated, abbreviated or left out. An abbreviation of any other isn't guessed
// at.
fn parse_in_genus(written: [Str], genus: Str) -> Mention? {
  words = wording.with_abbreviation_apart(written)
  first = try words.first()

  // In ×Aranda Noorah the sign marks a hybrid genus, and not a natural hybrid of this one.
  if names.is_cross_sign(first) and words.size > 2 and names.is_capitalized(words[1]) {
    return none
  }

  is_abbreviation = names.is_capitalized(first) and first.ends_with(".")
  repeats_genus = names.is_same_genus(first, genus)
    or (is_abbreviation
      and unicode.name_key(genus).starts_with(unicode.name_key(first.trim_suffix("."))))
  if repeats_genus {
    if words.size == 1 { return none }
    return Mention { name: try Name.parse("{genus} {words[1..].join(" ")}"), repeats_genus }
  }

  if is_abbreviation and (may_abbreviate_genus(first) or not continues_grex(words[1..])) {
    return none
  }

  Mention { name: try Name.parse("{genus} {written.join(" ")}"), repeats_genus }
}

// A grex may begin with one of these, as in Dr. Anek. README.md lists them.
const titles: List<Text> = [
  "capt", "col", "dr", "fr", "gen", "lt", "mem", "mlle", "mme", "mr", "mrs", "ms", "mt", "prof",
  "rev", "st",
]

fn may_abbreviate_genus(word: Str) -> Bool {
  letters = word.trim_suffix(".")
  names.is_genus(letters) and not titles.has(letters.lower_ascii())
}
