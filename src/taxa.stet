// What a species folder's name means, and how it's spelled once its names have changed.
import unicode
import ./genera { Genera }
import ./labels { Role }
import ./names { Name }
import ./wording { Brackets, words_of }

// A name in a folder's name, and whether the owner writes its genus even where that's implied.
pub data Mention { name: Name, repeats_genus: Bool }

pub data Parents { seed: Mention, sign: Text, pollen: Mention }

// `genus` is the folder that the hybrid is filed in. It follows the parent that has that genus, and
// if neither has, as with Aranda, it's the plant's own.
pub data Hybrid { genus: Name, genus_owner: Role, parents: Parents }

// A grex with its parents in brackets. `opening` and `closing` are those, spaced as they were.
pub data Pedigree { grex: Mention, opening: Text, parents: Parents, closing: Text }

pub type Taxon =
  | species(Mention)
  // A cross within one species or grex, and all that the owner wrote after its name.
  | selfing(Mention, rest: Text)
  | hybrid(Hybrid)
  | pedigree(Pedigree)

pub fn Taxon.parse(genus_folder: Str, species_folder: Str, genera: Genera) -> Taxon? {
  if not names.is_genus(genus_folder) { return none }
  genus = try Name.parse(genus_folder)
  folder = wording.with_remarks_spaced(species_folder)
  if Brackets.around_sign(folder) is some(brackets) {
    return parse_bracketed(folder, brackets, genus.genus(), genera)
  }

  words = words_of(folder)
  if before_selfing_sign(words) is some(name) {
    return parse_selfing(folder, name, genus.genus(), genera)
  }

  parents = parse_parents(words, genus.genus(), genera, is_bracketed: false)
    else return :species(try parse_own_name(words, genus.genus(), genera))
  :hybrid(Hybrid { genus, genus_owner: parents.owner_of(genus.genus()), parents })
}

// Says whether the name can be read with the `fewest` genera, or with any more genera and
// abbreviations from `most`. Knowing one may make a cross readable, and knowing another undo that.
pub fn is_readable_between(
  genus_folder: Str,
  species_folder: Str,
  fewest: Genera,
  most: Genera,
) -> Bool {
  // A grex and each of its parents turn on one word, so more than three never have to be added.
  genera.any_between(fewest, most, species_folder, max_added: 3, known => {
    Taxon.parse(genus_folder, species_folder, known) is not none
  })
}

// With a sign in brackets, it can only be a selfing, or a grex and its two parents.
fn parse_bracketed(folder: Str, brackets: Brackets, genus: Str, genera: Genera) -> Taxon? {
  if not brackets.is_last or Brackets.around_sign(brackets.inside) is not none { return none }
  name = words_of(brackets.before)
  inside = words_of(brackets.inside)
  if before_selfing_sign(inside) is some(selfed) {
    if selfed.any(word => names.is_cross_sign(word)) { return none }
    return parse_selfing(folder, name, genus, genera)
  }

  grex = try parse_own_name(name, genus, genera)
  if not grex.name.is_grex() { return none }
  parents = try parse_parents(inside, genus, genera, is_bracketed: true)
  rest = wording.after_words(folder, name)
  (opening, some(closing)) =
    rest.cut_text(unicode.trim(brackets.inside)) else panic("the parents don't follow the grex")
  :pedigree(Pedigree { grex, opening, parents, closing })
}

// Returns the words before the last sign, if what follows it makes the cross a selfing.
fn before_selfing_sign(words: [Str]) -> List<Str>? {
  sign_at = try words.find_last_where(word => names.is_cross_sign(word))
  partner = words[sign_at + 1..].map(word => word.lower_ascii())
  is_selfing = match partner {
    ["self" | "sib"] => true
    ["self" | "sib", ..] => wording.is_quoted(partner[1..].join(" "))
    else => wording.is_quoted(partner.join(" "))
  }

  if is_selfing { copy words[..sign_at] } else { none }
}

// The name is read like any species', unless it begins with a known genus.
fn parse_selfing(folder: Str, name: [Str], genus: Str, genera: Genera) -> Taxon? {
  selfed = if genera.has(try name.first()) {
    parse_parent(name, genus, genera)
  } else {
    parse_own_name(name, genus, genera)
  }

  :selfing(try selfed, wording.after_words(folder, name))
}

// A sign may also mark a natural hybrid's name, so each is tried in turn.
fn parse_parents(words: [Str], genus: Str, genera: Genera, is_bracketed: Bool) -> Parents? {
  for at, sign in words {
    if not names.is_cross_sign(sign) { continue }
    if is_unknown(words[..at]) or is_unknown(words[at + 1..]) { continue }
    seed = parse_parent(genera.written_out(words[..at]), genus, genera) else continue
    second = genera.written_out(words[at + 1..])
    var pollen = parse_parent(second, seed.name.genus(), genera) else continue

    // A grex's genus is its own, and says nothing of the other parent's.
    is_genus_left_out = pollen.name.genus() == seed.name.genus() and not pollen.repeats_genus
    if is_genus_left_out and seed.name.is_grex() and not is_bracketed {
      pollen = parse_in_genus(second, genus) else continue
    }

    // A genus that had to be written doesn't show her habit, so go by the other parent.
    if pollen.name.genus() != seed.name.genus() { pollen.repeats_genus = seed.repeats_genus }
    return Parents { seed, sign, pollen }
  }

  none
}

fn is_unknown(parent: [Str]) -> Bool { parent is [only] and only.equals_no_case_ascii("unknown") }

fn Parents.owner_of(self, genus: Str) -> Role {
  if names.is_same_genus(@seed.name.genus(), genus) {
    :seed
  } else if names.is_same_genus(@pollen.name.genus(), genus) {
    :pollen
  } else {
    :plant
  }
}

fn parse_parent(words: [Str], implied_genus: Str, genera: Genera) -> Mention? {
  if words is [first, second, ..] and names.is_genus(first) {
    // In Pukele x teres x dearei, the first two parents look like the natural hybrid Pukele ×teres.
    if names.is_cross_sign(second) and not genera.has(first) { return none }
    if not names.is_same_genus(first, implied_genus)
        and (genera.has(first) or begins_with_epithet(words[1..])) {
      return Mention { name: try Name.parse(words.join(" ")), repeats_genus: false }
    }
  }

  parse_in_genus(words, implied_genus)
}

fn begins_with_epithet(words: [Str]) -> Bool {
  first = words.first() else return false
  unicode.is_lower(first.char_list()[0]) and not continues_grex(words)
}

// After a capitalized word, a grex goes on with another, and may have small words in between.
fn continues_grex(words: [Str]) -> Bool {
  words.first_where(word => not is_small_word(word)) is some(next) and names.is_capitalized(next)
}

fn is_small_word(word: Str) -> Bool {
  letters = unicode.nfc(word).char_list()
  letters.size <= 3 and letters.all(c => unicode.is_lower(c)) and not names.is_cross_sign(word)
}

// Outside a parent, a declared abbreviation counts only if it stands for the folder's genus.
fn parse_own_name(words: [Str], genus: Str, genera: Genera) -> Mention? {
  in_full = genera.written_out(words)
  parse_in_genus(
    if names.is_same_genus(try in_full.first(), genus) { in_full } else { words },
    genus,
  )
}

// The genus may be repeated, abbreviated or left out. An abbreviation of any other isn't guessed
// at.
fn parse_in_genus(written: [Str], genus: Str) -> Mention? {
  words = wording.with_abbreviation_apart(written)
  first = try words.first()

  // In ×Aranda Noorah the sign marks a hybrid genus, and not a natural hybrid of this one.
  if names.is_cross_sign(first) and words.size > 2 and names.is_capitalized(words[1]) {
    return none
  }

  is_abbreviation = names.is_capitalized(first) and first.ends_with(".")
  repeats_genus = names.is_same_genus(first, genus)
    or (is_abbreviation
      and unicode.name_key(genus).starts_with(unicode.name_key(first.trim_suffix("."))))
  if repeats_genus {
    if words.size == 1 { return none }
    return Mention { name: try Name.parse("{genus} {words[1..].join(" ")}"), repeats_genus }
  }

  if is_abbreviation and (may_abbreviate_genus(first) or not continues_grex(words[1..])) {
    return none
  }

  Mention { name: try Name.parse("{genus} {written.join(" ")}"), repeats_genus }
}

// A grex may begin with one of these, as in Dr. Anek. README.md lists them.
const titles: List<Text> = [
  "capt", "col", "dr", "fr", "gen", "lt", "mem", "mlle", "mme", "mr", "mrs", "ms", "mt", "prof",
  "rev", "st",
]

fn may_abbreviate_genus(word: Str) -> Bool {
  letters = word.trim_suffix(".")
  names.is_genus(letters) and not titles.has(letters.lower_ascii())
}

// Returns the names in it that the changes can reach.
pub fn Taxon.names(self) -> List<(Role, Name)> {
  match self {
    :species(species) | :selfing(species, _) => [(:plant, species.name)]
    :hybrid(hybrid) if hybrid.genus_owner is :plant =>
      hybrid.parents.names() + [(:plant, hybrid.genus)]
    :hybrid(hybrid) => hybrid.parents.names()
    :pedigree(pedigree) => pedigree.parents.names() + [(:plant, pedigree.grex.name)]
  }
}

fn Parents.names(self) -> List<(Role, Name)> { [(:seed, @seed.name), (:pollen, @pollen.name)] }

// Returns the taxon with these names, in the order of `names()`.
pub fn Taxon.renamed(self, given: [Name]) -> Taxon {
  require given.size == @names().size
  claim result.names().map(((_, name)) => name) == given
  claim (result == self) == (given == @names().map(((_, name)) => name))
  claim every genus: Text {
    every species: Text {
      result.is_written_as(given, genus, species) == @is_written_as(given, genus, species)
        and result.is_written_under(given, genus, species)
          == @is_written_under(given, genus, species)
    }
  }

  var taxon = self
  match edit taxon {
    :species(species) | :selfing(species, _) => species.name = given[0]
    :hybrid(hybrid) => {
      hybrid.parents.rename(given[0], given[1])
      if hybrid.genus_owner is :plant { hybrid.genus = given[2] }
    }
    :pedigree(pedigree) => {
      pedigree.parents.rename(given[0], given[1])
      pedigree.grex.name = given[2]
    }
  }

  taxon
}

fn Parents.rename(edit self, seed: Name, pollen: Name) {
  @seed.name = seed
  @pollen.name = pollen
}

// A name is written in full, or without its genus where that's the folder's.
spec fn spellings(name: Name, genus: Str) -> [[u8]] {
  if name.words[0] == genus { [name.text(), name.epithet()] } else { [name.text()] }
}

// A second parent with no genus would be read as having the first's.
spec fn cross_spellings(seed: Name, sign: Str, pollen: Name, genus: Str) -> [[u8]] {
  seconds = if seed.words[0] == genus { spellings(pollen, genus) } else { [pollen.text()] }
  spellings(seed, genus).flat_map(first => seconds.map(second => first + " " + sign + " " + second))
}

// The folders have these names, in the order of `names()`, and all else is as the owner wrote it.
pub spec fn Taxon.is_written_as(self, given: [Name], genus: Str, species: Str) -> Bool {
  opaque
  given.size == @names().size and match self {
    :species(_) => genus == given[0].words[0] and spellings(given[0], genus).has(species)
    :selfing(_, rest) => genus == given[0].words[0]
      and any selfed in spellings(given[0], genus) { species == selfed + rest }
    :hybrid(hybrid) => {
      owner = match hybrid.genus_owner {
        :seed => given[0]
        :pollen => given[1]
        :plant => given[2]
      }

      genus == owner.words[0]
        and cross_spellings(given[0], hybrid.parents.sign, given[1], genus).has(species)
    }
    :pedigree(pedigree) => genus == given[2].words[0] and any grex in spellings(given[2], genus) {
      any parents in cross_spellings(given[0], pedigree.parents.sign, given[1], genus) {
        species == grex + pedigree.opening + parents + pedigree.closing
      }
    }
  }
}

// Returns the names of the genus folder and the species folder.
pub fn Taxon.folders(self) -> (Text, Text) {
  claim @is_written_as(@names().map(((_, name)) => name), result.0, result.1)

  match self {
    :species(species) => species.folders("")
    :selfing(selfed, rest) => selfed.folders(rest)
    :hybrid(hybrid) => {
      genus = match hybrid.genus_owner {
        :plant => hybrid.genus.genus()
        :seed => hybrid.parents.seed.name.genus()
        :pollen => hybrid.parents.pollen.name.genus()
      }

      (genus, hybrid.parents.spelled_in(genus))
    }
    :pedigree(pedigree) => {
      parents = pedigree.parents.spelled_in(pedigree.grex.name.genus())
      pedigree.grex.folders("{pedigree.opening}{parents}{pedigree.closing}")
    }
  }
}

// The species folder is as `is_written_as` has it, but for a genus that the parents have decided.
pub spec fn Taxon.is_written_under(self, given: [Name], genus: Str, species: Str) -> Bool {
  opaque
  given.size == @names().size and match self {
    :species(_) | :selfing(_, _) => false
    :hybrid(hybrid) => cross_spellings(given[0], hybrid.parents.sign, given[1], genus).has(species)
    :pedigree(pedigree) => any grex in spellings(given[2].with_genus(genus), genus) {
      any parents in cross_spellings(given[0], pedigree.parents.sign, given[1], genus) {
        species == grex + pedigree.opening + parents + pedigree.closing
      }
    }
  }
}

// Returns the name of the species folder, in a genus that the parents have decided.
pub fn Taxon.folder_under(self, genus: Str) -> Text {
  claim @is_written_under(@names().map(((_, name)) => name), genus, result)

  match self {
    :species(_) | :selfing(_, _) => panic("only a plant with two parents gets its genus from them")
    :hybrid(hybrid) => hybrid.parents.spelled_in(genus)
    :pedigree(pedigree) => {
      grex = Mention { ..pedigree.grex, name: pedigree.grex.name.with_genus(genus) }
      "{grex.spelled_in(genus)}{pedigree.opening}{pedigree.parents.spelled_in(genus)}{pedigree.closing}"
    }
  }
}

fn Parents.spelled_in(self, genus: Str) -> Text {
  is_under_seed = genus == @seed.name.genus()
  pollen = if is_under_seed { @pollen.spelled_in(genus) } else { @pollen.name.text() }
  "{@seed.spelled_in(genus)} {@sign} {pollen}"
}

fn Mention.folders(self, rest: Str) -> (Text, Text) {
  (@name.genus(), @spelled_in(@name.genus()) + rest)
}

fn Mention.spelled_in(self, implied_genus: Str) -> Text {
  if @repeats_genus or @name.genus() != implied_genus { @name.text() } else { @name.epithet() }
}
