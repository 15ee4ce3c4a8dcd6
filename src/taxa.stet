// What a species folder's name means, and how it's spelled once its names have changed.
import unicode
import ./labels { Role }
import ./names { Name }
import ./wording { Brackets, words_of }

// A name in a folder's name, and whether the owner writes its genus even where that's implied.
pub data Mention { name: Name, repeats_genus: Bool }

// `genus` is the folder that the hybrid is filed in. It follows the parent that has that genus, and
// if neither has, as with Aranda, it's the plant's own.
pub data Hybrid { genus: Name, genus_owner: Role, seed: Mention, sign: Text, pollen: Mention }

pub type Taxon =
  | species(Mention)
  // A cross within one species or grex, and all that the owner wrote after its name.
  | selfing(Mention, rest: Text)
  | hybrid(Hybrid)

// The genera that are known. They tell Arachnis Maggie Oei, which begins with a genus, from Tan
// Chay Yan, which doesn't.
pub type Genera { keys: Set<Text> }

pub fn Genera.of(genera: [Text]) -> Genera {
  Genera { keys: Set.of(genera.map(genus => unicode.name_key(genus))) }
}

fn Genera.has(self, word: Str) -> Bool { @keys.has(unicode.name_key(word)) }

pub fn Taxon.parse(genus_folder: Str, species_folder: Str, genera: Genera) -> Taxon? {
  if not names.is_genus(genus_folder) { return none }
  genus = try Name.parse(genus_folder)
  if selfed_name(species_folder) is some(name) {
    selfed = try parse_selfed(name, genus.genus(), genera)
    return :selfing(selfed, wording.after_words(species_folder, name))
  }

  words = words_of(species_folder)
  for at, word in words {
    if names.is_cross_sign(word) and parse_hybrid(genus, words, at, genera) is some(hybrid) {
      return :hybrid(hybrid)
    }
  }

  :species(try parse_in_genus(words, genus.genus()))
}

// Returns the words of a selfing's name, which ends at the sign or at the brackets around it.
fn selfed_name(folder: Str) -> List<Str>? {
  brackets = Brackets.around_sign(folder) else return before_selfing_sign(words_of(folder))
  if not brackets.is_last or wording.sign_count(brackets.inside) > 1 { return none }
  before_selfing_sign(words_of(brackets.inside)).map(_ => words_of(brackets.before))
}

fn before_selfing_sign(words: [Str]) -> List<Str>? {
  sign_at = try words.find_last_where(word => names.is_cross_sign(word))
  partner = words[sign_at + 1..].join(" ").lower_ascii()
  if partner is "self" | "sib" or wording.is_quoted(partner) { copy words[..sign_at] } else { none }
}

// It's read like any plant of its species, unless it plainly names another genus.
fn parse_selfed(words: [Str], genus: Str, genera: Genera) -> Mention? {
  if genera.has(try words.first()) { return parse_parent(words, genus, genera) }
  parse_in_genus(words, genus)
}

fn parse_hybrid(genus: Name, words: [Str], sign_at: Size, genera: Genera) -> Hybrid? {
  seed = try parse_parent(words[..sign_at], genus.genus(), genera)
  var pollen = try parse_parent(words[sign_at + 1..], seed.name.genus(), genera)

  // A genus that had to be written doesn't show her habit, so go by the other parent.
  if pollen.name.genus() != seed.name.genus() { pollen.repeats_genus = seed.repeats_genus }
  genus_owner: Role = if seed.name.genus() == genus.genus() {
    :seed
  } else if pollen.name.genus() == genus.genus() {
    :pollen
  } else {
    :plant
  }

  Hybrid { genus, genus_owner, seed, sign: words[sign_at], pollen }
}

fn parse_parent(words: [Str], implied_genus: Str, genera: Genera) -> Mention? {
  if words is [first, _, ..]
      and names.is_genus(first)
      and (genera.has(first) or begins_with_epithet(words[1..])) {
    return Mention { name: try Name.parse(words.join(" ")), repeats_genus: first == implied_genus }
  }

  parse_in_genus(words, implied_genus)
}

fn begins_with_epithet(words: [Str]) -> Bool {
  first = words.first() else return false
  (unicode.is_lower(first.char_list()[0]) or first == "×") and not continues_grex(words)
}

// After a capitalized word, a grex goes on with another, and may have small words in between.
fn continues_grex(words: [Str]) -> Bool {
  words.first_where(word => not is_small_word(word)) is some(next) and names.is_capitalized(next)
}

fn is_small_word(word: Str) -> Bool {
  letters = unicode.nfc(word).char_list()
  letters.size <= 3 and letters.all(c => unicode.is_lower(c)) and not names.is_cross_sign(word)
}

// The genus may be repeated, abbreviated or left out. An abbreviation of any other isn't guessed
// at.
fn parse_in_genus(words: [Str], genus: Str) -> Mention? {
  first = try words.first()
  is_abbreviation = names.is_capitalized(first) and first.ends_with(".")
  repeats_genus = first == genus or (is_abbreviation and genus.starts_with(first.trim_suffix(".")))
  if repeats_genus {
    if words.size == 1 { return none }
    return Mention { name: try Name.parse("{genus} {words[1..].join(" ")}"), repeats_genus }
  }

  // A grex may begin with a title, as in Dr. Anek.
  if is_abbreviation and not continues_grex(words[1..]) { return none }
  Mention { name: try Name.parse("{genus} {words.join(" ")}"), repeats_genus }
}

// Returns the taxon with each of its names replaced by what `rename` makes of it.
pub fn Taxon.renamed(self, rename: fn(Role, Name) -> Name) -> Taxon {
  var taxon = self
  match edit taxon {
    :species(species) | :selfing(species, _) => species.name = rename(:plant, species.name)
    :hybrid(hybrid) => {
      hybrid.seed.name = rename(:seed, hybrid.seed.name)
      hybrid.pollen.name = rename(:pollen, hybrid.pollen.name)
      if hybrid.genus_owner is :plant { hybrid.genus = rename(:plant, hybrid.genus) }
    }
  }

  taxon
}

// Returns the names of the genus folder and the species folder.
pub fn Taxon.folders(self) -> (Text, Text) {
  match self {
    :species(species) => species.folders("")
    :selfing(selfed, rest) => selfed.folders(rest)
    :hybrid(hybrid) => {
      genus = match hybrid.genus_owner {
        :plant => hybrid.genus.genus()
        :seed => hybrid.seed.name.genus()
        :pollen => hybrid.pollen.name.genus()
      }

      is_under_seed = genus == hybrid.seed.name.genus()
      pollen = if is_under_seed {
        hybrid.pollen.spelled_in(genus)
      } else {
        hybrid.pollen.name.text()
      }

      (genus, "{hybrid.seed.spelled_in(genus)} {hybrid.sign} {pollen}")
    }
  }
}

fn Mention.folders(self, rest: Str) -> (Text, Text) {
  (@name.genus(), @spelled_in(@name.genus()) + rest)
}

fn Mention.spelled_in(self, implied_genus: Str) -> Text {
  if @repeats_genus or @name.genus() != implied_genus { @name.text() } else { @name.epithet() }
}
