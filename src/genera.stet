// The genera and abbreviations that are known, on which the reading of a folder's name depends.
import unicode
import ./declarations { Abbreviation }
import ./names { Name }
import ./wording

// The genera that are known. They tell Arachnis Maggie Oei, which begins with a genus, from Tan
// Chay Yan, which doesn't. The abbreviations are those that the owner has declared.
pub type Genera { keys: Set<Text>, abbreviations: Map<Text, Name> }

pub fn Genera.of(genera: [Text], abbreviations: [Abbreviation] = []) -> Genera {
  Genera {
    keys: Set.of(genera.map(genus => unicode.name_key(genus))),
    abbreviations: Map.of(abbreviations, short => (unicode.name_key(short.word), short.genus)),
  }
}

pub fn Genera.has(self, word: Str) -> Bool { @keys.has(unicode.name_key(word)) }

// Writes out a declared abbreviation that begins a name. One that stands alone isn't a name, and
// mustn't pass for a one-word grex.
pub fn Genera.written_out(self, words: [Str]) -> List<Str> {
  apart = wording.with_abbreviation_apart(words)
  if apart is [first, _, ..]
      and names.is_capitalized(first)
      and @abbreviations.get(unicode.name_key(first)) is some(genus) {
    return [genus.genus()] + apart[1..]
  }

  copy words
}

// Says whether `is_wanted` holds of the `fewest` genera, or of those with a few more genera and
// abbreviations from `most`. Only those that are words of the text are tried.
pub fn any_between(
  fewest: Genera,
  most: Genera,
  text: Str,
  max_added: Int,
  is_wanted: fn(Genera) -> Bool,
) -> Bool {
  written = Set.of(
    unicode
      .split_where(unicode.nfc(text), c => not names.is_genus_char(c))
      .map(word => unicode.name_key(word))
  )
  known = Genera { keys: written.intersection(fewest.keys), abbreviations: Map() }
  keys = written.intersection(most.keys).difference(known.keys).keys()
    + written.map(key => "{key}.").filter(key => most.abbreviations.has(key))
  choices_of(keys, at_most: max_added).any(chosen => is_wanted(known.plus(chosen, most)))
}

// Each key is that of a genus or an abbreviation in `most`.
fn Genera.plus(self, keys: [Text], most: Genera) -> Genera {
  var more = self
  for key in keys {
    if most.abbreviations.get(key) is some(genus) {
      more.abbreviations[key] = genus
      more.keys.add(unicode.name_key(genus.genus()))
    } else {
      more.keys.add(key)
    }
  }

  more
}

fn choices_of(keys: [Text], at_most: Int) -> List<List<Text>> {
  var choices: List<List<Text>> = [[]]
  for key in keys {
    choices += choices.filter(chosen => chosen.size < at_most).map(chosen => chosen + [key])
  }

  choices
}
