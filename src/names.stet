// Botanical names, and how a change to one name reaches the names below it.
import json { Json }
import unicode
import ./quotes
import ./wording

// A genus, or a genus followed by an epithet or a grex, and then any variety, form or cultivar.
pub type Name { pub readonly words: List<Text> } where words.size > 0

pub Name is Equal
pub Name is Json

pub Name is Shown {
  fn text(self) -> Text { @words.join(" ") }
}

pub fn is_cross_sign(word: Str) -> Bool { word is "×" | "x" | "X" }

pub fn is_capitalized(word: Str) -> Bool {
  word.char_list().first() is some(first) and unicode.is_upper(first)
}

pub fn is_genus(word: Str) -> Bool {
  is_capitalized(word) and unicode.nfc(word).char_list().all(c => is_genus_char(c))
}

pub fn is_genus_char(c: Char) -> Bool { unicode.is_letter(c) or c == '-' }

pub fn is_same_genus(word: Str, genus: Str) -> Bool {
  is_capitalized(word) and unicode.name_key(word) == unicode.name_key(genus)
}

// An epithet begins a folder's name, so this also keeps out `..` and hidden folders.
fn is_epithet(word: Str) -> Bool {
  word.trim_prefix("×").char_list().first() is some(first)
    and (unicode.is_letter(first) or quotes.can_begin_epithet(first))
}

fn is_plain_word(word: Str) -> Bool {
  not is_cross_sign(word) and not word.char_list().any(c => c == '/' or c.is_unsafe_to_print())
}

pub fn Name.parse(text: Str) -> Name? {
  var words = unicode.words(wording.with_remarks_spaced(text)).map(word => unicode.nfc(word))

  // A natural hybrid with a name of its own, such as "Vanda × boumaniae", is one name.
  if words.size > 2 and is_cross_sign(words[1]) {
    words[2] = "×{words[2]}"
    _ = words.remove(1)
  }

  if not is_genus(try words.first()) or not words.all(word => is_plain_word(word)) { return none }
  if words.size > 1 and not is_epithet(words[1]) { return none }
  Name { words }
}

pub fn Name.genus(self) -> Str { @words[0] }
pub fn Name.is_genus(self) -> Bool { @words.size == 1 }
pub fn Name.is_grex(self) -> Bool { is_capitalized(@epithet()) }

pub fn Name.genus_alone(self) -> Name {
  claim result.words == @words[..1]

  Name { words: [@words[0]] }
}

pub fn Name.with_genus(self, genus: Str) -> Name {
  claim result.words[0] == genus and result.words[1..] == @words[1..]

  var name = self
  name.words[0] = genus
  name
}

// Returns all that follows the genus.
pub fn Name.epithet(self) -> Text { @words[1..].join(" ") }

// Names are compared without regard to case, since old books capitalize some epithets, or to how
// their single quotes curl.
pub fn key_of(text: Str) -> Text {
  key = unicode.name_key(text)
  if key.is_ascii() { key } else { key.replace("‘", "'").replace("’", "'") }
}

pub fn Name.key(self) -> Text { key_of(@text()) }

// Sorts names alphabetically, so an accent only breaks a tie.
pub fn Name.sort_key(self) -> (Text, Text) {
  letters = unicode.nfd(@key()).char_list().filter(c => unicode.is_letter(c))
  (letters.map(c => "{c}").join(""), @key())
}

// Returns this name and those that include it, narrowest first: a variety, its species, its genus.
pub fn Name.ranks(self) -> List<Name> {
  // Each is a start of this name, and they run from the whole of it to its genus.
  claim every rank in result { rank.words.is_prefix_of(@words) }
  claim every later in 0..result.size {
    every earlier in 0..later { result[earlier].words.size > result[later].words.size }
  }

  claim result.first() == self and result.last()?.words.size == 1

  // A species' change reaches whatever is written after it.
  claim if @words.size > 1 and not is_capitalized(@words[1]) { result.size == @words.size }

  var ranks = List<Name>()
  for last in reverse 0..@words.size {
    invariant last == @words.size or ranks.first() == self

    if @has_rank_of(last + 1) { ranks.push(Name { words: copy @words[..last + 1] }) }
  }

  ranks
}

// A grex's words belong together: Vanda Tan Chay Yan is no variety of a Vanda Tan.
fn Name.has_rank_of(self, word_count: Size) -> Bool {
  if word_count <= 1 or word_count >= @words.size { return true }
  not is_capitalized(@words[1])
    or @words[2..word_count + 1].any(word => is_past_grex(word))
    or not @words[word_count..].any(word => is_capitalized(word))
}

// A clone in quotes, a remark in brackets or a rank such as var. is no part of a grex's name.
fn is_past_grex(word: Str) -> Bool {
  first = word.char_list()[0]
  quotes.can_begin_clone(first) or first is '(' | '[' | '{' or is_abbreviated_rank(word)
}

fn is_abbreviated_rank(word: Str) -> Bool {
  unicode.is_lower(word.char_list()[0]) and word.ends_with(".")
}

fn is_rank(word: Str) -> Bool {
  is_abbreviated_rank(word) or word is "forma" | "subspecies" | "variety"
}

// After the epithet of a species or a natural hybrid, only a clone in quotes or the word that
// follows a rank can have a capital.
pub fn Name.has_author(self) -> Bool {
  [genus, epithet, _, ..] = @words else return false
  if not unicode.is_lower(epithet.char_list()[0]) and not epithet.starts_with("×") { return false }
  is_in_quotes = wording.mark_quotations(@text())
  var start = genus.size + 1
  for at in 2..@words.size {
    start += @words[at - 1].size + 1
    if is_capitalized(@words[at]) and not is_in_quotes[start] and not is_rank(@words[at - 1]) {
      return true
    }
  }

  false
}

// Returns what this name becomes when `rank`, which is one of its ranks, is renamed.
pub fn Name.with_rank_renamed(self, rank: Name, renamed: Name) -> Name {
  require rank.words.size <= @words.size
  claim result.words == renamed.words + @words[rank.words.size..]

  Name { words: renamed.words + @words[rank.words.size..] }
}
