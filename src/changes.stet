// Name changes, and the dated lists that they're written in. README.md describes the format.
import json { Json }
import time { Date }
import unicode
import ./declarations { Abbreviation, Declaration, Formula }
import ./names { Name }
import ./wording

// What a label may say about a plant, such as "origin: Borneo".
pub data Fact { field: Text, value: Text }

pub Fact is Json

// One of the names that a split leads to. A label points to it by having all the facts of any clue.
pub data Branch { name: Name, clues: List<List<Fact>> = [] }

// A lump is several renames to the same name.
pub type Outcome = rename(Name) | split(List<Branch>)

pub data Change { date: Date, old_name: Name, outcome: Outcome }

// All that one or more lists say.
pub data Listing { changes: List<Change> = [], declarations: List<Declaration> = [] }

pub table Mistake  | message: Str {
  not_a_change     | "expected a date such as 2012-05-31, or OLD NAME -> NEW NAME"
  undated          | "a change needs a date on a line above it"
  bad_name         | "expected a name such as Vanda teres, in full and with no author"
  mixed_ranks      | "a genus can only become a genus, and a species can't become one"
  bad_clue         | "expected a clue such as [origin: Borneo]"
  clue_on_rename   | "only a split can have clues; put | between its new names"
  repeated_branch  | "a split has the same new name twice"
  bad_formula      | "expected a formula such as Aranda = Arachnis x Vanda, of different genera in full"
  bad_abbreviation | "expected an abbreviation such as V. = Vanda, of one genus in full"
}

pub data BadLine { number: Int, mistake: Mistake }

// Case and spacing are dropped, and a name is put as its key is, so that facts can be compared as
// they are.
pub fn Fact.new(field: Str, value: Str) -> Fact {
  var fact = Fact { field: comparable(field), value: comparable(value) }
  if fact.field == "name" or fact.field.ends_with(" parent name") {
    fact.value = names.key_of(wording.with_signs_joined(wording.with_remarks_spaced(fact.value)))
  }

  fact
}

// Reads "field: value".
pub fn Fact.parse(text: Str) -> Fact? {
  (before, after) = text.cut(':')
  fact = Fact.new(before, try after)
  if fact.field.is_empty() or fact.value.is_empty() { none } else { fact }
}

fn comparable(text: Str) -> Text { unicode.name_key(unicode.words(text).join(" ")) }

// Which lines a list may have. Earlier versions let a name have an author, and a split have the
// same name twice. Such a line can't be loaded now, but still has to be read back and withdrawn.
pub type Syntax = current | any_version

// `date` is the last one that has been read.
type Parser { syntax: Syntax, date: Date? = none, listing: Listing = Listing {} }

pub fn parse_list(text: Str, syntax: Syntax = :current) -> Listing {
  var parser = Parser { syntax }
  for index, whole_line in text.trim_prefix("\u{feff}").lines() {
    // It's saved in this form, so a character that turns into punctuation has to do so now.
    line = unicode.nfc(unicode.trim(whole_line.cut('#').0))
    parser.add_line(line) catch mistake { fail BadLine { number: index + 1, mistake } }
  }

  take parser.listing
}

// The arrow is looked for before the equals sign, since a split's clue may have one in it.
fn Parser.add_line(edit self, line: Str) {
  if Date.parse(line) is some(heading) {
    @date = heading
  } else if line.cut_text("->") is (old_names, some(new_names)) {
    changes = @parse_changes(old_names, new_names)
    @listing.changes += changes
  } else if not line.is_empty() {
    (left, some(right)) = line.cut('=') else fail Mistake.not_a_change
    @listing.declarations.push(parse_declaration(unicode.trim(left), right))
  }
}

fn parse_declaration(left: Str, right: Str) -> Declaration {
  if left.strip_suffix(".") is some(letters) {
    if not names.is_genus(letters) { fail Mistake.bad_abbreviation }
    genus = parse_genus(right) else fail Mistake.bad_abbreviation
    return :abbreviation(Abbreviation { word: left, genus })
  }

  :formula(parse_formula(left, right) else fail Mistake.bad_formula)
}

fn parse_formula(left: Str, right: Str) -> Formula? {
  var genera = List<Name>()
  for words in wording.words_of(right).split_where(word => names.is_cross_sign(word)) {
    genera.push(try parse_genus(words.join(" ")))
  }

  if genera.size < 2 or Set.of(genera.map(genus => genus.key())).size < genera.size { return none }

  // Sorting makes it the same formula, in whichever order two lists give its genera.
  Formula { hybrid: try parse_genus(left), genera: genera.sorted_by(genus => genus.key()) }
}

fn parse_genus(text: Str) -> Name? {
  name = try Name.parse(text)
  if name.is_genus() { name } else { none }
}

fn Parser.parse_changes(self, old_names: Str, new_names: Str) -> List<Change> {
  date = @date else fail Mistake.undated
  outcome = parse_outcome(new_names)
  if @syntax is :current and outcome.repeats_name() { fail Mistake.repeated_branch }
  var listed = old_names.split(',').map(text => parse_name(text))

  // A lump may list the name that survives it, which doesn't change.
  if listed.size > 1 and outcome is :rename(survivor) {
    listed.retain(name => name.key() != survivor.key())
  }

  listed.map(old_name => {
    if outcome.names().any(name => name.is_genus() != old_name.is_genus()) {
      fail Mistake.mixed_ranks
    }

    change = Change { date, old_name, outcome }
    if @syntax is :current and change.has_author() { fail Mistake.bad_name }
    change
  })
}

pub fn Change.keeps_name(self) -> Bool {
  @outcome is :rename(name) and name.key() == @old_name.key()
}

pub fn Change.has_author(self) -> Bool {
  @old_name.has_author() or @outcome.names().any(name => name.has_author())
}

fn parse_outcome(text: Str) -> Outcome {
  branches = text.split('|').map(part => parse_branch(part))
  if branches is [only] {
    if not only.clues.is_empty() { fail Mistake.clue_on_rename }
    return :rename(only.name)
  }

  // Sorting makes it the same split, in whichever order two lists give its names.
  :split(branches.sorted_by(branch => branch.name.key()))
}

fn parse_branch(text: Str) -> Branch {
  parts = text.split('[').list()
  Branch { name: parse_name(parts[0]), clues: parts[1..].map(part => parse_clue(part)) }
}

// The text is what follows the opening bracket.
fn parse_clue(text: Str) -> List<Fact> {
  (facts, some(rest)) = text.cut(']') else fail Mistake.bad_clue
  if not unicode.trim(rest).is_empty() { fail Mistake.bad_clue }
  facts.split(';').map(fact => Fact.parse(fact) else fail Mistake.bad_clue)
}

// In a name, one of these is a mistyped separator or an author's citation.
const punctuation = ascii_set(",;:|[]()<>=&")

fn parse_name(text: Str) -> Name {
  if text.find_in(punctuation) is not none { fail Mistake.bad_name }
  Name.parse(text) else fail Mistake.bad_name
}

pub fn Outcome.names(self) -> List<Name> {
  match self {
    :rename(name) => [name]
    :split(branches) => branches.map(branch => branch.name)
  }
}

fn Outcome.repeats_name(self) -> Bool {
  self is :split(branches)
    and Set.of(branches.map(branch => branch.name.key())).size < branches.size
}

// Writes a list that `parse_list` reads back.
pub fn format_list(listing: Listing) -> Text {
  var text = listing.declarations.map(declaration => "{declaration.line()}\n").join("")
  changes = listing.changes
  for at, change in changes {
    if at == 0 or change.date != changes[at - 1].date { text.add("\n{change.date}\n") }
    text.add("{change.line()}\n")
  }

  text
}

pub fn Change.line(self) -> Text {
  new_names = match @outcome {
    :rename(name) => name.text()
    :split(branches) => branches.map(branch => branch.text()).join(" | ")
  }

  "{@old_name} -> {new_names}"
}

fn Branch.text(self) -> Text {
  @name.text() + @clues.map(clue => " [{format_facts(clue)}]").join("")
}

pub fn format_facts(facts: [Fact]) -> Text {
  facts.map(fact => "{fact.field}: {fact.value}").join("; ")
}
