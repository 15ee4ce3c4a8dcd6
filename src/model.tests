// A small world of orchids, and a slow model of the spec that calls none of the program's code.

pub table Genus | text: Str {
  aus           | "Aus"
  bus           | "Bus"
}

pub type Epithet = a | b
pub data Species { genus: Genus, epithet: Epithet, is_variety: Bool }

// What a label says about one name's origin.
pub data Origin { east: Bool, west: Bool, other: OtherOrigin? = none }

pub table OtherOrigin | text: Str {
  elsewhere           | "least known"
  far_east            | "far east"
  not_west            | "not west"
  unknown             | "unknown"
  maybe_east          | "east?"
}

pub data Parent { species: Species, origin: Origin }

// What the owner says, if anything, when a name meets the revision at each position in the list.
pub type Side = east | west
pub type Replies = [Side?; 8]

// A plant with no pollen parent is of its seed parent's species.
pub data Orchid {
  seed: Parent,
  pollen: Parent?,
  ignores_changes_before: Year? = none,
  seed_replies: Replies = [none; 8],
  pollen_replies: Replies = [none; 8],
}

// A split divides a species or a genus into an eastern and a western one.
pub type Revision =
  | rename(Species, Species)
  | transfer(Genus, Genus)
  | split(Species, Species, Species)
  | split_genus(Genus, Genus, Genus)

// The values in the clues of a split's eastern and western names.
pub table Wording | east: Str  | west: Str {
  plain           | "east"     | "west"
  all_but_east    | "east"     | "not east"
  both_negative   | "not west" | "not east"
}

// With few dates, the revisions come out of order and often share one.
pub data Listed { revision: Revision, year: Year, wording: Wording }
pub type Year = Int where 2000 <= it <= 2005
pub type Revisions = List<Listed> where it.size <= 8

// How the two epithets and a variety are written. Either epithet may be a grex's name.
pub data Spelling { a: Text = "a", b: Text = "b", variety: Text = "var. v" }

// A genus, and then any epithet and varieties. A variety gains another if its species becomes one.
pub data Name { parts: List<Text> }

pub fn Name.text(self) -> Text { @parts.join(" ") }
pub fn Name.genus(self) -> Text { @parts[0] }
pub fn Name.epithet(self) -> Text { @parts[1..].join(" ") }

fn Name.is_within(self, group: Name) -> Bool { @parts.first_items(group.parts.size) == group.parts }

fn Name.moved(self, from: Name, to: Name) -> Name {
  Name { parts: to.parts + @parts[from.parts.size..] }
}

fn Genus.named(self) -> Name { Name { parts: [@text] } }

pub fn Species.named(self, spelling: Spelling) -> Name {
  epithet = if @epithet is :a { spelling.a } else { spelling.b }
  var parts: List<Text> = [@genus.text, epithet]
  if @is_variety { parts.push(spelling.variety) }
  Name { parts }
}

// A revision as it's written. It has one new name, or else an eastern and a western one.
pub data Entry { year: Int, from: Name, to: List<Name>, wording: Wording }

pub fn Listed.entry(self, spelling: Spelling = Spelling {}) -> Entry {
  names: List<Name> = match @revision {
    :rename(from, to) => [from, to].map(species => species.named(spelling))
    :transfer(from, to) => [from, to].map(genus => genus.named())
    :split(from, east, west) => [from, east, west].map(species => species.named(spelling))
    :split_genus(from, east, west) => [from, east, west].map(genus => genus.named())
  }

  wording = if names.size > 2 { @wording } else { Wording.plain }
  Entry { year: @year, from: names[0], to: copy names[1..], wording }
}

pub fn Entry.changes_something(self) -> Bool {
  if @to is [east, west] { east != west } else { @to != [@from] }
}

pub fn Entry.text(self) -> Text {
  new_names = if @to is [east, west] {
    "{east.text()} [origin: {@wording.east}] | {west.text()} [origin: {@wording.west}]"
  } else {
    @to[0].text()
  }

  "{@year}-01-01\n{@from.text()} -> {new_names}\n"
}

pub fn list_of(entries: [Entry]) -> Text { entries.map(entry => entry.text()).join("") }

// Of one day's entries, the one that names it most exactly applies first.
fn narrowest(entries: [Entry], name: Name) -> Entry? {
  entries.filter(entry => name.is_within(entry.from)).max_by(entry => entry.from.parts.size)
}

// Says why these can't be loaded together, in a word that the program's refusal has.
pub fn objection(entries: [Entry]) -> Text? {
  for entry in entries {
    if entries.any(
      other => other.year == entry.year and other.from == entry.from and other != entry
    ) {
      return "contradicts"
    }
  }

  for entry in entries {
    renames = entries.filter(other => other.year == entry.year and other.to.size == 1)
    var name = entry.from, met = List<Entry>()
    while narrowest(renames, name) is some(rename) {
      if met.has(rename) { return "circle" }
      met.push(rename)
      name = name.moved(rename.from, rename.to[0])
    }
  }

  none
}

// Leaves out each revision that can't be loaded after those before it.
pub fn loadable(drawn: [Listed], spelling: Spelling = Spelling {}) -> List<Entry> {
  var entries = List<Entry>()
  for entry in drawn.map(listed => listed.entry(spelling)) {
    if entry.changes_something() and objection(entries + [entry]) is none { entries.push(entry) }
  }

  entries
}

fn Origin.values(self) -> List<Text> {
  var values = List<Text>()
  if @east { values.push("east") }
  if @west { values.push("west") }
  if @other is some(other) { values.push(other.text) }
  values
}

pub fn Origin.lines(self, field: Str) -> Text {
  @values().map(value => "{field}: {value}\n").join("")
}

fn Origin.fits(self, clue: Str) -> Bool {
  values = @values()
  if values.any(value => value == clue) { return true }
  ["not", side] = clue.words().list() else return false
  values.any(value => value is "east" | "west" | "least known" | "far east")
    and not values.any(value => value.trim_suffix("?").words().has(side))
}

pub fn Orchid.label(self) -> Text {
  cutoff = @ignores_changes_before.map(year => "ignore changes before: {year}-01-01\n") else ""
  pollen = @pollen else return cutoff + @seed.origin.lines("origin")
  cutoff + @seed.origin.lines("seed parent origin") + pollen.origin.lines("pollen parent origin")
}

// Whose name is followed, as the history says it.
pub table Whose | prefix: Str {
  plant         | ""
  seed          | "seed parent "
  pollen        | "pollen parent "
}

// An answer that the owner gives on the way.
pub data Given { whose: Whose, year: Int, split_name: Text, choice: Text, branch: Text }

// Where a name's chain ends, and how it got there. It waits at a split that nothing settles.
pub data Trail {
  name: Name,
  waits: Bool = false,
  met: List<Entry> = [],
  answers: List<Given> = [],
  history: List<Text> = [],
}

pub fn Parent.after(
  self,
  entries: [Entry],
  spelling: Spelling,
  whose: Whose = :plant,
  replies: Replies = [none; 8],
  first_year: Int = 2000,
) -> Trail {
  trail_of(@species.named(spelling), @origin, entries, whose, replies, first_year)
}

fn trail_of(
  name: Name,
  origin: Origin,
  entries: [Entry],
  whose: Whose = :plant,
  replies: Replies = [none; 8],
  first_year: Int = 2000,
) -> Trail {
  var trail = Trail { name }
  for year in first_year..=2005 {
    var unmet = entries.filter(entry => entry.year == year)
    while not trail.waits and narrowest(unmet, trail.name) is some(entry) {
      trail.meet(entry, whose, origin, replies[entries.find(entry) else panic("not listed")])
      unmet = unmet.filter(other => other != entry)
    }
  }

  trail
}

fn Trail.meet(edit self, entry: Entry, whose: Whose, origin: Origin, reply: Side?) {
  opening = "{entry.year}-01-01  {whose.prefix}{@name.text()}"
  @met.push(entry)
  choices = entry.to.map(to => @name.moved(entry.from, to))
  clues = [entry.wording.east, entry.wording.west]
  if choices is [only] {
    @name = only
    @history.push("{opening} became {@name.text()}")
  } else if reply is some(side) {
    @name = choices[Int(side)]
    @answers.push(Given {
      whose,
      year: entry.year,
      split_name: entry.from.text(),
      choice: @name.text(),
      branch: entry.to[Int(side)].text(),
    })

    @history.push("{opening} was split: it's {@name.text()}, by the owner's answer")
  } else if clues.filter(clue => origin.fits(clue)) is [clue] {
    @name = choices[if clue == entry.wording.east { 0 } else { 1 }]
    @history.push("{opening} was split: it's {@name.text()}, by the label (origin: {clue})")
  } else {
    @waits = true
    offered = choices.map(choice => choice.text()).sorted().join(" or ")
    @history.push("{opening} was split: is it {offered}?")
  }
}

// Returns the plant's own trail, or its two parents'.
pub fn Orchid.trails(self, entries: [Entry], spelling: Spelling = Spelling {}) -> List<Trail> {
  first_year = @ignores_changes_before else 2000
  pollen = @pollen else return [@seed.after(entries, spelling, :plant, @seed_replies, first_year)]
  [
    @seed.after(entries, spelling, :seed, @seed_replies, first_year),
    pollen.after(entries, spelling, :pollen, @pollen_replies, first_year),
  ]
}

// With no entries, this is where the collector files it.
pub fn Orchid.path_after(self, entries: [Entry], spelling: Spelling = Spelling {}) -> Text {
  names = @trails(entries, spelling).map(trail => trail.name)
  path = "{names[0].genus()}/{names[0].epithet()}"
  [seed, pollen] = names else return path
  "{path} x {if pollen.genus() == seed.genus() { pollen.epithet() } else { pollen.text() }}"
}

pub fn Orchid.answers(self, entries: [Entry]) -> List<Given> {
  @trails(entries).flat_map(trail => trail.answers).sorted_by(given => given.year)
}

pub fn Orchid.history(self, entries: [Entry]) -> List<Text> {
  var lines: List<Text> = ["Filed under {@path_after([])}"]
  lines += @trails(entries).flat_map(trail => trail.history).sorted_by(line => line[..4])
  lines.push("Kept under {@path_after(entries)}")
  lines
}

// Formulas and hybrids' folders may have genera that no revision mentions.
pub table AnyGenus | text: Str {
  aus              | "Aus"
  bus              | "Bus"
  cus              | "Cus"
  dus              | "Dus"
  eus              | "Eus"
}

pub data Formula { hybrid: AnyGenus, first: AnyGenus, second: AnyGenus, third: AnyGenus? }
pub type Formulas = List<Formula> where it.size <= 8

fn Formula.genera(self) -> Set<Text> {
  Set.of([@first, @second, @third else @first].map(genus => copy genus.text))
}

pub fn Formula.text(self) -> Text { "{@hybrid.text} = {@genera().keys().join(" x ")}\n" }

pub fn are_refused(formulas: [Formula]) -> Bool {
  formulas.any(one => {
    one.genera().size < 2 or formulas.any(other => {
      (one.hybrid == other.hybrid) != (one.genera() == other.genera())
        or other.genera().has(one.hybrid.text)
    })
  })
}

// Leaves out each formula that can't be loaded after those before it.
pub fn agreeing(drawn: [Formula]) -> List<Formula> {
  var formulas = List<Formula>()
  for formula in drawn {
    if not are_refused(formulas + [formula]) { formulas.push(formula) }
  }

  formulas
}

// A cross, or a grex with its parents in brackets. `origin` is what its label says of itself.
pub data Hybrid { folder: AnyGenus, is_grex: Bool, origin: Origin, seed: Parent, pollen: Parent }

pub const with_grex = Spelling { b: "Ivy", variety: "'V'" }

// Each genus is written by putting it for the _ in `genus_style`.
pub fn Hybrid.path(self, genus_style: Str = "_") -> Text {
  parents = [@seed, @pollen].map(parent => {
    name = parent.species.named(with_grex)
    "{genus_style.replace("_", name.genus())} {name.epithet()}"
  })

  cross = parents.join(" x ")
  "{@folder.text}/{if @is_grex { "Ivy ({cross})" } else { cross }}"
}

pub fn Hybrid.label(self) -> Text {
  @origin.lines("origin") + Orchid { seed: @seed, pollen: @pollen }.label()
}

// The genus that it goes to, and what the history or the run says of its parents.
pub data Filing { genus: Text, is_made: Bool = false, missing: Text? = none }

pub fn Hybrid.filing(self, entries: [Entry], formulas: [Formula]) -> Filing {
  began = [@seed, @pollen].map(parent => copy parent.species.genus.text)
  parents = [@seed, @pollen].map(parent => parent.after(entries, with_grex))
  ended = parents.map(trail => trail.name.genus())

  // A cross in a parent's genus follows that parent, and has no chain of its own.
  followed = if @is_grex { none } else { began.find(@folder.text) }
  own_name = Name { parts: if @is_grex { [@folder.text, "Ivy"] } else { [@folder.text] } }
  own = trail_of(own_name, @origin, if followed is none { entries } else { [] })
  otherwise = Filing { genus: followed.map(at => ended[at]) else own.name.genus() }

  is_named =
    formulas.any(formula => formula.hybrid == @folder or formula.genera().has(@folder.text))
  if formulas.is_empty() or ended == began { return otherwise }
  if own.waits or parents.any(trail => trail.waits) { return otherwise }
  if own.met.any(entry => entry.to.size > 1 or entry.from.parts.size > 1) { return otherwise }
  if not began.has(@folder.text) and not is_named { return otherwise }

  genera = Set.of(ended.flat_map(genus => {
    formulas.first_where(formula => formula.hybrid.text == genus)?.genera().keys() else [genus]
  }))

  if genera.keys() is [only] { return Filing { genus: only, is_made: true } }
  fitting = formulas.first_where(formula => formula.genera() == genera)
    else return Filing { ..otherwise, missing: genera.keys().sorted().join(" x ") }
  Filing { genus: fitting.hybrid.text, is_made: true }
}
