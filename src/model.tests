// A small world of orchids, and a slow model of the spec that calls none of the program's code.

pub table Genus | text: Str {
  aus           | "Aus"
  bus           | "Bus"
}

pub type Epithet = a | b
pub data Species { genus: Genus, epithet: Epithet, is_variety: Bool }

// What a label says about one name's origin.
pub data Origin { east: Bool, west: Bool }
pub data Parent { species: Species, origin: Origin }

// A plant with no pollen parent is of its seed parent's species.
pub data Orchid { seed: Parent, pollen: Parent? }

// A split divides a species or a genus into an eastern and a western one.
pub type Revision =
  | rename(Species, Species)
  | transfer(Genus, Genus)
  | split(Species, Species, Species)
  | split_genus(Genus, Genus, Genus)

// With few dates, the revisions come out of order and often share one.
pub data Listed { revision: Revision, year: Year }
pub type Year = Int where 2000 <= it <= 2005
pub type Revisions = List<Listed> where it.size <= 8

// How the two epithets and a variety are written. Either epithet may be a grex's name.
pub data Spelling { a: Text = "a", b: Text = "b", variety: Text = "var. v" }

// A genus, and then any epithet and varieties. A variety gains another if its species becomes one.
pub data Name { parts: List<Text> }

pub fn Name.text(self) -> Text { @parts.join(" ") }
pub fn Name.genus(self) -> Text { @parts[0] }
pub fn Name.epithet(self) -> Text { @parts[1..].join(" ") }

fn Name.is_within(self, group: Name) -> Bool { @parts.first_items(group.parts.size) == group.parts }

fn Name.moved(self, from: Name, to: Name) -> Name {
  Name { parts: to.parts + @parts[from.parts.size..] }
}

fn Genus.named(self) -> Name { Name { parts: [@text] } }

pub fn Species.named(self, spelling: Spelling) -> Name {
  epithet = if @epithet is :a { spelling.a } else { spelling.b }
  var parts: List<Text> = [@genus.text, epithet]
  if @is_variety { parts.push(spelling.variety) }
  Name { parts }
}

// A revision as it's written. It has one new name, or else an eastern and a western one.
pub data Entry { year: Int, from: Name, to: List<Name> }

pub fn Listed.entry(self, spelling: Spelling = Spelling {}) -> Entry {
  names: List<Name> = match @revision {
    :rename(from, to) => [from, to].map(species => species.named(spelling))
    :transfer(from, to) => [from, to].map(genus => genus.named())
    :split(from, east, west) => [from, east, west].map(species => species.named(spelling))
    :split_genus(from, east, west) => [from, east, west].map(genus => genus.named())
  }

  Entry { year: @year, from: names[0], to: copy names[1..] }
}

pub fn Entry.changes_something(self) -> Bool {
  if @to is [east, west] { east != west } else { @to != [@from] }
}

pub fn Entry.text(self) -> Text {
  new_names = if @to is [east, west] {
    "{east.text()} [origin: east] | {west.text()} [origin: west]"
  } else {
    @to[0].text()
  }

  "{@year}-01-01\n{@from.text()} -> {new_names}\n"
}

pub fn list_of(entries: [Entry]) -> Text { entries.map(entry => entry.text()).join("") }

// Of one day's entries, the one that names it most exactly applies first.
fn narrowest(entries: [Entry], name: Name) -> Entry? {
  entries.filter(entry => name.is_within(entry.from)).max_by(entry => entry.from.parts.size)
}

// Says why these can't be loaded together, in a word that the program's refusal has.
pub fn objection(entries: [Entry]) -> Text? {
  for entry in entries {
    if entries.any(
      other => other.year == entry.year and other.from == entry.from and other != entry
    ) {
      return "contradicts"
    }
  }

  for entry in entries {
    renames = entries.filter(other => other.year == entry.year and other.to.size == 1)
    var name = entry.from, met = List<Entry>()
    while narrowest(renames, name) is some(rename) {
      if met.has(rename) { return "circle" }
      met.push(rename)
      name = name.moved(rename.from, rename.to[0])
    }
  }

  none
}

// Leaves out each revision that can't be loaded after those before it.
pub fn loadable(drawn: [Listed], spelling: Spelling = Spelling {}) -> List<Entry> {
  var entries = List<Entry>()
  for entry in drawn.map(listed => listed.entry(spelling)) {
    if entry.changes_something() and objection(entries + [entry]) is none { entries.push(entry) }
  }

  entries
}

pub fn Origin.lines(self, field: Str) -> Text {
  var text = ""
  if @east { text.add("{field}: east\n") }
  if @west { text.add("{field}: west\n") }
  text
}

pub fn Orchid.label(self) -> Text {
  pollen = @pollen else return @seed.origin.lines("origin")
  @seed.origin.lines("seed parent origin") + pollen.origin.lines("pollen parent origin")
}

// Where a name's chain ends. It waits if it meets a split that nothing settles.
pub data Trail { name: Name, waits: Bool = false }

pub fn Parent.after(self, entries: [Entry], spelling: Spelling) -> Trail {
  var name = @species.named(spelling)
  for year in 2000..=2005 {
    var unmet = entries.filter(entry => entry.year == year)
    while narrowest(unmet, name) is some(entry) {
      if entry.to.size == 2 and @origin.east == @origin.west { return Trail { name, waits: true } }
      name = name.moved(entry.from, entry.to[if @origin.east { 0 } else { entry.to.size - 1 }])
      unmet = unmet.filter(other => other != entry)
    }
  }

  Trail { name }
}

// With no entries, this is where the collector files it.
pub fn Orchid.path_after(self, entries: [Entry], spelling: Spelling = Spelling {}) -> Text {
  seed = @seed.after(entries, spelling).name
  path = "{seed.genus()}/{seed.epithet()}"
  pollen = @pollen?.after(entries, spelling).name else return path
  "{path} x {if pollen.genus() == seed.genus() { pollen.epithet() } else { pollen.text() }}"
}
