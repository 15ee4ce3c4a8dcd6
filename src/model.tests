// A small world of orchids, and a slow model of the spec that calls none of the program's code.

pub table Genus | text: Str {
  aus           | "Aus"
  bus           | "Bus"
}

pub type Epithet = a | b
pub data Species { genus: Genus, epithet: Epithet }

// What a label says about one name's origin.
pub data Origin { east: Bool, west: Bool }
pub data Parent { species: Species, origin: Origin }

// A plant with no pollen parent is of its seed parent's species.
pub data Orchid { seed: Parent, pollen: Parent? }

// A split divides a species into an eastern and a western one.
pub type Revision =
  | rename(Species, Species)
  | transfer(Genus, Genus)
  | split(Species, Species, Species)

// How the two epithets are written. Either may be a grex's name.
pub data Spelling { a: Text = "a", b: Text = "b" }

pub fn Epithet.written(self, spelling: Spelling) -> Text {
  match self {
    :a => spelling.a
    :b => spelling.b
  }
}

pub fn Species.written(self, spelling: Spelling) -> Text {
  "{@genus.text} {@epithet.written(spelling)}"
}

pub fn Revision.changes_something(self) -> Bool {
  match self {
    :rename(one, other) | :split(_, one, other) => one != other
    :transfer(from, to) => from != to
  }
}

pub fn Revision.line(self, spelling: Spelling = Spelling {}) -> Text {
  match self {
    :rename(from, to) => "{from.written(spelling)} -> {to.written(spelling)}"
    :transfer(from, to) => "{from.text} -> {to.text}"
    :split(from, east, west) => "{from.written(spelling)} -> {east.written(spelling)} [origin: east] | {west.written(spelling)} [origin: west]"
  }
}

pub fn Origin.lines(self, field: Str) -> Text {
  var text = ""
  if @east { text.add("{field}: east\n") }
  if @west { text.add("{field}: west\n") }
  text
}

pub fn Orchid.label(self) -> Text {
  pollen = @pollen else return @seed.origin.lines("origin")
  @seed.origin.lines("seed parent origin") + pollen.origin.lines("pollen parent origin")
}

pub fn Orchid.species_path(self, spelling: Spelling = Spelling {}) -> Text {
  seed = @seed.species
  path = "{seed.genus.text}/{seed.epithet.written(spelling)}"
  pollen = @pollen?.species else return path
  if pollen.genus == seed.genus {
    "{path} x {pollen.epithet.written(spelling)}"
  } else {
    "{path} x {pollen.written(spelling)}"
  }
}

// The revisions are in order of date.
pub fn Parent.after(self, revisions: [Revision]) -> Parent {
  var species = @species
  for revision in revisions {
    match revision {
      :rename(from, to) => if species == from { species = to }
      :transfer(from, to) => if species.genus == from { species.genus = to }
      :split(from, east, west) => if species == from {
        if @origin.east == @origin.west { break }
        species = if @origin.east { east } else { west }
      }
    }
  }

  Parent { ..self, species }
}

// Says whether it meets a split that its label doesn't settle.
pub fn Parent.waits(self, revisions: [Revision]) -> Bool {
  for at, revision in revisions {
    if revision is :split(from, _, _) and @after(revisions[..at]).species == from {
      if @origin.east == @origin.west { return true }
    }
  }

  false
}

pub fn Orchid.after(self, revisions: [Revision]) -> Orchid {
  Orchid { seed: @seed.after(revisions), pollen: @pollen?.after(revisions) }
}
