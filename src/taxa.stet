// The names that a species folder stands for, and how it's spelled once they have changed.
import ./labels { Role }
import ./names { Name }

// A name in a folder's name, and whether the owner writes its genus even where that's implied.
pub data Mention { name: Name, repeats_genus: Bool }

pub data Parents { seed: Mention, sign: Text, pollen: Mention }

// `genus` is the folder that the hybrid is filed in. It follows the parent that has that genus, and
// if neither has, as with Aranda, it's the plant's own.
pub data Hybrid { genus: Name, genus_owner: Role, parents: Parents }

// A grex with its parents in brackets. `opening` and `closing` are those, spaced as they were.
pub data Pedigree { grex: Mention, opening: Text, parents: Parents, closing: Text }

pub type Taxon =
  | species(Mention)
  // A cross within one species or grex, and all that the owner wrote after its name.
  | selfing(Mention, rest: Text)
  | hybrid(Hybrid)
  | pedigree(Pedigree)

// Returns the names in it that the changes can reach.
pub fn Taxon.names(self) -> List<(Role, Name)> {
  match self {
    :species(species) | :selfing(species, _) => [(:plant, species.name)]
    :hybrid(hybrid) if hybrid.genus_owner is :plant =>
      hybrid.parents.names() + [(:plant, hybrid.genus)]
    :hybrid(hybrid) => hybrid.parents.names()
    :pedigree(pedigree) => pedigree.parents.names() + [(:plant, pedigree.grex.name)]
  }
}

fn Parents.names(self) -> List<(Role, Name)> { [(:seed, @seed.name), (:pollen, @pollen.name)] }

// Returns the taxon with these names, in the order of `names()`.
pub fn Taxon.renamed(self, given: [Name]) -> Taxon {
  require given.size == @names().size
  claim result.names().map(((_, name)) => name) == given
  claim (result == self) == (given == @names().map(((_, name)) => name))
  claim every genus: Text {
    every species: Text {
      result.is_written_as(given, genus, species) == @is_written_as(given, genus, species)
        and result.is_written_under(given, genus, species)
          == @is_written_under(given, genus, species)
    }
  }

  var taxon = self
  match edit taxon {
    :species(species) | :selfing(species, _) => species.name = given[0]
    :hybrid(hybrid) => {
      hybrid.parents.rename(given[0], given[1])
      if hybrid.genus_owner is :plant { hybrid.genus = given[2] }
    }
    :pedigree(pedigree) => {
      pedigree.parents.rename(given[0], given[1])
      pedigree.grex.name = given[2]
    }
  }

  taxon
}

fn Parents.rename(edit self, seed: Name, pollen: Name) {
  @seed.name = seed
  @pollen.name = pollen
}

// A name is written in full, or without its genus where that's the folder's.
spec fn spellings(name: Name, genus: Str) -> [[u8]] {
  if name.words[0] == genus { [name.text(), name.epithet()] } else { [name.text()] }
}

// A second parent with no genus would be read as having the first's.
spec fn cross_spellings(seed: Name, sign: Str, pollen: Name, genus: Str) -> [[u8]] {
  seconds = if seed.words[0] == genus { spellings(pollen, genus) } else { [pollen.text()] }
  spellings(seed, genus).flat_map(first => seconds.map(second => first + " " + sign + " " + second))
}

// The folders have these names, in the order of `names()`, and all else is as the owner wrote it.
pub spec fn Taxon.is_written_as(self, given: [Name], genus: Str, species: Str) -> Bool {
  opaque
  given.size == @names().size and match self {
    :species(_) => genus == given[0].words[0] and spellings(given[0], genus).has(species)
    :selfing(_, rest) => genus == given[0].words[0]
      and any selfed in spellings(given[0], genus) { species == selfed + rest }
    :hybrid(hybrid) => {
      owner = match hybrid.genus_owner {
        :seed => given[0]
        :pollen => given[1]
        :plant => given[2]
      }

      genus == owner.words[0]
        and cross_spellings(given[0], hybrid.parents.sign, given[1], genus).has(species)
    }
    :pedigree(pedigree) => genus == given[2].words[0] and any grex in spellings(given[2], genus) {
      any parents in cross_spellings(given[0], pedigree.parents.sign, given[1], genus) {
        species == grex + pedigree.opening + parents + pedigree.closing
      }
    }
  }
}

// Returns the names of the genus folder and the species folder.
pub fn Taxon.folders(self) -> (Text, Text) {
  claim @is_written_as(@names().map(((_, name)) => name), result.0, result.1)

  match self {
    :species(species) => species.folders("")
    :selfing(selfed, rest) => selfed.folders(rest)
    :hybrid(hybrid) => {
      genus = match hybrid.genus_owner {
        :plant => hybrid.genus.genus()
        :seed => hybrid.parents.seed.name.genus()
        :pollen => hybrid.parents.pollen.name.genus()
      }

      (genus, hybrid.parents.spelled_in(genus))
    }
    :pedigree(pedigree) => {
      parents = pedigree.parents.spelled_in(pedigree.grex.name.genus())
      pedigree.grex.folders("{pedigree.opening}{parents}{pedigree.closing}")
    }
  }
}

// The species folder is as `is_written_as` has it, but for a genus that the parents have decided.
pub spec fn Taxon.is_written_under(self, given: [Name], genus: Str, species: Str) -> Bool {
  opaque
  given.size == @names().size and match self {
    :species(_) | :selfing(_, _) => false
    :hybrid(hybrid) => cross_spellings(given[0], hybrid.parents.sign, given[1], genus).has(species)
    :pedigree(pedigree) => any grex in spellings(given[2].with_genus(genus), genus) {
      any parents in cross_spellings(given[0], pedigree.parents.sign, given[1], genus) {
        species == grex + pedigree.opening + parents + pedigree.closing
      }
    }
  }
}

// Returns the name of the species folder, in a genus that the parents have decided.
pub fn Taxon.folder_under(self, genus: Str) -> Text {
  claim @is_written_under(@names().map(((_, name)) => name), genus, result)

  match self {
    :species(_) | :selfing(_, _) => panic("only a plant with two parents gets its genus from them")
    :hybrid(hybrid) => hybrid.parents.spelled_in(genus)
    :pedigree(pedigree) => {
      grex = Mention { ..pedigree.grex, name: pedigree.grex.name.with_genus(genus) }
      "{grex.spelled_in(genus)}{pedigree.opening}{pedigree.parents.spelled_in(genus)}{pedigree.closing}"
    }
  }
}

fn Parents.spelled_in(self, genus: Str) -> Text {
  is_under_seed = genus == @seed.name.genus()
  pollen = if is_under_seed { @pollen.spelled_in(genus) } else { @pollen.name.text() }
  "{@seed.spelled_in(genus)} {@sign} {pollen}"
}

fn Mention.folders(self, rest: Str) -> (Text, Text) {
  (@name.genus(), @spelled_in(@name.genus()) + rest)
}

fn Mention.spelled_in(self, implied_genus: Str) -> Text {
  if @repeats_genus or @name.genus() != implied_genus { @name.text() } else { @name.epithet() }
}
