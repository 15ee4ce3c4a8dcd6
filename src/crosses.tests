// Draws crosses as their parts, and writes them as a collector would. Where each one belongs is
// worked out from its parts, so the program passes only if it reads the same parts back.
import ./helpers { place, register_of }
import ./labels { Label, Role }
import ./model { Genus, Orchid, Parent, Revision, Spelling }
import ./plan { Found, Plan }
import ./records { Record }

table Ending    | text: Str {
  selfed        | " x self"
  sib           | " × Sib"
  cramped       | "×SELF"
  spread        | "  X  sib "
  clone_selfed  | " 'Alba' x self"
  clones        | " 'A' x 'B'"
  long_clones   | " ‘Blue Moon’ × ‘Kay’s Choice’"
  double_quoted | " x \"B\""
  bracketed     | " ('A' x 'B')"
  only_self     | "(x self)"
  squared       | " [ 'A'×sib ]"
}

// A small word may be part of a grex, but it may also be an epithet or a rank.
table Style   | a: Str                | b: Str {
  species     | "teres"               | "dearei"
  short       | "rex"                 | "ova"
  variety     | "rex var. Alba"       | "ova f. Alba"
  one_word    | "Pukele"              | "Noorita"
  words       | "Miss Joaquim"        | "Yip Sum Wah"
  small_word  | "Josephine van Brero" | "Prince of Orange"
  small_words | "Queen of the Night"  | "Marie de la Tour"
  accented    | "Bel été Rose"        | "Rose à Paris"
  late_word   | "Golden Star of Siam" | "Joy in Old St. Louis"
  titled      | "Dr. van Dijk"        | "Mme. de la Rue"
}

data Epithets { a: Style, b: Style }

fn Epithets.spelling(self) -> Spelling { Spelling { a: @a.a, b: @b.b } }

type Cross = selfing(Parent, Ending) | hybrid(Parent, Parent)

fn Cross.names(self) -> List<(Role, Parent)> {
  match self {
    :selfing(parent, _) => [(:plant, parent)]
    :hybrid(seed, pollen) => [(:seed, seed), (:pollen, pollen)]
  }
}

fn Cross.label(self) -> Text {
  @names().map(((role, parent)) => parent.origin.lines("{role.prefix}origin")).join("")
}

// With no revisions, this is where the collector files it.
fn Cross.path_after(self, revisions: [Revision], spelling: Spelling) -> Text {
  match self {
    :selfing(parent, ending) =>
      Orchid { seed: parent, pollen: none }.after(revisions).species_path(spelling) + ending.text
    :hybrid(seed, pollen) => Orchid { seed, pollen }.after(revisions).species_path(spelling)
  }
}

// How the two genera are known. If one weren't, it couldn't be told from a grex's first word.
type Source = list | new_plants | moved_plants | unreadable_plants

fn Source.neighbors(self) -> List<Found> {
  Genus.all.filter_map(genus => {
    filed_as = place("{genus.text}/z/1")
    match self {
      :list => none
      :new_plants => Found { place: filed_as }
      :unreadable_plants => Found { place: place("{genus.text}/2019/1") }
      :moved_plants => {
        kept = place("Cus/z/{genus.text}")
        Found { place: kept, record: Record { filed_as, serial: 1, whereabouts: [kept] } }
      }
    }
  })
}

type Revisions = List<Revision> where it.size <= 6

test "each name in a cross follows its chain or is asked about, and the rest stays as written" (
  cross: Cross,
  epithets: Epithets,
  source: Source,
  drawn: Revisions,
) {
  revisions = drawn.filter(revision => revision.changes_something())
  spelling = epithets.spelling()

  var list = if source is :list { "1999-01-01\nAus z -> Bus z\n" } else { "" }
  for at, revision in revisions { list.add("{2000 + at}-01-01\n{revision.line(spelling)}\n") }
  found = Found {
    place: place("{cross.path_after([], spelling)}/1"),
    label: Label.parse(cross.label()),
  }

  plants = Plan(register_of(list), source.neighbors() + [found]).plants
    .filter(plant => plant.found == found)
  expect plants.map(plant => plant.destination.species_path())
    == [cross.path_after(revisions, spelling)]
  expect plants[0].lineages.map(followed => (followed.role, followed.question is not none))
    == cross.names().map(((role, parent)) => (role, parent.waits(revisions)))
  expect plants[0].lineages.map(followed => copy followed.name.genus())
    == cross.names().map(((_, parent)) => copy parent.after(revisions).species.genus.text)
}
