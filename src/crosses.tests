// Draws crosses as their parts, and writes them as a collector would. Where each one belongs is
// worked out from its parts, so the program passes only if it reads the same parts back.
import ./helpers { place, register_of }
import ./labels { Label, Role }
import ./model { Orchid, Parent, Revision }
import ./plan { Found, Plan }

table Ending    | text: Str {
  selfed        | " x self"
  sib           | " × Sib"
  cramped       | "×SELF"
  spread        | "  X  sib "
  clone_selfed  | " 'Alba' x self"
  clones        | " 'A' x 'B'"
  long_clones   | " ‘Blue Moon’ × ‘Kay’s Choice’"
  double_quoted | " x \"B\""
  bracketed     | " ('A' x 'B')"
  only_self     | "(x self)"
  squared       | " [ 'A'×sib ]"
}

type Cross = selfing(Parent, Ending) | hybrid(Parent, Parent)

fn Cross.names(self) -> List<(Role, Parent)> {
  match self {
    :selfing(parent, _) => [(:plant, parent)]
    :hybrid(seed, pollen) => [(:seed, seed), (:pollen, pollen)]
  }
}

fn Cross.label(self) -> Text {
  @names().map(((role, parent)) => parent.origin.lines("{role.prefix}origin")).join("")
}

// With no revisions, this is where the collector files it.
fn Cross.path_after(self, revisions: [Revision]) -> Text {
  match self {
    :selfing(parent, ending) =>
      Orchid { seed: parent, pollen: none }.after(revisions).species_path() + ending.text
    :hybrid(seed, pollen) => Orchid { seed, pollen }.after(revisions).species_path()
  }
}

type Revisions = List<Revision> where it.size <= 6

test "each name in a cross follows its chain or is asked about, and the rest stays as written" (
  cross: Cross,
  drawn: Revisions,
) {
  revisions = drawn.filter(revision => revision.changes_something())
  var list = ""
  for at, revision in revisions { list.add("{2000 + at}-01-01\n{revision.line()}\n") }
  found = Found { place: place("{cross.path_after([])}/1"), label: Label.parse(cross.label()) }

  plants = Plan(register_of(list), [found]).plants
  expect plants.map(plant => plant.destination.species_path()) == [cross.path_after(revisions)]
  expect plants[0].lineages.map(followed => (followed.role, followed.question is not none))
    == cross.names().map(((role, parent)) => (role, parent.waits(revisions)))
}
