// Draws crosses as their parts, and writes them as a collector would. Where each one belongs is
// worked out from its parts, so the program passes only if it reads the same parts back.
import unicode
import ./helpers { after_run, place, plan_of, register_of }
import ./labels { Label, Role }
import ./model { Entry, Genus, Orchid, Parent, Revisions, Spelling }
import ./plan { Found, Plan }
import ./records { Record }

table Ending    | text: Str {
  selfed        | " x self"
  sib           | " × Sib"
  cramped       | "×SELF"
  spread        | "  X  sib "
  clone_selfed  | " 'Alba' x self"
  clones        | " 'A' x 'B'"
  long_clones   | " ‘Blue Moon’ × ‘Kay’s Choice’"
  double_quoted | " x \"B\""
  bracketed     | " ('A' x 'B')"
  only_self     | "(x self)"
  squared       | " [ 'A'×sib ]"
  named_self    | " x self 'Alba'"
  named_sib     | " 'A' × SIB  “Blue Moon”"
  named_within  | " ('A' x Self ‘Kay’s Choice’)"
}

// A small word may be part of a grex, but it may also be an epithet or a rank.
table Style   | a: Str                | b: Str {
  species     | "teres"               | "dearei"
  short       | "rex"                 | "ova"
  variety     | "rex var. Alba"       | "ova f. Alba"
  one_word    | "Pukele"              | "Noorita"
  words       | "Miss Joaquim"        | "Yip Sum Wah"
  small_word  | "Josephine van Brero" | "Prince of Orange"
  small_words | "Queen of the Night"  | "Marie de la Tour"
  accented    | "Bel été Rose"        | "Rose à Paris"
  late_word   | "Golden Star of Siam" | "Joy in Old St. Louis"
  titled      | "Dr. van Dijk"        | "Mme. de la Rue"
}

// What's written below a name, which may be a species' or a grex's.
table Below     | text: Str {
  clone         | "'V'"
  long_clone    | "‘Red Dawn’"
  double_quoted | "\"Blue Moon\""
  curly_quoted  | "“Blue Moon”"
  awarded       | "'V' AM"
}

data Epithets { a: Style, b: Style, below: Below }

fn Epithets.spelling(self) -> Spelling { Spelling { a: @a.a, b: @b.b, variety: @below.text } }

test "a name's change reaches whatever is written below it, in any style" {
  epithet = each(Style.all).a
  below =
    each(Below.all.map(below => below.text) + ["(Big Form)", "[Big Form]", "var. Alba", "f. Alba"])
  found = Found { place: place("Aus/{epithet} {below}/1") }
  plants = Plan(register_of("2000-01-01\nAus {epithet} -> Bus {epithet}"), [found]).plants
  expect plants.map(plant => plant.destination.text()) == ["Bus/{epithet} {below}/1"]
}

table Bracket | open: Str | sign: Str | close: Str {
  round       | " ("      | "x"       | ")"
  cramped     | "("       | "×"       | ")"
  squared     | "  [ "    | "X"       | " ] "
}

data Pedigree { grex: Parent, seed: Parent, pollen: Parent, bracket: Bracket }

fn Pedigree.path_after(self, revisions: [Entry], spelling: Spelling) -> Text {
  [grex, seed, pollen] = [@grex, @seed, @pollen].map(
    parent => parent.after(revisions, spelling).name
  ) else panic("three names")

  // Writing the same genus for both parents is a habit, which is kept.
  repeats_genus =
    @seed.species.genus == @pollen.species.genus and @seed.species.genus != @grex.species.genus
  is_seed_short = seed.genus() == grex.genus()
  is_pollen_short = is_seed_short and pollen.genus() == grex.genus() and not repeats_genus
  first = if is_seed_short { seed.epithet() } else { seed.text() }
  second = if is_pollen_short { pollen.epithet() } else { pollen.text() }
  parents = "{@bracket.open}{first} {@bracket.sign} {second}{@bracket.close}"
  "{grex.genus()}/{grex.epithet()}{parents}"
}

type Cross = selfing(Parent, Ending) | hybrid(Parent, Parent) | pedigree(Pedigree)

// Only a grex can have parents in brackets.
fn Cross.is_readable(self, spelling: Spelling) -> Bool {
  :pedigree(pedigree) = self else return true
  pedigree.grex.species.named(spelling).epithet()[0] is 'A'..='Z'
}

fn Cross.names(self) -> List<(Role, Parent)> {
  match self {
    :selfing(parent, _) => [(:plant, parent)]
    :hybrid(seed, pollen) => [(:seed, seed), (:pollen, pollen)]
    :pedigree(parts) => [(:seed, parts.seed), (:pollen, parts.pollen), (:plant, parts.grex)]
  }
}

fn Cross.label(self) -> Text {
  @names().map(((role, parent)) => parent.origin.lines("{role.prefix}origin")).join("")
}

// With no revisions, this is where the collector files it.
fn Cross.path_after(self, revisions: [Entry], spelling: Spelling) -> Text {
  match self {
    :selfing(parent, ending) =>
      Orchid { seed: parent, pollen: none }.path_after(revisions, spelling) + ending.text
    :hybrid(seed, pollen) => Orchid { seed, pollen }.path_after(revisions, spelling)
    :pedigree(pedigree) => pedigree.path_after(revisions, spelling)
  }
}

// How the two genera are known. If one weren't, it couldn't be told from a grex's first word.
type Source = list | new_plants | moved_plants | unreadable_plants

fn Source.neighbors(self) -> List<Found> {
  Genus.all.filter_map(genus => {
    filed_as = place("{genus.text}/z/1")
    match self {
      :list => none
      :new_plants => Found { place: filed_as }
      :unreadable_plants => Found { place: place("{genus.text}/2019/1") }
      :moved_plants => {
        kept = place("Cus/z/{genus.text}")
        Found { place: kept, record: Record { filed_as, serial: 1, whereabouts: [kept] } }
      }
    }
  })
}

test "each name in a cross follows its chain or is asked about, and the rest stays as written" (
  cross: Cross,
  epithets: Epithets,
  source: Source,
  drawn: Revisions,
) {
  spelling = epithets.spelling()
  revisions = model.loadable(drawn, spelling)
  list = model.list_of(revisions)
    + if source is :list { "1999-01-01\nAus z -> Bus z\n" } else { "" }
  found = Found {
    place: place("{cross.path_after([], spelling)}/1"),
    label: Label.parse(cross.label()),
  }

  plan = Plan(register_of(list), source.neighbors() + [found])
  expect plan.unread().has(found.place) == not cross.is_readable(spelling)
  if not cross.is_readable(spelling) { return }

  plants = plan.plants.filter(plant => plant.found == found)
  expect plants.map(plant => plant.destination.species_path())
    == [cross.path_after(revisions, spelling)]
  expect plants[0].lineages.map(followed => (followed.role, followed.question is not none))
    == cross.names().map(((role, parent)) => (role, parent.after(revisions, spelling).waits))
  expect plants[0].lineages.map(followed => copy followed.name.genus())
    == cross.names().map(((_, parent)) => parent.after(revisions, spelling).name.genus())
}

// Each way to use a name in a folder, where _ stands for it.
const uses_of_a_name: List<Text> = [
  "_", "_ x self", "_ x tricolor", "tricolor x _", "Ivy (_ x tricolor)", "Ivy (tricolor x _)",
]

test "an abbreviation that isn't a start of the folder's genus is never guessed at" {
  written_name = "{each("B.", "Arach.", "Ascda.", "Vnd.")} {each(Style.all).a}"
  found = Found { place: place("Vanda/{each(uses_of_a_name).replace("_", written_name)}/1") }
  expect Plan(register_of("2000-01-01\nVanda -> Cus"), [found]).left_alone == [found.place]
}

// The last is how a Mac may store the first.
const genus_spellings: List<Text> = ["Aërides", "AËRIDES", "Ae\u{308}rides"]

test "how a genus is capitalized or accented doesn't change where a plant belongs" {
  folder = each(uses_of_a_name + ["Bus a x _", "_ x _"])
  (ending, epithet) = (each("", "."), each("rosea", "Ivy Oei"))
  register = register_of("2000-01-01\nAërides {epithet} -> Cus {epithet}")
  spellings = [("Aërides", "Aërides"), (each(genus_spellings)[..], each(genus_spellings)[..])]
  destinations = spellings.map(((genus, repeated)) => {
    species = folder.replace("_", "{repeated}{ending} {epithet}")
    plan = Plan(register, [Found { place: place("{genus}/{species}/1") }])
    plan.plants.map(plant => unicode.name_key(plant.destination.text()))
  })

  expect destinations[1] == destinations[0]
}

table Piece   | text: Str {
  epithet     | "teres "
  grex        | "Pukele "
  small       | "van "
  genus       | "Bus "
  clone       | "'A' "
  selfed      | "self "
  letter_sign | "x "
  sign        | "×"
  open        | "("
  close       | ")"
}

// Most pieces in a row aren't a name, so these are put around a cross that is.
type Pieces = List<Piece> where it.size <= 2

fn written(pieces: [Piece]) -> Text { pieces.map(piece => piece.text).join("") }

fn without(genera: [Text], folder: Str) -> Text {
  var text = folder.replace("x", "×")
  for genus in genera { text = text.replace(genus, "") }
  text.replace(" ", "")
}

test "however oddly a cross is written, a change of genus changes nothing else in it" (
  before: Pieces,
  within: Pieces,
  after: Pieces,
  is_bracketed: Bool,
) {
  parents = "dearei {written(within)} x dearei"
  cross = if is_bracketed { "Noorita ({parents})" } else { parents }
  found = Found { place: place("Aus/{written(before)}{cross} {written(after)}/1") }
  plan = Plan(register_of("2000-01-01\nAus, Bus -> Cus\nAus dearei -> Dus dearei"), [found])
  [plant] = plan.plants else {
    expect plan.left_alone == [found.place]
    return
  }

  genera = plant.lineages.map(followed => copy followed.name.genus()) + ["Aus", "Bus"]
  expect without(genera, plant.destination.species) == without(genera, found.place.species)
}

// Returns the plants as the next run would find them.
fn after_loading(list: Str, all_found: [Found]) -> List<Found> {
  plan = plan_of(list, all_found)
  kept = plan.plants.map(plant => after_run(plant))
  (kept + all_found.filter(found => plan.left_alone.has(found.place))).sorted_by(
    found => found.place.text()
  )
}

const parent_styles: List<Text> = [
  "a", "A. a", "Bus a", "Bus Ivy Oei", "Bus (red)", "Bus van Dijk", "Bus", "self",
  "Bus x a", "B. Ivy", "Cus Ivy", "Cus (red)", "Cus x a", "C. a",
]

const lists: List<Text> = [
  "2000-01-01\nAus a -> Cus a\n",
  "2001-01-01\nBus -> Dus\n",
  "2002-01-01\nAus -> Bus\n",
]

test "whichever lists come first, every way of writing a cross ends in the same place" {
  (opening, closing) = each(("", ""), ("Noorita (", ")"))
  crosses = parent_styles.flat_map(
    seed => parent_styles.map(pollen => "{opening}{seed} x {pollen}{closing}")
  )
  filed = crosses.map(cross => Found { place: place("Aus/{cross}/1") })
  first = each(lists) + each(lists)
  all = lists.join("")
  expect after_loading(all, after_loading(first, filed)) == after_loading(all, filed)
}

test "a cross of three is reported, whatever its parents and signs, in brackets or out" {
  parents = ["teres", "V. teres", "Bus rex", "Pukele", "Pukele 'A'", "Miss Joaquim"]
  (opening, closing) = each(("", ""), ("Noorita (", ")"))
  signs = [" x ", " X ", " × ", "×"]
  (first_two, sign) = ("{each(parents)}{each(signs)}{each(parents)}", each(signs))
  filed = parents.map(third => Found {
    place: place("Vanda/{opening}{first_two}{sign}{third}{closing}/1"),
  })

  expect Plan(register_of("2000-01-01\nVanda, Bus -> Cus"), filed).left_alone
    == filed.map(found => found.place)
}

test "leaving out the genus that's implied doesn't change where a second parent goes" {
  (seed, pollen) = (each(Style.all).a, each(Style.all).b)
  (opening, closing) = each(("", ""), ("Noorita (", ")"))
  implied = if opening.is_empty() and seed[0] is 'A'..='Z' { "Aus" } else { "Bus" }
  register = register_of("2000-01-01\nAus {pollen} -> Cus {pollen}\nBus {pollen} -> Dus {pollen}")
  [short, full] = [copy pollen, "{implied} {pollen}"].map(second => {
    found = Found { place: place("Aus/{opening}Bus {seed} x {second}{closing}/1") }
    Plan(register, [found]).plants[0].destination
  }) else panic("two places")

  expect short == full
}

test "the space after an abbreviated genus or before a remark makes no difference" {
  epithet = each(Style.all).a

  // Each ~ is a space that may be left out.
  written_name = each("", "V.~", "Van.~", "Ascda.~", "Bus ")
    + epithet
    + each("", "~(alba)", "~[Big Form]", "~\{4n}", " 'A'~(pale)~(big(ish))")
  folder = each(uses_of_a_name + ["_ x _", "_ ('A' x 'B')"]).replace("_", written_name)
  register =
    register_of("2000-01-01\nVanda {epithet}, Bus {epithet} -> Cus {epithet}\nVanda -> Dus")
  [spaced, cramped] = [" ", ""].map(space => {
    plan = Plan(register, [Found { place: place("Vanda/{folder.replace("~", space)}/1") }])
    plan.plants.filter(plant => plant.moves()).map(plant => plant.destination)
  }) else panic("two plans")

  expect cramped == spaced
}

test "single quotes match whichever way they curl, in a folder, a list or a label" {
  epithet = each("King_s Ransom", "teres _Alba_", "Pukele _Kay_s Choice_", "_t Hart")
  quotes = ["'", "‘", "’"]
  [in_folder, in_rename, in_split, on_label] = [
    each(quotes),
    each(quotes),
    each(quotes),
    each(quotes),
  ].map(quote => epithet.replace("_", quote)) else panic("four spellings")
  register = register_of(
    "2000-01-01\nAus {in_rename} -> Bus {in_rename}\nBus {in_split} -> Cus {in_split} | Dus z"
  )
  (before, role) = each(("", Role.plant), ("a x Aus ", Role.pollen))
  found = Found {
    place: place("Aus/{before}{in_folder}/1"),
    label: Label.parse("{role.prefix}name: Cus {on_label}"),
  }

  expect Plan(register, [found]).plants.flat_map(plant => plant.lineages).last()?.name.text()
    == "Cus {in_split}"
}

// Returns where the plant goes, or nothing if it's reported.
fn destinations(list: Str, path: Str) -> List<Text> {
  plants = plan_of(list, [Found { place: place("{path}/1") }]).plants
  plants
    .filter(plant => not plant.lineages.is_empty())
    .map(plant => plant.destination.species_path())
}

// Undeclared, the first would be reported, the second taken for Vanda and the last for a title.
const abbreviations: List<Text> = ["Bs.", "V.", "Col."]
const transfers = "2000-01-01\nVanda -> Cus\nBus -> Dus\n"

test "in a parent, a declared abbreviation is read as if its genus were written out" {
  (short, genus) = (each(abbreviations), each("Bus", "Vanda"))
  epithet = each("teres", "Miss Joaquim", "van Dijk", "×boumaniae")
  cross = each("_ x a", "a x _", "_ x _", "Bus Ivy x _", "Vanda Ivy x _", "_ x B. a")
  path = each("Vanda/#", "Vanda/Ivy (#)").replace("#", cross)
  typed = each("{short} ", "{short.upper_ascii()}")
  list = "{transfers}{short} = {genus}"
  expect destinations(list, path.replace("_", typed + epithet))
    == destinations(list, path.replace("_", "{genus} {epithet}"))
}

test "elsewhere, a declared abbreviation counts only if it stands for the folder's genus" {
  short = each(abbreviations)
  folder =
    each("_ teres", "_ Ivy", "_ x boumaniae", "_ Ivy x self", "_ Ivy ('A' x 'B')", "_ Ivy (a x b)")
  path = "Vanda/{folder.replace("_", short)}"
  expect destinations("{transfers}{short} = Vanda", path)
    == destinations(transfers, "Vanda/{folder.replace("_", "Vanda")}")
  expect destinations("{transfers}{short} = Bus", path) == destinations(transfers, path)
}

test "a declared abbreviation alone respells nothing, and isn't found within a name" {
  expect destinations("Bs. = Bus", "Vanda/Bs.a×Bs. b") == ["Vanda/Bs.a×Bs. b"]
  expect destinations("{transfers}V. = Bus\nF. = Bus\nSt. = Bus", "Vanda/V.K. St. Louis x a f. b")
    == ["Cus/V.K. St. Louis x a f. b"]
}

const declaring_lists: List<Text> = [
  "2000-01-01\nAus -> Cus\n",
  "A. = Dus\n",
  "Bs. = Bus\n",
  "As. = Aus\n",
  "E. = Eus\n",
]

test "an abbreviation may make a cross readable or unreadable, and may come in any list" {
  parents = ["a", "A. a", "Au. a", "Bs. a", "A. (red)", "Bus x a", "Eus (red)", "E. Ivy"]
  (opening, closing) = each(("", ""), ("As. Noorita (", ")"))
  filed = parents.flat_map(seed => {
    parents.map(pollen => Found { place: place("Aus/{opening}{seed} x {pollen}{closing}/1") })
  })

  first = declaring_lists.filter(_ => each(false, true)).join("")
  all = declaring_lists.join("")
  expect after_loading(all, after_loading(first, filed)) == after_loading(all, filed)
}

test "a name that begins with a signed genus is reported, wherever it's used" {
  signed = each("×", "× ", "x ", "X ") + each("Aranda", "Bus", "Vanda", "Ascda.")
  folder = each(uses_of_a_name + ["_ (a x b)", "_ ('A' x 'B')", "Bus Ivy x _"])
  for style in Style.all {
    expect destinations(transfers, "Vanda/{folder.replace("_", "{signed} {style.a}")}").is_empty()
  }
}

test "a parent that's unknown is reported, whatever the other is" {
  cross = each("_ x #", "# x _", "Ivy (_ × #)", "Ivy [# X _]")
    .replace("_", each("unknown", "Unknown", "UNKNOWN"))
    .replace("#", each("teres", "Pukele", "Bus rex", "Bus Ivy", "×boumaniae", "unknown"))
  expect destinations(transfers, "Vanda/{cross}").is_empty()
}

test "a name that only looks like one of those still follows its genus" {
  similar = each("×boumaniae 'Big'", "×Boumaniae", "Unknown Soldier", "Self Portrait 'A'")
  folder = each(uses_of_a_name + ["unknown", "unknown x self"]).replace("_", similar)
  expect destinations(transfers, "Vanda/{folder}") == ["Cus/{folder}"]
}
