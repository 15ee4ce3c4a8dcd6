// Takes one plant through several runs, to see which of its label's old lines still count.
import ./helpers { after_run, filed, fresh, label_of, outcome, planned }
import ./model { Origin }
import ./plan { Found }

test "a split stays settled just while each field that settled it is unchanged or gone" {
  list = "2000-01-01\nAus a -> Aus a | Aus b [lip: red; scent: none]"
  (folder, role) = each(("a", Role.plant), ("a x z", Role.seed), ("z x a", Role.pollen))
  settled =
    planned(list, fresh("Aus/{folder}/1", "{role.prefix}lip: red\n{role.prefix}scent: none"))

  var rewritten = "", is_contradicted = false
  writer = each(Role.all)
  for (field, value) in [("lip", "red"), ("scent", "none")] {
    (has_old, has_new) = (each(false, true), each(false, true))
    if has_new { rewritten.add("{writer.prefix}{field}: other\n") }
    if has_old { rewritten.add("{writer.prefix}{field}: {value}\n") }
    if writer == role and has_new and not has_old { is_contradicted = true }
  }

  plant = planned(list, Found { ..after_run(settled), label: Label.parse(rewritten) })
  expect plant.destination.species
    == if is_contradicted { folder } else { folder.replace("a", "b") }
  expect plant.lineages.any(followed => followed.question is not none) == is_contradicted
}

const older_split = "1990-01-01\nAus a -> Aus a | Aus z\n"
const sided_split = "2000-01-01\nAus a -> Aus east [origin: east] | Aus west [origin: west]\n"

test "a line that settled a split counts once it's removed, until the label speaks again" {
  var found = fresh("Aus/a/1"), side: Text = "a"
  for _ in 0..3 {
    list = each("", sided_split, older_split + sided_split)
    origin = Origin { east: each(false, true), west: each(false, true) }
    side = match (list == sided_split, origin.east, origin.west) {
      (true, true, false) => "east"
      (true, false, true) => "west"
      (_, false, false) => side
      else => "a"
    }

    found.label = Label.parse(origin.lines("origin"))
    plant = planned(list, found)
    expect plant.destination.species == if list == sided_split { side } else { "a" }
    found = after_run(plant)
  }
}

// Returns the species folder that a plant is in after each label, and a ? if it's asked about.
fn folders_with(list: Str, first: Str, labels: [Text]) -> List<Text> {
  var found = fresh("Aus/{first}/1")
  labels.map(label => {
    found.label = Label.parse(label)
    plant = planned(list, found)
    found = after_run(plant)

    is_asked = plant.lineages.any(followed => followed.question is not none)
    "{plant.destination.species}{if is_asked { "?" } else { "" }}"
  })
}

test "a split that not settled stays settled until a line has what it rules out" {
  list = "2000-01-01\nAus a -> Aus a | Aus b [lip: not red; scent: none]"
  (folder, role) = each(("a", Role.plant), ("a x z", Role.seed), ("z x a", Role.pollen))
  (lip, scent) = ("{role.prefix}lip", "{role.prefix}scent")
  settling = "{lip}: white\n{scent}: none"
  edited = each("", "{lip}: white", "{lip}: green", "{lip}: not red", "{scent}: none")
  contradicting = each("{lip}: red", "{lip}: white\n{lip}: dark red\n{scent}: none")
  settled = folder.replace("a", "b")
  expect folders_with(list, folder, [settling, edited, edited, contradicting, ""])
    == [settled, settled, settled, "{folder}?", "{folder}?"]
}

test "a plant follows its label from one side of a not to the other" {
  list = "2000-01-01\nAus a -> Aus b [origin: Borneo] | Aus c [origin: not Borneo]"
  expect folders_with(list, "a", ["origin: Borneo", "origin: Java", "", "origin: Borneo"])
    == ["b", "c", "c", "b"]
}

test "a remembered clue isn't taken to fit another name's not" {
  clue = each("origin: not Borneo", "origin: Bali")
  list = "2000-01-01\nAus a -> Aus b [{clue}] | Aus c [origin: not Java]"
  expect folders_with(list, "a", ["origin: Java\norigin: Bali", "", ""]) == ["b", "b", "b"]
}

test "a name line may be rewritten after a not has settled a split by it" {
  list = "2000-01-01\nAus a -> Aus a | Aus b [name: not alba]\n2010-01-01\nAus b -> Aus alba"
  expect folders_with(list, "a", ["name: Aus a alba", "name: Aus a", "name: Aus alba"])
    == ["a?", "alba", "alba"]
}

test "a vague line ends a remembered not for good, unless another line fits" {
  field = each("lip", "name")
  list = "2000-01-01\nAus a -> Aus a | Aus b [{field}: not red]"
  (folder, role) = each(("a", Role.plant), ("a x z", Role.seed), ("z x a", Role.pollen))
  fitting = "{role.prefix}{field}: white\n"
  vague = "{role.prefix}{field}: {each("unknown", "n/a", "white?", "-", "not pink")}\n"
  settled = folder.replace("a", "b")
  expect folders_with(list, folder, [fitting, vague + fitting, "", vague, ""])
    == [settled, settled, settled, "{folder}?", "{folder}?"]
}

table Listed  | text: Str {
  away        | "1970-01-01\nAus a -> Bus a\n"
  back        | "1980-01-01\nBus a -> Aus a\n"
  reranked    | "1985-01-01\nAus a var. v -> Aus a f. v\n"
  restored    | "1986-01-01\nAus a f. v -> Aus a var. v\n"
  older_split | "1990-01-01\nAus a -> Aus a [leaf: flat] | Aus z\n"
  split       | "2000-01-01\nAus a -> Aus m [lip: red] | Aus n [origin: Borneo] [lip: not red; leaf: flat]\n"
}

fn list_of(lists: [Listed]) -> Text { lists.map(listed => listed.text).join("") }

table Line      | text: Str {
  borneo        | "origin: Borneo"
  java          | "origin: Java"
  red           | "lip: red"
  white         | "lip: white"
  vague         | "lip: unknown"
  flat          | "leaf: flat"
  named         | "name: Aus n"
  variety       | "name: Aus n var. v"
  other_variety | "name: Aus m var. v"
  other_form    | "name: Aus m f. v"
}

type Lines = List<Line> where it.size <= 3

fn Found.relabeled(self, role: Role, lines: [Line]) -> Found {
  Found { ..self, label: label_of(role, lines.map(line => copy line.text)) }
}

test "a lost line counts again at its split, unless any run has found the label against it" {
  role = each(Role.all)
  cases: List<(List<Line>, List<Line>, Bool)> = [
    ([:borneo], [], true),
    ([:borneo], [:named], true),
    ([:variety], [:borneo], true),
    ([:white, :flat], [:white, :vague], true),
    ([:borneo], [:java], false),
    ([:borneo], [:red], false),
    ([:borneo], [:red, :named], false),
    ([:named], [:other_variety], false),
    ([:white, :flat], [:vague], false),
  ]
  (settling, meanwhile, still_counts) = each(cases)
  split = Listed.split.text
  detour = each(copy split, "", list_of([:away, :split]), list_of([:older_split, :split]))
  var found = after_run(planned(split, filed("Aus a var. v", role, []).relabeled(role, settling)))
  if each(false, true) {
    found = after_run(planned(detour, found.relabeled(role, [])))
  }

  found = after_run(planned(detour, found.relabeled(role, meanwhile)))

  // A label can't point to another name of a split that's withdrawn.
  is_unopposed = detour.is_empty() and not (meanwhile is [:java] | [:vague])
  expected = if still_counts or is_unopposed {
    "Aus n var. v"
  } else if detour == split and meanwhile is [:red] | [:other_variety] {
    "Aus m var. v"
  } else {
    "Aus a var. v?"
  }

  expect outcome(planned(split, found.relabeled(role, [])), role) == expected
}

test "correcting the line that last settled a split reopens it, though another once agreed" {
  var found = filed("Aus a", :plant, [])
  labels: List<List<Line>> = [[:named], [:borneo], [:java], []]
  expect labels.map(lines => {
    plant = planned(Listed.split.text, found.relabeled(:plant, lines))
    found = after_run(plant)
    outcome(plant, :plant)
  }) == ["Aus n", "Aus n", "Aus a?", "Aus a?"]
}

test "whatever its label has said before, lists leave a plant the same together or one at a time" (
  role: Role,
  labels: [Lines; 3],
  is_withdrawn: Bool,
  lists: [Listed; 6],
) {
  var found = filed("Aus a var. v", role, [])
  for lines in labels[..2] {
    found = after_run(planned(Listed.split.text, found.relabeled(role, lines)))
  }

  start = found.relabeled(role, labels[2])
  var loaded: List<Listed> = if is_withdrawn { [] } else { [:split] }
  found = start
  for listed in lists {
    loaded.push(listed)
    found = after_run(planned(list_of(loaded), found))
    expect found == after_run(planned(list_of(loaded), start))
  }
}
