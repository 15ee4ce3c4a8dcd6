// Takes one plant through several runs, to see which of its evidence still counts.
import ./answers { Answer }
import ./replies { Reply }
import ./helpers { after_run, date, name, place, planned }
import ./labels { Label, Role }
import ./plan { Found, Plant }

// A new plant that has this name, or that has a parent with it. `lines` are about that name.
fn filed(first: Str, role: Role, lines: [Text]) -> Found {
  species: Text = match role {
    :plant => first
    :seed => "{first} x Zus z"
    :pollen => "Zus z x {first}"
  }

  Found { place: place("Aus/{species}/1"), label: label_of(role, lines) }
}

fn label_of(role: Role, lines: [Text]) -> Label {
  Label.parse(lines.map(line => "{role.prefix}{line}\n").join(""))
}

// Returns the name that the chain ends at, and a ? if the owner is asked.
fn Plant.outcome(self, role: Role) -> Text {
  chain = @lineages.first_where(followed => followed.role == role) else panic("no such role")
  "{chain.name}{if chain.question is none { "" } else { "?" }}"
}

// `tail` is what the plant has after the name that's split, and `new_tail` is what an older list
// makes of that.
table Arrival | split: Str | other: Str     | tail: Str | new_tail: Str {
  reranked    | "Aus a"    | "Aus n"        | " var. v" | " f. v"
  sunk        | "Aus a"    | "Aus n"        | " var. v" | ""
  cloned      | "Aus a"    | "Bus n var. n" | " 'A'"    | " var. w 'A'"
  genus       | "Aus"      | "Bus"          | " alba"   | " albiflora"
  grex        | "Aus Tan"  | "Aus Tan Chay" | " 'A'"    | " 'B'"
  nested      | "Aus a"    | "Aus a var. v" | " var. v" | " f. v"
  nested_sunk | "Aus a"    | "Aus a var. v" | " var. v" | ""
}

fn Arrival.list(self) -> Text {
  "2000-01-01\n{@split} -> {@split} [origin: Java] | {@other} [origin: Borneo]\n"
}

fn Arrival.older_list(self) -> Text { "1990-01-01\n{@split}{@tail} -> {@split}{@new_tail}\n" }

const origins: List<Text> = ["", "origin: Java", "origin: Borneo"]

test "an answer picks the same one of a split's names, however the plant comes to arrive" {
  (arrival, role) = (each(Arrival.all), each(Role.all))
  picked = each(arrival.split, arrival.other)
  ways = [(arrival.list(), arrival.tail), (arrival.list() + arrival.older_list(), arrival.new_tail)]
  (list, tail) = each(ways)
  found = filed("{arrival.split}{arrival.tail}", role, [each(origins)])
  answer = Reply { name: "{picked}{tail}" }.resolve(planned(list, found).lineages)

  (later_list, later_tail) = each(ways)
  expect planned(later_list, after_run(planned(list, found, [answer]))).outcome(role)
    == "{picked}{later_tail}"
}

test "so does one that an earlier version saved, unless it could mean either" {
  (arrival, role) = (each(Arrival.all), each(Role.all))
  picked = each(arrival.split, arrival.other)
  saved = Answer {
    role,
    date: date("2000-01-01"),
    split_name: name(arrival.split),
    choice: name("{picked}{arrival.tail}"),
  }

  found = filed("{arrival.split}{arrival.tail}", role, [each(origins)])
  answered = planned(arrival.list(), found, [saved])
  expect answered.outcome(role) == "{picked}{arrival.tail}"
  expect planned(arrival.list() + arrival.older_list(), after_run(answered)).outcome(role)
    == if arrival is :nested | :nested_sunk {
      "{arrival.split}{arrival.new_tail}?"
    } else {
      "{picked}{arrival.new_tail}"
    }
}

test "if a corrected split lacks the name that was answered, the label still doesn't decide" {
  role = each(Role.all)
  list = Arrival.reranked.list()
  misspelled = list.replace("Aus n", "Aus m")
  found = filed("Aus a", role, [each(origins)])
  answer = Reply { name: "Aus m" }.resolve(planned(misspelled, found).lineages)
  expect planned(list, after_run(planned(misspelled, found, [answer]))).outcome(role) == "Aus a?"
}

// Each _ is a space, of any kind.
const spellings: List<Text> = [
  "Bus_×b",
  "Bus_×_b",
  "Bus_x_b",
  "Bus_X_B",
  "Bus_x_b_var._c",
  "Bus_x_xanthina",
  "Bus_xanthina",
  "Bus_×_b_‘Kay’s’",
  "Bus_x_e\u{301}lan",
  "Bus_Miss_Joaquim",
]

test "a label may spell a name in any way that a list can, and in any case" {
  (spelled, role) = (each(spellings).replace("_", each(" ", " \t", "\u{a0}")), each(Role.all))
  listed = each(copy spelled, name(spelled).text())
  written = each(copy spelled, spelled.lower_ascii(), spelled.upper_ascii())
  found = filed("Aus a f. v", role, ["name: {written}{each("", " f. v")}"])
  expect planned("2000-01-01\nAus a -> {listed} | Aus n", found).outcome(role)
    == "{name(listed)} f. v"

  // Nor can its spelling get it past a clue that rules it out.
  expect planned("2000-01-01\nAus a -> Aus a | Aus n [name: not {listed}]", found).outcome(role)
    == "Aus a f. v?"
}

table Listed  | text: Str {
  away        | "1970-01-01\nAus a -> Bus a\n"
  back        | "1980-01-01\nBus a -> Aus a\n"
  reranked    | "1985-01-01\nAus a var. v -> Aus a f. v\n"
  restored    | "1986-01-01\nAus a f. v -> Aus a var. v\n"
  older_split | "1990-01-01\nAus a -> Aus a [leaf: flat] | Aus z\n"
  split       | "2000-01-01\nAus a -> Aus m [lip: red] | Aus n [origin: Borneo] [lip: not red; leaf: flat]\n"
}

fn list_of(lists: [Listed]) -> Text { lists.map(listed => listed.text).join("") }

table Line      | text: Str {
  borneo        | "origin: Borneo"
  java          | "origin: Java"
  red           | "lip: red"
  white         | "lip: white"
  vague         | "lip: unknown"
  flat          | "leaf: flat"
  named         | "name: Aus n"
  variety       | "name: Aus n var. v"
  other_variety | "name: Aus m var. v"
  other_form    | "name: Aus m f. v"
}

type Lines = List<Line> where it.size <= 3

fn Found.relabeled(self, role: Role, lines: [Line]) -> Found {
  Found { ..self, label: label_of(role, lines.map(line => copy line.text)) }
}

test "whatever its label has said before, lists leave a plant the same together or one at a time" (
  role: Role,
  labels: [Lines; 3],
  is_withdrawn: Bool,
  lists: [Listed; 6],
) {
  var found = filed("Aus a var. v", role, [])
  for lines in labels[..2] {
    found = after_run(planned(Listed.split.text, found.relabeled(role, lines)))
  }

  start = found.relabeled(role, labels[2])
  var loaded: List<Listed> = if is_withdrawn { [] } else { [:split] }
  found = start
  for listed in lists {
    loaded.push(listed)
    found = after_run(planned(list_of(loaded), found))
    expect found == after_run(planned(list_of(loaded), start))
  }
}

test "a lost line counts again at its split, unless any run has found the label against it" {
  role = each(Role.all)
  cases: List<(List<Line>, List<Line>, Bool)> = [
    ([:borneo], [], true),
    ([:borneo], [:named], true),
    ([:variety], [:borneo], true),
    ([:white, :flat], [:white, :vague], true),
    ([:borneo], [:java], false),
    ([:borneo], [:red], false),
    ([:borneo], [:red, :named], false),
    ([:named], [:other_variety], false),
    ([:white, :flat], [:vague], false),
  ]
  (settling, meanwhile, still_counts) = each(cases)
  split = Listed.split.text
  detour = each(copy split, "", list_of([:away, :split]), list_of([:older_split, :split]))
  var found = after_run(planned(split, filed("Aus a var. v", role, []).relabeled(role, settling)))
  if each(false, true) {
    found = after_run(planned(detour, found.relabeled(role, [])))
  }

  found = after_run(planned(detour, found.relabeled(role, meanwhile)))

  // A label can't point to another name of a split that's withdrawn.
  is_unopposed = detour.is_empty() and not (meanwhile is [:java] | [:vague])
  expected = if still_counts or is_unopposed {
    "Aus n var. v"
  } else if detour == split and meanwhile is [:red] | [:other_variety] {
    "Aus m var. v"
  } else {
    "Aus a var. v?"
  }

  expect planned(split, found.relabeled(role, [])).outcome(role) == expected
}

test "correcting the line that last settled a split reopens it, though another once agreed" {
  var found = filed("Aus a", :plant, [])
  labels: List<List<Line>> = [[:named], [:borneo], [:java], []]
  expect labels.map(lines => {
    plant = planned(Listed.split.text, found.relabeled(:plant, lines))
    found = after_run(plant)
    plant.outcome(:plant)
  }) == ["Aus n", "Aus n", "Aus a?", "Aus a?"]
}
