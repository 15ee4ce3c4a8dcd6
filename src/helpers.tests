// Helpers that several modules' tests share.
import time { Date }
import ./answers { Answer }
import ./changes
import ./glossary { Glossary }
import ./labels { Label, Role }
import ./names { Name }
import ./places { Place }
import ./plan { Found, Plan, Plant }
import ./records { Record }
import ./register { Register }

pub fn name(text: Str) -> Name { Name.parse(text) else panic("not a name") }

pub fn date(text: Str) -> Date { Date.parse(text) else panic("not a date") }

pub fn place(path: Str) -> Place { Place.parse(path) else panic("not a plant's path") }

pub fn register_of(list: Str) -> Register {
  var register = Register.new()
  for change in changes.parse_list(list, :any_version).changes { register.add(change) }
  register
}

pub fn glossary_of(list: Str) -> Glossary {
  Glossary(changes.parse_list(list, :any_version).declarations)
}

pub fn plan_of(
  list: Str,
  all_found: [Found],
  new_answers: Map<Place, List<Answer>> = Map(),
) -> Plan {
  Plan(register_of(list), all_found, new_answers: new_answers, glossary: glossary_of(list))
}

// Plans a plant that's alone in its collection.
pub fn planned(list: Str, found: Found, given: List<Answer> = []) -> Plant {
  plan_of(list, [found], Map.of_pairs([(found.place, given)])).plants[0]
}

// A plant that no run has seen.
pub fn fresh(path: Str, label: Str = "") -> Found {
  Found { place: place(path), label: Label.parse(label) }
}

// Returns the plant as the next run would find it.
pub fn after_run(plant: Plant) -> Found {
  record = Record { ..plant.record, whereabouts: [plant.destination] }
  Found { ..plant.found, place: plant.destination, record }
}

// A new plant that has this name, or that has a parent with it. `lines` are about that name.
pub fn filed(first: Str, role: Role, lines: [Text]) -> Found {
  species: Text = match role {
    :plant => first
    :seed => "{first} x Zus z"
    :pollen => "Zus z x {first}"
  }

  Found { place: place("Aus/{species}/1"), label: label_of(role, lines) }
}

pub fn label_of(role: Role, lines: [Text]) -> Label {
  Label.parse(lines.map(line => "{role.prefix}{line}\n").join(""))
}

// Returns the name that the chain ends at, and a ? if the owner is asked.
pub fn outcome(plant: Plant, role: Role) -> Text {
  chain = plant.lineages.first_where(followed => followed.role == role) else panic("no such role")
  "{chain.name}{if chain.question is none { "" } else { "?" }}"
}
