import ./answers { Answer }
import ./changes { Fact }
import ./helpers { date, name, register_of }

// Returns the names along the way, and then a question mark if it stops at a split.
fn chain(
  list: Str,
  first: Str,
  facts: List<Fact> = [],
  answers: List<Answer> = [],
  cutoff: Date? = none,
) -> Text {
  lineage = follow(register_of(list), Evidence {
    role: :plant,
    first_name: name(first),
    facts,
    answers,
    ignores_changes_before: cutoff,
  })

  passed = lineage.steps.map(step => " > {step.new_name}").join("")
  "{first}{passed}{if lineage.question is none { "" } else { "?" }}"
}

test "a chain runs forward in time, within a day too" {
  list = "2000-01-01\nAus b -> Aus c\nAus a -> Aus b\n1990-01-01\nAus c -> Aus d"
  expect chain(list, "Aus a") == "Aus a > Aus b > Aus c"
  expect chain(list, "Aus c") == "Aus c > Aus d"
  expect chain(list, "Aus z") == "Aus z"
}

test "an old name can be restored" {
  expect chain("1990-01-01\nAus a -> Bus a\n2000-01-01\nBus -> Aus", "Aus a")
    == "Aus a > Bus a > Aus a"
}

test "a genus takes along all but the species that go elsewhere that day" {
  list = "2000-01-01\nAus -> Bus\nAus albus -> Cus alba"
  expect chain(list, "Aus albus f. minor") == "Aus albus f. minor > Cus alba f. minor"
  expect chain(list, "Aus Miss Joaquim") == "Aus Miss Joaquim > Bus Miss Joaquim"
}

const split_twice = """
  1990-01-01
  Aus a -> Aus a | Aus b
  2000-01-01
  Aus a -> Aus a | Aus c
  2010-01-01
  Aus -> Bus
  """

fn answered(choice: Str, role: Role = :plant) -> List<Answer> {
  [Answer { role, date: date("1990-01-01"), split_name: name("Aus a"), choice: name(choice) }]
}

test "later changes wait for a split, and an answer settles only its own" {
  expect chain(split_twice, "Aus a") == "Aus a?"
  expect chain(split_twice, "Aus a", answers: answered("Aus b")) == "Aus a > Aus b > Bus b"
  expect chain(split_twice, "Aus a", answers: answered("Aus a")) == "Aus a > Aus a?"
  expect chain(split_twice, "Aus a", answers: answered("Aus b", :seed)) == "Aus a?"
}

test "an answer overrules the label" {
  list = "1990-01-01\nAus a -> Aus a [origin: Malaya] | Aus b [origin: Borneo]"
  expect chain(list, "Aus a alba", [Fact("origin", "Borneo")], answered("Aus a alba"))
    == "Aus a alba > Aus a alba"
}

test "changes before the cutoff are ignored" {
  expect chain(split_twice, "Aus a", cutoff: date("2010-01-01")) == "Aus a > Bus a"
}

test "a plant meets each change once, even if that day's others bring it back under one" {
  list = "2000-01-01\nAus -> Bus\nBus a -> Aus b"
  expect chain(list, "Aus a") == "Aus a > Bus a > Aus b"
  expect chain(list, "Bus a") == "Bus a > Aus b > Bus b"
}

test "a genus that's called Not makes no clue of what a plant is not" {
  expect chain("2000-01-01\nAus a -> Not b | Aus c", "Aus a", [Fact("name", "Aus a")]) == "Aus a?"
}
