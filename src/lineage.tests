import ./answers { Answer }
import ./helpers { date, name, register_of }

// Returns the names along the way, and then a question mark if it stops at a split.
fn chain(list: Str, first: Str, evidence: Evidence = Evidence { role: :plant }) -> Text {
  lineage = follow(register_of(list), name(first), evidence)
  passed = lineage.steps.map(step => " > {step.new_name}").join("")
  "{first}{passed}{if lineage.question is none { "" } else { "?" }}"
}

test "a chain runs forward in time, within a day too" {
  list = "2000-01-01\nAus b -> Aus c\nAus a -> Aus b\n1990-01-01\nAus c -> Aus d"
  expect chain(list, "Aus a") == "Aus a > Aus b > Aus c"
  expect chain(list, "Aus c") == "Aus c > Aus d"
  expect chain(list, "Aus z") == "Aus z"
}

test "an old name can be restored" {
  expect chain("1990-01-01\nAus a -> Bus a\n2000-01-01\nBus -> Aus", "Aus a")
    == "Aus a > Bus a > Aus a"
}

test "a genus takes along all but the species that go elsewhere that day" {
  list = "2000-01-01\nAus -> Bus\nAus albus -> Cus alba"
  expect chain(list, "Aus albus f. minor") == "Aus albus f. minor > Cus alba f. minor"
  expect chain(list, "Aus Miss Joaquim") == "Aus Miss Joaquim > Bus Miss Joaquim"
}

const split_twice = """
  1990-01-01
  Aus a -> Aus a | Aus b
  2000-01-01
  Aus a -> Aus a | Aus c
  2010-01-01
  Aus -> Bus
  """

fn answered(choice: Str, role: Role = :plant) -> Evidence {
  answer = Answer {
    role,
    date: date("1990-01-01"),
    split_name: name("Aus a"),
    choice: name(choice),
  }

  Evidence { role: :plant, answers: [answer] }
}

test "later changes wait for a split, and an answer settles only its own" {
  expect chain(split_twice, "Aus a") == "Aus a?"
  expect chain(split_twice, "Aus a", answered("Aus b")) == "Aus a > Aus b > Bus b"
  expect chain(split_twice, "Aus a", answered("Aus a")) == "Aus a > Aus a?"
  expect chain(split_twice, "Aus a", answered("Aus b", :seed)) == "Aus a?"
}

test "an answer overrules the label" {
  list = "1990-01-01\nAus a -> Aus a [origin: Malaya] | Aus b [origin: Borneo]"
  evidence = Evidence { ..answered("Aus a alba"), facts: [Fact("origin", "Borneo")] }
  expect chain(list, "Aus a alba", evidence) == "Aus a alba > Aus a alba"
}

test "changes before the cutoff are ignored" {
  evidence = Evidence { role: :plant, ignores_changes_before: date("2010-01-01") }
  expect chain(split_twice, "Aus a", evidence) == "Aus a > Bus a"
}

test "a plant meets each change once, even if that day's others bring it back under one" {
  list = "2000-01-01\nAus -> Bus\nBus a -> Aus b"
  expect chain(list, "Aus a") == "Aus a > Bus a > Aus b"
  expect chain(list, "Bus a") == "Bus a > Aus b > Bus b"
}

test "a genus that's called Not makes no clue of what a plant is not" {
  evidence = Evidence { role: :plant, facts: [Fact("name", "Aus a")] }
  expect chain("2000-01-01\nAus a -> Not b | Aus c", "Aus a", evidence) == "Aus a?"
}
