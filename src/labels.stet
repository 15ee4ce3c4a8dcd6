// A plant's label file, which the owner writes. Lines that aren't "field: value" are ignored.
import json { Json }
import time { Date }
import ./changes { Fact }

pub const file_name = "label.txt"

// Whose name is meant. A hybrid's own flowers say nothing sure about either parent, so a fact about
// a parent has a field of its own, which begins with the prefix.
pub table Role | prefix: Str {
  plant        | ""
  seed         | "seed parent "
  pollen       | "pollen parent "
}

pub Role is Json

pub data Label { facts: List<Fact> = [], ignores_changes_before: Date? = none }

pub data BadDate {}

pub fn Label.parse(text: Str) -> Label {
  facts = text.trim_prefix("\u{feff}").lines().filter_map(line => Fact.parse(line))
  cutoff = facts.first_where(fact => fact.field == "ignore changes before")
    else return Label { facts }
  Label { facts, ignores_changes_before: Date.parse(cutoff.value) else fail BadDate {} }
}

pub fn Label.facts_about(self, role: Role) -> List<Fact> {
  // They're the label's lines that begin with this role's prefix, and no others.
  claim every fact in result {
    any line in @facts {
      line.field == role.prefix + fact.field and line.value == fact.value
    }
  }

  claim every line in @facts {
    if line.field.starts_with(role.prefix) {
      any fact in result {
        line.field == role.prefix + fact.field and line.value == fact.value
      }
    }
  }

  @facts.filter_map(fact => Fact { ..fact, field: try fact.field.strip_prefix(role.prefix) })
}

test "a fact about one parent isn't about the other" {
  label = Label.parse("A gift\nOrigin: Java\n  Seed  Parent origin :  BORNEO \r\n")
  expect label.facts_about(:seed) == [Fact { field: "origin", value: "borneo" }]
  expect label.facts_about(:pollen).is_empty()
}

expect Label.parse("ignore changes before: 2020-01-31").ignores_changes_before
  == Date.of(2020, 1, 31)

expect Label.parse("ignore changes before: May") fails BadDate {}
