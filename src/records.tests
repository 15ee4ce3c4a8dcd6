import ./changes { Fact }
import ./helpers { date, name, place }

fn citation(day: Str) -> Citation {
  Citation {
    choice: Answer {
      role: :plant,
      date: date(day),
      split_name: name("Aus a"),
      choice: name("Aus b"),
    },
    facts: [Fact { field: "origin", value: "java" }],
  }
}

test "facts that have left the label are kept in one order, whichever were last in use" {
  both = [citation("1990-01-01"), citation("2000-01-01")]
  var record = Record { filed_as: place("Aus/a/1"), serial: 1, whereabouts: [], citations: both }
  record.cite([both[each(0, 1)]], Label {})
  expect record.citations == both
}
