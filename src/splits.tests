import ./helpers { name }
import ./labels { Label }

fn verdict(label: Str, answer: Name? = none) -> Text {
  list =
    "2000-01-01\nAus a -> Aus a [origin: Malaya] | Aus b [origin: Borneo] [lip: red; scent: yes]"
  :split(branches) = changes.parse_list(list).changes[0].outcome else panic("not a split")
  choices = choices_for(name("Aus a alba"), name("Aus a"), branches)
  match settle(choices, Label.parse(label).facts_about(:plant), answer) {
    :answered(chosen) => "answered {chosen}"
    :labeled(chosen, _) => chosen.text()
    :unsettled(doubt) => doubt.name
  }
}

test "a label settles a split by all the facts of one clue, or by a new name" {
  expect verdict("origin: Malaya") == "Aus a alba"
  label = each("Origin: BORNEO", "scent: yes\nlip: red", "name: Aus b", "name: Aus b alba")
  expect verdict("{label}\nname: Aus a") == "Aus b alba"
}

test "half a clue, a guess, a remark and the old name are no evidence" {
  label = each(
    "",
    "lip: red",
    "origin: Borneo?",
    "origin: not Borneo",
    "# origin: Borneo",
    "seed parent origin: Borneo",
    "name: Aus a",
    "name: Aus a alba",
  )
  expect verdict(label) == "no_evidence"
}

test "a label that points both ways settles nothing" {
  expect verdict("origin: Malaya\nname: Aus b") == "mixed_evidence"
}

test "an answer overrules the label, if it's one of the choices" {
  expect verdict("origin: Borneo", name("Aus a alba")) == "answered Aus a alba"
  expect verdict("", name("Aus z")) == "no_evidence"
}
