import ./helpers { name }
import ./labels { Label }

fn choices() -> List<Branch> {
  list =
    "2000-01-01\nAus a -> Aus a [origin: Malaya] | Aus b [origin: Borneo] [lip: red; scent: yes]"
  :split(branches) = changes.parse_list(list).changes[0].outcome else panic("not a split")
  choices_for(name("Aus a alba"), name("Aus a"), branches)
}

fn verdict(label: Str) -> Text {
  match settle_by_label(choices(), Label.parse(label).facts_about(:plant)) {
    :answered(chosen) => "answered {chosen}"
    :labeled(chosen, _) => chosen.text()
    :unsettled(doubt) => doubt.name
  }
}

test "a label settles a split by all the facts of one clue, or by a new name" {
  expect verdict("origin: Malaya") == "Aus a alba"
  label = each("Origin: BORNEO", "scent: yes\nlip: red", "name: Aus b", "name: Aus b alba")
  expect verdict("{label}\nname: Aus a") == "Aus b alba"
}

test "half a clue, a guess, a remark and the old name are no evidence" {
  label = each(
    "",
    "lip: red",
    "origin: Borneo?",
    "origin: not Borneo",
    "# origin: Borneo",
    "seed parent origin: Borneo",
    "name: Aus a",
    "name: Aus a alba",
  )
  expect verdict(label) == "no_evidence"
}

test "a label that points both ways settles nothing" {
  expect verdict("origin: Malaya\nname: Aus b") == "mixed_evidence"
}

test "an answer settles a split, if it's one of the choices" {
  expect settle_by_answer(choices(), name("Aus a alba")) == :answered(name("Aus a alba"))
  expect settle_by_answer(choices(), name("Aus z")) == :unsettled(:no_evidence)
}
