// Helpers that several modules' tests share.
import time { Date }
import ./changes
import ./glossary { Glossary }
import ./names { Name }
import ./places { Place }
import ./plan { Found, Plan }
import ./register { Register }

pub fn name(text: Str) -> Name { Name.parse(text) else panic("not a name") }

pub fn date(text: Str) -> Date { Date.parse(text) else panic("not a date") }

pub fn register_of(list: Str) -> Register {
  var register = Register.new()
  for change in changes.parse_list(list, :any_version).changes { register.add(change) }
  register
}

pub fn glossary_of(list: Str) -> Glossary {
  Glossary(changes.parse_list(list, :any_version).declarations)
}

pub fn plan_of(list: Str, all_found: [Found]) -> Plan {
  Plan(register_of(list), all_found, glossary: glossary_of(list))
}

pub fn place(path: Str) -> Place { Place.parse(path) else panic("not a plant's path") }
