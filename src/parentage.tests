import ./helpers { fresh, plan_of, planned }
import ./model { AnyGenus, Formulas, Hybrid, Revisions }
import ./report

const formulas = """
  Papilionanda = Papilionanthe x Vanda
  Aranda = Arachnis x Vanda
  Ascocenda = Ascocentrum x Vanda
  Papilandachnis = Arachnis x Papilionanthe x Vanda
  """

const teres = "1974-01-01\nVanda teres -> Papilionanthe teres"

// The extra lines are dated after the move of Vanda teres.
fn path_after(extra: Str, path: Str, label: Str = "") -> Text {
  planned("{formulas}\n{teres}\n2000-01-01\n{extra}", fresh("{path}/1", label)).destination
    .species_path()
}

fn is_filed_as_without_formulas(extra: Str, path: Str, label: Str = "") -> Bool {
  (list, found) = ("{teres}\n2000-01-01\n{extra}", fresh("{path}/1", label))
  planned("{formulas}\n{list}", found) == planned(list, found)
}

test "a hybrid goes to the genus that its parents make, and is spelled for it" {
  (filed, kept) = each(
    ("Vanda/teres x dearei", "Papilionanda/Papilionanthe teres x Vanda dearei"),
    ("Vanda/dearei×teres", "Papilionanda/Vanda dearei × Papilionanthe teres"),
    ("Vanda/Ivy (teres x teres 'A')", "Papilionanthe/Ivy (teres x teres 'A')"),
    (
      "Vanda/V. Ivy 'A' [teres x a]",
      "Papilionanda/Papilionanda Ivy 'A' [Papilionanthe teres x Vanda a]",
    ),
    ("Aranda/Ivy x Vanda teres", "Papilandachnis/Aranda Ivy x Papilionanthe teres"),
    ("Vanda/teres x ARANDA Ivy", "Papilandachnis/Papilionanthe teres x ARANDA Ivy"),
    ("Papilionanda/Ivy x Vanda teres", "Papilionanda/Ivy x Papilionanthe teres"),
    ("Arachnis/Vanda teres x dearei", "Papilionanda/Papilionanthe teres x Vanda dearei"),
    ("Vanda/PAPILIONANTHE a x Vanda teres", "Papilionanthe/PAPILIONANTHE a x Papilionanthe teres"),
  )
  expect path_after("", filed) == kept
}

test "the parents outrank a rename of the folder's genus, and what they make is final" {
  extra = each(
    "Ascocenda -> Vanda",
    "Papilionanda -> Bus",
    "Papilionanda Ivy -> Bus Ivy",
    "Papilionanda -> Bus | Cus",
  )
  grex = each("_", "Ivy (_)")
  expect path_after(extra, "Ascocenda/" + grex.replace("_", "Vanda teres x Vanda a"))
    == "Papilionanda/" + grex.replace("_", "Papilionanthe teres x Vanda a")
}

test "a formula's genera are taken as written, though a list renames one" {
  expect path_after("Arachnis -> Bus", "Aranda/Ivy x Vanda teres")
    == "Papilandachnis/Aranda Ivy x Papilionanthe teres"
}

test "the parents don't decide unless one ends in another genus than it began in" {
  (extra, path) = each(
    ("", "Vanda/a x Arachnis b"),
    ("Vanda a -> Vanda c", "Vanda/a x Arachnis b"),
    ("Vanda a -> VANDA c", "Vanda/a x Arachnis b"),
    ("Papilionanthe -> Vanda", "Vanda/teres x Arachnis b"),
    ("Ascocenda -> Vanda", "Ascocenda/Ivy (Vanda a x Arachnis b)"),
    ("", "Vanda/teres x self"),
    ("Aranda -> Vanda", "Aranda/Ivy"),
  )
  expect is_filed_as_without_formulas(extra, path)
}

test "nor if it has a question, a change of its own or a folder such as Hybrids" {
  label = "origin: east"
  (extra, path) = each(
    ("Vanda a -> Vanda a | Vanda b", "Vanda/teres x a"),
    ("Aranda -> Aranda | Bus", "Aranda/Vanda teres x a"),
    ("Aranda -> Aranda [origin: east] | Bus", "Aranda/Vanda teres x a"),
    ("Vanda Ivy -> Vanda Ivy [origin: east] | Vanda Oei", "Vanda/Ivy (teres x a)"),
    ("Vanda Ivy -> Vanda Oei", "Vanda/Ivy 'A' (teres x a)"),
    ("Aranda -> Vanda\nVanda Ivy -> Bus Ivy", "Aranda/Ivy (Vanda teres x a)"),
    ("", "Hybrids/Vanda teres x a"),
    ("H. = Hybrids\nHybrids -> Aranda", "Hybrids/Ivy (Vanda teres x a)"),
  )
  expect is_filed_as_without_formulas(extra, path, label)
}

test "a parent's split, once it's settled, doesn't stop the parents from deciding" {
  split = "Vanda a -> Aranda A [origin: east] | Vanda b"
  expect path_after(split, "Vanda/teres x a", "pollen parent origin: east")
    == "Papilandachnis/Papilionanthe teres x Aranda A"
}

test "the history says what the parents make it" {
  found = fresh("Ascocenda/Ivy (Vanda teres x a)/1")
  plant = planned("{formulas}\n{teres}\nAscocenda -> Vanda", found)
  expect plant.history_lines() == [
    "Filed under Ascocenda/Ivy (Vanda teres x a)",
    "1974-01-01  seed parent Vanda teres became Papilionanthe teres",
    "1974-01-01  Ascocenda Ivy became Vanda Ivy",
    "Its parents make it Papilionanda",
    "Kept under Papilionanda/Ivy (Papilionanthe teres x Vanda a)",
  ]
}

test "a rename that the parents outrank doesn't cost a plant its folder's name" {
  filed = ["Ascocenda/Vanda teres x a/1", "Vanda/teres x a/1"].map(path => fresh(path))
  list = "{formulas}\n{teres}\n{each("", "2000-01-01\nAscocenda -> Vanda")}"
  expect plan_of(list, filed).plants.map(plant => plant.destination.plant)
    == ["1", "1 (was Vanda teres x a)"]
}

// Trying each folder and each form makes sure that every exception is met.
test "each hybrid's genus, and what's said of it, are the model's" (
  drawn_hybrids: [Hybrid; 4],
  drawn_revisions: Revisions,
  drawn_formulas: Formulas,
) {
  revisions = model.loadable(drawn_revisions, model.with_grex)
  loaded = model.agreeing(drawn_formulas)
  list =
    "Aus. = Aus\nBus. = Bus\n{model.list_of(revisions)}" + loaded.map(one => one.text()).join("")
  for drawn in drawn_hybrids {
    for folder in AnyGenus.all {
      for is_grex in [false, true] {
        hybrid = Hybrid { ..drawn, folder, is_grex }
        expected = hybrid.filing(revisions, loaded)
        plan = plan_of(list, ["_", "_."].map(style => {
          fresh("{hybrid.path(style)}/{style}", hybrid.label())
        }))

        expect plan.plants.map(plant => plant.destination.genus) == [expected.genus, expected.genus]
        expect plan.plants[0].history_lines().filter(line => line.starts_with("Its parents"))
          == if expected.is_made { ["Its parents make it {expected.genus}"] } else { [] }
        expect report.lines(plan, [], [], false).filter(line => line.starts_with("no hybrid"))
          == if expected.missing is some(missing) {
            ["no hybrid genus for {missing}: 2 plants"]
          } else {
            []
          }
      }
    }
  }
}
