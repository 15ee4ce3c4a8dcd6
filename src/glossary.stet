// All the formulas and abbreviations that a collection has loaded, once they're known to agree.
import ./declarations { Abbreviation, Declaration, Formula }
import ./names { Name }

// Everything is filed under keys, so that case doesn't matter.
pub type Glossary {
  by_hybrid: Map<Text, Formula> = Map(),
  by_genera: Map<List<Text>, Formula> = Map(),
  crossed: Set<Text> = Set(),  // the genera on the right of any formula
  abbreviations: Map<Text, Abbreviation> = Map(),
}

// What two genera make: a genus, or else the genera that no formula joins, perhaps with repeats.
pub type Offspring = named(Name) | unnamed(List<Name>)

pub table Fault     | message: Str {
  two_formulas      | "a hybrid genus can have only one formula"
  shared_formula    | "two hybrid genera can't have the same formula"
  hybrid_in_formula | "a hybrid genus can't be on the right of a formula"
  two_genera        | "an abbreviation can stand for only one genus"
}

pub data Clash { one: Declaration, other: Declaration, fault: Fault }

pub fn Glossary.new(declarations: [Declaration] = []) -> Glossary {
  var glossary = Glossary {}
  for declaration in declarations {
    match declaration {
      :formula(formula) => glossary.add_formula(formula)
      :abbreviation(abbreviation) => glossary.add_abbreviation(abbreviation)
    }
  }

  glossary.check_no_hybrid_is_crossed()
  glossary
}

fn Glossary.add_formula(edit self, formula: Formula) {
  (hybrid, genera) = (formula.hybrid.key(), keys_of(formula.genera))
  if @by_hybrid.get(hybrid) is some(held) and held != formula {
    fail clash(formula, held, :two_formulas)
  }

  if @by_genera.get(genera) is some(held) and held != formula {
    fail clash(formula, held, :shared_formula)
  }

  @by_hybrid[hybrid] = formula
  @by_genera[genera] = formula
  @crossed.extend(genera)
}

fn Glossary.add_abbreviation(edit self, abbreviation: Abbreviation) {
  key = names.key_of(abbreviation.word)
  if @abbreviations.get(key) is some(held) and held != abbreviation {
    fail Clash { one: :abbreviation(abbreviation), other: :abbreviation(held), fault: :two_genera }
  }

  @abbreviations[key] = abbreviation
}

fn Glossary.check_no_hybrid_is_crossed(self) {
  for _, formula in @by_hybrid {
    for genus in formula.genera {
      if @by_hybrid.get(genus.key()) is some(held) { fail clash(formula, held, :hybrid_in_formula) }
    }
  }
}

fn clash(one: Formula, other: Formula, fault: Fault) -> Clash {
  Clash { one: :formula(one), other: :formula(other), fault }
}

// The same genera give the same list, whatever their order and however often each comes.
fn keys_of(genera: [Name]) -> List<Text> {
  var keys = genera.map(genus => genus.key())
  keys.sort()
  keys.dedup()
  keys
}

pub fn Glossary.has_formulas(self) -> Bool { not @by_hybrid.is_empty() }

pub fn Glossary.has_formula_naming(self, key: Str) -> Bool {
  @by_hybrid.has(key) or @crossed.has(key)
}

pub fn Glossary.cross(self, one: Name, other: Name) -> Offspring {
  genera = @makeup_of(one) + @makeup_of(other)
  keys = keys_of(genera)
  if keys.size == 1 { return :named(genera[0]) }
  formula = @by_genera.get(keys) else return :unnamed(genera)
  :named(formula.hybrid)
}

fn Glossary.makeup_of(self, genus: Name) -> List<Name> {
  @by_hybrid.get(genus.key())?.genera else [genus]
}

pub fn Glossary.abbreviations(self) -> List<Abbreviation> { @abbreviations.values() }

// Returns every genus that it mentions.
pub fn Glossary.genera(self) -> List<Text> {
  mentioned = @by_hybrid.values().flat_map(formula => formula.genera + [formula.hybrid])
    + @abbreviations.map((_, abbreviation) => abbreviation.genus)
  mentioned.map(name => copy name.genus())
}
