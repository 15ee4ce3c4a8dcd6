// All the formulas and abbreviations that a collection has loaded, once they're known to agree.
import ./declarations { Abbreviation, Declaration, Formula }
import ./names { Name }

// Everything is filed under keys, so that case doesn't matter.
pub type Glossary {
  by_hybrid: Map<Text, Formula> = Map(),
  by_genera: Map<List<Text>, Formula> = Map(),
  abbreviations: Map<Text, Abbreviation> = Map(),
}

pub table Fault     | message: Str {
  two_formulas      | "a hybrid genus can have only one formula"
  shared_formula    | "two hybrid genera can't have the same formula"
  hybrid_in_formula | "a hybrid genus can't be on the right of a formula"
  two_genera        | "an abbreviation can stand for only one genus"
}

pub data Clash { one: Declaration, other: Declaration, fault: Fault }

pub fn Glossary.new(declarations: [Declaration] = []) -> Glossary {
  var glossary = Glossary {}
  for declaration in declarations {
    match declaration {
      :formula(formula) => glossary.add_formula(formula)
      :abbreviation(abbreviation) => glossary.add_abbreviation(abbreviation)
    }
  }

  glossary.check_no_hybrid_is_crossed()
  glossary
}

fn Glossary.add_formula(edit self, formula: Formula) {
  (hybrid, genera) = (formula.hybrid.key(), keys_of(formula.genera))
  if @by_hybrid.get(hybrid) is some(held) and held != formula {
    fail clash(formula, held, :two_formulas)
  }

  if @by_genera.get(genera) is some(held) and held != formula {
    fail clash(formula, held, :shared_formula)
  }

  @by_hybrid[hybrid] = formula
  @by_genera[genera] = formula
}

fn Glossary.add_abbreviation(edit self, abbreviation: Abbreviation) {
  key = names.key_of(abbreviation.word)
  if @abbreviations.get(key) is some(held) and held != abbreviation {
    fail Clash { one: :abbreviation(abbreviation), other: :abbreviation(held), fault: :two_genera }
  }

  @abbreviations[key] = abbreviation
}

fn Glossary.check_no_hybrid_is_crossed(self) {
  for _, formula in @by_hybrid {
    for genus in formula.genera {
      if @by_hybrid.get(genus.key()) is some(held) { fail clash(formula, held, :hybrid_in_formula) }
    }
  }
}

fn clash(one: Formula, other: Formula, fault: Fault) -> Clash {
  Clash { one: :formula(one), other: :formula(other), fault }
}

// The same genera give the same list, whatever their order and however often each comes.
fn keys_of(genera: [Name]) -> List<Text> {
  var keys = genera.map(genus => genus.key())
  keys.sort()
  keys.dedup()
  keys
}

pub fn Glossary.abbreviations(self) -> List<Abbreviation> { @abbreviations.values() }

// Returns every genus that it mentions.
pub fn Glossary.genera(self) -> List<Text> {
  mentioned = @by_hybrid.values().flat_map(formula => formula.genera + [formula.hybrid])
    + @abbreviations.map((_, abbreviation) => abbreviation.genus)
  mentioned.map(name => copy name.genus())
}
