// All the formulas and abbreviations that a collection has loaded, once they're known to agree.
import ./declarations { Abbreviation, Declaration, Formula }
import ./names { Name }

// Everything is filed under keys, so that case doesn't matter.
pub type Glossary {
  by_hybrid: Map<Text, Formula> = Map(),
  by_genera: Map<List<Text>, Formula> = Map(),
  crossed: Set<Text> = Set(),  // the genera on the right of any formula
  abbreviations: Map<Text, Abbreviation> = Map(),
}
  claim every key, formula in @by_hybrid {
    formula.hybrid.key() returns _
      and formula.hybrid.key() == key
      and keys_of(formula.genera) returns _
      and @by_genera.get(keys_of(formula.genera)) == formula
  }

  claim every keys, formula in @by_genera {
    keys_of(formula.genera) returns _
      and keys_of(formula.genera) == keys
      and formula.hybrid.key() returns _
      and @by_hybrid.get(formula.hybrid.key()) == formula
  }

  claim every key: Text {
    @crossed.has(key) == any _, formula in @by_hybrid { includes(formula.genera, key) }
  }

// What two genera make: a genus, or else the genera that no formula joins, perhaps with repeats.
pub type Offspring = named(Name) | unnamed(List<Name>)

pub table Fault     | message: Str {
  two_formulas      | "a hybrid genus can have only one formula"
  shared_formula    | "two hybrid genera can't have the same formula"
  hybrid_in_formula | "a hybrid genus can't be on the right of a formula"
  two_genera        | "an abbreviation can stand for only one genus"
}

pub data Clash { one: Declaration, other: Declaration, fault: Fault }

pub spec fn Glossary.formulas(self) -> [Formula] { @by_hybrid.values() }

pub spec fn includes(genera: [Name], key: Str) -> Bool {
  any genus in genera { genus.key() returns _ and genus.key() == key }
}

spec fn are_same_genera(one: [Name], other: [Name]) -> Bool {
  (every genus in one { includes(other, genus.key()) })
    and every genus in other { includes(one, genus.key()) }
}

pub fn Glossary.new(declarations: [Declaration] = []) -> Glossary {
  claim if succeeds {
    every formula: Formula {
      result.formulas().has(formula) == declarations.has(:formula(formula))
    }
  }

  // No genus could be taken for another, and none has to be replaced twice.
  claim if succeeds {
    every one in result.formulas() {
      every other in result.formulas() {
        (one.hybrid.key() == other.hybrid.key()) == (one == other)
          and are_same_genera(one.genera, other.genera) == (one == other)
          and not includes(one.genera, other.hybrid.key())
      }
    }
  }

  var glossary = Glossary {}
  for at, declaration in declarations {
    invariant every formula: Formula {
      glossary.formulas().has(formula) == declarations[..at].has(:formula(formula))
    }

    match declaration {
      :formula(formula) => glossary.add_formula(formula)
      :abbreviation(abbreviation) => glossary.add_abbreviation(abbreviation)
    }
  }

  glossary.check_no_hybrid_is_crossed()
  prove every one in glossary.formulas() {
    every other in glossary.formulas() {
      if are_same_genera(one.genera, other.genera) { one == other }
    }
  } by {
    same_genera_have_same_keys(one.genera, other.genera)
  }

  glossary
}

fn Glossary.add_formula(edit self, formula: Formula) {
  claim if succeeds {
    every other: Formula {
      @formulas().has(other) == (other == formula or (old self).formulas().has(other))
    }
  }

  (hybrid, genera) = (formula.hybrid.key(), keys_of(formula.genera))
  if @by_hybrid.get(hybrid) is some(held) and held != formula {
    fail clash(formula, held, :two_formulas)
  }

  if @by_genera.get(genera) is some(held) and held != formula {
    fail clash(formula, held, :shared_formula)
  }

  @by_hybrid[hybrid] = formula
  @by_genera[genera] = formula
  @crossed.extend(genera)
}

fn Glossary.add_abbreviation(edit self, abbreviation: Abbreviation) {
  key = names.key_of(abbreviation.word)
  if @abbreviations.get(key) is some(held) and held != abbreviation {
    fail Clash { one: :abbreviation(abbreviation), other: :abbreviation(held), fault: :two_genera }
  }

  @abbreviations[key] = abbreviation
}

fn Glossary.check_no_hybrid_is_crossed(self) {
  claim if succeeds {
    every _, formula in @by_hybrid {
      every genus in formula.genera { not @by_hybrid.has(genus.key()) }
    }
  }

  for _, formula in @by_hybrid {
    for genus in formula.genera {
      if @by_hybrid.get(genus.key()) is some(held) { fail clash(formula, held, :hybrid_in_formula) }
    }
  }
}

fn clash(one: Formula, other: Formula, fault: Fault) -> Clash {
  Clash { one: :formula(one), other: :formula(other), fault }
}

// The same genera give the same list, whatever their order and however often each comes.
fn keys_of(genera: [Name]) -> List<Text> {
  claim every key: Text { result.has(key) == includes(genera, key) }
  claim result.strictly_sorted((a, b) => a < b)

  var keys = genera.map(genus => genus.key())
  keys.sort()
  keys.dedup()
  keys
}

proof fn same_genera_have_same_keys(one: [Name], other: [Name]) {
  claim if keys_of(one) returns first
      and keys_of(other) returns second
      and are_same_genera(one, other) {
    first == second
  }

  if keys_of(one) returns first and keys_of(other) returns second and are_same_genera(one, other) {
    same_members_sorted(first, second, (a, b) => a < b)
  }
}

pub fn Glossary.has_formulas(self) -> Bool {
  claim result == (@formulas().size > 0)

  not @by_hybrid.is_empty()
}

pub fn Glossary.has_formula_naming(self, key: Str) -> Bool {
  claim result
    == any formula in @formulas() { formula.hybrid.key() == key or includes(formula.genera, key) }

  @by_hybrid.has(key) or @crossed.has(key)
}

// A hybrid genus is made of the genera of its formula, as written, and any other genus of itself.
spec fn Glossary.is_made_of(self, genus: Name, key: Str) -> Bool {
  match @by_hybrid.get(genus.key()) {
    some(formula) => includes(formula.genera, key)
    none => genus.key() == key
  }
}

spec fn Glossary.are_made_of(self, one: Name, other: Name, genera: [Name]) -> Bool {
  opaque
  every key: Text {
    includes(genera, key) == (@is_made_of(one, key) or @is_made_of(other, key))
  }
}

// It's the one genus that they're made of, or the hybrid of just those genera. It goes unnamed only
// if there are several, and no formula has just those.
pub spec fn Glossary.is_offspring_of(self, offspring: Offspring, one: Name, other: Name) -> Bool {
  opaque
  match offspring {
    :named(genus) => @are_made_of(one, other, [genus])
      or (@by_hybrid.get(genus.key()) is some(formula)
        and formula.hybrid == genus
        and @are_made_of(one, other, formula.genera))
    :unnamed(genera) => @are_made_of(one, other, genera)
      and (any genus in genera { genus.key() != genera[0].key() })
      and every formula in @formulas() { not are_same_genera(formula.genera, genera) }
  }
}

pub fn Glossary.cross(self, one: Name, other: Name) -> Offspring {
  claim @is_offspring_of(result, one, other) and @is_offspring_of(result, other, one)

  genera = @makeup_of(one) + @makeup_of(other)
  keys = keys_of(genera)
  prove @are_made_of(one, other, genera) and @are_made_of(other, one, genera)
  prove keys.has(genera[0].key())
  if keys.size == 1 {
    prove every key: Text { includes([genera[0]], key) == includes(genera, key) }
    prove @are_made_of(one, other, [genera[0]]) and @are_made_of(other, one, [genera[0]])
    return :named(genera[0])
  }

  prove keys[0] != keys[1] and includes(genera, keys[0]) and includes(genera, keys[1])
  prove every formula in @formulas() {
    @by_genera.has(keys) or not are_same_genera(formula.genera, genera)
  } by {
    same_genera_have_same_keys(formula.genera, genera)
  }

  formula = @by_genera.get(keys) else return :unnamed(genera)
  prove @by_hybrid.get(formula.hybrid.key()) == formula
  prove every key: Text { includes(formula.genera, key) == keys.has(key) }
  prove @are_made_of(one, other, formula.genera) and @are_made_of(other, one, formula.genera)
  :named(formula.hybrid)
}

fn Glossary.makeup_of(self, genus: Name) -> List<Name> {
  @by_hybrid.get(genus.key())?.genera else [genus]
}

pub fn Glossary.abbreviations(self) -> List<Abbreviation> { @abbreviations.values() }

// Returns every genus that it mentions.
pub fn Glossary.genera(self) -> List<Text> {
  mentioned = @by_hybrid.values().flat_map(formula => formula.genera + [formula.hybrid])
    + @abbreviations.map((_, abbreviation) => abbreviation.genus)
  mentioned.map(name => copy name.genus())
}
