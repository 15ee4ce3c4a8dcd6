// Decides whether a hybrid's parents give it its genus, and which genus that is.
import ./glossary { Glossary, Offspring, includes }
import ./lineage { Lineage }
import ./names { Name }

spec fn is_in_genus(name: Name, genus: Str) -> Bool {
  names.key_of(name.words[0]) == names.key_of(genus)
}

spec fn do_parents_decide(glossary: Glossary, filed_under: Str, lineages: [Lineage]) -> Bool {
  lineages.size >= 2
    and glossary.formulas().size > 0
    and (any parent in lineages[..2] { not is_in_genus(parent.first_name(), parent.name.words[0]) })
    and (every followed in lineages { followed.question is none })
    and (every own in lineages[2..] {
      every step in own.steps {
        step.event.change.outcome is :rename(_) and step.event.change.old_name.words.size == 1
      }
    })
    and ((any parent in lineages[..2] { is_in_genus(parent.first_name(), filed_under) })
      or any formula in glossary.formulas() {
        formula.hybrid.key() == names.key_of(filed_under)
          or includes(formula.genera, names.key_of(filed_under))
      })
}

pub spec fn is_decided_as(
  offspring: Offspring?,
  glossary: Glossary,
  filed_under: Str,
  lineages: [Lineage],
) -> Bool {
  opaque
  (offspring is not none) == do_parents_decide(glossary, filed_under, lineages)
    and if offspring is some(made) {
      glossary.is_offspring_of(made, lineages[0].name.genus_alone(), lineages[1].name.genus_alone())
    }
}

// Returns none if the parents don't decide. A hybrid's lineages are its seed parent's, its pollen
// parent's, and then any of its own.
pub fn decide(glossary: Glossary, filed_under: Str, lineages: [Lineage]) -> Offspring? {
  claim is_decided_as(result, glossary, filed_under, lineages)

  [seed, pollen, ..] = lineages else return none
  if not glossary.has_formulas()
      or not (has_changed_genus(seed) or has_changed_genus(pollen))
      or lineages.any(followed => followed.question is not none)
      or lineages[2..].any(own => outranks_parents(own))
      or is_filed_apart(glossary, filed_under, seed, pollen) {
    return none
  }

  // The parent that moved goes first, so that a genus that they share is spelled as a list has it.
  (first, second) = if has_changed_genus(seed) { (seed, pollen) } else { (pollen, seed) }
  glossary.cross(first.name.genus_alone(), second.name.genus_alone())
}

fn first_genus_key(followed: Lineage) -> Text { names.key_of(followed.first_name().genus()) }

fn has_changed_genus(parent: Lineage) -> Bool {
  names.key_of(parent.name.genus()) != first_genus_key(parent)
}

// The parents outrank only a rename of the whole genus.
fn outranks_parents(own: Lineage) -> Bool {
  own.steps.any(step => {
    step.event.change.outcome is :split(_) or not step.event.change.old_name.is_genus()
  })
}

// A folder such as Hybrids is the owner's way of filing, and no botanist's genus.
fn is_filed_apart(glossary: Glossary, filed_under: Str, seed: Lineage, pollen: Lineage) -> Bool {
  key = names.key_of(filed_under)
  key != first_genus_key(seed)
    and key != first_genus_key(pollen)
    and not glossary.has_formula_naming(key)
}
