// Decides which way a plant goes when its species is split.
import ./changes { Branch, Fact }
import ./names { Name }

pub table Doubt  | reason: Str {
  no_evidence    | "the label doesn't say which"
  mixed_evidence | "the label points to more than one"
}

pub type Verdict = answered(Name) | labeled(Name, List<Fact>) | unsettled(Doubt)

// Returns a split's branches as they apply to one plant's name, which may be a variety of the
// species that was split.
pub fn choices_for(name: Name, split_name: Name, branches: [Branch]) -> List<Branch> {
  claim result.size == branches.size
  claim every at, branch in branches {
    result[at].name.words == branch.name.words + name.words[split_name.words.size..]
  }

  // Besides the list's clues, only a new name points to it, with or without the variety.
  claim every at, branch in branches {
    every facts: List<Fact> {
      points_to(facts, result[at])
        == (points_to(facts, branch)
          or (branch.name.key() != split_name.key() and any fact in facts {
            fact.field == "name"
              and (fact.value == result[at].name.key() or fact.value == branch.name.key())
          }))
    }
  }

  branches.map(branch => {
    var choice = Branch { ..branch, name: name.with_rank_renamed(split_name, branch.name) }

    // A label that has the old name may have been written before the split, so that's no clue.
    if branch.name.key() != split_name.key() {
      for named in [choice.name, branch.name] {
        choice.clues.push([Fact { field: "name", value: named.key() }])
      }
    }

    choice
  })
}

pub spec fn points_to(facts: [Fact], choice: Branch) -> Bool {
  any clue in choice.clues {
    clue.size > 0 and every fact in clue { facts.has(fact) }
  }
}

pub spec fn points_only_to(facts: [Fact], choices: [Branch], name: Name) -> Bool {
  (any choice in choices { choice.name == name and points_to(facts, choice) })
    and every choice in choices { choice.name == name or not points_to(facts, choice) }
}

pub fn matching_clue(facts: [Fact], choice: Branch) -> List<Fact>? {
  claim (result is not none) == points_to(facts, choice)

  choice.clues.first_where(clue => not clue.is_empty() and clue.all(fact => facts.has(fact)))
}

// The label gets no say, even if the answer is none of the choices.
pub fn settle_by_answer(choices: [Branch], answer: Name?) -> Verdict {
  // The owner's answer decides whenever it's one of the choices, and no answer is made up.
  claim (result is :answered(_)) == any choice in choices { answer == choice.name }
  claim if result is :answered(name) { answer == name } else { result == :unsettled(:no_evidence) }

  if answer is some(name) and choices.any(choice => choice.name == name) { return :answered(name) }
  :unsettled(:no_evidence)
}

pub fn settle_by_label(choices: [Branch], facts: [Fact]) -> Verdict {
  claim result is not :answered(_)

  // The label decides only if it points to that choice and to no other.
  claim if result is :labeled(name, _) { points_only_to(facts, choices, name) }

  // What's cited is on the label, and is enough to settle it the same way again.
  claim if result is :labeled(name, cited) {
    (every fact in cited { facts.has(fact) }) and points_only_to(cited, choices, name)
  }

  // The owner is asked only if the label points to none of the choices, or to two.
  claim if result is :unsettled(:no_evidence) {
    every choice in choices { not points_to(facts, choice) }
  }

  claim if result is :unsettled(:mixed_evidence) {
    any one in choices {
      any other in choices {
        one.name != other.name and points_to(facts, one) and points_to(facts, other)
      }
    }
  }

  // Whatever the list says, it can't move a plant that nobody has said anything about.
  claim if facts.is_empty() { result is :unsettled(_) }

  for choice in choices {
    clue = matching_clue(facts, choice) else continue
    if choices.any(other => other.name != choice.name and matching_clue(facts, other) is not none) {
      return :unsettled(:mixed_evidence)
    }

    return :labeled(choice.name, clue)
  }

  :unsettled(:no_evidence)
}
