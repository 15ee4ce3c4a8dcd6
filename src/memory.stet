// All that a plant's record remembers of its label. A run recalls the saved citations that still
// count, follows the chains with them, and then cites what the label has settled this time.
import json { Json }
import time { Date }
import ./changes { Change, Fact }
import ./clues
import ./labels { Label, Role }
import ./lineage { Lineage, Step }
import ./names { Name }
import ./register { Register }
import ./splits

// The facts on a label that once settled a split, and how they settled it.
pub data Citation { settled: Settlement, facts: List<Fact> }

// The split of `split_name` on `date` gave the plant, or one of its parents, its `new_name`.
pub data Settlement { role: Role, date: Date, split_name: Name, new_name: Name }

// These keep the names that they have always been saved under.
pub Citation is Json { settled as "choice" }

pub Settlement is Json {
  new_name as "choice"
  removed = ["branch"]
}

pub spec fn is_cited_at(cited: Citation, role: Role, date: Date, split_name: Name) -> Bool {
  cited.settled.role == role
    and cited.settled.date == date
    and cited.settled.split_name.key() == split_name.key()
}

pub fn Citation.is_about(self, role: Role, date: Date, split_name: Name) -> Bool {
  @settled.role == role and @settled.date == date and @settled.split_name.key() == split_name.key()
}

spec fn is_shown(cited: Citation, label: Label) -> Bool {
  every fact in cited.facts {
    clues.agrees_with(label.facts_about(cited.settled.role), fact)
  }
}

fn Citation.is_shown_by(self, label: Label) -> Bool {
  claim result == is_shown(self, label)

  lines = label.facts_about(@settled.role)
  @facts.all(fact => clues.fits(lines, fact))
}

// The label still speaks of this fact's field, and no longer fits it. A name may be brought up to
// date, though one that tells nothing ends a `not`.
pub spec fn contradicts(lines: [Fact], cited: Fact) -> Bool {
  not clues.agrees_with(lines, cited) and any line in lines {
    line.field == cited.field
      and (cited.field != "name"
        or (cited.value.starts_with("not ") and clues.tells_nothing(line.value)))
  }
}

spec fn is_contradicted(cited: Citation, label: Label) -> Bool {
  any fact in cited.facts { contradicts(label.facts_about(cited.settled.role), fact) }
}

fn Citation.is_contradicted_by(self, label: Label) -> Bool {
  claim result == is_contradicted(self, label)

  lines = label.facts_about(@settled.role)
  @facts.any(fact => {
    not clues.fits(lines, fact) and lines.any(line => {
      line.field == fact.field
        and (fact.field != "name"
          or (fact.value.starts_with("not ") and clues.is_vague(line.value)))
    })
  })
}

// Says whether the label points to a name of the cited split that the cited facts don't.
fn points_elsewhere(label: Label, cited: Citation, register: Register) -> Bool {
  claim if label.facts.is_empty() { not result }

  settled = cited.settled
  change = register.change_on(settled.date, settled.split_name.key()) else return false
  :split(branches) = change.outcome else return false

  // The plant may not reach the split now, so it's taken with the variety that it had then.
  name = branches
      .first_where(branch => settled.new_name.ranks().has(branch.name))
      .map(branch => settled.new_name.with_rank_renamed(branch.name, change.old_name))
    else copy change.old_name
  shown = clues.facts_shown(label.facts_about(settled.role), branches)
  splits.choices_for(name, change.old_name, branches).any(choice => {
    splits.matching_clue(shown, choice) is not none
      and splits.matching_clue(cited.facts, choice) is none
  })
}

// Returns the saved citations that the label has lost and doesn't contradict, newest first. Where
// the plant is mustn't count, since that depends on which lists were loaded first.
pub fn recall(saved: [Citation], label: Label, register: Register) -> List<Citation> {
  claim every cited in result {
    saved.has(cited) and not is_contradicted(cited, label) and not is_shown(cited, label)
  }

  // No load or withdrawal can lose them: that takes a line on the label.
  claim every cited in saved {
    result.has(cited)
      or is_shown(cited, label)
      or points_elsewhere(label, cited, register)
      or any other in saved {
        is_cited_at(other, cited.settled.role, cited.settled.date, cited.settled.split_name)
          and is_contradicted(other, label)
      }
  }

  saved.filter(cited => {
    // Correcting the line that last settled a split reopens it, whatever others once said.
    settled = cited.settled
    newest = saved.first_where(
      other => other.is_about(settled.role, settled.date, settled.split_name)
    ) else cited
    not cited.is_shown_by(label)
      and not cited.is_contradicted_by(label)
      and not newest.is_contradicted_by(label)
      and not points_elsewhere(label, cited, register)
  })
}

// Returns what the label as it is now has settled. It's saved in case those lines are removed.
pub fn cite(lineages: [Lineage], label: Label) -> List<Citation> {
  claim every cited: Citation {
    result.has(cited)
      == ((any followed in lineages { citations_in(followed).has(cited) })
        and is_shown(cited, label))
  }

  lineages.flat_map(followed => citations_in(followed)).filter(cited => cited.is_shown_by(label))
}

spec fn is_citation_of(cited: Citation, step: Step, role: Role) -> Bool {
  change = step.event.change
  step.reason == :labeled(cited.facts)
    and cited.settled == Settlement {
      role,
      date: change.date,
      split_name: change.old_name,
      new_name: step.new_name,
    }
}

fn citations_in(followed: Lineage) -> List<Citation> {
  // All that a label settled is remembered, and only for the split that it settled.
  claim every cited in result {
    any step in followed.steps { is_citation_of(cited, step, followed.role) }
  }

  claim every step in followed.steps {
    step.reason is not :labeled(_)
      or any cited in result { is_citation_of(cited, step, followed.role) }
  }

  followed.steps.filter_map(step => {
    :labeled(facts) = step.reason else return none
    change = step.event.change
    settled = Settlement {
      role: followed.role,
      date: change.date,
      split_name: change.old_name,
      new_name: step.new_name,
    }

    Citation { settled, facts }
  })
}
