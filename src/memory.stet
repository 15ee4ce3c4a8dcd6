// Decides what a plant's record remembers of its label. What's kept of the lines that are gone
// mustn't depend on where the plant is, since that depends on which lists were loaded first.
import ./answers { is_same_split }
import ./clues
import ./labels { Label }
import ./lineage { Citation, Lineage, is_borne_out }
import ./register { Register }
import ./splits

spec fn is_shown(cited: Citation, label: Label) -> Bool {
  every fact in cited.facts {
    clues.agrees_with(label.facts_about(cited.choice.role), fact)
  }
}

spec fn stands(cited: Citation, label: Label) -> Bool {
  every fact in cited.facts { is_borne_out(fact, label.facts_about(cited.choice.role)) }
}

// Returns the saved citations that the label has lost and doesn't contradict, newest first.
pub fn recall(saved: [Citation], label: Label, register: Register) -> List<Citation> {
  claim every cited in result {
    saved.has(cited) and stands(cited, label) and not is_shown(cited, label)
  }

  // No load or withdrawal can lose them: that takes a line on the label.
  claim every cited in saved {
    result.has(cited)
      or is_shown(cited, label)
      or points_elsewhere(label, cited, register)
      or any other in saved {
        is_same_split(other.choice, cited.choice) and not stands(other, label)
      }
  }

  saved.filter(cited => {
    // Correcting the line that last settled a split reopens it, whatever others once said.
    newest = saved.first_where(other => other.choice.is_about_same_split(cited.choice)) else cited
    not shows(label, cited)
      and not corrects(label, cited)
      and not corrects(label, newest)
      and not points_elsewhere(label, cited, register)
  })
}

// Returns what the label as it is now has settled. It's saved in case those lines are removed.
pub fn cite(lineages: [Lineage], label: Label) -> List<Citation> {
  claim every cited: Citation {
    result.has(cited)
      == ((any followed in lineages { followed.citations().has(cited) }) and is_shown(cited, label))
  }

  lineages.flat_map(followed => followed.citations()).filter(cited => shows(label, cited))
}

fn shows(label: Label, cited: Citation) -> Bool {
  claim result == is_shown(cited, label)

  lines = label.facts_about(cited.choice.role)
  cited.facts.all(fact => clues.fits(lines, fact))
}

fn corrects(label: Label, cited: Citation) -> Bool {
  claim result == not stands(cited, label)

  lines = label.facts_about(cited.choice.role)
  cited.facts.any(fact => lineage.is_corrected(fact, lines))
}

// Says whether the label points to a name of the cited split that the cited facts don't.
fn points_elsewhere(label: Label, cited: Citation, register: Register) -> Bool {
  claim if label.facts.is_empty() { not result }

  made = cited.choice
  change = register.change_on(made.date, made.split_name.key()) else return false
  :split(branches) = change.outcome else return false

  // The plant may not reach the split now, so it's taken with the variety that it had then.
  name = branches
      .first_where(branch => made.choice.ranks().has(branch.name))
      .map(branch => made.choice.with_rank_renamed(branch.name, change.old_name))
    else copy change.old_name
  shown = clues.facts_shown(label.facts_about(made.role), branches)
  splits.choices_for(name, change.old_name, branches).any(choice => {
    splits.matching_clue(shown, choice) is not none
      and splits.matching_clue(cited.facts, choice) is none
  })
}
