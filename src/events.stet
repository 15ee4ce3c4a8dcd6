// A name's meeting with a change, and the choices that it has if the change is a split.
import ./changes { Branch, Change, Fact }
import ./clues
import ./names { Name }
import ./splits

// A change, and the name that the plant had when it met it.
pub data Event { name: Name, change: Change }

// Returns the names to choose among, which is none unless the change is a split.
pub fn Event.choices(self) -> List<Branch> {
  claim match @change.outcome {
    :rename(_) => result.is_empty()
    :split(branches) => result == splits.choices_for(@name, @change.old_name, branches)
  }

  :split(branches) = @change.outcome else return []
  splits.choices_for(@name, @change.old_name, branches)
}

// The names that point to a choice by themselves aren't looked at, since a genus may be called Not.
pub fn Event.facts_shown_by(self, label: [Fact]) -> List<Fact> {
  claim match @change.outcome {
    :rename(_) => result == label
    :split(branches) => result == clues.facts_shown(label, branches)
  }

  :split(branches) = @change.outcome else return copy label
  clues.facts_shown(label, branches)
}

pub fn Event.name_under(self, branch: Name) -> Name {
  @name.with_rank_renamed(@change.old_name, branch)
}
