// All that's here only so that a collection which an earlier version wrote still opens.
import ./changes { Change, Fact }
import ./events { Event }
import ./names { Name }
import ./records { Record }
import ./register { Conflict, Register }

// The lines that an earlier version loaded, and that this one wouldn't.
pub type OldLines {
  // Curly quotes were told from straight ones, so a line may now rename a name to itself, or give
  // it a second fate. These stay in the file, with no effect.
  pub readonly set_aside: List<Change>,

  // These stay in force until they're withdrawn, and each run names them.
  pub readonly with_authors: List<Change>,
}

// Adds the saved changes to the register, but for those that have to be set aside.
pub fn OldLines.restore(saved: [Change], edit register: Register) -> OldLines {
  OldLines {
    set_aside: add_or_set_aside(saved, edit register),
    with_authors: saved.filter(change => change.has_author()),
  }
}

// A line that was set aside comes into force once the one that it clashed with has left the
// register.
pub fn OldLines.withdraw(edit self, withdrawn: [Change], edit register: Register) {
  @with_authors.retain(change => not withdrawn.has(change))
  @set_aside =
    add_or_set_aside(@set_aside.filter(change => not withdrawn.has(change)), edit register)
}

fn add_or_set_aside(saved: [Change], edit register: Register) -> List<Change> {
  var set_aside = List<Change>()
  for change in saved {
    if change.keeps_name() {
      set_aside.push(change)
    } else {
      register.add(change) catch _ { set_aside.push(change) }
    }
  }

  set_aside
}

// Finds a line that was set aside, and differs from the one in force by more than quotes and case.
pub fn OldLines.find_conflict(self, register: Register) -> Conflict? {
  for change in @set_aside {
    if not change.keeps_name()
        and register.change_on(change.date, change.old_name.key()) is some(held)
        and names.key_of(held.line()) != names.key_of(change.line()) {
      return Conflict { held, offered: change }
    }
  }

  none
}

// Earlier versions saved names just as they were typed. They have to match the names that are read
// now.
pub fn with_names_reread(take record: Record) -> Record {
  for edit answer in record.answers {
    if Name.parse(answer.choice.text()) is some(choice) { answer.choice = choice }
  }

  for edit citation in record.citations {
    citation.facts = citation.facts.map(fact => Fact.new(fact.field, fact.value))
  }

  record
}

// Earlier versions saved an answer only as the `choice` that was offered. This works out which of
// the split's names that is. It may not tell, if one of them is a variety of another.
pub fn branch_behind(choice: Name, event: Event, first_name: Name) -> Name? {
  claim if result is some(branch) { branch.words.is_prefix_of(choice.words) }

  change = event.change
  listed = change.outcome.names()
  meant = if listed.any(branch => would_offer(change, event.name, branch, choice)) {
    // She may have answered before a list changed the plant's variety, so what would have been
    // offered under its first name counts too.
    listed.filter(branch => {
      would_offer(change, event.name, branch, choice)
        or would_offer(change, first_name, branch, choice)
    })
  } else {
    listed.filter(branch => choice.ranks().has(branch))
  }

  if meant is [only] { only } else { none }
}

fn would_offer(split: Change, arriving: Name, branch: Name, choice: Name) -> Bool {
  split.old_name.words.size <= arriving.words.size
    and arriving.with_rank_renamed(split.old_name, branch) == choice
}
