// All that's here only so that a collection which an earlier version wrote still opens.
import ./changes { Change, Fact }
import ./events { Event }
import ./names { Name }
import ./records { Record }

// Earlier versions saved names just as they were typed. They have to match the names that are read
// now.
pub fn with_names_reread(take record: Record) -> Record {
  for edit answer in record.answers {
    if Name.parse(answer.choice.text()) is some(choice) { answer.choice = choice }
  }

  for edit citation in record.citations {
    citation.facts = citation.facts.map(fact => Fact.new(fact.field, fact.value))
  }

  record
}

// Earlier versions saved an answer only as the `choice` that was offered. This works out which of
// the split's names that is. It may not tell, if one of them is a variety of another.
pub fn branch_behind(choice: Name, event: Event, first_name: Name) -> Name? {
  claim if result is some(branch) { branch.words.is_prefix_of(choice.words) }

  change = event.change
  listed = change.outcome.names()
  meant = if listed.any(branch => would_offer(change, event.name, branch, choice)) {
    // She may have answered before a list changed the plant's variety, so what would have been
    // offered under its first name counts too.
    listed.filter(branch => {
      would_offer(change, event.name, branch, choice)
        or would_offer(change, first_name, branch, choice)
    })
  } else {
    listed.filter(branch => choice.ranks().has(branch))
  }

  if meant is [only] { only } else { none }
}

fn would_offer(split: Change, arriving: Name, branch: Name, choice: Name) -> Bool {
  split.old_name.words.size <= arriving.words.size
    and arriving.with_rank_renamed(split.old_name, branch) == choice
}
