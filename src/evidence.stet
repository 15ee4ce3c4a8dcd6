// Weighs what's known of a plant at a split: first the owner's answer, then its label, and then
// what its label once said.
import time { Date }
import ./answers { Answer, concerns, picks }
import ./changes { Fact }
import ./events { Event }
import ./labels { Role }
import ./memory { Citation, contradicts, is_cited_at }
import ./names { Name }
import ./splits { Verdict, points_only_to, points_to }

// All that's known about one plant, or about one parent of a hybrid, whose chain begins at
// `first_name`.
pub data Evidence {
  role: Role,
  first_name: Name,
  facts: List<Fact> = [],
  answers: List<Answer> = [],
  recalled: List<Citation> = [],
  ignores_changes_before: Date? = none,
}

// The label contradicts none of what's recalled. `memory.recall` sees to that, so nothing here has
// to check it again.
pub spec fn Evidence.is_consistent(self) -> Bool {
  every cited in @recalled {
    cited.settled.role != @role or every fact in cited.facts { not contradicts(@facts, fact) }
  }
}

pub spec fn answer_about(evidence: Evidence, event: Event) -> Answer? {
  evidence.answers.first_where(answer => concerns(answer, evidence.role, event.change))
}

// What the label once said about this very split counts only while it points to no choice now, and
// contradicts none of it.
spec fn standing_facts(evidence: Evidence, event: Event) -> [Fact] {
  shown = event.facts_shown_by(evidence.facts)
  if any choice in event.choices() { points_to(shown, choice) } { return shown }
  cited = evidence.recalled.first_where(
    citation => is_cited_at(citation, evidence.role, event.change.date, event.change.old_name)
  ) else return []
  if any fact in cited.facts { contradicts(evidence.facts, fact) } { [] } else { cited.facts }
}

pub spec fn settles_as(evidence: Evidence, event: Event, name: Name) -> Bool {
  match answer_about(evidence, event) {
    some(answer) => picks(answer, event, evidence.first_name, name)
    none => points_only_to(standing_facts(evidence, event), event.choices(), name)
  }
}

pub spec fn is_fair_citation(cited: [Fact], evidence: Evidence, event: Event, name: Name) -> Bool {
  answer_about(evidence, event) is none
    and points_only_to(cited, event.choices(), name)
    and every fact in cited { standing_facts(evidence, event).has(fact) }
}

pub fn Evidence.verdict_on(self, event: Event) -> Verdict {
  proved require @is_consistent()
  claim if result is :labeled(name, cited) { is_fair_citation(cited, self, event, name) }
  claim if result is :answered(_) { answer_about(self, event) is not none }
  claim match result {
    :answered(name) | :labeled(name, _) => settles_as(self, event, name)
    :unsettled(_) => every name: Name { not settles_as(self, event, name) }
  }

  claim if @facts.is_empty() and @answers.is_empty() and @recalled.is_empty() {
    result is :unsettled(_)
  }

  change = event.change
  if @answers.first_where(given => given.is_about(@role, change.date, change.old_name))
      is some(answer) {
    return answer.verdict_on(event, @first_name)
  }

  verdict = splits.settle_by_label(event.choices(), event.facts_shown_by(@facts))
  if verdict is not :unsettled(:no_evidence) { return verdict }

  // Bringing a label up to date, as with the plant's newest name, mustn't send the plant back.
  citation = @recalled.first_where(cited => cited.is_about(@role, change.date, change.old_name))
    else return verdict

  // These are one clue's facts, and not the whole label, so they can't show another clue's `not`.
  splits.settle_by_label(event.choices(), citation.facts)
}
