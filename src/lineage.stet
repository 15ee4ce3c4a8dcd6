// Follows one name through the changes, from the oldest to the newest.
import time { Date }
import ./answers { concerns }
import ./changes { Change, Fact }
import ./events { Event }
import ./evidence { Evidence, answer_about, is_fair_citation, settles_as }
import ./labels { Role }
import ./memory { contradicts }
import ./names { Name }
import ./register { Register, is_no_later, reaches }
import ./splits { Doubt }

pub type Reason = renamed | answered | labeled(List<Fact>)
pub data Step { event: Event, new_name: Name, reason: Reason }
pub data Question { event: Event, doubt: Doubt }

// `name` is where the steps lead. If there's a question, later changes wait for its answer.
pub data Lineage { role: Role, name: Name, steps: List<Step>, question: Question? }

pub fn Lineage.first_name(self) -> Name { @steps.first()?.event.name else @name }

// A chain may go on within a day. Meeting each change only once is what ends it, since a split can
// leave a plant under the name that was split.
spec fn lies_ahead(change: Change, passed: [Step], cutoff: Date?) -> Bool {
  not (cutoff is some(first_day) and change.date < first_day) and every step in passed {
    step.event.change.date <= change.date and step.event.change != change
  }
}

spec fn is_due(
  change: Change,
  register: Register,
  name: Name,
  passed: [Step],
  cutoff: Date?,
) -> Bool {
  register.holds(change) returns _
    and register.holds(change)
    and reaches(change, name)
    and lies_ahead(change, passed, cutoff)
}

spec fn is_next(
  change: Change,
  register: Register,
  name: Name,
  passed: [Step],
  cutoff: Date?,
) -> Bool {
  is_due(change, register, name, passed, cutoff) and every other: Change {
    if is_due(other, register, name, passed, cutoff) { is_no_later(change, other) }
  }
}

spec fn runs_forward(steps: [Step], cutoff: Date?) -> Bool {
  every at in 0..steps.size { lies_ahead(steps[at].event.change, steps[..at], cutoff) }
}

fn next_change(register: Register, name: Name, steps: [Step], cutoff: Date?) -> Change? {
  proved require runs_forward(steps, cutoff)
  claim match result {
    some(change) => is_next(change, register, name, steps, cutoff)
    none => every change: Change { not is_due(change, register, name, steps, cutoff) }
  }

  earliest = steps.last()?.event.change.date else cutoff
  register.changes_to(name).first_where(change => {
    is_past = earliest is some(date) and change.date < date
    not is_past and not steps.any(step => step.event.change == change)
  })
}

// A step's reason is what the history tells the owner, so that has to be right too.
spec fn is_justified(step: Step, evidence: Evidence) -> Bool {
  event = step.event
  match event.change.outcome {
    :rename(renamed) => step.reason is :renamed
      and event.change.old_name.words.size <= event.name.words.size
      and step.new_name.words
        == renamed.words + event.name.words[event.change.old_name.words.size..]
    :split(_) => settles_as(evidence, event, step.new_name) and match step.reason {
      :renamed => false
      :answered => answer_about(evidence, event) is not none
      :labeled(cited) => is_fair_citation(cited, evidence, event, step.new_name)
    }
  }
}

spec fn name_after(first: Name, steps: [Step]) -> Name {
  if steps.size == 0 { first } else { steps[steps.size - 1].new_name }
}

pub fn follow(register: Register, evidence: Evidence) -> Lineage {
  spec first = evidence.first_name
  spec cutoff = evidence.ignores_changes_before

  proved require evidence.is_consistent()
  claim terminates

  // The steps are an unbroken chain from the first name to the last.
  claim every at in 0..result.steps.size {
    result.steps[at].event.name == name_after(first, result.steps[..at])
  }

  claim result.first_name() == first and result.name == name_after(first, result.steps)

  claim result.role == evidence.role

  // Each step is the change that was due first.
  claim every at, step in result.steps {
    is_next(step.event.change, register, step.event.name, result.steps[..at], cutoff)
  }

  // A rename gives its new name, and a split is passed only as this plant's evidence settles.
  claim every step in result.steps { is_justified(step, evidence) }

  // Once the owner has answered a split, the label never decides it.
  claim every step in result.steps {
    step.reason is not :labeled(_)
      or every answer in evidence.answers { not concerns(answer, evidence.role, step.event.change) }
  }

  // No split is passed on a fact that the label has since contradicted.
  claim every step in result.steps {
    if step.reason is :labeled(cited) {
      every fact in cited { not contradicts(evidence.facts, fact) }
    }
  }

  // Silence is no evidence: a split is first passed only on fields that the label gives.
  claim every step in result.steps {
    if evidence.recalled.is_empty() and step.reason is :labeled(cited) {
      every fact in cited {
        any line in evidence.facts { line.field == fact.field }
      }
    }
  }

  // It stops only if no change is left, or to ask about the next one, which nothing settles.
  claim if result.question is none {
    every change: Change {
      not is_due(change, register, result.name, result.steps, cutoff)
    }
  }

  claim if result.question?.event is some(event) {
    event.name == result.name
      and is_next(event.change, register, result.name, result.steps, cutoff)
      and event.change.outcome is :split(_)
      and every name: Name { not settles_as(evidence, event, name) }
  }

  // So a plant that nobody has said anything about passes no split at all.
  claim if evidence.facts.is_empty()
      and evidence.answers.is_empty()
      and evidence.recalled.is_empty() {
    every step in result.steps { step.event.change.outcome is :rename(_) }
  }

  var name = evidence.first_name, steps = List<Step>()
  while next_change(register, name, steps, evidence.ignores_changes_before) is some(change) {
    // This is why only the last step's date has to be looked at.
    invariant runs_forward(steps, cutoff)
    decreases register.held().count(held => every step in steps { step.event.change != held })

    event = Event { name, change }
    step = match change.outcome {
      :rename(renamed) => Step {
        event,
        new_name: name.with_rank_renamed(change.old_name, renamed),
        reason: :renamed,
      }
      :split(_) => match evidence.verdict_on(event) {
        :answered(new_name) => Step { event, new_name, reason: :answered }
        :labeled(new_name, clue) => Step { event, new_name, reason: :labeled(clue) }
        :unsettled(doubt) => return Lineage {
          role: evidence.role,
          name,
          steps,
          question: Question { event, doubt },
        }
      }
    }

    name = step.new_name
    steps.push(step)
  }

  Lineage { role: evidence.role, name, steps, question: none }
}
