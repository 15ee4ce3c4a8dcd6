// The owner's answers: which split each is about, and which name it gives a plant.
import json { Json }
import time { Date }
import ./changes { Change }
import ./events { Event }
import ./labels { Role }
import ./legacy
import ./names { Name }
import ./splits { Verdict }

// The owner's choice at the split of `split_name` on `date`.
pub data Answer {
  role: Role,
  date: Date,
  split_name: Name,

  // The name as it was offered, with any variety or epithet that the plant had then.
  choice: Name,

  // The name as the split lists it. Earlier versions didn't save this.
  branch: Name? = none,
}

pub Answer is Json

// Returns an answer for each of the event's choices, in their order.
pub fn possible_at(event: Event, role: Role) -> List<Answer> {
  :split(branches) = event.change.outcome else return []
  branches.map(branch => Answer {
    role,
    date: event.change.date,
    split_name: event.change.old_name,
    choice: event.name_under(branch.name),
    branch: branch.name,
  })
}

pub spec fn is_same_split(one: Answer, other: Answer) -> Bool {
  one.role == other.role
    and one.date == other.date
    and one.split_name.key() == other.split_name.key()
}

pub fn Answer.is_about_same_split(self, other: Answer) -> Bool {
  @is_about(other.role, other.date, other.split_name)
}

pub fn Answer.is_about(self, role: Role, date: Date, split_name: Name) -> Bool {
  @role == role and @date == date and @split_name.key() == split_name.key()
}

pub spec fn concerns(answer: Answer, role: Role, change: Change) -> Bool {
  answer.role == role
    and answer.date == change.date
    and answer.split_name.key() == change.old_name.key()
}

// An answer picks one of the split's names, and the plant keeps whatever it arrives with.
pub spec fn picks(answer: Answer, event: Event, first_name: Name, name: Name) -> Bool {
  (answer.branch else legacy.branch_behind(answer.choice, event, first_name)) is some(branch)
    and event.change.old_name.words.size <= event.name.words.size
    and name.words == branch.words + event.name.words[event.change.old_name.words.size..]
    and any choice in event.choices() { choice.name == name }
}

// The name that the plant set out with matters only if the answer was saved without its branch.
pub fn Answer.verdict_on(self, event: Event, first_name: Name) -> Verdict {
  branch = (copy @branch) else legacy.branch_behind(@choice, event, first_name)
  splits.settle_by_answer(event.choices(), branch.map(picked => event.name_under(picked)))
}
