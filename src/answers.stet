// Works out which split an answer on the command line is meant for.
import time { Date }
import ./labels { Role }
import ./lineage { Answer, Lineage }
import ./names { Name }
import ./refusal { Refusal }

// What the owner said: a name, and perhaps which split she means.
pub data Reply { name: Text, role: Role? = none, date: Date? = none }

// Splits that are settled count too. That lets her correct an answer, and means that repeating a
// command can't answer the next question by accident.
pub fn Reply.resolve(self, lineages: [Lineage]) -> Answer {
  key = Name.parse(@name)?.key()
  matching = lineages.flat_map(followed => possible_answers(followed)).filter(answer => {
    key == answer.choice.key()
      and (@role is none or @role == answer.role)
      and (@date is none or @date == answer.date)
  })

  if matching is [only] { return only }
  if matching.is_empty() {
    fail Refusal { message: "no such split offers this plant the name {@name}" }
  }

  options = matching.map(answer => "--date {answer.date} --for {answer.role.name}")
  fail Refusal { message: "several splits offer {@name}, so add {options.join(" or ")}" }
}

fn possible_answers(followed: Lineage) -> List<Answer> {
  var events = followed.steps.map(step => step.event)
  if followed.question is some(question) { events.push(question.event) }
  events.flat_map(event => event.possible_answers(followed.role))
}
