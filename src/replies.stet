// Works out which split an answer on the command line is meant for.
import time { Date }
import ./answers { Answer }
import ./labels { Role }
import ./lineage { Lineage }
import ./names { Name }
import ./refusal { Refusal }

// What the owner said: a name, and perhaps which split she means.
pub data Reply { name: Text, role: Role? = none, date: Date? = none, split_name: Text? = none }

// Splits that are settled count too. That lets her correct an answer, and means that repeating a
// command can't answer the next question by accident.
pub fn Reply.resolve(self, lineages: [Lineage]) -> Answer {
  // The answer that's recorded is the one that she gave.
  claim if succeeds {
    Name.parse(@name)?.key() == result.choice.key()
      and (@role is none or @role == result.role)
      and (@date is none or @date == result.date)
      and (@split_name is not some(text) or Name.parse(text)?.key() == result.split_name.key())
  }

  key = Name.parse(@name)?.key()
  matching = lineages.flat_map(followed => possible_answers(followed)).filter(answer => {
    key == answer.choice.key()
      and (@role is none or @role == answer.role)
      and (@date is none or @date == answer.date)
      and (@split_name is not some(text) or Name.parse(text)?.key() == answer.split_name.key())
  })

  if matching is [only] { return only }
  if matching.is_empty() {
    fail Refusal { message: "no such split offers this plant the name {@name}" }
  }

  options = matching.map(answer => options_for(answer, matching))
  fail Refusal { message: "several splits offer {@name}, so add {options.join(" or ")}" }
}

// Returns the options that tell this answer from the others.
fn options_for(answer: Answer, all: [Answer]) -> Text {
  options = "--date {answer.date} --for {answer.role.name}"
  shares_day = all.count(other => other.date == answer.date and other.role == answer.role) > 1
  if shares_day { "{options} --split \"{answer.split_name}\"" } else { options }
}

fn possible_answers(followed: Lineage) -> List<Answer> {
  var events = followed.steps.map(step => step.event)
  if followed.question is some(question) { events.push(question.event) }
  events.flat_map(event => answers.possible_at(event, followed.role))
}
