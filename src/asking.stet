// Puts the open questions to the owner, one at a time.
import io
import printf
import system
import ./answers { Answer }
import ./collection { Collection }
import ./labels { Role }
import ./lineage { Question }
import ./places { Place }
import ./report

type Response = chosen(Answer) | skipped | finished

// An answer can bring a plant to a later split, so this goes round until there's nothing new to
// ask.
pub fn ask_all(edit collection: Collection, is_dry_run: Bool) {
  var skipped = Set<(Place, Role)>(), may_have_more = true
  while may_have_more {
    may_have_more = false
    for plant in collection.plan().plants.sorted_by(plant => plant.found.place.text()) {
      place = plant.found.place
      for followed in plant.lineages {
        question = followed.question else continue
        if skipped.has((place, followed.role)) { continue }
        collection.check_in_place(place)
        response = ask(place, followed.role, question)
        collection.check_in_place(place)
        match response {
          :finished => return
          :skipped => _ = skipped.add((place, followed.role))
          :chosen(answer) => {
            collection.add_answer(plant, answer)
            if not is_dry_run { collection.save_answers(plant) }
            may_have_more = true
          }
        }
      }
    }
  }
}

fn ask(place: Place, role: Role, question: Question) -> Response {
  for line in report.question_lines(place, role, question) {
    Console.print(printf.replace_control_chars(line))
  }

  possible = answers.possible_at(question.event, role)
  loop {
    Console.print("Type 1 to {possible.size}, nothing to skip, or q to stop:")
    line = io.read_stdin_line(system.no_limit) else return :finished
    typed = line.trim()
    if typed.is_empty() { return :skipped }
    if typed.equals_no_case_ascii("q") { return :finished }
    if typed.to_int() is some(number) and 1 <= number <= possible.size {
      return :chosen(possible[number - 1])
    }
  }
}
