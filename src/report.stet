// What a run tells the owner.
import ./declarations
import ./lineage { Question }
import ./labels { Role }
import ./names { Name }
import ./places { Place }
import ./plan { Plan, Plant }

pub fn question_lines(place: Place, role: Role, question: Question) -> List<Text> {
  event = question.event
  var lines: List<Text> = [
    "question about {place}",
    "  {role.prefix}{event.name} was split on {event.change.date}, and {question.doubt.reason}:",
  ]
  for at, choice in event.choices() { lines.push("    {at + 1}. {choice.name}") }
  lines
}

fn missing_formula_lines(plants: [Plant]) -> List<Text> {
  missing = plants.filter_map(plant => {
    some(:unnamed(genera)) = plant.offspring else return none
    var listed = genera.sorted_by(genus => genus.sort_key())
    listed.dedup_by(genus => genus.key())
    listed
  })

  missing
    .sorted_by(genera => sort_keys(genera))
    .chunks_by(genera => sort_keys(genera))
    .map(same => {
      "no hybrid genus for {declarations.crossed(same[0])}: {same.size.with_noun("plant", "plants")}"
    })
}

fn sort_keys(genera: [Name]) -> List<(Text, Text)> { genera.map(genus => genus.sort_key()) }

pub fn lines(plan: Plan, removed_folders: [Text], remarks: [Text], is_dry_run: Bool) -> List<Text> {
  (moved, removed) = if is_dry_run { ("would move", "would remove") } else { ("moved", "removed") }
  plants = plan.plants.sorted_by(plant => plant.found.place.text())
  var report = plants
    .filter(plant => plant.moves())
    .map(plant => "{moved} {plant.found.place} -> {plant.destination}")
  move_count = report.size
  for path in removed_folders { report.push("{removed} empty folder {path}") }
  for remark in remarks { report.push("left alone: {remark}") }
  for place in plan.unread() {
    report.push("left alone: {place} isn't under a species, or a cross of two that can be read")
  }

  report += missing_formula_lines(plants)
  var question_count = 0
  for plant in plants {
    for followed in plant.lineages {
      question = followed.question else continue
      question_count += 1
      report += question_lines(plant.destination, followed.role, question)
    }
  }

  report.push(
    "{moved} {move_count.with_commas()} of {plants.size.with_noun("plant", "plants")}; "
      + question_count.with_noun("open question", "open questions")
  )
  report
}
