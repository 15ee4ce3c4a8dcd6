// The name history that's left in each plant's folder, for people to read.
import printf
import ./changes
import ./lineage { Lineage, Step }
import ./names { Name }
import ./places { Place }
import ./records { Record }

pub const file_name = "name-history.txt"

const divider = "--- refile rewrites what's above this line, and keeps what you write below it ---"

// `existing` is what the file holds now. One that has no divider is all the owner's.
pub fn updated(existing: [u8], lines: [Text]) -> List<u8> {
  claim result.ends_with(existing.cut_bytes(divider).1 else existing)

  ours = lines.map(line => printf.replace_control_chars(line)).join("\n") + "\n\n{divider}"
  match existing.cut_bytes(divider).1 {
    some(notes) => concat([ours, notes])
    none => concat([ours, "\n", existing])
  }
}

// Returns the lines that `updated` last wrote.
pub fn lines_in(existing: [u8]) -> List<Text> {
  (ours, some(_)) = existing.cut_bytes(divider) else return []
  ours.trim().utf8_lossy().lines().map(line => copy line)
}

pub fn lines(
  record: Record,
  lineages: [Lineage],
  genus_by_parents: Name?,
  destination: Place,
) -> List<Text> {
  var told = record.earlier_history
  told.push("Filed under {record.filed_as.species_path()}")

  // Each of these lines begins with its date.
  told += lineages.flat_map(followed => dated_lines(followed)).sorted_by(line => line.cut(' ').0)
  if genus_by_parents is some(genus) { told.push("Its parents make it {genus}") }
  told.push("Kept under {destination.species_path()}")
  told
}

fn dated_lines(followed: Lineage) -> List<Text> {
  whose = followed.role.prefix
  var told = followed.steps.map(step => "{step.event.change.date}  {whose}{describe(step)}")
  if followed.question?.event is some(event) {
    choices = event.choices().map(choice => choice.name.text()).join(" or ")
    told.push("{event.change.date}  {whose}{event.name} was split: is it {choices}?")
  }

  told
}

fn describe(step: Step) -> Text {
  match step.reason {
    :renamed => "{step.event.name} became {step.new_name}"
    :answered => "{step.event.name} was split: it's {step.new_name}, by the owner's answer"
    :labeled(clue) => "{step.event.name} was split: it's {step.new_name}, by the label ({changes.format_facts(clue)})"
  }
}

test "whatever the owner wrote survives each rewrite" (notes: List<u8>) {
  mine = concat(["mine ", notes.replace(divider, "")])
  expect updated(updated(mine, ["old"]), ["new"]) == concat(["new\n\n{divider}\n", mine])
}
