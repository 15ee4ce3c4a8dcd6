// What the program remembers about a plant. It's kept in the plant's folder, so it moves with it.
import json { Json }
import time { Date }
import ./answers { Answer, is_same_split }
import ./history
import ./memory { Citation }
import ./places { Place }

pub const file_name = ".refile.json"

pub data Record {
  // Where the owner put the plant. Every run works out where it belongs from here, and not from
  // where the last run left it, so it can't matter how the changes were shared out among runs.
  filed_as: Place,

  // Ranks plants that were filed at the same path, each after the one before had moved away.
  serial: Int,

  // Where the program may have left the plant. There are several only while it's being moved.
  whereabouts: List<Place>,

  answers: List<Answer> = [],

  // What its label has settled, newest first. memory.stet says which are kept.
  citations: List<Citation> = [],

  // The plant has passed every change before this day. If the owner refiles it by hand, this
  // becomes its cutoff, so that those changes don't carry it off again.
  reached: Date? = none,
  ignores_changes_before: Date? = none,

  // What its history said when the owner last refiled it.
  earlier_history: List<Text> = [],
}

pub Record is Json { is_saved = true }

pub fn Record.add_answers(edit self, given: [Answer]) {
  claim every answer in @answers { (old @answers).has(answer) or given.has(answer) }
  claim if given.last() is some(newest) { @answers.has(newest) } else { @answers == old @answers }
  claim self == Record { ..old self, answers: @answers }

  for answer in given { @add_answer(answer) }
}

// Replaces any earlier answer about the same split.
fn Record.add_answer(edit self, answer: Answer) {
  claim @answers == (old @answers).filter(earlier => not is_same_split(earlier, answer)) + [answer]
  claim self == Record { ..old self, answers: @answers }

  @answers.retain(earlier => not earlier.is_about_same_split(answer))
  @answers.push(answer)
}

// The highest serial that has been given out at each path.
pub type Serials { highest: Map<Place, Int> }

pub fn Serials.after(records: [Record]) -> Serials {
  var highest = Map<Place, Int>()
  for record in records {
    edit serial = highest.get_or_insert(record.filed_as, record.serial)
    serial = max(serial, record.serial)
  }

  Serials { highest }
}

fn Serials.next(edit self, place: Place) -> Int {
  @highest.increment(place)
  @highest[place]
}

// Returns the saved record, unless the owner has moved the plant to another species.
pub spec fn standing_record(saved: Record?, place: Place) -> Record? {
  record = try saved
  is_expected = any known in record.whereabouts {
    known.genus == place.genus and known.species == place.species
  }

  if is_expected { record } else { none }
}

// Returns the record for a plant that was found at `place`, with `written` in its history file.
pub fn recognize(saved: Record?, place: Place, written: [u8], edit serials: Serials) -> Record {
  claim result.whereabouts.has(place)

  // A plant has its own first name and evidence, or else it starts from where it is with none.
  claim match standing_record(saved, place) {
    some(record) => result.filed_as.genus == record.filed_as.genus
      and result.filed_as.species == record.filed_as.species
      and result.answers == record.answers
      and result.citations == record.citations
      and result.ignores_changes_before == record.ignores_changes_before
    none => result.filed_as == place
      and result.answers.is_empty()
      and result.citations.is_empty()
      and result.ignores_changes_before == saved?.reached
  }

  if saved is some(record) {
    if record.whereabouts.has(place) { return record }

    // The owner has renamed or copied the folder within its species.
    if record.whereabouts.any(
      known => known.genus == place.genus and known.species == place.species
    ) {
      filed_as = Place { ..record.filed_as, plant: place.plant }
      return Record { ..record, filed_as, serial: serials.next(filed_as), whereabouts: [place] }
    }
  }

  // It's new, or the owner has moved it to another species.
  Record {
    filed_as: place,
    serial: serials.next(place),
    whereabouts: [place],
    ignores_changes_before: saved?.reached,
    earlier_history: history.lines_in(written),
  }
}
