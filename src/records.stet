// What the program remembers about a plant. It's kept in the plant's folder, so it moves with it.
import json { Json }
import ./lineage { Answer }
import ./places { Place }

pub const file_name = ".refile.json"

pub data Record {
  // Where the owner put the plant. Every run works out where it belongs from here, and not from
  // where the last run left it, so it can't matter how the changes were shared out among runs.
  filed_as: Place,

  // Ranks plants that were filed at the same path, each after the one before had moved away.
  serial: Int,

  // Where the program may have left the plant. There are several only while it's being moved.
  whereabouts: List<Place>,

  answers: List<Answer> = [],
}

pub Record is Json { is_saved = true }

// Replaces any earlier answer about the same split.
pub fn Record.add_answer(edit self, answer: Answer) {
  @answers.retain(earlier => not earlier.is_about(answer.role, answer.date, answer.split_name))
  @answers.push(answer)
}

// The highest serial that has been given out at each path.
pub type Serials { highest: Map<Place, Int> }

pub fn Serials.after(records: [Record]) -> Serials {
  var highest = Map<Place, Int>()
  for record in records {
    edit serial = highest.get_or_insert(record.filed_as, record.serial)
    serial = max(serial, record.serial)
  }

  Serials { highest }
}

fn Serials.next(edit self, place: Place) -> Int {
  @highest.increment(place)
  @highest[place]
}

// Returns the record for a plant that was found at `place`.
pub fn recognize(saved: Record?, place: Place, edit serials: Serials) -> Record {
  if saved is some(record) and record.whereabouts.has(place) { return record }
  Record { filed_as: place, serial: serials.next(place), whereabouts: [place] }
}
