// Gives every plant a folder of its own.
import json { Json }

// The path of a plant's folder in the collection.
pub data Place { genus: Text, species: Text, plant: Text }

pub Place is Json

pub Place is Shown {
  fn text(self) -> Text { "{@genus}/{@species}/{@plant}" }
}

pub fn Place.parse(path: Str) -> Place? {
  [genus, species, plant] = path.split('/').list() else return none
  Place { genus, species, plant }
}

pub fn Place.species_path(self) -> Text { "{@genus}/{@species}" }

pub const max_folder_name_bytes = 255  // This is Linux's limit.

// Where a plant belongs, and what to add to its folder's name if that place is taken.
pub data Wish { place: Place, remark: Text }

fn Wish.alternative(self, attempt: Int) -> Place {
  number = if attempt == 1 { "" } else { " {attempt}" }
  remarked = "{@place.plant} ({@remark})"
  Place { ..@place, plant: "{remarked.first_bytes(max_folder_name_bytes - number.size)}{number}" }
}

pub fn Wish.first_free(self, taken: Set<Place>) -> Place {
  claim not taken.has(result)
  claim result.genus == @place.genus and result.species == @place.species
  claim result == @place or taken.has(@place)

  var place = @place, attempt = 0
  while taken.has(place) {
    attempt += 1
    place = @alternative(attempt)
  }

  place
}

// Returns a place for each wish. Earlier wishes are served first.
pub fn allot(wishes: [Wish], occupied: Set<Place>) -> List<Place> {
  claim result.size == wishes.size

  // No two plants share a folder, and none is put where something else is.
  claim every later in 0..result.size { not result[..later].has(result[later]) }
  claim every place in result { not occupied.has(place) }

  // Each is under its own species, and its folder's name changes only if that name is taken.
  claim every at in 0..result.size {
    result[at].genus == wishes[at].place.genus and result[at].species == wishes[at].place.species
  }

  claim every at in 0..result.size {
    result[at] == wishes[at].place
      or occupied.has(wishes[at].place)
      or result[..at].has(wishes[at].place)
  }

  var taken = copy occupied, allotted = List<Place>()
  for wish in wishes {
    invariant every place: Place {
      taken.has(place) == (occupied.has(place) or allotted.has(place))
    }

    place = wish.first_free(taken)
    _ = taken.add(place)
    allotted.push(place)
  }

  allotted
}
