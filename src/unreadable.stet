// Decides what becomes of a plant whose first name can't be read. It's reported either way, but the
// tree mustn't show whether the lists came together or one at a time.
import ./genera { Genera }
import ./places { Place }
import ./reading

pub type Treatment =
  // No run with some of these lists could have read the name, so none has moved the plant. It stays
  // out of the plan, and nothing is written in its folder.
  | left_alone
  // A run with fewer lists could have read it, and may have moved the plant and written its record
  // and history. So it's always planned like any other, and is bound for where it was first filed.
  | put_back

// The plants alone make the `filed` genera known, and the lists add the rest of `all`. Knowing one
// more may make a cross readable, and knowing another undo that, so the steps between count too.
pub fn treatment_of(filed_as: Place, filed: Genera, all: Genera) -> Treatment {
  // A grex and each of its parents turn on one word, so more than three never have to be added.
  was_readable = genera.any_between(filed, all, filed_as.species, max_added: 3, known => {
    reading.parse_taxon(filed_as.genus, filed_as.species, known) is not none
  })

  if was_readable { :put_back } else { :left_alone }
}
