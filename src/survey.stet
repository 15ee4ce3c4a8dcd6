// Reads the collection's tree. It follows no links, and never opens a photograph or a note.
import io { Folder }
import json
import ./history
import ./identity { Identity }
import ./labels { Label }
import ./legacy
import ./names
import ./places { Place }
import ./plan { Found }
import ./records { Record }
import ./refusal { Refusal }

// `files` are whatever isn't a folder in a species' folder. `remarks` say what was passed over.
pub data Survey {
  plants: List<Found> = [],
  identities: Map<Place, Identity> = Map(),
  files: List<Place> = [],
  remarks: List<Text> = [],
  // The paths of the genus and species folders that have nothing in them, not even hidden.
  empty_folders: List<Text> = [],
}

pub fn Survey.of(root: Folder) -> Survey {
  var survey = Survey {}
  for genus in survey.subfolders(root, "") {
    if not names.is_genus(genus) {
      survey.remarks.push("{genus} isn't named like a genus")
      continue
    }

    all_species = survey.subfolders(root, genus)
    if all_species.is_empty() { survey.note_if_empty(root, genus) }
    for species in all_species { survey.add_species(root, genus, species) }
  }

  survey
}

fn Survey.add_species(edit self, root: Folder, genus: Str, species: Str) {
  path = "{genus}/{species}"
  entries = @visible_entries(root, path)
  for entry in entries {
    place = Place { genus, species, plant: entry.name }
    if entry.stat.kind is :folder { @add_plant(root, place) } else { @files.push(place) }
  }

  if entries.is_empty() {
    @note_if_empty(root, path)
  } else if not entries.any(entry => entry.stat.kind is :folder) {
    @remarks.push("{path} has files but no plant's folder")
  }
}

fn Survey.note_if_empty(edit self, root: Folder, path: Str) {
  if root.list_names(path).is_empty() { @empty_folders.push(path) }
}

fn Survey.subfolders(edit self, root: Folder, path: Str) -> List<Text> {
  @visible_entries(root, path).filter(entry => entry.stat.kind is :folder).map(entry => entry.name)
}

fn Survey.visible_entries(edit self, root: Folder, path: Str) -> List<io.Entry> {
  entries = root.list(path).filter(entry => not entry.name.starts_with("."))
  for entry in entries {
    if entry.stat.kind is :link { @remark_on_link("{path}/{entry.name}".trim_prefix("/")) }
  }

  entries
}

fn Survey.remark_on_link(edit self, path: Str) { @remarks.push("{path} is a symbolic link") }

fn Survey.add_plant(edit self, root: Folder, place: Place) {
  seen = Identity.of(root, place)
  label = @read_label(root, "{place}/{labels.file_name}")
  record = parse_record(seen.record, "{place}/{records.file_name}")
  written = read_if_present(root, "{place}/{history.file_name}") else []
  @plants.push(Found { place, record, label, history: written })
  @identities[place] = seen
}

fn Survey.read_label(edit self, root: Folder, path: Str) -> Label {
  // A link may lead to another plant's label.
  contents = read_if_present(root, path) catch io.Error { reason: :link, .. } {
    @remark_on_link(path)
    none
  }

  bytes = contents else return Label {}
  Label.parse(bytes.utf8_lossy()) catch labels.BadDate(_) {
    fail Refusal { message: "{path}: \"ignore changes before\" needs a date such as 2012-05-31" }
  }
}

fn parse_record(bytes: List<u8>?, path: Str) -> Record? {
  legacy.with_names_reread(json.decode_saved<Record>(try bytes)) catch e {
    fail Refusal { message: "{path} is damaged ({e}). Restore it, or remove it to start afresh" }
  }
}

pub fn read_if_present(root: Folder, path: Str) -> List<u8>? {
  root.read(path) catch io.Error { reason: :missing, .. } { none }
}
