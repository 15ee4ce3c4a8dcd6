// Generated collections, against the model and against the same lists in another order.
import random
import server/scenarios { run_command, write_file }
import ../main { history_of, output_of, tree, with_plants }
import ../model { Entry, Formula, Formulas, Given, Hybrid, Orchid, Revisions }

type Orchids = List<Orchid> where 1 <= it.size <= 6

// Most of the folders are called 1, so that they collide. Each photograph holds its orchid's index.
fn plant_orchids(top: Str, orchids: [Orchid]) {
  for index, orchid in orchids {
    path = orchid.path_after([])
    number = 1 + orchids[..index].count(other => other.path_after([]) == path)
    write_file("{top}/{path}/{number}/photo.jpg", "{index}")
    write_file("{top}/{path}/{number}/label.txt", orchid.label())
  }
}

// Returns the folders that have this orchid's photograph, of which there should be one.
fn folders_of(top: Str, index: Int) -> List<Text> {
  tree(top)
    .filter(((path, contents)) => path.ends_with("/photo.jpg") and contents == "{index}")
    .map(((path, _)) => copy path.cut_last('/').0)
}

fn give_answer(top: Str, index: Int, given: Given) {
  which = "--date {given.year}-01-01 --for {given.whose.name} --split '{given.split_name}'"
  _ = output_of("answer {top} '{folders_of(top, index)[0]}' '{given.choice}' {which}")
}

fn give_answers(top: Str, orchids: [Orchid], revisions: [Entry], only_year: Int? = none) {
  for index, orchid in orchids {
    for given in orchid.answers(revisions) {
      if only_year is none or only_year == given.year { give_answer(top, index, given) }
    }
  }
}

test "every plant ends up where a simple model puts it" (orchids: Orchids, drawn: Revisions)
    with scenarios {
  set_time_limit(120s)
  revisions = model.loadable(drawn)
  with_plants([], () => {
    for top in ["c", "d"] { plant_orchids(top, orchids) }
    write_file("list", model.list_of(revisions))
    _ = output_of("load c list")
    give_answers("c", orchids, revisions)
    for index, orchid in orchids {
      folders = folders_of("c", index)
      expect folders.map(folder => folder.cut_last('/').0) == [orchid.path_after(revisions)]
      expect history_of(folders[0]) == orchid.history(revisions)
    }

    // It's the same if each year's answers are given before the next year's list arrives.
    for year in 2000..=2005 {
      write_file("list", model.list_of(revisions.filter(entry => entry.year == year)))
      _ = output_of("load d list")
      give_answers("d", orchids, revisions, year)
    }

    expect tree("d") == tree("c")
  })
}

test "together, or one at a time in any order, gives the same tree to the byte" (
  orchids: Orchids,
  drawn: Revisions,
) with scenarios {
  set_time_limit(120s)
  lists = drawn.map(listed => listed.entry()).filter(entry => entry.changes_something())
  with_plants([], () => {
    for top in ["c", "d"] { plant_orchids(top, orchids) }
    write_file("empty", "")
    _ = output_of("load c empty")
    var accepted = List<Text>(), loaded = List<Entry>()
    for at, entry in lists {
      write_file("list{at}", entry.text())
      if model.objection(loaded + [entry]) is some(objection) {
        // What's refused after the others is refused together with them too.
        for command in ["load c list{at}", "load d list{at} {accepted.join(" ")}"] {
          result = run_command(command)
          expect result.exit_code == 1 and result.stderr.contains(objection)
        }
      } else {
        _ = output_of("load c list{at}")
        accepted.push("list{at}")
        loaded.push(entry)
      }
    }

    _ = output_of("load d empty {accepted.reversed().join(" ")}")
    expect tree("c") == tree("d")

    _ = output_of("tidy d")
    expect tree("c") == tree("d")

    for top in ["c", "d"] { give_answers(top, orchids, loaded) }
    expect tree("c") == tree("d")
  })
}

test "it's the same tree to the byte, wherever the formulas and abbreviations come" (
  hybrids: [(Hybrid, Bool); 4],
  drawn_revisions: Revisions,
  drawn_formulas: Formulas,
  seed: u64,
) with scenarios {
  set_time_limit(120s)
  var lines: List<(Text, List<Entry>, List<Formula>)> = [
    ("Ausx. = Aus", [], []),
    ("Busx. = Bus", [], []),
  ]
  for entry in model.loadable(drawn_revisions, model.with_grex) {
    lines.push((entry.text(), [entry], []))
  }

  for formula in drawn_formulas { lines.push((formula.text(), [], [formula])) }
  var rng = random.new(seed)
  rng.shuffle(edit lines)
  with_plants([], () => {
    for (hybrid, is_abbreviated) in hybrids {
      path = hybrid.path(if is_abbreviated { "_x." } else { "_" })
      for top in ["c", "d"] { write_file("{top}/{path}/1/label.txt", hybrid.label()) }
    }

    var accepted = List<Text>(), entries = List<Entry>(), formulas = List<Formula>()
    for at, (line, new_entries, new_formulas) in lines {
      write_file("list{at}", line)
      is_refused = model.are_refused(formulas + new_formulas)
        or model.objection(entries + new_entries) is not none
      expect run_command("load c list{at}").exit_code == if is_refused { 1 } else { 0 }
      if not is_refused {
        accepted.push("list{at}")
        entries += new_entries
        formulas += new_formulas
      }
    }

    _ = output_of("load d {accepted.reversed().join(" ")}")
    expect tree("c") == tree("d")
  })
}
