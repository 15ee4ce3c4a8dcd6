// A label that's edited after it has settled a split. ../memory.tests tries more labels, on plans
// alone.
import server/scenarios { remove_file, write_file }
import ../main { history_of, lines_of, load, output_of, with_plants, write_labels }
import ./samples { aus_a_split, borneo, violacea, violacea_split }

test "a rewritten name doesn't undo a split, unless the label points another way" with scenarios {
  with_plants(["Bus/a/1"], () => {
    write_file("c/Bus/a/1/label.txt", "name: Bus b")
    _ = output_of("load c split lump")
    write_file("c/Bus/c/1/label.txt", "name: Bus c")
    for _ in 0..2 {
      expect output_of("tidy c") == "moved 0 of 1 plant; 0 open questions\n"
    }

    write_file("c/Bus/c/1/label.txt", "origin: Malaya")
    expect output_of("tidy c") == "moved Bus/c/1 -> Bus/a/1\nmoved 1 of 1 plant; 0 open questions\n"
    remove_file("c/Bus/a/1/label.txt")
    expect output_of("tidy c") == "moved 0 of 1 plant; 0 open questions\n"
  })
}

test "a plant isn't moved at a split by a line that its label no longer has" with scenarios {
  with_plants(["Bus/a/1"], () => {
    write_file("c/Bus/a/1/label.txt", "origin: Borneo")
    _ = output_of("load c split")
    write_file("c/Bus/b/1/label.txt", "origin: Sumatra")
    _ = output_of("withdraw c split")
    expect output_of("load c split").starts_with("question about Bus/a/1\n")
  })
}

test "a plant goes back if the line that settled its split is corrected" with scenarios {
  (species, cross) = ("c/Phalaenopsis/violacea", "c/Phalaenopsis/violacea x amboinensis")
  with_plants([], () => {
    write_file("{species}/corrected/label.txt", "origin: Borneo\n")
    write_file("{species}/removed/label.txt", "origin: Borneo\n")
    write_file("{species}/renamed/label.txt", "name: Phalaenopsis bellina\n")
    write_file("{cross}/corrected/label.txt", "seed parent origin: Borneo\n")
    write_file("{cross}/other/label.txt", "seed parent origin: Borneo\n")
    expect load(violacea) == [
      "moved Phalaenopsis/violacea x amboinensis/corrected -> Phalaenopsis/bellina x amboinensis/corrected",
      "moved Phalaenopsis/violacea x amboinensis/other -> Phalaenopsis/bellina x amboinensis/other",
      "moved Phalaenopsis/violacea/corrected -> Phalaenopsis/bellina/corrected",
      "moved Phalaenopsis/violacea/removed -> Phalaenopsis/bellina/removed",
      "moved Phalaenopsis/violacea/renamed -> Phalaenopsis/bellina/renamed",
      "moved 5 of 5 plants; 0 open questions",
    ]

    for (plant, label) in [
      ("bellina/corrected", "origin: Sumatra\n"),
      ("bellina/removed", "bought: 2019\n"),
      ("bellina/renamed", "name: Polychilos bellina\n"),
      ("bellina x amboinensis/corrected", "seed parent origin: Sumatra\n"),
      ("bellina x amboinensis/other", "pollen parent origin: Ambon\norigin: Singapore\n"),
    ] {
      write_file("c/Phalaenopsis/{plant}/label.txt", label)
    }

    expect lines_of("tidy c")
      == [
        "moved Phalaenopsis/bellina x amboinensis/corrected -> Phalaenopsis/violacea x amboinensis/corrected",
        "moved Phalaenopsis/bellina/corrected -> Phalaenopsis/violacea/corrected",
      ]
        + violacea_split.question(
          "Phalaenopsis/violacea x amboinensis/corrected",
          whose: "seed parent ",
        )
        + violacea_split.question("Phalaenopsis/violacea/corrected")
        + ["moved 2 of 5 plants; 2 open questions"]
    expect not history_of("Phalaenopsis/violacea/corrected").any(line => line.contains("borneo"))

    _ = output_of("answer c Phalaenopsis/violacea/corrected 'Phalaenopsis bellina'")
    expect output_of("tidy c").ends_with("moved 0 of 5 plants; 1 open question\n")
  })
}

test "a remembered line outlasts older lists that come one at a time" with scenarios {
  with_plants([], () => {
    plants = ["1", "2", "3"]
    write_labels("Aus/a", [("1", "origin: Borneo"), ("2", "name: Aus n"), ("3", "origin: Borneo")])
    all_moved: List<Text> = ["moved 3 of 3 plants; 0 open questions"]
    expect load(borneo) == plants.map(plant => "moved Aus/a/{plant} -> Aus/n/{plant}") + all_moved

    write_labels("Aus/n", plants.map(plant => (plant, "A gift\n")))
    expect load("1970-01-01\nAus a -> Bus a\n")
      == plants.map(plant => "moved Aus/n/{plant} -> Bus/a/{plant}") + all_moved

    write_labels("Bus/a", [("3", "origin: Sumatra\n")])
    expect load("1980-01-01\nBus a -> Aus a\n")
      == ["moved Bus/a/1 -> Aus/n/1", "moved Bus/a/2 -> Aus/n/2", "moved Bus/a/3 -> Aus/a/3"]
        + aus_a_split.question("Aus/a/3")
        + ["moved 3 of 3 plants; 1 open question"]
  })
}
