// The history that's left with each plant.
import server/scenarios { read_file, remove_file, write_file }
import ../main { history_of, output_of, with_plants }

test "every plant is left a history of its names" with scenarios {
  with_plants(["Aus/a/1", "Aus/c x a/1", "Aus/z/1"], () => {
    for plant in ["Aus/a/1", "Aus/c x a/1"] { write_file("c/{plant}/label.txt", "origin: Borneo") }
    _ = output_of("load c move split lump")
    expect history_of("Aus/z/1") == ["Filed under Aus/z", "Kept under Aus/z"]
    expect history_of("Bus/c/1") == [
      "Filed under Aus/a",
      "2000-01-01  Aus a became Bus a",
      "2005-01-01  Bus a was split: it's Bus b, by the label (origin: borneo)",
      "2010-01-01  Bus b became Bus c",
      "Kept under Bus/c",
    ]

    // Where a hybrid came from says nothing about its parents.
    expect history_of("Bus/c x a/1") == [
      "Filed under Aus/c x a",
      "2000-01-01  pollen parent Aus a became Bus a",
      "2005-01-01  pollen parent Bus a was split: is it Bus a or Bus b?",
      "2010-01-01  seed parent Aus c became Bus c",
      "Kept under Bus/c x a",
    ]
  })
}

test "the owner's notes in a history stay with the plant, and what's passed over is reported"
    with scenarios {
  with_plants(["Aus/a/1"], () => {
    write_file("c/Aus/a/1/name-history.txt", "Bought as Aus z.\n")
    write_file("c/Aus/z/care.txt", "")
    expect output_of("load c move").lines() == [
      "moved Aus/a/1 -> Bus/a/1",
      "left alone: Aus/z has files but no plant's folder",
      "moved 1 of 1 plant; 0 open questions",
    ]

    path = "c/Bus/a/1/name-history.txt"
    written = read_file(path) else panic("no history")
    write_file(path, "{written}Flowered in May.\n")
    _ = output_of("load c split")
    expect read_file(path)?.ends_with("below it ---\nBought as Aus z.\nFlowered in May.\n") == true
  })
}

test "a plant that has lost its record keeps its history" with scenarios {
  with_plants(["Aus/a/1"], () => {
    _ = output_of("load c move")
    before = history_of("Bus/a/1")
    remove_file("c/Bus/a/1/.refile.json")
    _ = output_of("tidy c")
    expect history_of("Bus/a/1") == before + ["Filed under Bus/a", "Kept under Bus/a"]
  })
}
