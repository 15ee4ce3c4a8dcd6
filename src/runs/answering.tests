// `refile answer`.
import server/scenarios { write_file }
import ../main { expect_refusal, history_of, load, output_of, with_plants, write_labels }
import ./samples { borneo }

test "an answer moves one plant, lasts, and can be corrected" with scenarios {
  with_plants(["Aus/a/1", "Aus/a/2"], () => {
    _ = output_of("load c move split")
    expect_refusal("answer c Aus/a/1 'Bus b'", "there's no plant at Aus/a/1")
    expect_refusal("answer c Bus/a/1 'Bus z'", "no such split offers this plant the name Bus z")
    expect output_of("answer c c/Bus/a/1/ 'Bus b'")
      .starts_with("moved Bus/a/1 -> Bus/b/1\nquestion about Bus/a/2\n")
    expect output_of("load c lump").starts_with("moved Bus/b/1 -> Bus/c/1\nquestion")
    expect output_of("answer c Bus/c/1 'Bus a'").starts_with("moved Bus/c/1 -> Bus/a/1\nquestion")
    expect history_of("Bus/a/1")[2..]
      == ["2005-01-01  Bus a was split: it's Bus a, by the owner's answer", "Kept under Bus/a"]
  })
}

test "an answer that could be about either parent has to say which" with scenarios {
  with_plants(["Bus/a x a/1"], () => {
    _ = output_of("load c split")
    expect_refusal(
      "answer c 'Bus/a x a/1' 'Bus b'",
      "several splits offer Bus b, so add --date 2005-01-01 --for seed or --date 2005-01-01 --for pollen",
    )
    expect output_of("answer c 'Bus/a x a/1' 'Bus b' --for pollen")
      .contains("question about Bus/a x b/1\n  seed parent Bus a")
  })
}

test "an answer that two splits of one day offer has to say which" with scenarios {
  with_plants(["Bus/a/1"], () => {
    write_file("again", "2005-01-01\nBus b -> Bus b | Bus d")
    _ = output_of("load c split again")
    _ = output_of("answer c Bus/a/1 'Bus b'")
    that_day = "--date 2005-01-01 --for plant"
    expect_refusal(
      "answer c Bus/b/1 'Bus b' {that_day}",
      "several splits offer Bus b, so add {that_day} --split \"Bus a\" or {that_day} --split \"Bus b\"",
    )
    for wrong in ["--split 'Bus d'", "--split b", "--date 2005-01-02", "--for seed"] {
      expect_refusal(
        "answer c Bus/b/1 'Bus b' {wrong}",
        "no such split offers this plant the name Bus b",
      )
    }

    expect output_of("answer c Bus/b/1 'Bus b' --split 'Bus B'")
      == "moved 0 of 1 plant; 0 open questions\n"
  })
}

test "an older list doesn't override an answer" with scenarios {
  with_plants([], () => {
    write_file("c/loaded-name-changes.txt", borneo)
    write_labels("Aus/a var. alba", [("1", "origin: Borneo\n"), ("2", "origin: Borneo\n")])
    expect output_of("answer c 'Aus/a var. alba/1' 'Aus a var. alba'").lines()
      == ["moved Aus/a var. alba/2 -> Aus/n var. alba/2", "moved 1 of 2 plants; 0 open questions"]
    expect load("1990-01-01\nAus a var. alba -> Aus a f. alba\n") == [
      "moved Aus/a var. alba/1 -> Aus/a f. alba/1",
      "moved Aus/n var. alba/2 -> Aus/n f. alba/2",
      "moved 2 of 2 plants; 0 open questions",
    ]
  })
}
