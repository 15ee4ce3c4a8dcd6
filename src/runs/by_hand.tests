// Folders that the owner renames, copies or refiles between runs.
import server/scenarios { read_file, write_file }
import ../main { history_of, move_by_hand, output_of, with_plants }

test "a folder that the owner renames keeps its new name, its answers and its history"
    with scenarios {
  with_plants(["Aus/a/1"], () => {
    _ = output_of("load c move split")
    _ = output_of("answer c Bus/a/1 'Bus b'")
    move_by_hand("Bus/b/1", "Bus/b/big one")
    expect output_of("load c lump").starts_with("moved Bus/b/big one -> Bus/c/big one\n")
    expect history_of("Bus/c/big one").size == 5
  })
}

test "a copy of a plant's folder is a plant of its own" with scenarios {
  with_plants(["Bus/a/1"], () => {
    _ = output_of("load c split")
    _ = output_of("answer c Bus/a/1 'Bus b'")
    for file in ["photo.jpg", ".refile.json", "name-history.txt"] {
      write_file("c/Bus/b/2/{file}", read_file("c/Bus/b/1/{file}") else panic("no such file"))
    }

    expect output_of("tidy c") == "moved 0 of 2 plants; 0 open questions\n"
    expect output_of("answer c Bus/b/2 'Bus a'")
      == "moved Bus/b/2 -> Bus/a/2\nmoved 1 of 2 plants; 0 open questions\n"
  })
}

test "a plant that the owner refiles stays put, and follows later changes" with scenarios {
  with_plants(["Bus/b/1"], () => {
    write_file("sink", "2001-01-01\nBus b -> Bus a")
    _ = output_of("load c sink {each("", "split")}")
    before = history_of("Bus/a/1")
    move_by_hand("Bus/a/1", "Bus/b/1")
    for removal in ["removed empty folder Bus/a\n", ""] {
      expect output_of("tidy c") == "{removal}moved 0 of 1 plant; 0 open questions\n"
    }

    _ = output_of("load c lump")
    expect history_of("Bus/c/1")
      == before + ["Filed under Bus/b", "2010-01-01  Bus b became Bus c", "Kept under Bus/c"]
  })
}

test "a cross that's refiled while one parent waits is still asked about" with scenarios {
  with_plants(["Bus/a x b/1"], () => {
    _ = output_of("load c split lump")
    move_by_hand("Bus/a x c/1", "Bus/a x z/1")
    expect output_of("tidy c").starts_with(
      "removed empty folder Bus/a x c\nquestion about Bus/a x z/1\n  seed parent Bus a"
    )
  })
}

test "a plant that's refiled twice still ignores the changes that it had passed" with scenarios {
  with_plants(["Aus/a/1"], () => {
    _ = output_of("load c move")
    for (from, to) in [("Bus/a/1", "Aus/z/1"), ("Aus/z/1", "Aus/a/1")] {
      move_by_hand(from, to)
      expect output_of("tidy c")
        == "removed empty folder {from.cut_last('/').0}\nmoved 0 of 1 plant; 0 open questions\n"
    }
  })
}
