// `refile load` and `refile withdraw`, and the lists that they refuse.
import json
import server/scenarios { read_file, remove_file, run_command, write_file }
import ../helpers { date, place }
import ../main { expect_refusal, lines_of, load, output_of, tree, with_plants }
import ../records { Record }
import ./samples { bus_a_split, shuffle, shuffled }

test "a load follows the chains, keeps plants apart, respells hybrids and asks" with scenarios {
  with_plants(["Aus/a/1", "Aus/a/2", "Aus/c/1", "Aus/z × c/1"], () => {
    write_file("c/Aus/a/1/label.txt", "origin: Borneo")
    expect lines_of("load c lump move split")
      == [
        "moved Aus/a/1 -> Bus/c/1",
        "moved Aus/a/2 -> Bus/a/2",
        "moved Aus/c/1 -> Bus/c/1 (was Aus c)",
        "moved Aus/z × c/1 -> Aus/z × Bus c/1",
      ]
        + bus_a_split.question("Bus/a/2")
        + ["moved 4 of 4 plants; 1 open question"]
    expect read_file("c/Bus/c/1 (was Aus c)/photo.jpg") == "Aus/c/1"

    write_file("c/Bus/a/2/label.txt", "name: Bus b")
    expect output_of("tidy c")
      == "moved Bus/a/2 -> Bus/c/2\nmoved 1 of 4 plants; 0 open questions\n"
  })
}

test "a lump may list the name that survives it" with scenarios {
  with_plants(["Aus/a/1", "Aus/b/1"], () => {
    write_file("merge", "2000-01-01\nAus a, Aus b -> Aus a")
    expect output_of("load c merge")
      == "moved Aus/b/1 -> Aus/a/1 (was Aus b)\nmoved 1 of 2 plants; 0 open questions\n"
  })
}

test "a label can say that a plant's name is newer than some changes" with scenarios {
  with_plants(["Aus/a/1"], () => {
    _ = output_of("load c move")
    write_file("c/Bus/a/1/label.txt", "ignore changes before: 2000-01-02")
    expect output_of("tidy c").starts_with("moved Bus/a/1 -> Aus/a/1\n")
  })
}

test "plants trade places around those whose label or record has a cutoff" with scenarios {
  with_plants(shuffled.map(plant => plant[..]), () => {
    write_file("c/loaded-name-changes.txt", "")
    write_file("c/Aus/a/2/label.txt", "ignore changes before: 2000-01-02\n")
    first = place("Eus/a/3")
    refiled = Record {
      filed_as: first,
      serial: 1,
      whereabouts: [first],
      reached: date("2000-01-02"),
    }

    write_file("c/Aus/a/3/.refile.json", json.encode(refiled))
    expect load(shuffle) == [
      "moved Aus/a/1 -> Bus/a/1",
      "moved Bus/a/1 -> Aus/a/1",
      "moved Dus/a/1 -> Aus/a/1 (was Dus a)",
      "moved 3 of 5 plants; 0 open questions",
    ]
  })
}

test "a dry run changes nothing" with scenarios {
  with_plants(["Aus/a/1"], () => {
    before = tree()
    expect output_of("load c move --dry-run").starts_with("would move Aus/a/1 -> Bus/a/1\n")
    expect tree() == before
  })
}

test "withdrawing a list leaves the tree as if it had never been loaded" with scenarios {
  with_plants(["Aus/a/1", "Aus/c/1", "Bus/c/1", "Aus/A. c×z/1"], () => {
    _ = output_of("load c move")
    before = tree()
    _ = output_of("load c lump")
    expect tree() != before
    _ = output_of("withdraw c lump")
    expect tree() == before
    expect_refusal(
      "withdraw c move lump",
      `on 2010-01-01, "Bus b -> Bus c" isn't in loaded-name-changes.txt`,
    )
  })
}

test "a run that's refused changes nothing" with scenarios {
  with_plants(["Aus/a/1"], () => {
    expect_refusal("load c move x", "\"x\": no such file or folder")
    write_file("x", "Aus -> Bus")
    expect_refusal("load c move x", "x:1: a change needs a date on a line above it")
    write_file("x", "2000-01-01\nAus a -> Cus a")
    expect_refusal("load c move x", `on 2000-01-01, "Aus a -> Cus a" contradicts "Aus a -> Bus a"`)
    write_file("x", "2000-01-01\nBus -> Aus")
    expect_refusal("load c move x", `on 2000-01-01, "Aus a -> Bus a" leads round in a circle`)
    write_file("x", "2001-01-01\nBus a -> Bus {"a".repeat(256)}")
    expect_refusal("load c move x", "Bus/{"a".repeat(256)} is too long a name for a folder")

    _ = output_of("load c move")
    remove_file("c/loaded-name-changes.txt")
    expect_refusal(
      "load c lump",
      "loaded-name-changes.txt is missing. Restore it, or make an empty one to undo every change",
    )
    expect run_command("load c").exit_code == 2
  })
}

test "a list with an author after a species is refused" with scenarios {
  with_plants(
    [
      "Vanda/teres/1",
      "Vanda/teres var. Alba/1",
      "Vanda/teres 'Blue Moon'/1",
      "Vanda/Josephine van Brero/1",
    ],
    () => {
      line = each(
        "Vanda teres -> Papilionanthe teres Schltr.",
        "Vanda teres Lindl. -> Papilionanthe teres",
      )
      write_file("bad", "1974-01-01\n{line}\n")
      expect_refusal(
        "load c bad",
        "bad:2: expected a name such as Vanda teres, in full and with no author",
      )

      good = """
        1974-01-01
        Vanda teres var. Alba -> Papilionanthe teres f. alba
        Vanda teres 'Blue Moon' -> Papilionanthe teres 'Blue Moon'
        Vanda Josephine van Brero -> Papilionanda Josephine van Brero
        """
      expect load(good) == [
        "moved Vanda/Josephine van Brero/1 -> Papilionanda/Josephine van Brero/1",
        "moved Vanda/teres 'Blue Moon'/1 -> Papilionanthe/teres 'Blue Moon'/1",
        "moved Vanda/teres var. Alba/1 -> Papilionanthe/teres f. alba/1",
        "moved 3 of 4 plants; 0 open questions",
      ]
    },
  )
}

test "a circle is blamed on a rename, and not on a split of the same day" with scenarios {
  // The second is a circle only for the name that's split.
  (back, blamed) = each(("Bus a -> Aus a", "Bus a -> Aus a"), ("Bus a -> Aus b", "Aus -> Bus"))
  with_plants(["Aus/a/1"], () => {
    write_file("x", "2000-01-01\nAus -> Bus\n{back}\nAus a -> Cus a | Cus b")
    expect_refusal("load c x", "on 2000-01-01, \"{blamed}\" leads round in a circle")
  })
}

test "a circle is refused until the narrower rename that breaks it is loaded" with scenarios {
  with_plants(["Aus/Ivy/1"], () => {
    write_file("x", "2000-01-01\nAus Ivy -> Aus Ivy 'V'")
    expect_refusal("load c x", `on 2000-01-01, "Aus Ivy -> Aus Ivy 'V'" leads round in a circle`)
    _ = load("2000-01-01\nAus Ivy 'V' -> Bus a")
    expect output_of("load c x").starts_with("moved Aus/Ivy/1 -> Bus/a/1\n")
  })
}
