// How a label settles a split: by a name line, or by clues with `not`.
import server/scenarios { write_file }
import ../main { history_of, load, output_of, with_plants, write_labels }
import ./samples { Split, aus_a_split, two_ways, violacea, violacea_split }

const boumaniae = "2000-01-01\nVanda teres -> Vanda × boumaniae | Vanda insignis [origin: Java]\n"

test "a name line may write a natural hybrid as the list does" with scenarios {
  with_plants([], () => {
    write_labels("Vanda", [
      ("teres/a", "name: Vanda × boumaniae\n"),
      ("teres/b", "name: Vanda × boumaniae\norigin: Java\n"),
      ("teres/c", "Name: vanda x boumaniae\n"),
      ("teres x dearei/d", "seed parent name: Vanda x boumaniae\n"),
    ])
    split = Split {
      name: "Vanda teres",
      date: "2000-01-01",
      choices: ["Vanda insignis", "Vanda ×boumaniae"],
    }

    expect load(boumaniae)
      == [
        "moved Vanda/teres x dearei/d -> Vanda/×boumaniae x dearei/d",
        "moved Vanda/teres/a -> Vanda/×boumaniae/a",
        "moved Vanda/teres/c -> Vanda/×boumaniae/c",
      ]
        + split.question("Vanda/teres/b", label: two_ways)
        + ["moved 3 of 4 plants; 1 open question"]
  })
}

const not_borneo = """
  1995-01-01
  Phalaenopsis violacea -> Phalaenopsis bellina [origin: Borneo] | Phalaenopsis violacea [origin: not Borneo]
  """

test "the old name keeps every plant that's from somewhere else" with scenarios {
  with_plants([], () => {
    write_labels("Phalaenopsis/violacea", [
      ("a", "origin: Borneo\n"),
      ("b", "origin: Sumatra\n"),
      ("c", "A gift\nOrigin:   MENTAWAI  Islands\n"),
    ])
    expect load(not_borneo) == [
      "moved Phalaenopsis/violacea/a -> Phalaenopsis/bellina/a",
      "moved 1 of 3 plants; 0 open questions",
    ]
    expect history_of("Phalaenopsis/violacea/b")[1]
      == "1995-01-01  Phalaenopsis violacea was split: it's Phalaenopsis violacea, by the label (origin: not borneo)"
    expect load("2010-01-01\nPhalaenopsis violacea -> Polychilos violacea") == [
      "moved Phalaenopsis/violacea/b -> Polychilos/violacea/b",
      "moved Phalaenopsis/violacea/c -> Polychilos/violacea/c",
      "moved 2 of 3 plants; 0 open questions",
    ]
  })
}

test "a label that only mentions what's ruled out fits neither clue" with scenarios {
  with_plants([], () => {
    write_labels("Phalaenopsis/violacea", [
      ("a", "origin: Sarawak, Borneo\n"),
      ("b", "origin: Sumatra\norigin: North BORNEO\n"),
      ("c", "origin: not Borneo\n"),
      ("d", "origin: Perak, Malaya\n"),
    ])
    expect load(not_borneo)
      == violacea_split.question("Phalaenopsis/violacea/a")
        + violacea_split.question("Phalaenopsis/violacea/b")
        + ["moved 0 of 4 plants; 2 open questions"]
  })
}

test "a label that's silent, or says both, is asked about" with scenarios {
  with_plants(["Phalaenopsis/violacea/a"], () => {
    write_labels("Phalaenopsis/violacea", [
      ("b", "lip: red\n"),
      ("c", "origin: Borneo\norigin: not Borneo\n"),
    ])
    expect load(not_borneo)
      == violacea_split.question("Phalaenopsis/violacea/a")
        + violacea_split.question("Phalaenopsis/violacea/b")
        + violacea_split.question("Phalaenopsis/violacea/c", label: two_ways)
        + ["moved 0 of 3 plants; 3 open questions"]
  })
}

test "every fact that shares a clue's brackets has to fit" with scenarios {
  with_plants([], () => {
    write_labels("Aus/lata", [
      ("a", "lip: white\nscent: none\n"),
      ("b", "lip: pale pink\nscent: none\n"),
      ("c", "lip: flared\nscent: none\n"),
      ("d", "lip: red\nscent: none\n"),
      ("e", "lip: white\nscent: sweet\n"),
    ])
    split =
      "Aus lata -> Aus nova [lip: not red; lip: NOT  pink; scent: none] | Aus rubra [lip: red]"
    lata_split = Split { name: "Aus lata", date: "2012-05-31", choices: ["Aus nova", "Aus rubra"] }
    expect load("2012-05-31\n{split}")
      == [
        "moved Aus/lata/a -> Aus/nova/a",
        "moved Aus/lata/c -> Aus/nova/c",
        "moved Aus/lata/d -> Aus/rubra/d",
      ]
        + lata_split.question("Aus/lata/b")
        + lata_split.question("Aus/lata/e")
        + ["moved 3 of 5 plants; 2 open questions"]
  })
}

test "a clue with not may make a label point two ways, and an answer overrules it" with scenarios {
  lata_split = Split { name: "Aus lata", date: "2012-05-31", choices: ["Aus fissa", "Aus nova"] }
  questions = lata_split.question("Aus/lata/a", label: two_ways) + lata_split.question("Aus/lata/c")
  with_plants([], () => {
    write_labels("Aus/lata", [
      ("a", "origin: Bali\nlip: notched\n"),
      ("b", "origin: Java\nlip: notched\n"),
      ("c", "origin: Java\nlip: entire\n"),
      ("d", "origin: Bali\nlip: entire\n"),
    ])
    expect load("2012-05-31\nAus lata -> Aus fissa [lip: notched] | Aus nova [origin: not Java]")
      == ["moved Aus/lata/b -> Aus/fissa/b", "moved Aus/lata/d -> Aus/nova/d"]
        + questions
        + ["moved 2 of 4 plants; 2 open questions"]
    expect output_of("answer c Aus/nova/d 'Aus fissa'")
      == "moved Aus/nova/d -> Aus/fissa/d\n{questions.join("\n")}\nmoved 1 of 4 plants; 2 open questions\n"
  })
}

test "each parent's own lines say what it is not" with scenarios {
  with_plants([], () => {
    write_labels("Aus", [
      ("alba x lata/p", "pollen parent origin: Java\n"),
      ("lata x alba/q", "seed parent origin: Bali\n"),
      ("lata 'A' x lata 'B'/r", "seed parent origin: Java\npollen parent origin: Timor\n"),
    ])
    split = "Aus lata -> Aus javanica [origin: Java] | Aus nova [origin: not Java]"
    expect load("2012-05-31\n{split}") == [
      "moved Aus/alba x lata/p -> Aus/alba x javanica/p",
      "moved Aus/lata 'A' x lata 'B'/r -> Aus/javanica 'A' x nova 'B'/r",
      "moved Aus/lata x alba/q -> Aus/nova x alba/q",
      "moved 3 of 3 plants; 0 open questions",
    ]

    write_file("c/Aus/lata x alba/s/label.txt", "origin: Bali\npollen parent origin: Bali\n")
    expect output_of("tidy c").starts_with("question about Aus/lata x alba/s\n  seed parent Aus")
  })
}

const borneo_or_not = "2000-01-01\nAus a -> Aus a [origin: Borneo] | Aus n [origin: not Borneo]\n"

test "an origin that isn't known doesn't pass for somewhere else" with scenarios {
  with_plants([], () => {
    write_labels("Aus/a", [
      ("1", "origin: Unknown\n"),
      ("2", "origin: -\norigin: N/A\n"),
      ("3", "origin: Sumatra?\n"),
      ("4", "origin: not Java\n"),
      ("5", "origin: Borneo?\norigin: Sumatra\n"),
      ("6", "origin: unknown\norigin: Sumatra\n"),
      ("7", "origin: not Borneo\n"),
      ("8", "origin: Sumatra, district unknown\n"),
    ])
    expect load(borneo_or_not)
      == ["6", "7", "8"].map(plant => "moved Aus/a/{plant} -> Aus/n/{plant}")
        + ["1", "2", "3", "4", "5"].flat_map(plant => aus_a_split.question("Aus/a/{plant}"))
        + ["moved 3 of 8 plants; 5 open questions"]
  })
}
