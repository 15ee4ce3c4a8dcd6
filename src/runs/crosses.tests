// Selfings, crosses and grexes with their parents, and the ways that a folder may spell a name.
import server/scenarios { write_file }
import ../main { history_of, load, output_of, with_plants }
import ./samples { unread, vandas, violacea, violacea_split }

test "a selfing follows its one name" with scenarios {
  with_plants(
    [
      "Vanda/teres x self/1",
      "Vanda/teres 'Alba' × Sib/1",
      "Vanda/teres 'A' x 'B'/1",
      "Vanda/teres ('A' x 'B')/1",
    ],
    () => {
      expect load(vandas) == [
        "moved Vanda/teres 'A' x 'B'/1 -> Papilionanthe/teres 'A' x 'B'/1",
        "moved Vanda/teres 'Alba' × Sib/1 -> Papilionanthe/teres 'Alba' × Sib/1",
        "moved Vanda/teres ('A' x 'B')/1 -> Papilionanthe/teres ('A' x 'B')/1",
        "moved Vanda/teres x self/1 -> Papilionanthe/teres x self/1",
        "moved 4 of 4 plants; 0 open questions",
      ]
    },
  )
}

test "at a split, a selfing is a plant of its species" with scenarios {
  with_plants(["Phalaenopsis/violacea x self/big", "Phalaenopsis/violacea x sib/small"], () => {
    write_file("c/Phalaenopsis/violacea x self/big/label.txt", "origin: Borneo\n")
    expect load(violacea)
      == ["moved Phalaenopsis/violacea x self/big -> Phalaenopsis/bellina x self/big"]
        + violacea_split.question("Phalaenopsis/violacea x sib/small")
        + ["moved 1 of 2 plants; 1 open question"]
    expect output_of("answer c 'Phalaenopsis/violacea x sib/small' 'Phalaenopsis bellina'").lines()
      == [
        "moved Phalaenopsis/violacea x sib/small -> Phalaenopsis/bellina x sib/small",
        "moved 1 of 2 plants; 0 open questions",
      ]
    expect history_of("Phalaenopsis/bellina x sib/small") == [
      "Filed under Phalaenopsis/violacea x sib",
      "1995-01-01  Phalaenopsis violacea was split: it's Phalaenopsis bellina, by the owner's answer",
      "Kept under Phalaenopsis/bellina x sib",
    ]
  })
}

test "a grex may have small words in it" with scenarios {
  with_plants(
    [
      "Vanda/Josephine van Brero x teres/1",
      "Vanda/teres x Josephine van Brero/1",
      "Ascocenda/Prince of Orange x Yip Sum Wah/1",
      "Vanda/teres x Cattleya rex/1",
      "Vanda/Josephine van Brero x dearei/1",
    ],
    () => {
      expect load(vandas) == [
        "moved Ascocenda/Prince of Orange x Yip Sum Wah/1 -> Vanda/Prince of Orange x Yip Sum Wah/1",
        "moved Vanda/Josephine van Brero x teres/1 -> Vanda/Josephine van Brero x Papilionanthe teres/1",
        "moved Vanda/teres x Cattleya rex/1 -> Papilionanthe/teres x Cattleya rex/1",
        "moved Vanda/teres x Josephine van Brero/1 -> Papilionanthe/teres x Vanda Josephine van Brero/1",
        "moved 4 of 5 plants; 0 open questions",
      ]
    },
  )
}

test "a grex parent may begin with a genus that plants are filed under" with scenarios {
  with_plants(
    [
      "Vanda/teres x Arachnis Maggie Oei/1",
      "Vanda/teres x Tan Chay Yan/1",
      "Arachnis/hookeriana/1",
    ],
    () => {
      expect load(vandas) == [
        "moved Vanda/teres x Arachnis Maggie Oei/1 -> Papilionanthe/teres x Arachnis Maggie Oei/1",
        "moved Vanda/teres x Tan Chay Yan/1 -> Papilionanthe/teres x Vanda Tan Chay Yan/1",
        "moved 2 of 3 plants; 0 open questions",
      ]
    },
  )
}

test "after a grex, a second parent with no genus has the folder's" with scenarios {
  with_plants(
    [
      "Vanda/Arachnis Maggie Oei x teres/1",
      "Vanda/Ascocentrum curvifolium x miniatum/1",
      "Arachnis/hookeriana/1",
    ],
    () => {
      expect load(
        "1974-01-01\nVanda teres -> Papilionanthe teres\n2012-05-31\nAscocentrum miniatum -> Vanda miniata"
      )
        == [
          "moved Vanda/Arachnis Maggie Oei x teres/1 -> Papilionanthe/Arachnis Maggie Oei x Papilionanthe teres/1",
          "moved Vanda/Ascocentrum curvifolium x miniatum/1 -> Vanda/Ascocentrum curvifolium x Vanda miniata/1",
          "moved 2 of 3 plants; 0 open questions",
        ]
    },
  )
}

test "parents in brackets after a grex are respelled" with scenarios {
  with_plants(
    [
      "Vanda/Miss Joaquim (hookeriana × teres)/1",
      "Ascocenda/Yip Sum Wah (Vanda Pukele x Ascocentrum curvifolium)/1",
      "Vanda/teres x hookeriana (Miss Joaquim)/1",
      "Vanda/Tan Chay Yan (Josephine van Brero x dearei)/1",
    ],
    () => {
      expect load(vandas) == [
        "moved Ascocenda/Yip Sum Wah (Vanda Pukele x Ascocentrum curvifolium)/1 -> Vanda/Yip Sum Wah (Pukele x curvifolia)/1",
        "moved Vanda/Miss Joaquim (hookeriana × teres)/1 -> Vanda/Miss Joaquim (Papilionanthe hookeriana × Papilionanthe teres)/1",
        "moved Vanda/teres x hookeriana (Miss Joaquim)/1 -> Papilionanthe/teres x hookeriana (Miss Joaquim)/1",
        "moved 3 of 4 plants; 0 open questions",
      ]
      expect output_of("tidy c") == "moved 0 of 4 plants; 0 open questions\n"
      expect history_of("Vanda/Yip Sum Wah (Pukele x curvifolia)/1") == [
        "Filed under Ascocenda/Yip Sum Wah (Vanda Pukele x Ascocentrum curvifolium)",
        "2012-05-31  pollen parent Ascocentrum curvifolium became Vanda curvifolia",
        "2012-05-31  Ascocenda Yip Sum Wah became Vanda Yip Sum Wah",
        "Kept under Vanda/Yip Sum Wah (Pukele x curvifolia)",
      ]
    },
  )
}

test "a parent in brackets has its own label lines and questions" with scenarios {
  filed = "Phalaenopsis/Princess Kaiulani (violacea x amboinensis)"
  settled = "Phalaenopsis/Princess Kaiulani (bellina x amboinensis)"
  with_plants([], () => {
    write_file("c/{filed}/1/label.txt", "seed parent origin: Borneo\n")
    write_file("c/{filed}/2/label.txt", "origin: Borneo\n")
    expect load(violacea)
      == ["moved {filed}/1 -> {settled}/1"]
        + violacea_split.question("{filed}/2", whose: "seed parent ")
        + ["moved 1 of 2 plants; 1 open question"]
    expect output_of("answer c '{filed}/2' 'Phalaenopsis bellina' --for seed")
      .starts_with("moved {filed}/2 -> {settled}/2\n")
  })
}

test "a species' folder may repeat its genus in another case" with scenarios {
  with_plants(["VANDA/Vanda teres/1"], () => {
    expect load(vandas) == [
      "moved VANDA/Vanda teres/1 -> Papilionanthe/Papilionanthe teres/1",
      "moved 1 of 1 plant; 0 open questions",
    ]
  })
}

test "an abbreviation or a remark is read without its space" with scenarios {
  with_plants(
    [
      "Vanda/V.teres/1",
      "Vanda/V.teres x V.dearei/1",
      "Vanda/V.dearei/1",
      "Vanda/teres(alba)/1",
      "Vanda/dearei(alba)/1",
      "Vanda/dearei x teres(alba)/1",
      "Vanda/teres x Ascda.Yip Sum Wah/1",
    ],
    () => {
      expect load(vandas) == [
        "moved Vanda/V.teres x V.dearei/1 -> Papilionanthe/Papilionanthe teres x Vanda dearei/1",
        "moved Vanda/V.teres/1 -> Papilionanthe/Papilionanthe teres/1",
        "moved Vanda/dearei x teres(alba)/1 -> Vanda/dearei x Papilionanthe teres (alba)/1",
        "moved Vanda/teres(alba)/1 -> Papilionanthe/teres (alba)/1",
        unread("Vanda/teres x Ascda.Yip Sum Wah/1"),
        "moved 4 of 6 plants; 0 open questions",
      ]
    },
  )
}

test "a grex's change reaches a clone in double quotes" with scenarios {
  with_plants([`Vanda/Miss Joaquim "Blue Moon"/1`], () => {
    expect load("1974-01-01\nVanda Miss Joaquim -> Papilionanthe Miss Joaquim") == [
      `moved Vanda/Miss Joaquim "Blue Moon"/1 -> Papilionanthe/Miss Joaquim "Blue Moon"/1`,
      "moved 1 of 1 plant; 0 open questions",
    ]
  })
}

test "a double quote can begin a clone, but not a species' folder" with scenarios {
  plants = [
    "Vanda/'Blue Moon'/1",
    `Vanda/"Blue Moon"/1`,
    "Vanda/Miss Joaquim “Blue Moon”/1",
    `Vanda/teres x "B"/1`,
  ]
  list = """
    2000-01-01
    Vanda Miss Joaquim -> Papilionanthe Miss Joaquim
    Vanda teres -> Papilionanthe teres
    Vanda -> Bus
    """
  with_plants(plants, () => {
    expect load(list) == [
      "moved Vanda/'Blue Moon'/1 -> Bus/'Blue Moon'/1",
      "moved Vanda/Miss Joaquim “Blue Moon”/1 -> Papilionanthe/Miss Joaquim “Blue Moon”/1",
      `moved Vanda/teres x "B"/1 -> Papilionanthe/teres x "B"/1`,
      unread(`Vanda/"Blue Moon"/1`),
      "moved 3 of 3 plants; 0 open questions",
    ]
  })
}

test "a list's curly apostrophe matches a folder's straight one" with scenarios {
  with_plants(["Vanda/King's Ransom/1"], () => {
    expect load("2012-05-31\nVanda King’s Ransom -> Papilionanda King’s Ransom") == [
      "moved Vanda/King's Ransom/1 -> Papilionanda/King’s Ransom/1",
      "moved 1 of 1 plant; 0 open questions",
    ]
  })
}
