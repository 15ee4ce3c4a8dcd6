// Formulas and abbreviations.
import server/scenarios { read_file, run_command, write_file }
import ../main { expect_refusal, history_of, lines_of, load, output_of, tree, with_plants }
import ./samples { unread, vandas, violacea, violacea_split }

test "formulas and abbreviations are loaded, kept and withdrawn like changes" with scenarios {
  with_plants(["Aus/a/1"], () => {
    _ = output_of("load c move")
    before = tree()
    _ = load("B. = Bus\nAbara = Bus × Aus")
    _ = load("2020-01-01\nAbara = Aus x Bus\nA. = Aus")
    expect read_file("c/loaded-name-changes.txt")?.cut('\n').1
      == "A. = Aus\nAbara = Aus x Bus\nB. = Bus\n\n2000-01-01\nAus a -> Bus a\n"

    write_file("back", "A. = Aus\nB. = Bus\nAbara = Bus x Aus")
    _ = output_of("withdraw c back")
    expect tree() == before
    expect_refusal("withdraw c move back", `"A. = Aus" isn't in loaded-name-changes.txt`)
  })
}

test "lines that clash are both shown, whether they come together or one is loaded" with scenarios {
  (one, other, why) = each(
    ("Abara = Aus x Cus", "Abara = Aus x Bus", "a hybrid genus can have only one formula"),
    ("Baara = Aus x Bus", "Abara = Aus x Bus", "two hybrid genera can't have the same formula"),
    (
      "Mokara = Arachnis x Ascocenda",
      "Ascocenda = Ascocentrum x Vanda",
      "a hybrid genus can't be on the right of a formula",
    ),
    ("V. = Vandopsis", "V. = Vanda", "an abbreviation can stand for only one genus"),
  )
  with_plants(["Aus/a/1"], () => {
    (first, second) = each((one, other), (other, one))
    write_file("first", first)
    write_file("second", second)
    message = "\"{one}\" contradicts \"{other}\": {why}"
    expect_refusal("load c move first second", message)
    _ = output_of("load c first")
    expect_refusal("load c move second", message)
  })
}

test "a saved formula that's cut short, and so clashes, can be withdrawn" with scenarios {
  with_plants(["Aus/a/1"], () => {
    write_file("cut", "Abcara = Aus x Bus")
    write_file("c/loaded-name-changes.txt", "Abara = Aus x Bus\nAbcara = Aus x Bus")
    expect run_command("tidy c").exit_code == 1
    expect output_of("withdraw c cut") == "moved 0 of 1 plant; 0 open questions\n"
  })
}

test "the genera of formulas and abbreviations are known" with scenarios {
  line = each("Bus = Dus x Eus", "Dus = Bus x Eus", "B. = Bus")
  with_plants(["Aus/a x Bus Ivy/1"], () => {
    expect load("{line}\n2000-01-01\nAus z -> Cus z\nAus Bus Ivy -> Cus Ivy")
      == ["moved 0 of 1 plant; 0 open questions"]
    write_file("line", line)
    expect output_of("withdraw c line").starts_with("moved Aus/a x Bus Ivy/1 -> Aus/a x Cus Ivy/1")
  })
}

const hybrid_genera = """
  Papilionanda = Papilionanthe x Vanda
  Aranda = Arachnis x Vanda
  Papilandachnis = Vanda × Arachnis × Papilionanthe
  Doritaenopsis = Doritis x Phalaenopsis
  Ascocenda = Ascocentrum x Vanda
  """

test "hybrids follow their parents, as formulas are loaded and withdrawn" with scenarios {
  plants = [
    "Vanda/teres x dearei/1",
    "Vanda/Miss Joaquim (hookeriana × teres)/1",
    "Aranda/Christine x Vanda teres/1",
    "Doritaenopsis/Phalaenopsis equestris x Doritis pulcherrima/1",
    "Aranda/Arachnis hookeriana x Vanda teres/1",
    "Vanda/teres x Arachnis Maggie Oei/1",
    "Hybrids/Vanda teres x Vanda dearei/1",
    "Papilionanda/Papilionanthe teres x Vanda dearei/1",
    "Vanda/coerulea x Ascocentrum curvifolium/1",
  ]
  list = """
    1974-01-01
    Vanda teres -> Papilionanthe teres
    Vanda hookeriana -> Papilionanthe hookeriana
    2001-01-01
    Doritis -> Phalaenopsis
    """
  with_plants(plants, () => {
    write_file("genera", hybrid_genera)
    write_file("list", list)
    expect output_of("load c genera list").lines() == [
      "moved Aranda/Arachnis hookeriana x Vanda teres/1 -> Aranda/Arachnis hookeriana x Papilionanthe teres/1",
      "moved Aranda/Christine x Vanda teres/1 -> Papilandachnis/Aranda Christine x Papilionanthe teres/1",
      "moved Doritaenopsis/Phalaenopsis equestris x Doritis pulcherrima/1 -> Phalaenopsis/equestris x pulcherrima/1",
      "moved Hybrids/Vanda teres x Vanda dearei/1 -> Hybrids/Papilionanthe teres x Vanda dearei/1",
      "moved Vanda/Miss Joaquim (hookeriana × teres)/1 -> Papilionanthe/Miss Joaquim (hookeriana × teres)/1",
      "moved Vanda/teres x Arachnis Maggie Oei/1 -> Papilionanthe/teres x Arachnis Maggie Oei/1",
      "moved Vanda/teres x dearei/1 -> Papilionanda/Papilionanthe teres x Vanda dearei/1 (was Vanda teres x dearei)",
      "no hybrid genus for Arachnis x Papilionanthe: 2 plants",
      "moved 7 of 9 plants; 0 open questions",
    ]
    expect history_of("Papilandachnis/Aranda Christine x Papilionanthe teres/1")[2..] == [
      "Its parents make it Papilandachnis",
      "Kept under Papilandachnis/Aranda Christine x Papilionanthe teres",
    ]

    expect load("Papilachnis = Arachnis x Papilionanthe\nAranda = Vanda x Arachnis") == [
      "moved Aranda/Arachnis hookeriana x Papilionanthe teres/1 -> Papilachnis/Arachnis hookeriana x Papilionanthe teres/1",
      "moved Papilionanthe/teres x Arachnis Maggie Oei/1 -> Papilachnis/Papilionanthe teres x Arachnis Maggie Oei/1",
      "moved 2 of 9 plants; 0 open questions",
    ]

    write_file("clash", "Vandanthe = Vanda x Papilionanthe")
    expect_refusal(
      "load c clash",
      `"Vandanthe = Papilionanthe x Vanda" contradicts "Papilionanda = Papilionanthe x Vanda": `
        + "two hybrid genera can't have the same formula",
    )

    write_file("back", "Papilionanda = Vanda × Papilionanthe")
    expect output_of("withdraw c back --dry-run").lines() == [
      "would move Papilionanda/Papilionanthe teres x Vanda dearei/1 (was Vanda teres x dearei) -> Papilionanthe/teres x Vanda dearei/1",
      "no hybrid genus for Papilionanthe x Vanda: 1 plant",
      "would move 1 of 9 plants; 0 open questions",
    ]
  })
}

test "a grex's own change and an open question come before the parents" with scenarios {
  plants = [
    "Doritaenopsis/Phalaenopsis violacea x Doritis pulcherrima/1",
    "Ascocenda/Sunrise (Vanda teres x Ascocentrum curvifolium)/1",
    "Ascocenda/Sunset (Vanda Josephine van Brero x Ascocentrum curvifolium)/1",
    "Vanda/teres x Renanthera storiei/1",
  ]
  list = """
    1974-01-01
    Vanda teres -> Papilionanthe teres
    1995-01-01
    Phalaenopsis violacea -> Phalaenopsis bellina [origin: Borneo] | Phalaenopsis violacea [origin: Malaya]
    2001-01-01
    Doritis -> Phalaenopsis
    2012-05-31
    Ascocenda -> Vanda
    Ascocentrum curvifolium -> Vanda curvifolia
    Ascocenda Sunset -> Papilionanda Sunset
    """
  with_plants(plants, () => {
    write_file("genera", hybrid_genera)
    write_file("list", list)
    expect lines_of("load c list genera")
      == [
        "moved Ascocenda/Sunrise (Vanda teres x Ascocentrum curvifolium)/1 -> Papilionanda/Sunrise (Papilionanthe teres x Vanda curvifolia)/1",
        "moved Ascocenda/Sunset (Vanda Josephine van Brero x Ascocentrum curvifolium)/1 -> Papilionanda/Sunset (Vanda Josephine van Brero x Vanda curvifolia)/1",
        "moved Doritaenopsis/Phalaenopsis violacea x Doritis pulcherrima/1 -> Doritaenopsis/Phalaenopsis violacea x Phalaenopsis pulcherrima/1",
        "moved Vanda/teres x Renanthera storiei/1 -> Papilionanthe/teres x Renanthera storiei/1",
        "no hybrid genus for Papilionanthe x Renanthera: 1 plant",
      ]
        + violacea_split.question(
          "Doritaenopsis/Phalaenopsis violacea x Phalaenopsis pulcherrima/1",
          whose: "seed parent ",
        )
        + ["moved 4 of 4 plants; 1 open question"]

    waiting = "Doritaenopsis/Phalaenopsis violacea x Phalaenopsis pulcherrima/1"
    expect output_of("answer c '{waiting}' 'Phalaenopsis bellina'").lines() == [
      "moved Doritaenopsis/Phalaenopsis violacea x Phalaenopsis pulcherrima/1 -> Phalaenopsis/bellina x pulcherrima/1",
      "no hybrid genus for Papilionanthe x Renanthera: 1 plant",
      "moved 1 of 4 plants; 0 open questions",
    ]
  })
}

test "every run names each missing formula once, in order, between the reports and the questions"
    with scenarios {
  plants = [
    "Vanda/teres x Renanthera a/1",
    "Vanda/teres x Aranda Ivy/1",
    "Vanda/teres x Arachnis a/1",
    "Vanda/hookeriana x ARACHNIS a/1",
    "Arachnis/a x Vanda teres/1",
    "Vanda/teres x Aërides a/1",
    "Vanda/teres x Phalaenopsis violacea/1",
    "Hybrids/Vanda teres x Arachnis a/1",
    "Vanda/2019/1",
  ]
  with_plants(plants, () => {
    expect not load(vandas).any(line => line.starts_with("no hybrid genus"))
    _ = load("Aranda = Arachnis x Vanda\n{violacea}")
    expect output_of(each("tidy c", "tidy c --dry-run", "load c list")).lines()[..6] == [
      unread("Vanda/2019/1"),
      "no hybrid genus for Aërides x Papilionanthe: 1 plant",
      "no hybrid genus for Arachnis x Papilionanthe: 3 plants",
      "no hybrid genus for Arachnis x Papilionanthe x Vanda: 1 plant",
      "no hybrid genus for Papilionanthe x Renanthera: 1 plant",
      "question about Papilionanthe/teres x Phalaenopsis violacea/1",
    ]
  })
}

test "names from nursery tags are read by the abbreviations that are declared" with scenarios {
  plants = [
    "Ascocenda/Ascda. Yip Sum Wah/1",
    "Ascocenda/Yip Sum Wah (V. Pukele x Asctm.curvifolium)/1",
    "Doritaenopsis/Dor. pulcherrima x Phal. equestris/1",
    "Vanda/Arachnis Maggie Oei x V. teres/1",
    "Vandopsis/V. parishii/1",
    "Vanda/Ascda. Yip Sum Wah/1",
    "Vanda/coerulea x Rhy. coelestis/1",
    "Vanda/dearei x Phal. amabilis/1",
  ]
  list = """
    V. = Vanda
    Ascda. = Ascocenda
    Asctm. = Ascocentrum
    1974-01-01
    Vanda teres -> Papilionanthe teres
    2001-01-01
    Doritis -> Phalaenopsis
    Dor. = Doritis
    Phal. = Phalaenopsis
    Doritaenopsis = Doritis x Phalaenopsis
    2012-05-31
    Ascocenda -> Vanda
    Ascocentrum curvifolium -> Vanda curvifolia
    Vandopsis parishii -> Phalaenopsis hygrochila
    Papilachnis = Arachnis x Papilionanthe
    """
  with_plants(plants, () => {
    expect load(list) == [
      "moved Ascocenda/Ascda. Yip Sum Wah/1 -> Vanda/Vanda Yip Sum Wah/1",
      "moved Ascocenda/Yip Sum Wah (V. Pukele x Asctm.curvifolium)/1 -> Vanda/Yip Sum Wah (Pukele x curvifolia)/1",
      "moved Doritaenopsis/Dor. pulcherrima x Phal. equestris/1 -> Phalaenopsis/pulcherrima x equestris/1",
      "moved Vanda/Arachnis Maggie Oei x V. teres/1 -> Papilachnis/Arachnis Maggie Oei x Papilionanthe teres/1",
      "moved Vandopsis/V. parishii/1 -> Phalaenopsis/Phalaenopsis hygrochila/1",
      unread("Vanda/Ascda. Yip Sum Wah/1"),
      unread("Vanda/coerulea x Rhy. coelestis/1"),
      "moved 5 of 6 plants; 0 open questions",
    ]
  })
}

test "a cross that was reported is read once its abbreviation is declared" with scenarios {
  plant = "Vanda/Arachnis Maggie Oei x V. teres/1"
  with_plants([plant, "Arachnis/hookeriana/1"], () => {
    expect load(vandas) == [unread(plant), "moved 0 of 1 plant; 0 open questions"]
    moved = "Papilionanthe/Arachnis Maggie Oei x Papilionanthe teres/1"
    expect load("V. = Vanda")[0] == "moved {plant} -> {moved}"
    expect output_of("withdraw c list").lines()[0] == unread(moved)
  })
}
