// Plants whose folders' names can't be read.
import server/scenarios { read_file, write_file }
import ../main { load, output_of, tree, with_plants }
import ./samples { unread, vandas }

test "a cross that abbreviates another genus before a grex is reported" with scenarios {
  with_plants(["Vanda/teres x Ascda. Yip Sum Wah/1"], () => {
    expect load(vandas)
      == [unread("Vanda/teres x Ascda. Yip Sum Wah/1"), "moved 0 of 0 plants; 0 open questions"]
  })
}

test "any other cross in brackets is reported and left alone" with scenarios {
  folder = each(
    "teres (hookeriana x dearei)",
    "Miss Joaquim (hookeriana x teres",
    "Miss Joaquim (hookeriana x)",
    "Miss Joaquim (x teres)",
    "Miss Joaquim (hookeriana x teres x dearei)",
    "Noorita (Pukele x teres x dearei)",
    "Noorita (teres x Pukele x dearei)",
    "Miss Joaquim (hookeriana x teres) 'Agnes'",
    "Pukele x Miss Joaquim (hookeriana x teres)",
    "Noorita (Pukele x Miss Joaquim (hookeriana x teres))",
    "(hookeriana x teres) x dearei",
    "teres ('A' x 'B') 'C'",
  )
  with_plants(["Vanda/{folder}/1"], () => {
    expect load(vandas) == [unread("Vanda/{folder}/1"), "moved 0 of 0 plants; 0 open questions"]
  })
}

test "three parents don't pass for two" with scenarios {
  three = ["Vanda/Pukele x teres x dearei/1", "Vanda/teres x Pukele x dearei/1"]
  with_plants(
    [three[0], three[1], "Vanda/teres x Arachnis x maingayi/1", "Arachnis/hookeriana/1"],
    () => {
      expect load(vandas) == [
        "moved Vanda/teres x Arachnis x maingayi/1 -> Papilionanthe/teres x Arachnis ×maingayi/1",
        unread(three[0]),
        unread(three[1]),
        "moved 1 of 2 plants; 0 open questions",
      ]
    },
  )
}

test "no parent is invented" with scenarios {
  reported = [
    "Aranda/×Aranda Noorah/1",
    "Vanda/teres x Unknown/1",
    "Vanda/teres x ×Aranda Noorah/1",
    "Vanda/×Aranda Noorah x teres/1",
  ]
  moving = [
    "Vanda/teres x self 'Alba'/1",
    "Vanda/teres x ×boumaniae/1",
    "Vanda/teres × Aranda Noorah/1",
  ]
  with_plants(reported[..] + moving, () => {
    expect load("2000-01-01\nVanda teres -> Papilionanthe teres\nAranda Noorah -> Aranda Nora") == [
      "moved Vanda/teres x self 'Alba'/1 -> Papilionanthe/teres x self 'Alba'/1",
      "moved Vanda/teres x ×boumaniae/1 -> Papilionanthe/teres x Vanda ×boumaniae/1",
      "moved Vanda/teres × Aranda Noorah/1 -> Papilionanthe/teres × Aranda Nora/1",
      unread(reported[0]),
      unread(reported[1]),
      unread(reported[2]),
      unread(reported[3]),
      "moved 3 of 3 plants; 0 open questions",
    ]
  })
}

test "a plant that only a list makes unreadable is put back and counted, unlike any other"
    with scenarios {
  (filed, moved) =
    ("Vanda/teres x Arachnis (red)/1", "Papilionanthe/teres x Vanda Arachnis (red)/1")
  with_plants([filed, "Vanda/2019/1"], () => {
    expect load("1974-01-01\nVanda teres -> Papilionanthe teres\n") == [
      "moved {filed} -> {moved}",
      unread("Vanda/2019/1"),
      "moved 1 of 1 plant; 0 open questions",
    ]
    expect load("2020-01-01\nArachnis a -> Arachnis b\n") == [
      "moved {moved} -> {filed}",
      unread("Vanda/2019/1"),
      unread(filed),
      "moved 1 of 1 plant; 0 open questions",
    ]
  })
}

test "a cross that a later list makes unreadable is where it would be if they came together"
    with scenarios {
  plant = each("Vanda/teres x Arachnis (red)/1", "Vanda/Arachnis Maggie Oei x V. teres/1")
  with_plants([plant], () => {
    write_file("d/{plant}/photo.jpg", plant)
    write_file("vandas", vandas)
    write_file("arachnis", "2020-01-01\nArachnis a -> Arachnis b")
    _ = output_of("load c vandas")
    for command in ["load c arachnis", "load d vandas arachnis"] {
      expect output_of(command).contains(unread(plant))
    }

    expect tree("c") == tree("d")
  })
}

test "a cross that one list makes readable and the next doesn't is where it was first filed"
    with scenarios {
  plant = "Vanda/Noorita (Aerides x jansonii x Arachnis (red))/1"
  with_plants([plant], () => {
    write_file("d/{plant}/photo.jpg", plant)
    write_file("aerides", "2000-01-01\nAerides -> Bus")
    write_file("arachnis", "2020-01-01\nArachnis a -> Arachnis b")
    for command in ["load c aerides", "load c arachnis", "load d aerides arachnis"] {
      _ = output_of(command)
    }

    expect read_file("c/{plant}/photo.jpg") == plant
    expect tree("c") == tree("d")
  })
}
