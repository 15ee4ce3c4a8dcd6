// Collections as earlier versions left them.
import json
import server/scenarios { CommandResult, read_file, run_command, write_file }
import ../helpers { place }
import ../main { expect_refusal, history_of, load, output_of, with_plants }
import ../records { Record }
import ./samples { Split, unread, vandas }

// Leaves a plant under `kept`, with a record that says that it was first filed under `filed`.
fn misfile(filed: Str, kept: Str) {
  record = Record { filed_as: place("{filed}/1"), serial: 1, whereabouts: [place("{kept}/1")] }
  write_file("c/{kept}/1/.refile.json", json.encode(record))
  write_file("c/loaded-name-changes.txt", vandas)
}

test "tidy puts right a cross that was misfiled" with scenarios {
  (filed, wrong, right) = each(
    ("Vanda/teres x self", "Papilionanthe/teres x Vanda self", "Papilionanthe/teres x self"),
    (
      "Vanda/teres x sib 'A'",
      "Papilionanthe/teres x Vanda sib 'A'",
      "Papilionanthe/teres x sib 'A'",
    ),
    (
      "Vanda/teres ('A' x 'B')",
      "Papilionanthe/teres ('A' x Vanda 'B')",
      "Papilionanthe/teres ('A' x 'B')",
    ),
    (
      "Ascocenda/Prince of Orange x Yip Sum Wah",
      "Vanda/Prince of Orange x Prince Yip Sum Wah",
      "Vanda/Prince of Orange x Yip Sum Wah",
    ),
    (
      "Vanda/teres x Arachnis Maggie Oei",
      "Papilionanthe/teres x Vanda Arachnis Maggie Oei",
      "Papilionanthe/teres x Arachnis Maggie Oei",
    ),
    (
      "Ascocenda/Yip Sum Wah (Vanda Pukele x Ascocentrum curvifolium)",
      "Vanda/Yip Sum Wah (Vanda Pukele x Ascocentrum curvifolium)",
      "Vanda/Yip Sum Wah (Pukele x curvifolia)",
    ),
  )
  with_plants(["Arachnis/hookeriana/1"], () => {
    misfile(filed, wrong)
    expect output_of("tidy c").starts_with("moved {wrong}/1 -> {right}/1\n")
  })
}

test "tidy reports three parents that were respelled as two" with scenarios {
  with_plants([], () => {
    misfile("Vanda/teres x Pukele x dearei", "Papilionanthe/teres x Pukele ×dearei")
    expect output_of("tidy c").starts_with(unread("Papilionanthe/teres x Pukele ×dearei/1"))
  })
}

test "tidy reports a cross that was given an invented parent" with scenarios {
  parent = each("×Aranda Noorah", "unknown")
  with_plants([], () => {
    misfile("Vanda/teres x {parent}", "Papilionanthe/teres x Vanda {parent}")
    expect output_of("tidy c").starts_with(unread("Papilionanthe/teres x Vanda {parent}/1"))
  })
}

// Leaves Bus/a 'Kay’s'(big)/1 under Bus b, with a record as an earlier version wrote it.
fn leave_past_split(answers: Str, citations: Str) {
  write_file("c/loaded-name-changes.txt", "2005-01-01\nBus a -> Bus a | Bus b\n")
  write_file(
    "c/Bus/b 'Kay’s'(big)/1/.refile.json",
    `{"filed_as":{"genus":"Bus","species":"a 'Kay’s'(big)","plant":"1"},"serial":1,`
      + `"whereabouts":[{"genus":"Bus","species":"b 'Kay’s'(big)","plant":"1"}],`
      + "\"answers\":[{answers}],\"citations\":[{citations}]}",
  )
}

test "an answer or a label's name still counts if an earlier version took it as it was typed"
    with scenarios {
  choice = `{"role":"plant","date":"2005-01-01","split_name":{"words":["Bus","a"]},`
    + `"choice":{"words":["Bus","b","'Kay’s'(big)"]}}`
  cited = `{"choice":` + choice + `,"facts":[{"field":"name","value":"bus b 'kay’s'(big)"}]}`
  (answers, citations, label) =
    each((choice[..], "", ""), ("", cited[..], ""), ("", "", "name: Bus b 'Kay’s'(big)"))
  with_plants([], () => {
    leave_past_split(answers, citations)
    write_file("c/Bus/b 'Kay’s'(big)/1/label.txt", label)
    expect output_of("tidy c").lines() == [
      "moved Bus/b 'Kay’s'(big)/1 -> Bus/b 'Kay’s' (big)/1",
      "moved 1 of 1 plant; 0 open questions",
    ]
  })
}

test "an answer that an earlier version saved is asked again only if it could mean either name"
    with scenarios {
  with_plants([], () => {
    write_file(
      "c/loaded-name-changes.txt",
      "2000-01-01\nAus a -> Aus a [origin: Java] | Aus a var. v\nBus a -> Bus a | Bus n [origin: Borneo]\n",
    )
    record = `{"filed_as":{"genus":"#","species":"a var. v","plant":"1"},"serial":1,`
      + `"whereabouts":[{"genus":"#","species":"a var. v","plant":"1"}],`
      + `"answers":[{"role":"plant","date":"2000-01-01","split_name":{"words":["#","a"]},`
      + `"choice":{"words":["#","a","var.","v"]}}]}`
    for (genus, origin) in [("Aus", "Java"), ("Bus", "Borneo")] {
      write_file("c/{genus}/a var. v/1/label.txt", "origin: {origin}\n")
      write_file("c/{genus}/a var. v/1/.refile.json", record.replace("#", genus))
    }

    split = Split {
      name: "Aus a f. v",
      date: "2000-01-01",
      choices: ["Aus a f. v", "Aus a var. v f. v"],
    }

    expect load("1990-01-01\nAus a var. v -> Aus a f. v\nBus a var. v -> Bus a f. v\n")
      == ["moved Aus/a var. v/1 -> Aus/a f. v/1", "moved Bus/a var. v/1 -> Bus/a f. v/1"]
        + split.question("Aus/a f. v/1")
        + ["moved 2 of 2 plants; 1 open question"]
  })
}

test "a line with an author that's already loaded is reported, and can be withdrawn"
    with scenarios {
  (line, kept) = each(
    ("Vanda teres Lindl. -> Papilionanthe teres", "Vanda/teres"),
    ("Vanda teres -> Papilionanthe teres Schltr.", "Papilionanthe/teres Schltr."),
  )
  with_plants([], () => {
    misfile("Vanda/teres", kept)
    for list in ["c/loaded-name-changes.txt", "bad"] { write_file(list, "1974-01-01\n{line}\n") }
    expect run_command("tidy c") == CommandResult {
      stdout: "moved 0 of 1 plant; 0 open questions\n",
      stderr: "refile: on 1974-01-01, \"{line}\" has an author. Withdraw it, and load it without\n",
    }

    _ = output_of("withdraw c bad")
    expect history_of("Vanda/teres/1") == ["Filed under Vanda/teres", "Kept under Vanda/teres"]
  })
}

const ransom = "2012-05-31\nVanda King's Ransom -> Papilionanda King's Ransom\n"

test "a collection still opens if it loaded lines that made up for the quotes" with scenarios {
  extra = "2012-05-31\n" + each(
    "Vanda King’s Ransom -> Papilionanda King’s Ransom",
    "Vanda King’s Ransom -> Vanda King's Ransom",
    "Vanda Kay -> Vanda Kay's | Vanda Kay’s",
  )
  with_plants(["Vanda/King's Ransom/1"], () => {
    write_file("c/loaded-name-changes.txt", "{ransom}{extra}\n")
    write_file("extra", extra)
    expect output_of("tidy c")
      .starts_with("moved Vanda/King's Ransom/1 -> Papilionanda/King's Ransom/1\n")
    expect output_of("withdraw c extra") == "moved 0 of 1 plant; 0 open questions\n"
    expect read_file("c/loaded-name-changes.txt")?.ends_with(ransom) == true
  })
}

test "two fates that were loaded under different quotes are refused until one is withdrawn"
    with scenarios {
  other = "Vanda King’s Ransom -> Aranda King’s Ransom"
  with_plants(["Vanda/King's Ransom/1"], () => {
    write_file("c/loaded-name-changes.txt", "{ransom}{other}\n")
    write_file("ransom", ransom)
    expect_refusal("tidy c", "on 2012-05-31, \"{other}\" contradicts \"{ransom.lines()[1]}\"")
    expect output_of("withdraw c ransom").lines() == [
      "moved Vanda/King's Ransom/1 -> Aranda/King’s Ransom/1",
      "moved 1 of 1 plant; 0 open questions",
    ]
  })
}

test "a list that an earlier version loaded is read the new way" with scenarios {
  with_plants([], () => {
    write_file("c/loaded-name-changes.txt", "2012-05-31\nAus a -> Aus a | Aus b [lip: not red]\n")
    write_file("c/Aus/a/1/label.txt", "lip: white")
    expect output_of("tidy c") == "moved Aus/a/1 -> Aus/b/1\nmoved 1 of 1 plant; 0 open questions\n"
  })
}
