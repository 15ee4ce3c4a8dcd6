// Empty folders, loose files, and the folder above a collection.
import json
import server/scenarios { main_host, read_file, write_file }
import ../helpers { place }
import ../main { expect_refusal, make_folder, output_of, tree, with_plants }
import ../places { Place }
import ../records { Record }
import ./samples { unread, vandas }

test "an empty folder's removal is announced" with scenarios {
  with_plants(["Vanda/teres/1", "Vanda/2019/1"], () => {
    make_folder("c", "Vanda/wishlist")
    write_file("list", vandas)
    for (option, moved, removed) in [
      ("--dry-run", "would move", "would remove"),
      ("", "moved", "removed"),
    ] {
      expect output_of("load c list {option}").lines() == [
        "{moved} Vanda/teres/1 -> Papilionanthe/teres/1",
        "{removed} empty folder Vanda/wishlist",
        unread("Vanda/2019/1"),
        "{moved} 1 of 1 plant; 0 open questions",
      ]
    }
  })
}

test "an empty folder stays if it's a plant's, or isn't under a known genus" with scenarios {
  with_plants(["Aus/a/1"], () => {
    write_file("c/Bus/y/.hidden", "")
    kept = ["Inbox", "Photos/2027", "Bus/y", "Bus/z/1"]
    for path in kept { make_folder("c", path) }
    _ = output_of("load c move")
    for path in kept { expect tree().has((path, none)) }
  })
}

test "an empty folder doesn't show whether a plant passed through it" with scenarios {
  (plant, empty) = each(
    ("Aus/a/1", "Bus"),
    ("Aus/a/1", "Bus/a"),
    ("Aus/a/1", "Bus/z"),
    ("Dus/z x Aus a/1", "Dus/z x Bus a"),
  )
  with_plants([plant], () => {
    write_file("d/{plant}/photo.jpg", plant)
    write_file("onward", "2001-01-01\nBus -> Cus")
    for top in ["c", "d"] { make_folder(top, empty) }
    for command in ["load c move", "load c onward", "load d move onward"] { _ = output_of(command) }
    expect tree("c") == tree("d")
  })
}

// The lists will know Aus, Bus and Bus-a, but not Cus. A stopped run was taking the plant to Cus/a.
table Spare   | path: Str {
  old_genus   | "Aus/z"
  new_genus   | "Bus"
  destination | "Bus/a"
  beside      | "Bus/z"
  hidden      | "Bus/z/.thumbs"
  plant       | "Bus/y/1"
  hyphenated  | "Bus-a"
  unknown     | "Cus"
  on_the_way  | "Cus/a"
  off_the_way | "Cus/z"
}

test "the folders that are named are just those that were empty and are gone" (
  spares: List<Spare>,
  was_stopped: Bool,
) with scenarios {
  with_plants(["Aus/a/1"], () => {
    write_file("c/loaded-name-changes.txt", "2000-01-01\nBus-a -> Dus")
    for spare in spares { make_folder("c", spare.path) }
    if was_stopped {
      stops: List<Place> = [place("Aus/a/1"), place("Cus/a/1")]
      write_file("c/Aus/a/1/.refile.json", json.encode(Record {
        filed_as: stops[0],
        serial: 1,
        whereabouts: stops,
      }))
    }

    before = tree()
    foretold = output_of("load c move --dry-run")
    told = output_of("load c move")
    after = tree()
    gone = before.filter(((path, contents)) => {
      contents is none
        and not after.has((path, none))
        and not before.any(((other, _)) => other.starts_with("{path}/"))
    })

    expect told.lines().filter(line => line.contains("empty")).map(line => copy line)
      == gone.map(((path, _)) => "removed empty folder {path}").sorted()
    expect foretold.replace("would move", "moved").replace("would remove", "removed") == told
  })
}

test "a plant goes beside a loose file that has its name" with scenarios {
  with_plants(["Aus/a/1"], () => {
    write_file("c/Bus/a/1", "a note")
    expect output_of("load c move").starts_with("moved Aus/a/1 -> Bus/a/1 (was Aus a)\n")
    expect read_file("c/Bus/a/1") == "a note"
  })
}

fn above(inner: Str) -> Text {
  "this folder has no loaded-name-changes.txt, but \"c/{inner}\" has. Give that as the collection"
}

test "the folder above a collection is refused" with scenarios {
  with_plants(["Orchids/Vanda/teres/porch", "Documents/tax/old"], () => {
    write_file("c/Orchids/loaded-name-changes.txt", "")
    expect_refusal("load c move", above("Orchids"))
  })
}

test "no command touches the folder above a collection, whatever either holds" with scenarios {
  inner = each("Orchids", "my orchids", ".orchids")
  stray = each("Documents/tax/old/notes.txt", "Documents/tax/old/.refile.json")
  with_plants(["{inner}/Aus/a/1"], () => {
    _ = output_of("load 'c/{inner}' move")
    write_file("c/{stray}", "damaged")
    for command in [
      "load c move",
      "withdraw c move",
      "tidy c",
      "ask c",
      "answer c Bus/a/1 'Bus b'",
    ] {
      for option in ["", "--dry-run"] { expect_refusal("{command} {option}", above(inner)) }
    }
  })
}

test "a first run passes over a folder that it may not look into" with scenarios {
  with_plants(["Aus/a/1", "lost+found/1"], () => {
    main_host().edit_disk(disk => disk.denied = ["c/lost+found/loaded-name-changes.txt"])
    expect output_of("load c move").starts_with("moved Aus/a/1 -> Bus/a/1\n")
  })
}

test "a collection may have a copy of itself inside" with scenarios {
  with_plants(["Aus/a/1"], () => {
    _ = output_of("tidy c")
    write_file("c/backup/loaded-name-changes.txt", "")
    expect output_of("load c move").starts_with("moved Aus/a/1 -> Bus/a/1\n")
  })
}
