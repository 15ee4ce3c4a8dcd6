// Runs that are stopped, and runs at the same time.
import server/scenarios { read_file, run_command, start_command, write_file }
import ../main { make_folder, output_of, tree, with_plants }
import ./samples { shuffle, shuffled }

test "a reader that goes away ends the tool with 141, once the work is done" with scenarios {
  with_plants(["Aus/a/1"], () => {
    process = start_command("load c move")
    process.close_output()
    expect process.wait_for_exit(1m) == 141
    expect read_file("c/Bus/a/1/photo.jpg") == "Aus/a/1"
  })
}

fn photographs() -> List<Text> {
  tree()
    .filter_map(((path, contents)) => if path.ends_with("/photo.jpg") { contents } else { none })
    .sorted()
}

test "whatever fails during a load, no plant is lost, and a second run finishes it for good"
    with scenarios {
  set_time_limit(120s)
  with_plants(shuffled.map(plant => plant[..]), () => {
    for plant in shuffled { write_file("d/{plant}/photo.jpg", plant) }
    for top in ["c", "d"] { make_folder(top, "Cus/a") }
    write_file("shuffle", shuffle)
    _ = output_of("load d shuffle")
    result = simulate(() => run_command("load c shuffle"))
    expect photographs() == shuffled
    if result.exit_code != 0 { _ = output_of("load c shuffle") }
    scenarios.power_loss()
    expect tree("c") == tree("d")
  })
}

// The plants may be caught between folders, or in a waiting room, when their destinations change.
test "whatever fails during a load, the next run may load a list that sends the plants elsewhere"
    with scenarios {
  set_time_limit(120s)
  traders = ["Aus/a/1", "Bus/a/1"]
  with_plants([], () => {
    for plant in traders {
      for top in ["c", "d"] { write_file("{top}/{plant}/photo.jpg", plant) }
    }

    write_file("shuffle", shuffle)
    write_file("onward", "2003-01-01\nAus, Bus -> Eus")
    _ = output_of("load d shuffle onward")
    _ = simulate(() => run_command("load c shuffle"))
    _ = output_of("load c shuffle onward")
    scenarios.power_loss()
    expect tree("c") == tree("d")
  })
}

test "whatever fails during an answer, tidy leaves it given in full or not at all" with scenarios {
  with_plants(["Bus/a/1"], () => {
    write_file("d/Bus/a/1/photo.jpg", "Bus/a/1")
    for top in ["c", "d"] { _ = output_of("load {top} split") }
    _ = output_of("answer d Bus/a/1 'Bus b'")
    before = tree()
    result = simulate(() => run_command("answer c Bus/a/1 'Bus b'"))
    _ = output_of("tidy c")
    scenarios.power_loss()
    if result.exit_code != 0 and read_file("c/Bus/a/1/photo.jpg") is not none {
      // A save that's killed leaves a hidden draft, until that file is next saved.
      expect tree().filter(((path, _)) => not path.ends_with(".saving~")) == before
      _ = output_of("answer c Bus/a/1 'Bus b'")
    }

    expect tree() == tree("d")
  })
}

table Concurrent | arguments: Str {
  move           | "load c move"
  lump           | "load c lump"
  answer         | "answer c Bus/a/1 'Bus b'"
  look           | "tidy c --dry-run"
}

test "two commands at once act as if one ran after the other" (
  first: Concurrent,
  second: Concurrent,
) with scenarios {
  set_time_limit(120s)
  with_plants(["Aus/a/1", "Bus/a/1"], () => {
    _ = output_of("load c split")
    scenarios.check_concurrent(first.arguments, second.arguments)
  })
}
