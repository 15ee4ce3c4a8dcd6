// `refile ask`, and the plants that are disturbed while it waits.
import server/scenarios { becomes_true, read_file, start_command, write_file }
import ../main { lines_of, load, move_by_hand, output_of, tree, with_plants }
import ./samples { Split, borneo, bus_a_split }

test "ask goes on to later splits, repeats after a typo, and lets a question be skipped"
    with scenarios {
  with_plants(["Bus/a/1", "Bus/a/2"], () => {
    write_file("again", "2020-01-01\nBus b -> Bus d | Bus e")
    _ = output_of("load c split again")
    before = tree()
    _ = output_of("ask c", each("", "q\n2\n"))
    expect output_of("ask c --dry-run", "2\n").contains("would move Bus/a/1 -> Bus/b/1")
    expect tree() == before

    output = output_of("ask c", "3\n2\n\n2\n")
    expect output.count("Type 1 to 2") == 4
    expect output.contains("moved Bus/a/1 -> Bus/e/1\nquestion about Bus/a/2\n")
  })
}

test "ask comes back to a plant's later split after the other plants' questions" with scenarios {
  with_plants(["Bus/a/1", "Bus/a/2"], () => {
    write_file(
      "c/loaded-name-changes.txt",
      "2005-01-01\nBus a -> Bus a | Bus b\n2020-01-01\nBus b -> Bus d | Bus e\n",
    )
    bus_b_split = Split { name: "Bus b", date: "2020-01-01", choices: ["Bus d", "Bus e"] }
    prompt = "Type 1 to 2, nothing to skip, or q to stop:"
    expect lines_of("ask c", "3\n2\n\n1\n")
      == bus_a_split.question("Bus/a/1")
        + [prompt, prompt]
        + bus_a_split.question("Bus/a/2")
        + [prompt]
        + bus_b_split.question("Bus/a/1")
        + [prompt, "moved Bus/a/1 -> Bus/d/1"]
        + bus_a_split.question("Bus/a/2")
        + ["moved 1 of 2 plants; 1 open question"]
  })
}

test "ask takes an answer for each parent" with scenarios {
  with_plants(["Bus/a x a/1"], () => {
    _ = output_of("load c split")
    expect output_of("ask c", "1\n2\n")
      .ends_with("moved Bus/a x a/1 -> Bus/a x b/1\nmoved 1 of 1 plant; 0 open questions\n")
  })
}

test "an answer is kept if ask is killed at the next question" with scenarios {
  with_plants(["Bus/a/1", "Bus/a/2"], () => {
    _ = output_of("load c split")
    process = start_command("ask c", has_terminal: true)
    process.type_text("2\n")
    expect becomes_true(1m, () => process.terminal_output().contains("question about Bus/a/2"))
    process.signal(:kill)
    expect output_of("tidy c").starts_with("moved Bus/a/1 -> Bus/b/1\n")
  })
}

// Starts ask, types these lines, and waits for it to ask about the plant.
fn ask_as_far_as(plant: Str, typed: Str = "") -> scenarios.HostProcess {
  process = start_command("ask c")
  process.type_text(typed)
  expect becomes_true(1m, () => process.stdout().contains("question about {plant}\n"))
  process
}

fn disturbed(plant: Str) -> Text {
  "refile: {plant} was moved, renamed or replaced during this run, which has moved no plant. Run it again\n"
}

fn swap_by_hand(one: Str, other: Str) {
  for (from, to) in [(one, "Aus/a/aside"), (other, one), ("Aus/a/aside", other)] {
    move_by_hand(from, to)
  }
}

test "ask stops if two plants trade names while it waits" with scenarios {
  with_plants(["Aus/a/1", "Aus/b/2"], () => {
    _ = load("1990-01-01\nAus b -> Aus a\n{borneo}")
    process = ask_as_far_as("Aus/a/1")
    swap_by_hand("Aus/a/1", "Aus/a/2")
    before = tree()
    process.type_text("2\nq\n")
    expect process.wait_for_exit(1m) == 1
    expect process.stderr() == disturbed("Aus/a/1")
    expect tree() == before
  })
}

type Disturbance = renamed | refiled | species_renamed | swapped | copied | new_plant | loose_file

fn disturb(plant: Str, how: Disturbance) {
  match how {
    :renamed => move_by_hand(plant, "{plant} big")
    :refiled => move_by_hand(plant, "Cus/c/1")
    :species_renamed => move_by_hand(plant.cut_last('/').0, "Cus/c")
    :swapped => swap_by_hand(plant, "Zus/z/1")
    :copied | :new_plant | :loose_file => {
      move_by_hand(plant, "Cus/c/1")
      record = read_file("c/Cus/c/1/.refile.json")
      write_file(if how is :loose_file { "c/{plant}" } else { "c/{plant}/photo.jpg" }, "another")
      if how is :copied and record is some(text) { write_file("c/{plant}/.refile.json", text) }
    }
  }
}

test "whichever plant is disturbed while ask waits, nothing is written there and none moves"
    with scenarios {
  set_time_limit(120s)

  // One has been answered, one is being asked about, one is still to come and one has no question.
  plants = ["Aus/a 'A'/1", "Aus/a 'B'/1", "Aus/a 'C'/1", "Aus/z/1"]
  with_plants(plants + ["Zus/z/1"], () => {
    write_file("c/loaded-name-changes.txt", borneo)
    if each(false, true) { _ = output_of("tidy c") }
    process = ask_as_far_as(plants[1], typed: "2\n")
    plant = each(plants)
    disturb(plant, each(Disturbance.all))
    before = tree()
    typed = each("2\n", "\n2\n", "q\n", "")
    process.type_text(typed)
    process.close_input()
    expect process.wait_for_exit(1m) == 1
    expect process.stderr() == disturbed(plant)

    // An answer about a plant that's still in place is saved, and so is the earlier one.
    answered: Str? = match typed {
      "2\n" => plants[1]
      "\n2\n" => plants[2]
      else => none
    }

    written = tree().filter(entry => not before.has(entry)).map(((path, _)) => path)
    if answered is some(other) and plant != other and plant != plants[1] {
      expect written == ["{other}/.refile.json"]
    } else {
      expect tree() == before
    }
  })
}

test "an answer outlasts a stopped ask, and a new photograph doesn't stop it" with scenarios {
  with_plants(["Aus/a/1", "Aus/a/2"], () => {
    _ = load(borneo)
    process = ask_as_far_as("Aus/a/2", typed: "2\n")
    write_file("c/Aus/a/2/new.jpg", "")
    is_renamed = each(false, true)
    if is_renamed { move_by_hand("Aus/a/2", "Aus/a/3") }
    process.type_text("2\n")
    expect process.wait_for_exit(1m) == if is_renamed { 1 } else { 0 }
    _ = output_of("tidy c")
    expect read_file("c/Aus/n/1/photo.jpg") == "Aus/a/1"
    expect read_file("c/Aus/{if is_renamed { "a/3" } else { "n/2" }}/photo.jpg") == "Aus/a/2"
  })
}
