// Takes one plant through several runs, to see which name its answer gives it.
import ./helpers { after_run, date, filed, name, outcome, planned }
import ./replies { Reply }

// `tail` is what the plant has after the name that's split, and `new_tail` is what an older list
// makes of that.
table Arrival | split: Str | other: Str     | tail: Str | new_tail: Str {
  reranked    | "Aus a"    | "Aus n"        | " var. v" | " f. v"
  sunk        | "Aus a"    | "Aus n"        | " var. v" | ""
  cloned      | "Aus a"    | "Bus n var. n" | " 'A'"    | " var. w 'A'"
  genus       | "Aus"      | "Bus"          | " alba"   | " albiflora"
  grex        | "Aus Tan"  | "Aus Tan Chay" | " 'A'"    | " 'B'"
  nested      | "Aus a"    | "Aus a var. v" | " var. v" | " f. v"
  nested_sunk | "Aus a"    | "Aus a var. v" | " var. v" | ""
}

fn Arrival.list(self) -> Text {
  "2000-01-01\n{@split} -> {@split} [origin: Java] | {@other} [origin: Borneo]\n"
}

fn Arrival.older_list(self) -> Text { "1990-01-01\n{@split}{@tail} -> {@split}{@new_tail}\n" }

const origins: List<Text> = ["", "origin: Java", "origin: Borneo"]

test "an answer picks the same one of a split's names, however the plant comes to arrive" {
  (arrival, role) = (each(Arrival.all), each(Role.all))
  picked = each(arrival.split, arrival.other)
  ways = [(arrival.list(), arrival.tail), (arrival.list() + arrival.older_list(), arrival.new_tail)]
  (list, tail) = each(ways)
  found = filed("{arrival.split}{arrival.tail}", role, [each(origins)])
  answer = Reply { name: "{picked}{tail}" }.resolve(planned(list, found).lineages)

  (later_list, later_tail) = each(ways)
  expect outcome(planned(later_list, after_run(planned(list, found, [answer]))), role)
    == "{picked}{later_tail}"
}

test "so does one that an earlier version saved, unless it could mean either" {
  (arrival, role) = (each(Arrival.all), each(Role.all))
  picked = each(arrival.split, arrival.other)
  saved = Answer {
    role,
    date: date("2000-01-01"),
    split_name: name(arrival.split),
    choice: name("{picked}{arrival.tail}"),
  }

  found = filed("{arrival.split}{arrival.tail}", role, [each(origins)])
  answered = planned(arrival.list(), found, [saved])
  expect outcome(answered, role) == "{picked}{arrival.tail}"
  expect outcome(planned(arrival.list() + arrival.older_list(), after_run(answered)), role)
    == if arrival is :nested | :nested_sunk {
      "{arrival.split}{arrival.new_tail}?"
    } else {
      "{picked}{arrival.new_tail}"
    }
}

test "if a corrected split lacks the name that was answered, the label still doesn't decide" {
  role = each(Role.all)
  list = Arrival.reranked.list()
  misspelled = list.replace("Aus n", "Aus m")
  found = filed("Aus a", role, [each(origins)])
  answer = Reply { name: "Aus m" }.resolve(planned(misspelled, found).lineages)
  expect outcome(planned(list, after_run(planned(misspelled, found, [answer]))), role) == "Aus a?"
}
