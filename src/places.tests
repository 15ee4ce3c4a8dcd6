import ./helpers

test "plants that want one folder get a remark, and then a number" {
  wish = Wish { place: helpers.place("Aus/a/1"), remark: "was Aus b" }
  expect allot([wish, wish, wish], Set()).map(found => found.plant)
    == ["1", "1 (was Aus b)", "1 (was Aus b) 2"]
  expect allot([wish], Set.of([wish.place])) == [helpers.place("Aus/a/1 (was Aus b)")]
}

test "the longest name is cut to make room" {
  wish = Wish { place: helpers.place("Aus/a/{"兰".repeat(85)}"), remark: "was Aus b" }
  expect allot([wish, wish], Set())[1].plant == "{"兰".repeat(84)} 2"
}
