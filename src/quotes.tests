import ./helpers { name }
import ./names { Name }
import ./wording

test "each quote counts for just the rules that take it" {
  (quote, begins_clone, begins_epithet) = each(
    ("'", true, true),
    ("‘", true, true),
    ("’", true, true),
    (`"`, true, false),
    ("“", true, false),
    ("”", false, false),
  )
  clone = "{quote}Blue Moon{quote}"
  expect wording.is_quoted(clone)
  expect name("Vanda Ivy {clone}").ranks().has(name("Vanda Ivy")) == begins_clone
  expect (Name.parse("Vanda {clone}") is not none) == begins_epithet
}
