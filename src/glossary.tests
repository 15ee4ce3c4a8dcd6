import ./changes

fn fault_in(lines: [Str]) -> Fault? {
  listing = changes.parse_list(lines.join("\n")) catch _ { panic("not a list") }
  _ = Glossary(listing.declarations) catch found { return found.fault }
  none
}

test "lines that clash are refused, in either order and in any case" {
  cases: List<(Str, Str, Fault?)> = [
    ("Abara = Aus x Bus", "Abara = Bus x Aus", none),
    ("Abara = Aus x Bus", "Abcara = Aus x Bus x Cus", none),
    ("Abara = Aus x Bus", "Ab. = Abara", none),
    ("A. = Aus", "A. = Aus", none),
    ("A. = Aus", "Au. = Aus", none),
    ("Abara = Aus x Bus", "Abara = Aus x Cus", :two_formulas),
    ("Abara = Aus x Bus", "ABARA = Aus x Bus x Cus", :two_formulas),
    ("Abara = Aus x Bus", "Abara = Aus x BUS", :two_formulas),
    ("Abara = Aus x Bus", "Baara = Bus x Aus", :shared_formula),
    ("Abara = Aus x Bus", "Baara = BUS x Aus", :shared_formula),
    ("Abara = Aus x Bus", "Abcara = ABARA x Cus", :hybrid_in_formula),
    ("Abara = Aus x Abara", "", :hybrid_in_formula),
    ("Ab. = Aus", "AB. = Bus", :two_genera),
  ]
  (one, other, expected) = each(cases)
  expect fault_in([one, other]) == expected and fault_in([other, one]) == expected
}
