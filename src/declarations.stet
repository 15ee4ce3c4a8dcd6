// The lines of a list that have no date: formulas of hybrid genera, and abbreviations.
import ./names { Name }

// Papilionanda = Papilionanthe x Vanda
pub data Formula { hybrid: Name, genera: List<Name> } where genera.size >= 2

// Ascda. = Ascocenda, where `word` has the dot.
pub data Abbreviation { word: Text, genus: Name }

pub type Declaration = formula(Formula) | abbreviation(Abbreviation)

pub fn Declaration.line(self) -> Text {
  match self {
    :formula(formula) => "{formula.hybrid} = {crossed(formula.genera)}"
    :abbreviation(abbreviation) => "{abbreviation.word} = {abbreviation.genus}"
  }
}

pub fn crossed(genera: [Name]) -> Text { genera.map(genus => genus.text()).join(" x ") }
