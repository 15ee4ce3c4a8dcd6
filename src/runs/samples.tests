// The lists that several subjects' tests load, and the lines that they expect a run to print.

pub const vandas = """
  1974-01-01
  Vanda teres -> Papilionanthe teres
  Vanda hookeriana -> Papilionanthe hookeriana
  2012-05-31
  Ascocenda -> Vanda
  Ascocentrum curvifolium -> Vanda curvifolia
  """

pub const violacea = """
  1995-01-01
  Phalaenopsis violacea -> Phalaenopsis bellina [origin: Borneo] | Phalaenopsis violacea [origin: Malaya]
  """

pub const borneo = "2000-01-01\nAus a -> Aus a | Aus n [origin: Borneo]\n"

// Two plants trade places, and a third is lumped in with one of them, which empties its genus.
pub const shuffled: List<Text> = ["Aus/a/1", "Bus/a/1", "Dus/a/1"]
pub const shuffle = "2000-01-01\nAus -> Cus\n2001-01-01\nBus, Dus -> Aus\n2002-01-01\nCus -> Bus"

// A split, as its question shows it.
pub data Split { name: Text, date: Text, choices: List<Text> }

// This one is in the file `split`, which `with_plants` writes.
pub const bus_a_split = Split { name: "Bus a", date: "2005-01-01", choices: ["Bus a", "Bus b"] }

pub const aus_a_split = Split { name: "Aus a", date: "2000-01-01", choices: ["Aus a", "Aus n"] }

pub const violacea_split = Split {
  name: "Phalaenopsis violacea",
  date: "1995-01-01",
  choices: ["Phalaenopsis bellina", "Phalaenopsis violacea"],
}

pub const two_ways = "points to more than one"

pub fn Split.question(
  self,
  plant: Str,
  whose: Str = "",
  label: Str = "doesn't say which",
) -> List<Text> {
  var lines: List<Text> = [
    "question about {plant}",
    "  {whose}{@name} was split on {@date}, and the label {label}:",
  ]
  for at, choice in @choices { lines.push("    {at + 1}. {choice}") }
  lines
}

pub fn unread(plant: Str) -> Text {
  "left alone: {plant} isn't under a species, or a cross of two that can be read"
}
