// Decides whether a label fits what a clue says, which may be what the plant is not.
import unicode
import ./changes { Branch, Fact }

// Returns the label's facts, and each fact of a split's clues that it fits without having that
// line.
// A label of "origin: Sumatra" may gain "origin: not Borneo". After this, facts only match whole.
pub fn facts_shown(label: [Fact], branches: [Branch]) -> List<Fact> {
  var shown = copy label
  for branch in branches {
    for clue in branch.clues { shown += clue.filter(fact => implies(label, fact)) }
  }

  shown
}

pub fn fits(label: [Fact], fact: Fact) -> Bool { label.has(fact) or implies(label, fact) }

// A label that's silent about a field is no evidence of what the plant is not.
fn implies(label: [Fact], fact: Fact) -> Bool {
  excluded = fact.value.strip_prefix("not ") else return false
  label.any(line => line.field == fact.field)
    and not label.any(line => line.field == fact.field and mentions(line.value, excluded))
}

// Says whether the text has the phrase in it, with no letter or digit directly before or after.
fn mentions(text: Str, phrase: Str) -> Bool {
  chars = text.char_list()
  wanted = phrase.char_list()
  for start in 0..=chars.size - wanted.size {
    end = start + wanted.size
    if chars[start..end] == wanted
        and (start == 0 or not is_letter_or_digit(chars[start - 1]))
        and (end == chars.size or not is_letter_or_digit(chars[end])) {
      return true
    }
  }

  false
}

fn is_letter_or_digit(c: Char) -> Bool { unicode.is_letter(c) or unicode.is_digit(c) }
