// Decides whether a label fits what a clue says, which may be what the plant is not.
import unicode
import ./changes { Branch, Fact }

spec fn is_alphanumeric_at(text: [Char], at: Int) -> Bool {
  0 <= at < text.size and (unicode.is_letter(text[at]) or unicode.is_digit(text[at]))
}

spec fn stands_alone_in(text: [Char], phrase: [Char]) -> Bool {
  any at in 0..=text.size - phrase.size {
    text[at..at + phrase.size] == phrase
      and not is_alphanumeric_at(text, at - 1)
      and not is_alphanumeric_at(text, at + phrase.size)
  }
}

// The value is no evidence of what a plant is not.
pub spec fn tells_nothing(value: Str) -> Bool {
  chars = value.chars.remaining()
  value == "unknown"
    or value == "n/a"
    or chars.has('?')
    or (every at in 0..chars.size { not is_alphanumeric_at(chars, at) })
    or (chars is ['n', 'o', 't', ..] and not is_alphanumeric_at(chars, 3))
}

// The fact says what a plant is not. The label tells something of its field, and none of those
// lines has that.
spec fn rules_out(label: [Fact], fact: Fact) -> Bool {
  fact.value.strip_prefix("not ") is some(excluded)
    and (any line in label { line.field == fact.field and not tells_nothing(line.value) })
    and every line in label {
      line.field != fact.field
        or not stands_alone_in(line.value.chars.remaining(), excluded.chars.remaining())
    }
}

pub spec fn agrees_with(label: [Fact], fact: Fact) -> Bool {
  label.has(fact) or rules_out(label, fact)
}

spec fn is_in_a_clue(fact: Fact, branches: [Branch]) -> Bool {
  any branch in branches {
    any clue in branch.clues { clue.has(fact) }
  }
}

// Returns the label's facts, and each `not` in a split's clues that they imply. So a label that has
// "origin: Sumatra" may gain "origin: not Borneo", and from here on facts need only match whole.
pub fn facts_shown(label: [Fact], branches: [Branch]) -> List<Fact> {
  claim every fact: Fact {
    result.has(fact)
      == (label.has(fact) or (is_in_a_clue(fact, branches) and rules_out(label, fact)))
  }

  // Nothing is shown about a field that the label doesn't give.
  claim every fact in result {
    any line in label { line.field == fact.field }
  }

  claim if label.is_empty() { result.is_empty() }

  // A split with no `not` in its clues is settled by the label's lines, as they are.
  claim if every fact: Fact {
    not (is_in_a_clue(fact, branches) and fact.value.starts_with("not "))
  } {
    result == label
  }

  var shown = copy label
  for branch in branches {
    for clue in branch.clues { shown += clue.filter(fact => implies(label, fact)) }
  }

  shown
}

pub fn fits(label: [Fact], fact: Fact) -> Bool {
  claim result == agrees_with(label, fact)

  label.has(fact) or implies(label, fact)
}

// A label that's silent or vague about a field is no evidence of what the plant is not.
fn implies(label: [Fact], fact: Fact) -> Bool {
  claim result == rules_out(label, fact)

  excluded = fact.value.strip_prefix("not ") else return false
  label.any(line => line.field == fact.field and not is_vague(line.value))
    and not label.any(line => line.field == fact.field and mentions(line.value, excluded))
}

pub fn is_vague(value: Str) -> Bool {
  claim result == tells_nothing(value)

  chars = value.char_list()
  value is "unknown" | "n/a"
    or chars.has('?')
    or not chars.any(c => is_letter_or_digit(c))
    or (chars is ['n', 'o', 't', ..] and (chars.size == 3 or not is_letter_or_digit(chars[3])))
}

// Says whether the text has the phrase in it, with no letter or digit directly before or after.
fn mentions(text: Str, phrase: Str) -> Bool {
  claim result == stands_alone_in(text.chars.remaining(), phrase.chars.remaining())

  chars = text.char_list()
  wanted = phrase.char_list()
  for start in 0..=chars.size - wanted.size {
    end = start + wanted.size
    if chars[start..end] == wanted
        and (start == 0 or not is_letter_or_digit(chars[start - 1]))
        and (end == chars.size or not is_letter_or_digit(chars[end])) {
      return true
    }
  }

  false
}

fn is_letter_or_digit(c: Char) -> Bool { unicode.is_letter(c) or unicode.is_digit(c) }
