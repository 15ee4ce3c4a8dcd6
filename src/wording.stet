// The words, cross signs, brackets and quotes that a name is written in.
import unicode
import ./names
import ./quotes

// A × is a word even if there's no space around it.
pub fn words_of(text: Str) -> List<Str> {
  var words = List<Str>()
  for at, part in text.split_text("×") {
    if at > 0 { words.push("×") }
    words += unicode.words(part)
  }

  words
}

// Writes each sign as a × that's joined to the next word, as a natural hybrid's name has it.
pub fn with_signs_joined(text: Str) -> Text {
  var words = unicode.words(text)
  last = words.pop() else return ""
  words.map(word => if names.is_cross_sign(word) { "×" } else { "{word} " }).join("") + last
}

// Returns what follows the words that the text begins with, spaced as it was.
pub fn after_words(text: Str, words: [Str]) -> Str {
  var rest = text
  for word in words {
    rest = rest.cut_text(word).1 else panic("the text lacks one of its words")
  }

  rest
}

const opening = ascii_set("([\{")
const closing = ascii_set(")]}")
const any_bracket = ascii_set("([\{)]}")

// `is_last` says that the brackets are closed, and that nothing follows them.
pub data Brackets { before: Str, inside: Str, is_last: Bool }

// Finds the first brackets that have a cross sign in them, at any depth.
pub fn Brackets.around_sign(text: Str) -> Brackets? {
  var depth = 0, start = 0
  for at, byte in text.bytes {
    if opening.has(byte) {
      if depth == 0 { start = at }
      depth += 1
    } else if closing.has(byte) and depth > 0 {
      depth -= 1
      if depth == 0 and has_sign(text[start..at]) {
        is_last = unicode.trim(text[at + 1..]).is_empty()
        return Brackets { before: text[..start], inside: text[start + 1..at], is_last }
      }
    }
  }

  if depth == 0 or not has_sign(text[start..]) { return none }
  Brackets { before: text[..start], inside: text[start + 1..], is_last: false }
}

// A sign counts even if it touches a bracket.
fn has_sign(text: Str) -> Bool {
  text.split_in(any_bracket).any(part => words_of(part).any(word => names.is_cross_sign(word)))
}

// Puts a space before each remark in brackets that has none. Brackets around a sign aren't a
// remark, but the parents in them may have one.
pub fn with_remarks_spaced(text: Str) -> Text {
  if text.find_in(opening) is none { return text }
  brackets = Brackets.around_sign(text) else return space_outer_brackets(text)
  start = brackets.before.size + 1
  space_outer_brackets(brackets.before)
    + text[start - 1..start]
    + space_outer_brackets(brackets.inside)
    + text[start + brackets.inside.size..]
}

fn space_outer_brackets(text: Str) -> Text {
  is_in_quotes = mark_quotations(text)
  var spaced = "", depth = 0, copied = 0
  for at, byte in text.bytes {
    if is_in_quotes[at] { continue }
    if opening.has(byte) {
      if depth == 0 and not begins_word(text, at) {
        spaced.add("{text[copied..at]} ")
        copied = at
      }

      depth += 1
    } else if closing.has(byte) and depth > 0 {
      depth -= 1
    }
  }

  spaced + text[copied..]
}

fn begins_word(text: Str, at: Size) -> Bool {
  previous = text[..at].char_list().last() else return true
  previous.is_space() or previous == '×'
}

// Says of each byte whether it's in quotes. A quotation may have apostrophes in it, so it runs to
// the last quote that ends a word, before another begins.
pub fn mark_quotations(text: Str) -> List<Bool> {
  var marks = List.filled(text.size, false), opened_at: Int? = none
  for (at, c) in unicode.char_indices(text) {
    if not quotes.is_any(c) { continue }
    end = at + c.utf8_size()
    is_inside_word = text[end..].char_list().first() is some(next) and unicode.is_letter(next)
    if begins_word(text, at) {
      opened_at = at
    } else if opened_at is some(start) and not is_inside_word {
      for quoted in start..end { marks[quoted] = true }
    }
  }

  marks
}

// Makes V.teres two words. Initials such as T.M.A. stay one.
pub fn with_abbreviation_apart(words: [Str]) -> List<Str> {
  if words is [first, ..]
      and first.cut('.') is (letters, some(rest))
      and names.is_genus(letters)
      and not rest.is_empty()
      and not is_initial(rest.cut('.').0) {
    return [first[..letters.size + 1], rest] + words[1..]
  }

  copy words
}

fn is_initial(word: Str) -> Bool { word.char_count() == 1 and names.is_capitalized(word) }

pub fn is_quoted(text: Str) -> Bool {
  text.char_list() is [first, _, .., last] and quotes.is_any(first) and quotes.is_any(last)
}

test "what follows some words keeps its spacing, and has the other words" (text: Text) {
  words = words_of(text)
  for count in 0..=words.size {
    rest = after_words(text, words[..count])
    expect text.ends_with(rest) and words_of(rest) == words[count..]
  }
}

expect after_words("\u{3000}a\u{a0}b×c", ["a", "b"]) == "×c"

expect Brackets.around_sign("a (b) [c (x d)] ")
  == Brackets { before: "a (b) ", inside: "c (x d)", is_last: true }

expect Brackets.around_sign(each("a (b x c", "a (b x c) d"))?.is_last == false
expect Brackets.around_sign(each("a (b) x c (4x)", "a) x (b")) is none
