// Splits text into words and marks, and finds names and phrases among them.
import unicode

// The key ignores case. `start` and `end` are byte offsets in the text.
pub data Word { key: Text, start: Size, end: Size }

fn is_word_char(char: Char) -> Bool {
  not char.is_space() and not unicode.is_punctuation_or_symbol(char)
}

pub fn Word.is_mark(self) -> Bool { not @key.chars.any(char => is_word_char(char)) }

// Each punctuation mark is a word of its own, except in O'Neil, Diaz-Lopez, 14:02 or 2.5. A # is
// dropped, so that "pump #2" is "pump 2". "w/" is one word, with the key of "with".
pub fn split(text: Str) -> List<Word> {
  var spans = List<(Size, Size)>(), is_in_word = false
  for (at, char) in unicode.char_indices(text) {
    end = at + char.utf8_size()
    is_part = is_word_char(char)
      or char is '.' | ':' and is_between_digits(text, at)
      or char is '\'' | '’' | '-' and is_in_word and begins_word(text[end..])
    ends_short_with = is_in_word and is_short_with(text[spans[spans.size - 1].0..end])
    if is_part and is_in_word or ends_short_with {
      spans[spans.size - 1].1 = end
    } else if not char.is_space() and char != '#' {
      spans.push((at, end))
    }

    is_in_word = is_part
  }

  spans.map(((start, end)) => Word { key: key_of(text, start, end), start, end })
}

pub fn is_short_with(spelling: Str) -> Bool { spelling is "w/" | "W/" }

fn begins_word(rest: Str) -> Bool {
  rest.decode_char(0) is some((char, _)) and is_word_char(char)
}

// A hyphen that touches something, as in "back -5" or "ashore--port side", counts as a long dash.
// Only one that stands alone ends a clause.
fn key_of(text: Str, start: Size, end: Size) -> Text {
  if is_short_with(text[start..end]) { return "with" }

  is_alone = text.get(start - 1) is none | some(' ') and text.get(end) is none | some(' ')
  if text[start..end] == "-" and not is_alone { "—" } else { unicode.name_key(text[start..end]) }
}

fn is_between_digits(text: Str, at: Size) -> Bool {
  text.get(at - 1) is some('0'..='9') and text.get(at + 1) is some('0'..='9')
}

pub fn is_number(word: Str) -> Bool { word.get(0) is some('0'..='9') }

// The noun comes first. There's no telling which it is, as with "lens", so the rest are its plural
// and whatever it could be the plural of.
pub fn singular_and_plural(noun: Str) -> List<Text> {
  lower = noun.lower_ascii()
  stems: List<Text> = [
    lower.trim_suffix("s"),
    lower.trim_suffix("es"),
    "{lower.trim_suffix("ies")}y",
  ]

  // "Pump S" isn't the plural of "pump".
  singulars =
    stems.filter(stem => english_plural(stem) == lower and split(stem).size == split(noun).size)
  [lower, english_plural(lower)] + singulars
}

fn english_plural(noun: Str) -> Text {
  if ["s", "x", "z", "ch", "sh"].any(ending => noun.ends_with(ending)) { return "{noun}es" }
  if noun.bytes is [.., letter, 'y'] and not "aeiou".has(letter) {
    return "{noun.trim_suffix("y")}ies"
  }

  "{noun}s"
}

// A name or a phrase to look for.
pub data Term { text: Text, keys: List<Text> }

pub fn Term.new(text: Str) -> Term { Term { text, keys: split(text).map(word => word.key) } }

// The words begin with all of the term's.
pub spec fn spells(words: [Word], term: Term) -> Bool {
  0 < term.keys.size <= words.size and every i, key in term.keys { words[i].key == key }
}

// Returns the longest of the terms that the words begin with.
pub fn longest_match(words: [Word], terms: [Term]) -> Term? {
  claim if result is some(found) { terms.has(found) and spells(words, found) }
  claim every term in terms {
    if spells(words, term) { result is some(found) and found.keys.size >= term.keys.size }
  }

  terms.filter(term => begins_with(words, term)).max_by(term => term.keys.size)
}

fn begins_with(words: [Word], term: Term) -> Bool {
  0 < term.keys.size <= words.size and every i in 0..term.keys.size { words[i].key == term.keys[i] }
}

// Replaces line breaks, and whatever else could disturb a terminal, with spaces.
pub fn one_line(text: Str) -> Text {
  spec is_safe = text.chars.all(char => not char.is_unsafe_to_print())
  claim if is_safe { result == text }

  var line = ""
  for char in text.chars {
    invariant if is_safe {
      line + _rest == text and _rest.chars.all(next => not next.is_unsafe_to_print())
    }

    line.push_char(if char.is_unsafe_to_print() { ' ' } else { char })
  }

  line
}

expect split("O'Neil,pump #2 at 14:02.").map(word => word.key)
  == ["o'neil", ",", "pump", "2", "at", "14:02", "."]

expect split("'Diaz-Lopez' - a--b -5").map(word => word.key)
  == ["'", "diaz-lopez", "'", "-", "a", "—", "—", "b", "—", "5"]

expect split("W/Ruiz w/ bow/w").map(word => word.key) == ["with", "ruiz", "with", "bow", "/", "w"]

expect longest_match(split("BACK  aboard tug"), [
  Term("back"),
  Term("back aboard"),
  Term("tug"),
])?.text == "back aboard"

expect longest_match(split("backboard"), [Term("back"), Term("")]) is none
expect singular_and_plural("Pump S") == ["pump s", "pump ses"]
expect one_line("a\nb\x1b[2J") == "a b [2J"

test "the words have all of the text, in order, but for spaces and #" (text: Text) {
  kept = split(text).map(word => text[word.start..word.end]).join("")
  expect kept.char_list() == text.char_list().filter(char => not char.is_space() and char != '#')
}
