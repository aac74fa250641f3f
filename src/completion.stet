// Completes the crew name that's being typed.
import unicode
import ./words

// Each of the names could replace the text from byte offset `start` up to the cursor.
pub data Matches { start: Size, names: List<Text> }

// A name may have several words, so this takes the longest ending of the text that begins any.
pub fn matches(before_cursor: Str, names: [Text]) -> Matches? {
  longest = try names.map(name => words.split(name).size).max()

  // The mark that ends "o'" is a word of its own until the next letter comes.
  for word in words.split(before_cursor).last_items(longest + 1) {
    typed = folded(before_cursor[word.start..])
    found = names.filter(name => folded(name).starts_with(typed))
    if not found.is_empty() { return Matches { start: word.start, names: found } }
  }

  none
}

fn folded(text: Str) -> Text { unicode.fold_full(unicode.nfc(text)) }

// Returns the text after Tab. It never picks among several names, since a hurried Tab would then
// log the wrong person, and only adds what they all share.
pub fn complete(before_cursor: Str, names: [Text]) -> Text {
  found = matches(before_cursor, names) else return before_cursor
  kept = before_cursor[..found.start]
  if found.names is [only] { return "{kept}{only} " }

  var common = copy found.names[0]
  while not found.names.all(name => folded(name).starts_with(folded(common))) { _ = common.pop() }
  if folded(common).starts_with(folded(before_cursor[found.start..])) {
    kept + common
  } else {
    before_cursor
  }
}

const crew: List<Text> = ["Ames", "Amato", "Ruiz", "De La Cruz", "Cruz", "Lee", "Leeds", "Émile"]

expect complete("Ames and r", crew) == "Ames and Ruiz "
expect complete("cho,ém", crew) == "cho,Émile "
expect complete("de la c", crew) == "De La Cruz "
expect complete("o'", ["O'Neil"]) == "O'Neil "
expect complete("a", crew) == "Am"
expect complete("lee", crew) == "Lee"

test "Tab leaves other text alone" {
  text = each("", "pump", "Ruiz ", "bar")
  expect complete(text, each(crew, [])) == text
}

test "Tab never loses what was typed" (text: Text) {
  expect folded(complete(text, crew)).starts_with(folded(text))
}
