// Marks the names and phrases in a line.
import unicode
import ./boat { Boat }
import ./effects { Kind, Mention }
import ./words { Term, Word, is_number, longest_match, spells }

// A period after one of these doesn't end a sentence.
const titles: List<Text> = ["lt", "capt", "cpt", "sgt", "ff", "dr", "mr", "mrs", "ms"]

pub table Meaning | kind: Kind {
  away            | :person
  back            | :person
  ok              | :person
  start           | :equipment
  stop            | :equipment
}

pub type Vocabulary {
  people: List<Term>,
  visitors: List<Text>,
  equipment: List<Term>,
  phrases: List<(Meaning, List<Term>)>,
}

// `visitors` are people who aren't on the crew list, but whom the log already knows. `started`
// is the equipment that it knows.
pub fn Vocabulary.new(boat: Boat, visitors: [Text] = [], started: [Text] = []) -> Vocabulary {
  claim result.people == terms(boat.crew) + terms(visitors) and result.visitors == visitors
  claim every (meaning, phrases) in result.phrases {
    (meaning is not :back or phrases == terms(boat.back_phrases))
      and (meaning is not :ok or phrases == terms(boat.usable_ok_phrases()))
      and (meaning is not :stop or phrases == terms(boat.stop_phrases))
  }

  claim any (meaning, phrases) in result.phrases {
    meaning is :away and phrases == terms(boat.away_phrases)
  }

  claim any (meaning, _) in result.phrases { meaning is :back }

  Vocabulary {
    people: terms(boat.crew) + terms(visitors),
    visitors,
    equipment: equipment_terms(boat, started),
    phrases: [
      (:away, terms(boat.away_phrases)),
      (:back, terms(boat.back_phrases)),
      (:ok, terms(boat.usable_ok_phrases())),
      (:start, terms(boat.start_phrases)),
      (:stop, terms(boat.stop_phrases)),
    ],
  }
}

fn terms(texts: [Text]) -> List<Term> { texts.map(text => Term(text)) }

// What has been started comes first if the settings would no longer find it, so that it wins a tie.
fn equipment_terms(boat: Boat, started: [Text]) -> List<Term> {
  listed =
    terms(boat.equipment) + boat.equipment.map(name => Term { ..Term("{name}s"), text: name })
  left_out = started.filter(name => {
    spelling = words.split(name)
    item = longest_match(spelling, listed) else return true
    with_number(item, spelling).0.subject != Mention(:equipment, name).subject
  })

  terms(left_out) + listed + left_out.map(name => Term { ..Term(plural_of(name)), text: name })
}

// A numbered one is as in "pumps 1 and 2".
fn plural_of(name: Str) -> Text {
  if name.cut_last(' ') is (base, some(number)) and is_number(number) {
    "{base}s {number}"
  } else {
    "{name}s"
  }
}

// One word, or all the words of a known name.
pub data Token {
  word: Word,
  name: Mention? = none,
  is_capitalized: Bool = false,
  // A visitor may be just an ordinary word that an earlier line took for a name.
  is_visitor: Bool = false,
  // The phrases that begin here, with the offset at which each ends.
  phrases: List<(Meaning, Size)> = [],
  // Which of the line's words it stands for.
  first: ProofOnly<Size>,
  count: ProofOnly<Size>,
}

pub fn Token.is_named(self, kind: Kind) -> Bool { @name?.subject.kind == some(kind) }

pub fn Token.is_crew(self) -> Bool { @is_named(:person) and not @is_visitor }

pub fn Token.is_joiner(self) -> Bool { @word.key is "and" | "," | "&" | "+" | "/" }

pub fn Token.ends_sentence(self) -> Bool { @word.key is ";" | "." | "!" | "-" }

pub fn Token.is_number(self) -> Bool { is_number(@word.key) }

// The word by itself, and not a longer name that begins with it.
pub fn Token.is_all(self) -> Bool { (@name?.subject.key else @word.key) == "all" }

pub fn Token.begins(self, meaning: Meaning) -> Bool { @phrases.any(phrase => phrase.0 == meaning) }

// The tokens stand for the first `done` words, in order, and leave out nothing but periods.
spec fn covers(tokens: [Token], all: [Word], done: Int) -> Bool {
  every at in 0..=tokens.size {
    from = if at == 0 { 0 } else { tokens[at - 1].first + tokens[at - 1].count }
    to = if at == tokens.size { done } else { tokens[at].first }
    from <= to <= all.size and every i in from..to { all[i].key == "." }
  }
}

spec fn Vocabulary.has_longer_equipment(self, rest: [Word], person: Term) -> Bool {
  any item in @equipment { spells(rest, item) and item.keys.size > person.keys.size }
}

// It's one word, unless it's a name. A person's name and a phrase are marked just where the line
// spells them, except that a longer name of equipment wins, and that no phrase is looked for in a
// name from the settings.
spec fn Vocabulary.is_marked_right(self, token: Token, all: [Word]) -> Bool {
  if token.count == 0 or token.first + token.count > all.size { return false }
  rest = all[token.first..]
  token.word.key == rest[0].key
    and token.word.start == rest[0].start
    and token.word.end == rest[token.count - 1].end
    and (token.count == 1 or token.name is not none)
    and if token.name is some(name) and name.subject.kind is :person {
      any person in @people {
        spells(rest, person)
          and person.text == name.name
          and person.keys.size == token.count
          and not @has_longer_equipment(rest, person)
      }
    } else {
      every person in @people {
        not spells(rest, person) or @has_longer_equipment(rest, person)
      }
    }
    and (@has_phrases_of(rest, token.phrases)
      or token.phrases.is_empty() and token.name is not none and not token.is_visitor)
}

// A person is marked as a visitor just if they're on that list.
spec fn Vocabulary.is_visitor_right(self, token: Token) -> Bool {
  if token.name is some(name) and name.subject.kind is :person {
    token.is_visitor == @visitors.has(name.name)
  } else {
    true
  }
}

spec fn Vocabulary.has_phrases_of(self, rest: [Word], marks: [(Meaning, Size)]) -> Bool {
  every (marked, end) in marks {
    any (meaning, phrases) in @phrases {
      meaning == marked and any phrase in phrases {
        spells(rest, phrase) and rest[phrase.keys.size - 1].end == end
      }
    }
  }
    and every (meaning, phrases) in @phrases {
      every phrase in phrases {
        not spells(rest, phrase) or any (marked, _) in marks { marked == meaning }
      }
    }
}

pub fn Vocabulary.tokenize(self, text: Str) -> List<Token> {
  spec line = words.split(text)
  claim covers(result, line, line.size)
  claim every token in result { @is_marked_right(token, line) and @is_visitor_right(token) }

  all = words.split(text)
  var tokens = List<Token>(), at = 0
  while at < all.size {
    // The tokens so far stand for just the words before `at`.
    invariant 0 <= at <= all.size and covers(tokens, all, at)
    invariant every token in tokens { @is_marked_right(token, all) and @is_visitor_right(token) }

    rest = all[at..]
    has_capital = is_capitalized(text[rest[0].start..rest[0].end])
    if @name_after(tokens, rest) is some((name, size)) {
      is_visitor = @visitors.has(name.name)
      tokens.push(Token {
        word: Word { ..rest[0], end: rest[size - 1].end },
        name,
        is_capitalized: is_visitor and has_capital,
        is_visitor,
        phrases: if is_visitor { @phrases_at(rest) } else { [] },
        first: proof_only(at),
        count: proof_only(size),
      })

      at += size
    } else if rest[0].key == "." and tokens.last() is some(last) and titles.has(last.word.key) {
      at += 1
    } else {
      tokens.push(Token {
        word: rest[0],
        name: next_in_series(tokens, rest[0]),
        is_capitalized: has_capital,
        phrases: @phrases_at(rest),
        first: proof_only(at),
        count: proof_only(1),
      })

      at += 1
    }
  }

  tokens
}

// Returns the name that the words begin with, and how many of them it takes. The name of a group
// wins unless other equipment's is longer, or "all foam pumps off" would be about the foam.
fn Vocabulary.name_after(self, before: [Token], rest: [Word]) -> (Mention, Size)? {
  group = @group_at(before, rest)
  (name, size) = @name_at(rest) else return group
  if name.subject.kind is :equipment and (group?.1 else 0) >= size { group } else { (name, size) }
}

fn Vocabulary.name_at(self, rest: [Word]) -> (Mention, Size)? {
  equipment = longest_match(rest, @equipment)
  if longest_match(rest, @people) is some(person)
      and person.keys.size >= (equipment?.keys.size else 0) {
    return (Mention(:person, person.text), person.keys.size)
  }

  with_number(try equipment, rest)
}

// After "all", equipment may also go without the number that's part of its name, and be singular or
// plural, whichever the settings have.
fn Vocabulary.group_at(self, before: [Token], rest: [Word]) -> (Mention, Size)? {
  if not (try before.last()).is_all() { return none }

  group = try longest_match(rest, @equipment.flat_map(item => group_terms(item.text)))
  (Mention(:equipment, group.text), group.keys.size)
}

fn group_terms(name: Str) -> List<Term> {
  text = if words.split(name) is [.., word, last] and is_number(last.key) {
    name[..word.end]
  } else {
    name
  }

  words.singular_and_plural(text).map(form => Term { ..Term(form), text })
}

// The words begin with the item's name, and a number right after it is part of that name.
fn with_number(item: Term, rest: [Word]) -> (Mention, Size) {
  size = item.keys.size
  if rest.get(size) is some(next) and is_number(next.key) {
    return (Mention(:equipment, "{item.text} {next.key}"), size + 1)
  }

  (Mention(:equipment, item.text), size)
}

// Reads the 2 in "pump 1 and 2" as "pump 2".
fn next_in_series(before: [Token], word: Word) -> Mention? {
  if not is_number(word.key) or not (try before.last()).is_joiner() { return none }

  previous = try (try before.last_where(token => not token.is_joiner())).name
  (base, some(number)) = previous.name.cut_last(' ') else return none
  if previous.subject.kind is :person or not is_number(number) { return none }

  Mention(:equipment, "{base} {word.key}")
}

fn Vocabulary.phrases_at(self, rest: [Word]) -> List<(Meaning, Size)> {
  claim @has_phrases_of(rest, result)

  @phrases.filter_map(((meaning, phrases)) => {
    phrase = try longest_match(rest, phrases)
    some((meaning, rest[phrase.keys.size - 1].end))
  })
}

// A word that's all in capitals doesn't count, since Caps Lock would make every word a name.
fn is_capitalized(word: Str) -> Bool {
  chars = word.char_list()
  chars.first() is some(first)
    and unicode.is_upper(first)
    and chars.any(char => unicode.is_lower(char))
}

fn names_in(text: Str) -> List<Text> {
  Vocabulary(Boat { crew: ["Ames", "De La Cruz"] })
    .tokenize(text)
    .filter_map(token => token.name?.name)
}

expect names_in("ames tells DE LA CRUZ about Amesbury") == ["Ames", "De La Cruz"]
expect names_in("Bow Monitor, pump #2 and foam") == ["bow monitor", "pump 2", "foam"]
expect names_in("pumps 1, 2, and 3") == ["pump 1", "pump 2", "pump 3"]
expect names_in("foam and 2 lines, Ames and 2 medics") == ["foam", "Ames"]
