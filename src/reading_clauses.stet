// Where a clause ends, and what it does if the rest of its line lets it.
part of reading

type Clause {
  tokens: [Token],
  // The place of its first token among the line's.
  start: Size,
  // What it does if the rest of its line lets it.
  effects: Effects,
  // A later clause sends someone away, or may be meant to. That list may have begun in this one.
  precedes_departure: Bool = false,
  // The places of its tokens that are in an away phrase which a hyphen hides. Finding them is slow,
  // so it's skipped where they'd change no flag: before a departure, if this opens nothing.
  hidden_away: Set<Size> = Set(),
}
  claim not @tokens.is_empty()
  claim if @effects.reassures() { not is_departure_without_crew(@tokens) }

fn Clause.new(text: Str, tokens: [Token], start: Size) -> Clause {
  proved require not tokens.is_empty()

  claim result.tokens == tokens and is_read_right(text, tokens, result.effects)

  Clause { tokens, start, effects: read_clause(text, tokens) else Effects {} }
}

fn read_clauses(
  text: Str,
  tokens: [Token],
  bounds: [(Size, Size)],
  vocabulary: Vocabulary,
) -> List<Clause> {
  proved require every (start, end) in bounds { start < end <= tokens.size }

  claim is_line_right(text, tokens, bounds, result)

  var clauses = bounds.map(((start, end)) => Clause(text, tokens[start..end], start))
  var has_later_departure = false
  for number in reverse 0..clauses.size {
    edit clause = clauses[number]
    clause.precedes_departure = has_later_departure
    if has_later_departure and clause.effects.opened.is_empty() { continue }

    clause.hidden_away = hidden_away_phrases(text, clause.tokens, vocabulary)
    if clause.may_be_departure() { has_later_departure = true }
  }

  clauses
}

fn Clause.opens(self, kind: Kind) -> Bool {
  @effects.opened.any(mention => mention.subject.kind == kind)
}

// Finds the first away phrase, if the clause sends anyone away.
fn Clause.departure_phrase(self) -> Size? {
  if @opens(:person) { @tokens.find_where(token => token.begins(:away)) } else { none }
}

// It has an away phrase, other than one as in "Ames back aboard".
fn Clause.may_be_departure(self) -> Bool {
  has_phrase = @tokens.any(token => token.begins(:away)) or not @hidden_away.is_empty()
  has_phrase and not @effects.reassures()
}

fn clause_bounds(text: Str, tokens: [Token]) -> List<(Size, Size)> {
  claim every (start, end) in result { is_clause(tokens, start, end) }
  claim every (start, _) in result { not cuts_list(tokens, start) }
  claim is_in_order(result)

  // Only a break can be left out.
  claim every at, token in tokens {
    is_break(token) or any (start, end) in result { start <= at < end }
  }

  var bounds = List<(Size, Size)>(), start: Size = 0
  for at, token in tokens {
    invariant start <= at and (start == 0 or is_break(tokens[start - 1]))
    invariant every (first, end) in bounds { first == end or is_clause(tokens, first, end) }
    invariant not cuts_list(tokens, start)
      and every (first, _) in bounds { not cuts_list(tokens, first) }

    if ends_clause(text, tokens[start..at], token, tokens[at + 1..]) {
      bounds.push((start, at))
      start = at + 1
    }
  }

  bounds.push((start, tokens.size))
  bounds.filter(((first, end)) => first < end)
}

// A comma within a list of names doesn't end the clause, or else "Ames, Ruiz and Cho ashore"
// would leave out Ames.
fn ends_clause(text: Str, clause: [Token], token: Token, rest: [Token]) -> Bool {
  if token.ends_sentence() { return true }
  if not token.is_joiner() { return false }

  last = clause.last() else return true
  following = rest.first() else return true
  if token.word.key != "," {
    return last.name is none
      and (following.name is not none or may_stop_group(rest))
      and read_clause(text, clause) is not none
  }

  continues_list = may_be_name(last)
    and (may_be_name(following) or following.is_joiner() or listed(clause, :person) is not none)
  not continues_list or read_clause(text, clause) is not none
}

fn may_be_name(token: Token) -> Bool { token.name is not none or token.is_capitalized }

fn read_clause(text: Str, clause: [Token]) -> Effects? {
  claim if result is some(found) {
    every mention in found.closed { plainly_closes(text, clause, mention) }
  }

  // A stop with "all" does nothing else.
  claim if result is some(found) {
    every group in found.stopped_groups {
      plainly_stops(clause, group) and found == Effects { stopped_groups: [group] }
    }
  }

  // A check-in sends nobody away, and brings nobody back.
  claim if result is some(found) {
    every mention in found.checked_in {
      plainly_checks_in(clause, mention) and found.opened.is_empty() and found.closed.is_empty()
    }
  }

  claim if result is some(found) and found.closed.is_empty() {
    takes_everyone(clause, found.opened)
  } else {
    takes_everyone(clause, [])
  }

  claim every at in 1..clause.size {
    if is_crew_return(clause, at) {
      result is some(found) and has_everyone(found.closed, clause[..at])
    }
  }

  claim if result is some(found) { is_tracked(clause) and found.unclear.is_empty() }
  claim if result is not none {
    any token in clause { not token.phrases.is_empty() }
  }

  if (closed_by(text, clause, :back) else closed_by(text, clause, :stop)) is some(closed) {
    return Effects { closed }
  }

  if checked_in_by(clause) is some(checked_in) { return Effects { checked_in } }
  if stopped_group(clause) is some(group) { return Effects { stopped_groups: [group] } }

  opened = sent_away(text, clause) + started(text, clause)
  if opened.is_empty() { none } else { Effects { opened } }
}

// The clause has to be just a list of names and the phrase.
fn closed_by(text: Str, clause: [Token], meaning: Meaning) -> List<Mention>? {
  proved require meaning is :back | :stop
  claim if result is some(closed) {
    every mention in closed { plainly_closes(text, clause, mention) }
  }

  at = try last_phrase(clause, meaning)

  // A visitor's return may be typed before their backdated departure has made them known.
  may_be_new = clause[0].is_capitalized and clause[0].name is none and not clause[0].is_all()
  if meaning is :back and at == 1 and may_be_new {
    return [Mention(:person, wording_of(text, clause[..1]))]
  }

  plainly_listed(clause[..at], meaning.kind)
}

// Unlike a return, it takes no new name, or "All ok" would have one.
fn checked_in_by(clause: [Token]) -> List<Mention>? {
  claim if result is some(people) {
    is_check_in(clause) and every mention in people { plainly_checks_in(clause, mention) }
  }

  plainly_listed(clause[..try last_phrase(clause, :ok)], :person)
}

// The clause has to be just "all" and a stop phrase, with at most one name between them.
fn stopped_group(clause: [Token]) -> Group? {
  claim if result is some(group) { plainly_stops(clause, group) and takes_everyone(clause, []) }

  at = try phrase_after_all(clause)
  if not clause[at].phrases.has((:stop, clause[clause.size - 1].word.end)) { return none }

  // Someone may be called All, and a stop phrase may have an away phrase in it.
  if clause.any(token => token.is_named(:person)) and clause.any(token => token.begins(:away)) {
    return none
  }

  if at == 1 { return Group { name: none } }

  name = (try clause[1].name).name
  if words.split(name).last() is some(last) and words.is_number(last.key) { return none }
  Group { name, ignores_plural: true }
}

// Whether the tokens begin as such a stop does, and not as "all off the boat".
fn may_stop_group(tokens: [Token]) -> Bool {
  phrase_after_all(tokens) is some(at) and not tokens[at].begins(:away)
}

// Finds the stop phrase, if the tokens begin as "all off" and "all pumps off" do.
fn phrase_after_all(tokens: [Token]) -> Size? {
  if not (try tokens.first()).is_all() { return none }

  at: Size = if (try tokens.get(1)).is_named(:equipment) { 2 } else { 1 }
  if (try tokens.get(at)).begins(:stop) { at } else { none }
}

// Finds a phrase that takes all the rest of the clause.
fn last_phrase(clause: [Token], meaning: Meaning) -> Size? {
  clause.find_where(token => token.phrases.has((meaning, clause[clause.size - 1].word.end)))
}

fn plainly_listed(tokens: [Token], kind: Kind) -> List<Mention>? {
  for place in 1..tokens.size {
    if may_not_be_list(tokens[place - 1], tokens[place]) { return none }
  }

  listed(tokens, kind)
}

// "Not aboard yet" makes Not a visitor, and "Ames not back" or "Not Ames back" then looks like a
// list. So a visitor has to be joined to the others, and after a comma to be written like a name.
fn may_not_be_list(first: Token, second: Token) -> Bool {
  if first.word.key == "," { return second.is_visitor and not second.is_capitalized }
  (first.is_visitor or second.is_visitor) and not first.is_joiner() and not second.is_joiner()
}

// Returns the names, if the tokens are a list of known names of that kind and nothing else.
fn listed(tokens: [Token], kind: Kind) -> List<Mention>? {
  is_list = tokens.last() is some(last)
    and last.is_named(kind)
    and tokens.all(token => token.is_named(kind) or token.is_joiner())
  if not is_list { return none }
  tokens.filter_map(token => if token.is_named(kind) { token.name } else { none })
}

fn started(text: Str, clause: [Token]) -> List<Mention> {
  claim result.is_empty() or is_start(clause)

  at = clause.find_where(token => token.begins(:start)) else return []
  items = listed(clause[..at], :equipment) else return []
  items.map(item => Mention { ..item, detail: wording_of(text, clause[at..]) })
}

fn sent_away(text: Str, clause: [Token]) -> List<Mention> {
  claim if has_away_phrase(clause) { has_everyone(result, clause) }

  phrase_at = clause.find_where(token => token.begins(:away)) else return []
  has_name = clause.any(token => token.is_named(:person) or token.is_capitalized)
  detail = wording_of(text, clause[phrase_at..])
  var people = List<Mention>()
  for at, token in clause {
    if token.name is some(name) and token.is_named(:person) {
      people.push(Mention { ..name, detail })
    } else if has_name and is_visitor(clause, at, phrase_at) {
      people.push(Mention(:person, wording_of(text, clause[at..at + 1]), detail))
    }
  }

  people
}

// Whether an unknown word stands where a person's name would, as Diaz does in "Lt Diaz aboard
// barge", "Ames aboard barge with Diaz" and "Ames and diaz aboard barge".
fn is_visitor(clause: [Token], at: Size, phrase_at: Size) -> Bool {
  token = clause[at]
  if token.name is not none or token.is_joiner() or token.word.is_mark() { return false }
  if not token.phrases.is_empty() { return false }
  if token.word.key == par and not token.is_capitalized { return false }
  if token.is_all() and last_phrase(clause, :back) == some(at + 1) { return false }

  follows_joiner = clause[..at].find_last_where(before => not before.is_capitalized) is some(place)
    and (clause[place].is_joiner() or is_with(clause, place))
  precedes_joiner = clause.get(at + 1) is some(next) and next.is_joiner()
  ends_item = at < phrase_at and (precedes_joiner or at + 1 == phrase_at)
  if token.is_capitalized {
    is_title = clause.get(at + 1) is some(next) and may_be_name(next) and next.phrases.is_empty()
    precedes_with = at < phrase_at and may_be_with(clause[at + 1])
    return ends_item or precedes_with or follows_joiner and not is_title
  }

  ends_item and if at == 0 { precedes_joiner } else { clause[at - 1].is_joiner() }
}

// Whether it's surely "with", and so takes along whoever follows it. "w/" has that key already, and
// "w /" is two tokens. A W with no slash may be a side of the fire, as in "Ames ashore W side".
fn is_with(tokens: [Token], at: Size) -> Bool {
  tokens[at].word.key == "with"
    or tokens[at].word.key == "w" and tokens.get(at + 1)?.word.key == "/"
}

// Where there's no description for a W to be part of, it needs no slash. That's between a name and
// its away phrase, as in "Diaz w Ames ashore", and among names alone, as in "Ames ashore, w Diaz".
fn may_be_with(token: Token) -> Bool { token.word.key is "with" | "w" }

// Finds the tokens of each away phrase that a hyphen or an apostrophe hides, as in "Ames off-boat"
// and "Ames overboard-port side".
fn hidden_away_phrases(text: Str, clause: [Token], vocabulary: Vocabulary) -> Set<Size> {
  var hidden = Set<Size>()
  wording = wording_of(text, clause)

  // Each byte becomes a space, so that the offsets stay the same.
  parted = wording.replace("-", " ").replace("'", " ").replace("’", " ".repeat("’".size))
  if parted == wording { return hidden }

  offset = clause[0].word.start
  for piece in vocabulary.tokenize(parted) {
    (_, end) = piece.phrases.first_where(phrase => phrase.0 is :away) else continue
    phrase_end = Size(offset + end)
    from = clause.partition_point(token => token.word.end <= offset + piece.word.start)
    to = clause.partition_point(token => token.word.start < phrase_end)
    for at in from..to {
      is_in_plain_sight = clause[from].phrases.has((:away, phrase_end))
      if not is_in_plain_sight { hidden.add(at) }
    }
  }

  hidden
}

fn wording_of(text: Str, tokens: [Token]) -> Text {
  require not tokens.is_empty()

  text[tokens[0].word.start..tokens[tokens.size - 1].word.end]
}
