// Works out what a line means, a clause at a time.
//
// A false "away" is a nuisance, but a false "back" leaves someone behind. So an away phrase takes
// everyone who is named near it, while a closing or an ok phrase counts only in a clause that says
// nothing else, and in a line that's wholly understood and leaves it in no doubt.
part reading_rules

import ./effects { Effects, Group, Kind, Mention, Subject, mentions }
import ./tokens { Meaning, Token, Vocabulary }
import ./words

// A personnel accountability report, which is a roll call.
const par = "par"

// One of these may qualify a return, unless it follows an ordinary word.
const hedges: List<Text> = [
  "not", "negative", "unconfirmed", "maybe", "eta", "in", "soon", "if", "unless", "when", "once",
  "until", "after",
]

// What follows one of these may be only asked for, as in "Cho ashore to get Ames, Ruiz back".
const requests: List<Text> = ["need", "needs", "want", "wants", "send", "get", "tell", "waiting"]

// These ask only at the start of a clause, and not in "foam on as fire is out, Ames back".
const questions: List<Text> = ["is", "are"]

pub fn effects_of(text: Str, vocabulary: Vocabulary) -> Effects {
  spec marked = vocabulary.tokenize(text)
  spec clauses = clause_bounds(text, marked)

  claim if is_marked_as_note(text) { result == Effects {} }

  // Only a line that's just PAR calls the roll, and it does nothing else.
  claim result.calls_roll == (is_just_par(text) and not is_marked_as_note(text))
  claim if result.calls_roll { result == Effects { calls_roll: true } }

  // Nobody is back or checked in, and nothing has stopped, unless a whole clause says just that,
  // and no request comes before it.
  claim every mention in result.closed { is_closed_by_clause(text, marked, clauses, mention) }
  claim every group in result.stopped_groups { is_stopped_by_clause(marked, clauses, group) }
  claim every mention in result.checked_in { is_checked_in_by_clause(marked, clauses, mention) }

  // A line does any of that only if all of it was understood, and none of it is flagged.
  claim if not vouches_for_nothing(result) {
    result.unclear.is_empty() and every (start, end) in clauses { is_tracked(marked[start..end]) }
  }

  // It does none of that if it has a question or a hedge.
  claim if marked.any(token => token.word.key == "?") { vouches_for_nothing(result) }
  claim every (start, end) in clauses {
    if is_hedged(marked[start..end]) { vouches_for_nothing(result) }
  }

  // Nor does it if an away phrase may be about someone in another clause.
  claim every (start, end) in clauses {
    if is_stray_departure(marked[start..end]) { vouches_for_nothing(result) }
  }

  // An away phrase takes every known name in its clause, unless that's a return or a check-in.
  claim is_marked_as_note(text)
    or is_just_par(text)
    or every (start, end) in clauses { takes_everyone(marked[start..end], result.opened) }

  // A line that's only crew names and a back phrase does bring them all back.
  claim if not is_marked_as_note(text) and clauses is [(start, end)] {
    every at in 1..end - start {
      if is_crew_return(marked[start..end], at) {
        has_everyone(result.closed, marked[start..end][..at])
      }
    }
  }

  if is_note(text) { return Effects {} }
  if words.split(text) is [only] and only.key == par { return Effects { calls_roll: true } }

  tokens = vocabulary.tokenize(text)
  bounds = clause_bounds(text, tokens)
  last_departure = start_of_last_departure(text, tokens, bounds, vocabulary) else 0
  may_reassure = bounds.all(
    ((start, end)) => is_understood(text, tokens[start..end], vocabulary, start < last_departure)
  ) and not is_in_doubt(text, tokens, bounds)
  var effects = Effects {}, idle_clauses = List<(Size, Size)>()
  for done, (start, end) in bounds {
    invariant every (first, last) in bounds[..done] {
      takes_everyone(tokens[first..last], effects.opened)
    }

    invariant if bounds is [(first, last)] and done == 1 {
      every at in 1..last - first {
        if is_crew_return(tokens[first..last], at) {
          has_everyone(effects.closed, tokens[first..last][..at])
        }
      }
    }

    invariant every mention in effects.closed { is_closed_by_clause(text, tokens, bounds, mention) }
    invariant every group in effects.stopped_groups { is_stopped_by_clause(tokens, bounds, group) }
    invariant every mention in effects.checked_in {
      is_checked_in_by_clause(tokens, bounds, mention)
    }

    invariant if may_reassure {
      idle_clauses.is_empty() and effects.unclear.is_empty()
    } else {
      vouches_for_nothing(effects)
    }

    if read_clause(text, tokens[start..end]) is some(found)
        and (may_reassure or not found.reassures()) {
      effects.merge(found)
    } else {
      idle_clauses.push((start, end))
    }
  }

  for (start, end) in bounds {
    effects.unclear += untracked_parts(text, tokens[start..end], vocabulary, start < last_departure)
  }

  opened_kinds = Set.of(effects.opened.map(mention => mention.subject.kind))
  for (start, end) in idle_clauses {
    clause = tokens[start..end]
    if start < last_departure
        or looks_tracked(clause, opened_kinds)
        or opened_kinds.has(:person) and follows_with(tokens, start)
        or not hidden_away_phrases(text, clause, vocabulary).is_empty()
        or not loose_pars(clause).is_empty() {
      effects.unclear.push(wording_of(text, clause))
    }
  }

  effects
}

fn is_note(text: Str) -> Bool {
  text == "#"
    or text.starts_with("#") and text.decode_char(1) is some((next, _)) and next.is_space()
}

// Finds the last clause that has an away phrase, other than one as in "Ames back aboard". Its list
// of who left may have begun in any clause before it.
fn start_of_last_departure(
  text: Str,
  tokens: [Token],
  bounds: [(Size, Size)],
  vocabulary: Vocabulary,
) -> Size? {
  (first, _) = try bounds.last_where(((start, end)) => {
    clause = tokens[start..end]
    has_phrase = clause.any(token => token.begins(:away))
      or not hidden_away_phrases(text, clause, vocabulary).is_empty()
    has_phrase and not reassures(text, clause)
  })

  first
}

// Whether it's a return, a check-in, a departure, a start or a stop, with no part that isn't
// tracked.
fn is_understood(
  text: Str,
  clause: [Token],
  vocabulary: Vocabulary,
  precedes_departure: Bool,
) -> Bool {
  claim every at in 1..clause.size {
    if is_crew_return(clause, at) { result }
  }

  read_clause(text, clause) is not none
    and untracked_parts(text, clause, vocabulary, precedes_departure).is_empty()
}

// The words after an away or a start phrase are taken as a description, and any word may be a
// visitor's name. So a line that's understood may still hold a doubt, as "Ames back, Maybe back"
// and "Ames back, Cho ashore (not confirmed)" do.
fn is_in_doubt(text: Str, tokens: [Token], bounds: [(Size, Size)]) -> Bool {
  proved require every (start, end) in bounds { start < end <= tokens.size }

  claim every (start, end) in bounds {
    clause = tokens[start..end]
    if is_hedged(clause)
        or is_stray_departure(clause)
        or clause.any(token => token.word.key == "?") {
      result
    }
  }

  claim result or every number, (start, end) in bounds {
    if reassures(text, tokens[start..end]) {
      every (first, last) in bounds[..number] { not has_request(tokens[first..last]) }
    }
  }

  claim if bounds is [(start, end)] {
    every at in 1..end - start {
      if is_crew_return(tokens[start..end], at) { not result }
    }
  }

  bounds.any(((start, end)) => casts_doubt(text, tokens[start..end]))
    or bounds.size > 1
      and (is_asked_for(text, tokens, bounds) or is_taken_back(text, tokens, bounds))
}

fn casts_doubt(text: Str, clause: [Token]) -> Bool {
  claim if is_stray_departure(clause) { result }

  has_hedge(clause) or clause.any(token => token.word.key == "?") or may_send_anyone(text, clause)
}

fn has_hedge(clause: [Token]) -> Bool {
  claim result == is_hedged(clause)

  end = clause[clause.size - 1].word.end
  is_about_crew =
    clause[1..].any(token => token.phrases.has((:back, end)) or token.phrases.has((:ok, end)))
  for at, token in clause {
    // Someone may be named Soon.
    if not hedges.has(token.word.key) or is_about_crew and token.is_crew() { continue }
    if at == 0 or clause[at - 1].is_joiner() or clause[at - 1].word.is_mark() { return true }
  }

  false
}

// An away phrase with no crew name before it may be about whoever was said to be back. A visitor
// won't do, since Still is taken for one in "Ames recovered. Still in water".
fn may_send_anyone(text: Str, clause: [Token]) -> Bool {
  at = clause.find_where(token => token.begins(:away)) else return false
  not clause[..at].any(token => token.is_crew()) and not reassures(text, clause)
}

fn reassures(text: Str, clause: [Token]) -> Bool {
  read_clause(text, clause) is some(found) and found.reassures()
}

// Whether a return, a check-in or a stop comes after a clause that asks for something.
fn is_asked_for(text: Str, tokens: [Token], bounds: [(Size, Size)]) -> Bool {
  first = bounds.find_where(((start, end)) => asks(tokens[start..end])) else return false
  bounds[first + 1..].any(((start, end)) => reassures(text, tokens[start..end]))
}

fn asks(clause: [Token]) -> Bool {
  questions.has(clause[0].word.key) or clause.any(token => requests.has(token.word.key))
}

// Whether one clause closes or checks in what another only talks about, as in "Ames back, foam on
// but Ames missing".
fn is_taken_back(text: Str, tokens: [Token], bounds: [(Size, Size)]) -> Bool {
  var vouched_for = Set<Subject>(), talked_about = Set<Subject>(), groups = Set<Group>()
  for (start, end) in bounds {
    found = read_clause(text, tokens[start..end]) else Effects {}
    if found.stopped_groups is [group] {
      groups.add(group)
      continue
    }

    vouched = found.closed + found.checked_in
    vouched_for.extend(vouched.map(mention => mention.subject))
    changed = Set.of((vouched + found.opened).map(mention => mention.subject))
    for token in tokens[start..end] {
      if token.name is some(name) and not changed.has(name.subject) {
        talked_about.add(name.subject)
      }
    }
  }

  vouched_for.has_any(talked_about)
    or talked_about.any(subject => groups.any(group => group.has(subject)))
}

fn clause_bounds(text: Str, tokens: [Token]) -> List<(Size, Size)> {
  claim every (start, end) in result { is_clause(tokens, start, end) }
  claim every (start, _) in result { not cuts_list(tokens, start) }
  claim is_in_order(result)

  // Only a break can be left out.
  claim every at, token in tokens {
    is_break(token) or any (start, end) in result { start <= at < end }
  }

  var bounds = List<(Size, Size)>(), start: Size = 0
  for at, token in tokens {
    invariant start <= at and (start == 0 or is_break(tokens[start - 1]))
    invariant every (first, end) in bounds { first == end or is_clause(tokens, first, end) }
    invariant not cuts_list(tokens, start)
      and every (first, _) in bounds { not cuts_list(tokens, first) }

    if ends_clause(text, tokens[start..at], token, tokens[at + 1..]) {
      bounds.push((start, at))
      start = at + 1
    }
  }

  bounds.push((start, tokens.size))
  bounds.filter(((first, end)) => first < end)
}

// A comma within a list of names doesn't end the clause, or else "Ames, Ruiz and Cho ashore"
// would leave out Ames.
fn ends_clause(text: Str, clause: [Token], token: Token, rest: [Token]) -> Bool {
  if token.ends_sentence() { return true }
  if not token.is_joiner() { return false }

  last = clause.last() else return true
  following = rest.first() else return true
  if token.word.key != "," {
    return last.name is none
      and (following.name is not none or may_stop_group(rest))
      and read_clause(text, clause) is not none
  }

  continues_list = may_be_name(last)
    and (may_be_name(following) or following.is_joiner() or listed(clause, :person) is not none)
  not continues_list or read_clause(text, clause) is not none
}

fn may_be_name(token: Token) -> Bool { token.name is not none or token.is_capitalized }

fn read_clause(text: Str, clause: [Token]) -> Effects? {
  claim if result is some(found) {
    every mention in found.closed { plainly_closes(text, clause, mention) }
  }

  // A stop with "all" does nothing else.
  claim if result is some(found) {
    every group in found.stopped_groups {
      plainly_stops(clause, group) and found == Effects { stopped_groups: [group] }
    }
  }

  // A check-in sends nobody away, and brings nobody back.
  claim if result is some(found) {
    every mention in found.checked_in {
      plainly_checks_in(clause, mention) and found.opened.is_empty() and found.closed.is_empty()
    }
  }

  claim if result is some(found) and found.closed.is_empty() {
    takes_everyone(clause, found.opened)
  } else {
    takes_everyone(clause, [])
  }

  claim every at in 1..clause.size {
    if is_crew_return(clause, at) {
      result is some(found) and has_everyone(found.closed, clause[..at])
    }
  }

  claim if result is some(found) { is_tracked(clause) and found.unclear.is_empty() }
  claim if result is not none {
    any token in clause { not token.phrases.is_empty() }
  }

  if (closed_by(text, clause, :back) else closed_by(text, clause, :stop)) is some(closed) {
    return Effects { closed }
  }

  if checked_in_by(clause) is some(checked_in) { return Effects { checked_in } }
  if stopped_group(clause) is some(group) { return Effects { stopped_groups: [group] } }

  opened = sent_away(text, clause) + started(text, clause)
  if opened.is_empty() { none } else { Effects { opened } }
}

// The clause has to be just a list of names and the phrase.
fn closed_by(text: Str, clause: [Token], meaning: Meaning) -> List<Mention>? {
  proved require meaning is :back | :stop
  claim if result is some(closed) {
    every mention in closed { plainly_closes(text, clause, mention) }
  }

  at = try last_phrase(clause, meaning)

  // A visitor's return may be typed before their backdated departure has made them known.
  may_be_new = clause[0].is_capitalized and clause[0].name is none and not clause[0].is_all()
  if meaning is :back and at == 1 and may_be_new {
    return [Mention(:person, wording_of(text, clause[..1]))]
  }

  plainly_listed(clause[..at], meaning.kind)
}

// Unlike a return, it takes no new name, or "All ok" would have one.
fn checked_in_by(clause: [Token]) -> List<Mention>? {
  claim if result is some(people) {
    is_check_in(clause) and every mention in people { plainly_checks_in(clause, mention) }
  }

  plainly_listed(clause[..try last_phrase(clause, :ok)], :person)
}

// The clause has to be just "all" and a stop phrase, with at most one name between them.
fn stopped_group(clause: [Token]) -> Group? {
  claim if result is some(group) { plainly_stops(clause, group) and takes_everyone(clause, []) }

  at = try phrase_after_all(clause)
  if not clause[at].phrases.has((:stop, clause[clause.size - 1].word.end)) { return none }

  // Someone may be called All, and a stop phrase may have an away phrase in it.
  if clause.any(token => token.is_named(:person)) and clause.any(token => token.begins(:away)) {
    return none
  }

  if at == 1 { return Group { name: none } }

  name = (try clause[1].name).name
  if words.split(name).last() is some(last) and words.is_number(last.key) { return none }
  Group { name, ignores_plural: true }
}

// Whether the tokens begin as such a stop does, and not as "all off the boat".
fn may_stop_group(tokens: [Token]) -> Bool {
  phrase_after_all(tokens) is some(at) and not tokens[at].begins(:away)
}

// Finds the stop phrase, if the tokens begin as "all off" and "all pumps off" do.
fn phrase_after_all(tokens: [Token]) -> Size? {
  if not (try tokens.first()).is_all() { return none }

  at: Size = if (try tokens.get(1)).is_named(:equipment) { 2 } else { 1 }
  if (try tokens.get(at)).begins(:stop) { at } else { none }
}

// Finds a phrase that takes all the rest of the clause.
fn last_phrase(clause: [Token], meaning: Meaning) -> Size? {
  clause.find_where(token => token.phrases.has((meaning, clause[clause.size - 1].word.end)))
}

fn plainly_listed(tokens: [Token], kind: Kind) -> List<Mention>? {
  for place in 1..tokens.size {
    if may_not_be_list(tokens[place - 1], tokens[place]) { return none }
  }

  listed(tokens, kind)
}

// "Not aboard yet" makes Not a visitor, and "Ames not back" or "Not Ames back" then looks like a
// list. So a visitor has to be joined to the others, and after a comma to be written like a name.
fn may_not_be_list(first: Token, second: Token) -> Bool {
  if first.word.key == "," { return second.is_visitor and not second.is_capitalized }
  (first.is_visitor or second.is_visitor) and not first.is_joiner() and not second.is_joiner()
}

// Returns the names, if the tokens are a list of known names of that kind and nothing else.
fn listed(tokens: [Token], kind: Kind) -> List<Mention>? {
  is_list = tokens.last() is some(last)
    and last.is_named(kind)
    and tokens.all(token => token.is_named(kind) or token.is_joiner())
  if not is_list { return none }
  tokens.filter_map(token => if token.is_named(kind) { token.name } else { none })
}

fn started(text: Str, clause: [Token]) -> List<Mention> {
  claim result.is_empty() or is_start(clause)

  at = clause.find_where(token => token.begins(:start)) else return []
  items = listed(clause[..at], :equipment) else return []
  items.map(item => Mention { ..item, detail: wording_of(text, clause[at..]) })
}

fn sent_away(text: Str, clause: [Token]) -> List<Mention> {
  claim if has_away_phrase(clause) { has_everyone(result, clause) }

  phrase_at = clause.find_where(token => token.begins(:away)) else return []
  has_name = clause.any(token => token.is_named(:person) or token.is_capitalized)
  detail = wording_of(text, clause[phrase_at..])
  var people = List<Mention>()
  for at, token in clause {
    if token.name is some(name) and token.is_named(:person) {
      people.push(Mention { ..name, detail })
    } else if has_name and is_visitor(clause, at, phrase_at) {
      people.push(Mention(:person, wording_of(text, clause[at..at + 1]), detail))
    }
  }

  people
}

// Whether an unknown word stands where a person's name would, as Diaz does in "Lt Diaz aboard
// barge", "Ames aboard barge with Diaz" and "Ames and diaz aboard barge".
fn is_visitor(clause: [Token], at: Size, phrase_at: Size) -> Bool {
  token = clause[at]
  if token.name is not none or token.is_joiner() or token.word.is_mark() { return false }
  if not token.phrases.is_empty() { return false }
  if token.word.key == par and not token.is_capitalized { return false }
  if token.is_all() and last_phrase(clause, :back) == some(at + 1) { return false }

  follows_joiner = clause[..at].last_where(before => not before.is_capitalized) is some(previous)
    and (previous.is_joiner() or previous.word.key == "with")
  precedes_joiner = clause.get(at + 1) is some(next) and next.is_joiner()
  ends_item = at < phrase_at and (precedes_joiner or at + 1 == phrase_at)
  if token.is_capitalized {
    is_title = clause.get(at + 1) is some(next) and may_be_name(next) and next.phrases.is_empty()
    precedes_with = at < phrase_at and clause[at + 1].word.key is "with" | "w"
    return ends_item or precedes_with or follows_joiner and not is_title
  }

  ends_item and if at == 0 { precedes_joiner } else { clause[at - 1].is_joiner() }
}

// What has to be flagged in a departure or a start. Words that stand together make one part.
fn untracked_parts(
  text: Str,
  clause: [Token],
  vocabulary: Vocabulary,
  precedes_departure: Bool,
) -> List<Text> {
  found = read_clause(text, clause) else return []
  if found.opened.is_empty() { return [] }

  hidden = hidden_away_phrases(text, clause, vocabulary)
  strays = stray_words(clause, found.opened, hidden, precedes_departure).union(loose_pars(clause))
  rest = passed_over(text, clause) else clause.size
  var parts = List<Text>(), from = 0
  for at in 0..=clause.size {
    if at < clause.size and (at >= rest or strays.has(at)) { continue }
    if from < at { parts.push(wording_of(text, clause[from..at])) }
    from = at + 1
  }

  parts
}

// Of the words that may be someone who left, this finds those that are neither tracked nor joiners.
// A hidden away phrase counts even if it was taken for a visitor's name.
fn stray_words(
  clause: [Token],
  opened: [Mention],
  hidden: Set<Size>,
  precedes_departure: Bool,
) -> Set<Size> {
  tracked = Set.of(opened.map(mention => mention.subject))
  has_start = tracked.any(subject => subject.kind is :equipment)
  away_at = if tracked.any(subject => subject.kind is :person) {
    clause.find_where(token => token.begins(:away))
  } else {
    none
  }

  var suspects = suspects_in_description(
    clause,
    if has_start { :start } else { :away },
    hidden,
    precedes_departure,
  )
  if away_at is some(phrase_at) { suspects += suspects_in_departure(clause, phrase_at) }

  Set.of(suspects.filter(at => {
    token = clause[at]
    is_tracked = token.name is some(name) and tracked.has(name.subject)
    if is_tracked and not token.is_visitor { return false }
    if hidden.has(at) { return true }

    is_new_visitor = away_at is some(phrase_at) and is_visitor(clause, at, phrase_at)
    not (is_tracked
      or is_new_visitor
      or token.is_joiner()
      or token.word.is_mark()
      or is_with(clause, at))
  }))
}

// The words before the away phrase, and those after "with".
fn suspects_in_departure(clause: [Token], phrase_at: Size) -> List<Size> {
  (_, phrase_end) = clause[phrase_at].phrases.first_where(phrase => phrase.0 is :away)
    else panic("an away phrase begins there")
  var suspects = List<Size>(), is_after_with = false
  for at, token in clause {
    if at < phrase_at or is_after_with and token.word.end > phrase_end { suspects.push(at) }
    if at >= phrase_at and is_with(clause, at) { is_after_with = true }
  }

  suspects
}

// The description follows the first phrase of that meaning. These are its words up to any away
// phrase in it, as in "Ames ashore Diaz overboard". If a later clause has one, they're also what
// may begin that one's list, as in "pump 1 on and riuz, Ames overboard".
fn suspects_in_description(
  clause: [Token],
  opening: Meaning,
  hidden: Set<Size>,
  precedes_departure: Bool,
) -> List<Size> {
  first = clause.find_where(token => token.begins(opening)) else panic("a phrase opened something")
  last_away =
    max(clause.find_last_where(token => token.begins(:away)) else 0, hidden.keys().max() else 0)

  var suspects = List<Size>(), phrases_end: Size = 0, is_after_joiner = false
  for at in first..clause.size {
    token = clause[at]
    for (meaning, end) in token.phrases {
      if meaning is :away or at == first and meaning == opening {
        phrases_end = max(phrases_end, end)
      }
    }

    if token.word.end <= phrases_end { continue }
    if token.is_joiner() { is_after_joiner = true }

    may_begin_list = precedes_departure and (is_after_joiner or token.is_named(:person))
    if at <= last_away or may_begin_list { suspects.push(at) }
  }

  suspects
}

// Finds each PAR that isn't in a phrase or a name, even a new visitor's.
fn loose_pars(clause: [Token]) -> Set<Size> {
  away_at = clause.find_where(token => token.begins(:away))
  var loose = Set<Size>(), phrases_end: Size = 0
  for at, token in clause {
    for (_, end) in token.phrases { phrases_end = max(phrases_end, end) }
    if token.word.key != par or token.name is not none or token.word.end <= phrases_end { continue }
    if not (away_at is some(phrase_at) and is_visitor(clause, at, phrase_at)) { loose.add(at) }
  }

  loose
}

// This takes "w /" too, but a W with no slash may be a side of the fire, as in "Ames ashore W
// side".
fn is_with(tokens: [Token], at: Size) -> Bool {
  tokens[at].word.key == "with"
    or tokens[at].word.key == "w" and tokens.get(at + 1)?.word.key == "/"
}

// Only the equipment that begins a clause is started. This finds any that has a phrase further on,
// as in "pump 1 on pump 2 on" and "pump 1 on and 2 off", and any stop with "all".
fn passed_over(text: Str, clause: [Token]) -> Size? {
  has_started = not started(text, clause).is_empty()
  from = if has_started { (try clause.find_where(token => token.begins(:start))) + 1 } else { 0 }
  for at in from..clause.size - 1 {
    is_next_number = has_started and clause[at].is_number() and clause[at - 1].is_joiner()
    has_phrase = clause[at + 1].begins(:start) or clause[at + 1].begins(:stop)
    if has_phrase and (clause[at].is_named(:equipment) or is_next_number) { return at }
    if may_stop_group(clause[at..]) { return at }
  }

  none
}

// Whether a clause that changes nothing was probably meant to, as "Ames back soon" or the end of
// "Ames aboard barge, Ruiz too" may have been.
fn looks_tracked(clause: [Token], opened_kinds: Set<Kind>) -> Bool {
  clause.any(token => token.name is some(name) and opened_kinds.has(name.subject.kind))
    or opened_kinds.has(:person) and may_be_companions(clause)
    or clause.find_where(token => token.is_all()) is some(at)
      and clause[at..].any(token => token.begins(:stop))
    or clause.any(token => token.phrases.any(((meaning, end)) => {
      meaning is :away
        or end == clause[clause.size - 1].word.end
        or clause.any(other => other.name is not none)
    }))
}

// Whether it may be just more names, as the end of "Ames aboard barge, Lt Diaz too" is.
fn may_be_companions(clause: [Token]) -> Bool {
  clause.any(token => token.is_capitalized) and clause.all(token => {
    token.is_capitalized or token.is_joiner() or token.word.key is "with" | "w" | "too" | "also"
  })
}

// Whether a departure's "with" reaches the clause that begins there, as in "Ames ashore with Ruiz,
// diaz".
fn follows_with(tokens: [Token], start: Size) -> Bool {
  from = tokens[..start].find_last_where(token => token.ends_sentence()).map(at => at + 1) else 0
  phrase_at = tokens[from..start].find_where(token => token.begins(:away)) else return false
  for at in from + phrase_at..=start {
    if is_with(tokens, at) { return true }
  }

  false
}

// Finds the tokens of each away phrase that a hyphen or an apostrophe hides, as in "Ames off-boat"
// and "Ames overboard-port side".
fn hidden_away_phrases(text: Str, clause: [Token], vocabulary: Vocabulary) -> Set<Size> {
  var hidden = Set<Size>()
  wording = wording_of(text, clause)

  // Each byte becomes a space, so that the offsets stay the same.
  parted = wording.replace("-", " ").replace("'", " ").replace("’", " ".repeat("’".size))
  if parted == wording { return hidden }

  offset = clause[0].word.start
  for piece in vocabulary.tokenize(parted) {
    (_, end) = piece.phrases.first_where(phrase => phrase.0 is :away) else continue
    phrase_end = Size(offset + end)
    from = clause.partition_point(token => token.word.end <= offset + piece.word.start)
    to = clause.partition_point(token => token.word.start < phrase_end)
    for at in from..to {
      is_in_plain_sight = clause[from].phrases.has((:away, phrase_end))
      if not is_in_plain_sight { hidden.add(at) }
    }
  }

  hidden
}

fn wording_of(text: Str, tokens: [Token]) -> Text {
  require not tokens.is_empty()

  text[tokens[0].word.start..tokens[tokens.size - 1].word.end]
}
