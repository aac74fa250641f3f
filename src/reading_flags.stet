// What's flagged as "not tracked".
part of reading

// The wording of each clause that changes nothing, and has to be flagged. This is for a line whose
// returns, check-ins and stops don't count.
fn idle_clauses(text: Str, tokens: [Token], line: [Clause], counted: Effects) -> List<Text> {
  opened_kinds = Set.of(counted.opened.map(mention => mention.subject.kind))
  line.filter_map(clause => {
    is_flagged = clause.effects.opened.is_empty()
      and (clause.precedes_departure
        or looks_tracked(clause.tokens, opened_kinds)
        or opened_kinds.has(:person) and follows_with(tokens, clause.start)
        or not clause.hidden_away.is_empty()
        or not loose_pars(clause.tokens).is_empty())
    if is_flagged { some(wording_of(text, clause.tokens)) } else { none }
  })
}

// What has to be flagged in a departure or a start. Words that stand together make one part.
fn untracked_parts(text: Str, clause: Clause) -> List<Text> {
  if clause.effects.opened.is_empty() { return [] }

  tokens = clause.tokens
  strays = stray_words(clause).union(loose_pars(tokens))
  rest = passed_over(text, tokens) else tokens.size
  var parts = List<Text>(), from = 0
  for at in 0..=tokens.size {
    if at < tokens.size and (at >= rest or strays.has(at)) { continue }
    if from < at { parts.push(wording_of(text, tokens[from..at])) }
    from = at + 1
  }

  parts
}

// Of the words that may be someone who left, this finds those that are neither tracked nor joiners.
// A hidden away phrase counts even if it was taken for a visitor's name.
fn stray_words(clause: Clause) -> Set<Size> {
  tokens = clause.tokens
  tracked = Set.of(clause.effects.opened.map(mention => mention.subject))
  has_start = tracked.any(subject => subject.kind is :equipment)
  away_at = if tracked.any(subject => subject.kind is :person) {
    tokens.find_where(token => token.begins(:away))
  } else {
    none
  }

  var suspects = suspects_in_description(clause, if has_start { :start } else { :away })
  if away_at is some(phrase_at) { suspects += suspects_in_departure(tokens, phrase_at) }

  Set.of(suspects.filter(at => {
    token = tokens[at]
    is_tracked = token.name is some(name) and tracked.has(name.subject)
    if is_tracked and not token.is_visitor { return false }
    if clause.hidden_away.has(at) { return true }

    is_new_visitor = away_at is some(phrase_at) and is_visitor(tokens, at, phrase_at)
    not (is_tracked
      or is_new_visitor
      or token.is_joiner()
      or token.word.is_mark()
      or is_with(tokens, at))
  }))
}

// The words before the away phrase, and those after "with".
fn suspects_in_departure(clause: [Token], phrase_at: Size) -> List<Size> {
  (_, phrase_end) = clause[phrase_at].phrases.first_where(phrase => phrase.0 is :away)
    else panic("an away phrase begins there")
  var suspects = List<Size>(), is_after_with = false
  for at, token in clause {
    if at < phrase_at or is_after_with and token.word.end > phrase_end { suspects.push(at) }
    if at >= phrase_at and is_with(clause, at) { is_after_with = true }
  }

  suspects
}

// The description follows the first phrase of that meaning. These are its words up to any away
// phrase in it, as in "Ames ashore Diaz overboard". If a later clause has one, they're also what
// may begin that one's list, as in "pump 1 on and riuz, Ames overboard".
fn suspects_in_description(clause: Clause, opening: Meaning) -> List<Size> {
  tokens = clause.tokens
  first = tokens.find_where(token => token.begins(opening)) else panic("a phrase opened something")
  last_away = max(
    tokens.find_last_where(token => token.begins(:away)) else 0,
    clause.hidden_away.keys().max() else 0,
  )

  var suspects = List<Size>(), phrases_end: Size = 0, is_after_joiner = false
  for at in first..tokens.size {
    token = tokens[at]
    for (meaning, end) in token.phrases {
      if meaning is :away or at == first and meaning == opening {
        phrases_end = max(phrases_end, end)
      }
    }

    if token.word.end <= phrases_end { continue }
    if token.is_joiner() { is_after_joiner = true }

    may_begin_list = clause.precedes_departure and (is_after_joiner or token.is_named(:person))
    if at <= last_away or may_begin_list { suspects.push(at) }
  }

  suspects
}

// Finds each PAR that isn't in a phrase or a name, even a new visitor's.
fn loose_pars(clause: [Token]) -> Set<Size> {
  away_at = clause.find_where(token => token.begins(:away))
  var loose = Set<Size>(), phrases_end: Size = 0
  for at, token in clause {
    for (_, end) in token.phrases { phrases_end = max(phrases_end, end) }
    if token.word.key != par or token.name is not none or token.word.end <= phrases_end { continue }
    if not (away_at is some(phrase_at) and is_visitor(clause, at, phrase_at)) { loose.add(at) }
  }

  loose
}

// Only the equipment that begins a clause is started. This finds any that has a phrase further on,
// as in "pump 1 on pump 2 on" and "pump 1 on and 2 off", and any stop with "all".
fn passed_over(text: Str, clause: [Token]) -> Size? {
  has_started = not started(text, clause).is_empty()
  from = if has_started { (try clause.find_where(token => token.begins(:start))) + 1 } else { 0 }
  for at in from..clause.size - 1 {
    is_next_number = has_started and clause[at].is_number() and clause[at - 1].is_joiner()
    has_phrase = clause[at + 1].begins(:start) or clause[at + 1].begins(:stop)
    if has_phrase and (clause[at].is_named(:equipment) or is_next_number) { return at }
    if may_stop_group(clause[at..]) { return at }
  }

  none
}

// Whether a clause that changes nothing was probably meant to, as "Ames back soon" or the end of
// "Ames aboard barge, Ruiz too" may have been.
fn looks_tracked(clause: [Token], opened_kinds: Set<Kind>) -> Bool {
  clause.any(token => token.name is some(name) and opened_kinds.has(name.subject.kind))
    or opened_kinds.has(:person) and may_be_companions(clause)
    or clause.find_where(token => token.is_all()) is some(at)
      and clause[at..].any(token => token.begins(:stop))
    or clause.any(token => token.phrases.any(((meaning, end)) => {
      meaning is :away
        or end == clause[clause.size - 1].word.end
        or clause.any(other => other.name is not none)
    }))
}

// Whether it may be just more names, as the end of "Ames aboard barge, Lt Diaz too" is.
fn may_be_companions(clause: [Token]) -> Bool {
  clause.any(token => token.is_capitalized) and clause.all(token => {
    token.is_capitalized or token.is_joiner() or token.word.key is "with" | "w" | "too" | "also"
  })
}

// Whether a departure's "with" reaches the clause that begins there, as in "Ames ashore with Ruiz,
// diaz".
fn follows_with(tokens: [Token], start: Size) -> Bool {
  from = tokens[..start].find_last_where(token => token.ends_sentence()).map(at => at + 1) else 0
  phrase_at = tokens[from..start].find_where(token => token.begins(:away)) else return false
  for at in from + phrase_at..=start {
    if is_with(tokens, at) { return true }
  }

  false
}
