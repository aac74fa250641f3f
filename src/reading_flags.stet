// What's flagged as "not tracked". A departure or a start counts, and may have some of its words
// flagged. Any other clause that doesn't count may be flagged whole. `flagged_words` and
// `is_flagged_whole` list the reasons for each.
part of reading

// The flagged words of a departure or a start. Words that stand together make one part.
fn flagged_parts(text: Str, clause: Clause) -> List<Text> {
  if clause.effects.opened.is_empty() { return [] }

  flagged = flagged_words(clause)
  var parts = List<Text>(), from = 0
  for at in 0..=clause.tokens.size {
    if flagged.has(at) { continue }
    if from < at { parts.push(wording_of(text, clause.tokens[from..at])) }
    from = at + 1
  }

  parts
}

// This and its helpers give places among the clause's tokens.
fn flagged_words(clause: Clause) -> Set<Size> {
  description = description_of(clause)
  may_have_left = before_away_phrase(clause)  // riuz, in "ames riuz ashore"
    + after_with(clause)  // diaz, in "Ames ashore with diaz"
    + before_another_away_phrase(clause, description)  // Diaz, in "Ames ashore Diaz overboard"
    + start_of_next_list(clause, description)  // riuz, in "pump 1 on and riuz, Ames overboard"

  flagged = unaccounted_for(clause, may_have_left)
    + passed_over_equipment(clause)  // pump 2 on, in "pump 1 on pump 2 on"
    + loose_pars(clause.tokens)      // PAR, in "Cho ashore for PAR"
  Set.of(flagged)
}

fn before_away_phrase(clause: Clause) -> List<Size> { places(0, clause.departure_phrase() else 0) }

// The "with" may be in the away phrase, as in "left with", but the phrase's own words don't count.
fn after_with(clause: Clause) -> List<Size> {
  tokens = clause.tokens
  phrase_at = clause.departure_phrase() else return []
  (_, phrase_end) = tokens[phrase_at].phrases.first_where(phrase => phrase.0 is :away)
    else panic("an away phrase begins there")
  with_at = places(phrase_at, tokens.size).first_where(at => is_with(tokens, at)) else return []
  places(with_at + 1, tokens.size).filter(at => tokens[at].word.end > phrase_end)
}

// The words after the start phrase, or else the away phrase, apart from any more away phrases.
fn description_of(clause: Clause) -> List<Size> {
  opening: Meaning = if clause.opens(:equipment) { :start } else { :away }
  first =
    clause.tokens.find_where(token => token.begins(opening)) else panic("a phrase opened something")

  var description = List<Size>(), phrases_end: Size = 0
  for at in first..clause.tokens.size {
    token = clause.tokens[at]
    for (meaning, end) in token.phrases {
      if meaning is :away or at == first and meaning == opening {
        phrases_end = max(phrases_end, end)
      }
    }

    if token.word.end > phrases_end { description.push(at) }
  }

  description
}

// A phrase that a hyphen hides is among these words itself.
fn before_another_away_phrase(clause: Clause, description: [Size]) -> List<Size> {
  last_plain = clause.tokens.find_last_where(token => token.begins(:away)) else 0
  last = max(last_plain, clause.hidden_away.keys().max() else 0)
  description.filter(at => at <= last)
}

// A later clause's list of who left may begin at a joiner or at a known person.
fn start_of_next_list(clause: Clause, description: [Size]) -> List<Size> {
  if not clause.precedes_departure { return [] }

  joiner_at = description.first_where(at => clause.tokens[at].is_joiner()) else clause.tokens.size
  description.filter(at => at >= joiner_at or clause.tokens[at].is_named(:person))
}

// Leaves out the names that the clause tracks, and whatever only joins names. A hidden away phrase
// stays in, even if it was taken for a visitor's name.
fn unaccounted_for(clause: Clause, suspects: [Size]) -> List<Size> {
  tracked = Set.of(clause.effects.opened.map(mention => mention.subject))
  departure_at = clause.departure_phrase()
  suspects.filter(at => {
    token = clause.tokens[at]
    is_tracked = token.name is some(name) and tracked.has(name.subject)
    if is_tracked and not token.is_visitor { return false }
    if clause.hidden_away.has(at) { return true }

    is_new_visitor = departure_at is some(phrase_at) and is_visitor(clause.tokens, at, phrase_at)
    joins_names = token.is_joiner() or token.word.is_mark() or is_with(clause.tokens, at)
    not (is_tracked or is_new_visitor or joins_names)
  })
}

// Only the equipment that begins a clause is started. This is the rest of the clause from any that
// has a phrase further on, as in "pump 1 on and 2 off", or from a stop with "all".
fn passed_over_equipment(clause: Clause) -> List<Size> {
  tokens = clause.tokens
  start_at = if clause.opens(:equipment) {
    tokens.find_where(token => token.begins(:start))
  } else {
    none
  }

  for at in (start_at.map(phrase_at => phrase_at + 1) else 0)..tokens.size - 1 {
    is_next_number = start_at is not none and tokens[at].is_number() and tokens[at - 1].is_joiner()
    has_phrase = tokens[at + 1].begins(:start) or tokens[at + 1].begins(:stop)
    if has_phrase and (tokens[at].is_named(:equipment) or is_next_number)
        or may_stop_group(tokens[at..]) {
      return places(at, tokens.size)
    }
  }

  []
}

// Finds each PAR that isn't in a phrase or a name, even a new visitor's.
fn loose_pars(clause: [Token]) -> List<Size> {
  away_at = clause.find_where(token => token.begins(:away))
  var loose = List<Size>(), phrases_end: Size = 0
  for at, token in clause {
    for (_, end) in token.phrases { phrases_end = max(phrases_end, end) }
    if token.word.key != par or token.name is not none or token.word.end <= phrases_end { continue }
    if not (away_at is some(phrase_at) and is_visitor(clause, at, phrase_at)) { loose.push(at) }
  }

  loose
}

fn places(from: Size, to: Size) -> List<Size> { List.filled_by(to - from, step => from + step) }

// The wording of each clause that's flagged whole. This is for a line whose returns, check-ins and
// stops don't count, so that it does no more than open those things.
fn flagged_clauses(text: Str, tokens: [Token], line: [Clause], opened: [Mention]) -> List<Text> {
  opened_kinds = Set.of(opened.map(mention => mention.subject.kind))
  line.filter_map(clause => {
    is_flagged = clause.effects.opened.is_empty() and is_flagged_whole(clause, tokens, opened_kinds)
    if is_flagged { some(wording_of(text, clause.tokens)) } else { none }
  })
}

// Whether a clause that changes nothing may have been meant to. `line` has all the line's tokens.
fn is_flagged_whole(clause: Clause, line: [Token], opened_kinds: Set<Kind>) -> Bool {
  tokens = clause.tokens
  sends_away = opened_kinds.has(:person)
  clause.precedes_departure  // fire out, in "fire out, Ames ashore"
    or has_unused_phrase(tokens)  // "Ames back soon", or a return that was refused
    or not clause.hidden_away.is_empty()  // "Ames off-boat"
    or has_all_before_stop(tokens)  // "all hoses off now"
    or not loose_pars(tokens).is_empty()  // "need PAR"
    or names_any(tokens, opened_kinds)  // Ruiz too, in "Ames ashore, Ruiz too"
    or sends_away and may_be_companions(tokens)  // Lt Diaz too, in "Ames ashore, Lt Diaz too"
    or sends_away and follows_with(line, clause.start)  // diaz, in "Ames ashore with Ruiz, diaz"
}

// A phrase may be ordinary words, as in "fire on deck". It's taken to be meant if it's an away
// phrase, if it ends the clause, or if the clause has a known name.
fn has_unused_phrase(clause: [Token]) -> Bool {
  clause.any(token => token.phrases.any(((meaning, end)) => {
    meaning is :away
      or end == clause[clause.size - 1].word.end
      or clause.any(other => other.name is not none)
  }))
}

fn has_all_before_stop(clause: [Token]) -> Bool {
  at = clause.find_where(token => token.is_all()) else return false
  clause[at..].any(token => token.begins(:stop))
}

fn names_any(clause: [Token], kinds: Set<Kind>) -> Bool {
  clause.any(token => token.name is some(name) and kinds.has(name.subject.kind))
}

// Whether it may be just more names.
fn may_be_companions(clause: [Token]) -> Bool {
  clause.any(token => token.is_capitalized) and clause.all(token => {
    token.is_capitalized
      or token.is_joiner()
      or may_be_with(token)
      or token.word.key is "too" | "also"
  })
}

// Whether a departure's "with" reaches the clause that begins there. It reaches to the end of its
// sentence.
fn follows_with(tokens: [Token], start: Size) -> Bool {
  from = tokens[..start].find_last_where(token => token.ends_sentence()).map(at => at + 1) else 0
  phrase_at = tokens[from..start].find_where(token => token.begins(:away)) else return false
  for at in from + phrase_at..=start {
    if is_with(tokens, at) { return true }
  }

  false
}
