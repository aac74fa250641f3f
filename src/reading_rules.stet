// The terms in which the claims about reading are stated. They call none of the reader's code, so
// that a slip there can't change them too.
part of reading

// It begins with a # that's followed by a space or by nothing.
spec fn is_marked_as_note(text: Str) -> Bool {
  text.starts_with("#")
    and if text.decode_char(1) is some((next, _)) { next.is_space() } else { true }
}

spec fn is_just_par(text: Str) -> Bool { words.split(text) is [only] and only.key == "par" }

spec fn vouches_for_nothing(effects: Effects) -> Bool {
  effects.closed.is_empty() and effects.stopped_groups.is_empty() and effects.checked_in.is_empty()
}

spec fn is_sentence_end(token: Token) -> Bool { token.word.key is ";" | "." | "!" | "-" }

spec fn joins(token: Token) -> Bool { token.word.key is "and" | "," | "&" | "+" | "/" }

spec fn is_break(token: Token) -> Bool { is_sentence_end(token) or joins(token) }

// No sentence ends in it, and on each side is a break or the end of the line.
spec fn is_clause(tokens: [Token], start: Int, end: Int) -> Bool {
  0 <= start < end <= tokens.size
    and (start == 0 or is_break(tokens[start - 1]))
    and (end == tokens.size or is_break(tokens[end]))
    and every at in start..end { not is_sentence_end(tokens[at]) }
}

spec fn is_in_order(clauses: [(Size, Size)]) -> Bool {
  every later in 0..clauses.size {
    every earlier in 0..later { clauses[earlier].1 < clauses[later].0 }
  }
}

spec fn names_one(token: Token, kind: Kind) -> Bool {
  token.name is some(name) and name.subject.kind == kind
}

spec fn closing_meaning(kind: Kind) -> Meaning {
  if kind is :person { :back } else { :stop }
}

// A closing phrase for that kind begins at `at`, and takes all the rest of the clause.
spec fn ends_with_closing(clause: [Token], at: Int, kind: Kind) -> Bool {
  0 < at < clause.size
    and clause[at].phrases.has((closing_meaning(kind), clause[clause.size - 1].word.end))
}

spec fn ends_with_ok(clause: [Token], at: Int) -> Bool {
  0 < at < clause.size and clause[at].phrases.has((:ok, clause[clause.size - 1].word.end))
}

spec fn is_only_names(tokens: [Token], kind: Kind) -> Bool {
  tokens.last() is some(last)
    and names_one(last, kind)
    and every token in tokens { names_one(token, kind) or joins(token) }
}

// It's a list of names of that kind, in which a visitor never stands right beside another name.
spec fn is_list(tokens: [Token], kind: Kind) -> Bool {
  is_only_names(tokens, kind) and every at in 1..tokens.size {
    joins(tokens[at - 1])
      or joins(tokens[at])
      or not tokens[at - 1].is_visitor and not tokens[at].is_visitor
  }
}

// The clause is a list with this one in it and then a closing phrase, and nothing else. In place of
// the list there may be one capitalized word that isn't known yet, if that word is the name and
// isn't All.
spec fn plainly_closes(text: Str, clause: [Token], mention: Mention) -> Bool {
  kind = mention.subject.kind
  any at in 1..clause.size {
    ends_with_closing(clause, at, kind)
      and (is_list(clause[..at], kind) and any token in clause[..at] { token.name == some(mention) }
        or at == 1 and is_new_name(text, clause[0], mention))
  }
}

spec fn is_new_name(text: Str, token: Token, mention: Mention) -> Bool {
  token.name is none
    and token.word.key != "all"
    and token.is_capitalized
    and token.word.start <= token.word.end <= text.size
    and mention.name.bytes == text.bytes[token.word.start..token.word.end]
    and mention.subject.kind is :person
}

spec fn is_closed_by_clause(
  text: Str,
  tokens: [Token],
  clauses: [(Size, Size)],
  mention: Mention,
) -> Bool {
  any number, (start, end) in clauses {
    is_clause(tokens, start, end)
      and plainly_closes(text, tokens[start..end], mention)
      and has_no_request(tokens, clauses[..number])
  }
}

spec fn has_no_request(tokens: [Token], clauses: [(Size, Size)]) -> Bool {
  every (first, last) in clauses {
    first <= last <= tokens.size and not has_request(tokens[first..last])
  }
}

spec fn says_all(token: Token) -> Bool {
  if token.name is some(name) { name.subject.key == "all" } else { token.word.key == "all" }
}

// The clause is "all", then the group's name if it has one, then a stop phrase, and nothing else.
// Only a clause with no name of equipment after its "all" stops everything.
spec fn plainly_stops(clause: [Token], group: Group) -> Bool {
  is_group_stop(clause)
    and if group.name is some(name) {
      names_one(clause[1], :equipment) and clause[1].name is some(named) and named.name == name
    } else {
      not names_one(clause[1], :equipment)
    }
}

spec fn is_group_stop(clause: [Token]) -> Bool {
  clause.size >= 2
    and says_all(clause[0])
    and ends_with_closing(clause, if names_one(clause[1], :equipment) { 2 } else { 1 }, :equipment)
}

spec fn is_stopped_by_clause(tokens: [Token], clauses: [(Size, Size)], group: Group) -> Bool {
  any number, (start, end) in clauses {
    is_clause(tokens, start, end)
      and plainly_stops(tokens[start..end], group)
      and has_no_request(tokens, clauses[..number])
  }
}

// The clause is a list of known people and then an ok phrase, and nothing else.
spec fn is_check_in(clause: [Token]) -> Bool {
  any at in 1..clause.size { ends_with_ok(clause, at) and is_list(clause[..at], :person) }
}

spec fn plainly_checks_in(clause: [Token], mention: Mention) -> Bool {
  any at in 1..clause.size {
    ends_with_ok(clause, at)
      and is_list(clause[..at], :person)
      and any token in clause[..at] { token.name == some(mention) }
  }
}

spec fn is_checked_in_by_clause(
  tokens: [Token],
  clauses: [(Size, Size)],
  mention: Mention,
) -> Bool {
  any number, (start, end) in clauses {
    is_clause(tokens, start, end)
      and plainly_checks_in(tokens[start..end], mention)
      and has_no_request(tokens, clauses[..number])
  }
}

// A clause that began at `start` would part two names in a list, before any phrase has come.
spec fn cuts_list(tokens: [Token], start: Int) -> Bool {
  2 <= start < tokens.size
    and joins(tokens[start - 1])
    and tokens[start - 2].name is not none
    and not is_break(tokens[start - 2])
    and tokens[start].name is not none
    and every token in tokens[..start] { token.phrases.is_empty() }
}

spec fn has_away_phrase(clause: [Token]) -> Bool {
  any token in clause {
    any (meaning, _) in token.phrases { meaning is :away }
  }
}

spec fn names_crew(token: Token) -> Bool { names_one(token, :person) and not token.is_visitor }

// It has an away phrase with no crew name before it, doesn't end as "Diaz back aboard" does, and
// isn't a check-in.
spec fn is_departure_without_crew(clause: [Token]) -> Bool {
  any at, token in clause {
    any (meaning, _) in token.phrases { meaning is :away }
      and every before in clause[..at] { not names_crew(before) }
  }
    and every at in 1..clause.size {
      not ends_with_closing(clause, at, :person) and not ends_with_closing(clause, at, :equipment)
    }
    and not is_check_in(clause)
}

// A hedge begins the clause, or follows a mark or a joiner.
spec fn is_hedge_at(clause: [Token], at: Int) -> Bool {
  0 <= at < clause.size
    and hedges.has(clause[at].word.key)
    and (at == 0 or joins(clause[at - 1]) or clause[at - 1].word.is_mark())
}

// It has a hedge that isn't just a crew name in a return or a check-in.
spec fn is_hedged(clause: [Token]) -> Bool {
  is_about_crew = any at in 1..clause.size {
    ends_with_closing(clause, at, :person) or ends_with_ok(clause, at)
  }

  any at, token in clause {
    is_hedge_at(clause, at) and not (is_about_crew and names_crew(token))
  }
}

spec fn has_request(clause: [Token]) -> Bool {
  any at, token in clause {
    requests.has(token.word.key) or at == 0 and questions.has(token.word.key)
  }
}

spec fn has_everyone(list: [Mention], tokens: [Token]) -> Bool {
  every token in tokens {
    if token.name is some(name) and name.subject.kind is :person { mentions(list, name.subject) }
  }
}

spec fn is_return_or_stop(clause: [Token]) -> Bool {
  any at in 1..clause.size {
    ends_with_closing(clause, at, :person)
        and (is_list(clause[..at], :person) or at == 1 and clause[0].is_capitalized)
      or ends_with_closing(clause, at, :equipment) and is_list(clause[..at], :equipment)
  }
}

spec fn is_departure(clause: [Token]) -> Bool {
  has_away_phrase(clause)
    and any token in clause { names_one(token, :person) or token.is_capitalized }
}

spec fn is_start(clause: [Token]) -> Bool {
  any at in 1..clause.size {
    any (meaning, _) in clause[at].phrases { meaning is :start }
      and is_only_names(clause[..at], :equipment)
  }
}

spec fn is_tracked(clause: [Token]) -> Bool {
  is_return_or_stop(clause)
    or is_group_stop(clause)
    or is_check_in(clause)
    or is_departure(clause)
    or is_start(clause)
}

// "Ames back aboard" has an away phrase in it, but is a return. An ok phrase may have one too.
spec fn takes_everyone(clause: [Token], opened: [Mention]) -> Bool {
  not has_away_phrase(clause)
    or has_everyone(opened, clause)
    or is_return_or_stop(clause)
    or is_check_in(clause)
}

// Crew names and joiners come before `at`, and the rest is a back phrase that has no hedge or
// question mark in it.
spec fn is_crew_return(clause: [Token], at: Int) -> Bool {
  ends_with_closing(clause, at, :person)
    and names_one(clause[at - 1], :person)
    and every token in clause[..at] {
      (names_one(token, :person) or joins(token))
        and not token.is_visitor
        and token.phrases.is_empty()
    }
    and every place in at..clause.size { not is_hedge_at(clause, place) }
    and every token in clause { token.word.key != "?" }
}
