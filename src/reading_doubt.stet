// Whether a line is in doubt, so that its returns, check-ins and stops mustn't count.
part of reading

// One of these may qualify a return, unless it follows an ordinary word.
const hedges: List<Text> = [
  "not", "negative", "unconfirmed", "maybe", "eta", "in", "soon", "if", "unless", "when", "once",
  "until", "after",
]

// What follows one of these may be only asked for, as in "Cho ashore to get Ames, Ruiz back".
const requests: List<Text> = ["need", "needs", "want", "wants", "send", "get", "tell", "waiting"]

// These ask only at the start of a clause, and not in "foam on as fire is out, Ames back".
const questions: List<Text> = ["is", "are"]

// The words after an away or a start phrase are taken as a description, and any word may be a
// visitor's name. So a line that's understood may still hold a doubt, as "Ames back, Maybe back"
// and "Ames back, Cho ashore (not confirmed)" do.
fn is_in_doubt(text: Str, tokens: [Token], bounds: [(Size, Size)]) -> Bool {
  proved require every (start, end) in bounds { start < end <= tokens.size }

  claim every (start, end) in bounds {
    clause = tokens[start..end]
    if is_hedged(clause)
        or is_departure_without_crew(clause)
        or clause.any(token => token.word.key == "?") {
      result
    }
  }

  claim result or every number, (start, end) in bounds {
    if reassures(text, tokens[start..end]) {
      every (first, last) in bounds[..number] { not has_request(tokens[first..last]) }
    }
  }

  claim if bounds is [(start, end)] {
    every at in 1..end - start {
      if is_crew_return(tokens[start..end], at) { not result }
    }
  }

  bounds.any(((start, end)) => casts_doubt(text, tokens[start..end]))
    or bounds.size > 1
      and (is_asked_for(text, tokens, bounds) or is_taken_back(text, tokens, bounds))
}

fn casts_doubt(text: Str, clause: [Token]) -> Bool {
  claim if is_departure_without_crew(clause) { result }

  has_hedge(clause) or clause.any(token => token.word.key == "?") or may_send_anyone(text, clause)
}

fn has_hedge(clause: [Token]) -> Bool {
  claim result == is_hedged(clause)

  end = clause[clause.size - 1].word.end
  is_about_crew =
    clause[1..].any(token => token.phrases.has((:back, end)) or token.phrases.has((:ok, end)))
  for at, token in clause {
    // Someone may be named Soon.
    if not hedges.has(token.word.key) or is_about_crew and token.is_crew() { continue }
    if at == 0 or clause[at - 1].is_joiner() or clause[at - 1].word.is_mark() { return true }
  }

  false
}

// An away phrase with no crew name before it may be about whoever was said to be back. A visitor
// won't do, since Still is taken for one in "Ames recovered. Still in water".
fn may_send_anyone(text: Str, clause: [Token]) -> Bool {
  at = clause.find_where(token => token.begins(:away)) else return false
  not clause[..at].any(token => token.is_crew()) and not reassures(text, clause)
}

// Whether a return, a check-in or a stop comes after a clause that asks for something.
fn is_asked_for(text: Str, tokens: [Token], bounds: [(Size, Size)]) -> Bool {
  first = bounds.find_where(((start, end)) => asks(tokens[start..end])) else return false
  bounds[first + 1..].any(((start, end)) => reassures(text, tokens[start..end]))
}

fn asks(clause: [Token]) -> Bool {
  questions.has(clause[0].word.key) or clause.any(token => requests.has(token.word.key))
}

// Whether one clause closes or checks in what another only talks about, as in "Ames back, foam on
// but Ames missing".
fn is_taken_back(text: Str, tokens: [Token], bounds: [(Size, Size)]) -> Bool {
  var vouched_for = Set<Subject>(), talked_about = Set<Subject>(), groups = Set<Group>()
  for (start, end) in bounds {
    found = read_clause(text, tokens[start..end]) else Effects {}
    if found.stopped_groups is [group] {
      groups.add(group)
      continue
    }

    vouched = found.closed + found.checked_in
    vouched_for.extend(vouched.map(mention => mention.subject))
    changed = Set.of((vouched + found.opened).map(mention => mention.subject))
    for token in tokens[start..end] {
      if token.name is some(name) and not changed.has(name.subject) {
        talked_about.add(name.subject)
      }
    }
  }

  vouched_for.has_any(talked_about)
    or talked_about.any(subject => groups.any(group => group.has(subject)))
}
