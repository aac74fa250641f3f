// Whether a line is in doubt, so that its returns, check-ins and stops mustn't count.
part of reading

// One of these may qualify a return, unless it follows an ordinary word.
const hedges: List<Text> = [
  "not", "negative", "unconfirmed", "maybe", "eta", "in", "soon", "if", "unless", "when", "once",
  "until", "after",
]

// What follows one of these may be only asked for, as in "Cho ashore to get Ames, Ruiz back".
const requests: List<Text> = ["need", "needs", "want", "wants", "send", "get", "tell", "waiting"]

// These ask only at the start of a clause, and not in "foam on as fire is out, Ames back".
const questions: List<Text> = ["is", "are"]

// The words after an away or a start phrase are taken as a description, and any word may be a
// visitor's name. So a line that's understood may still hold a doubt, as "Ames back, Maybe back"
// and "Ames back, Cho ashore (not confirmed)" do.
fn is_in_doubt(line: [Clause]) -> Bool {
  claim every clause in line {
    if is_hedged(clause.tokens)
        or is_departure_without_crew(clause.tokens)
        or clause.tokens.any(token => token.word.key == "?") {
      result
    }
  }

  claim result or vouches_before_requests(line)
  claim if line is [only] {
    every at in 1..only.tokens.size {
      if is_crew_return(only.tokens, at) { not result }
    }
  }

  line.any(clause => casts_doubt(clause))
    or line.size > 1 and (is_asked_for(line) or is_taken_back(line))
}

fn casts_doubt(clause: Clause) -> Bool {
  claim if is_departure_without_crew(clause.tokens) { result }

  has_hedge(clause.tokens)
    or clause.tokens.any(token => token.word.key == "?")
    or may_send_anyone(clause)
}

fn has_hedge(clause: [Token]) -> Bool {
  claim result == is_hedged(clause)

  end = clause[clause.size - 1].word.end
  is_about_crew =
    clause[1..].any(token => token.phrases.has((:back, end)) or token.phrases.has((:ok, end)))
  for at, token in clause {
    // Someone may be named Soon.
    if not hedges.has(token.word.key) or is_about_crew and token.is_crew() { continue }
    if at == 0 or clause[at - 1].is_joiner() or clause[at - 1].word.is_mark() { return true }
  }

  false
}

// An away phrase with no crew name before it may be about whoever was said to be back. A visitor
// won't do, since Still is taken for one in "Ames recovered. Still in water".
fn may_send_anyone(clause: Clause) -> Bool {
  at = clause.tokens.find_where(token => token.begins(:away)) else return false
  not clause.tokens[..at].any(token => token.is_crew()) and not clause.effects.reassures()
}

// Whether a return, a check-in or a stop comes after a clause that asks for something.
fn is_asked_for(line: [Clause]) -> Bool {
  first = line.find_where(clause => asks(clause.tokens)) else return false
  line[first + 1..].any(clause => clause.effects.reassures())
}

fn asks(clause: [Token]) -> Bool {
  questions.has(clause[0].word.key) or clause.any(token => requests.has(token.word.key))
}

// Whether one clause closes or checks in what another only talks about, as in "Ames back, foam on
// but Ames missing".
fn is_taken_back(line: [Clause]) -> Bool {
  var vouched_for = Set<Subject>(), talked_about = Set<Subject>(), groups = Set<Group>()
  for clause in line {
    found = clause.effects
    if found.stopped_groups is [group] {
      groups.add(group)
      continue
    }

    vouched = found.closed + found.checked_in
    vouched_for.extend(vouched.map(mention => mention.subject))
    changed = Set.of((vouched + found.opened).map(mention => mention.subject))
    for token in clause.tokens {
      if token.name is some(name) and not changed.has(name.subject) {
        talked_about.add(name.subject)
      }
    }
  }

  vouched_for.has_any(talked_about)
    or talked_about.any(subject => groups.any(group => group.has(subject)))
}
