// Why the claims about a line follow from those about its clauses.
part of reading

// What a line's claims need to know of each of its clauses.
spec fn is_read_right(text: Str, clause: [Token], effects: Effects) -> Bool {
  every mention in effects.closed { plainly_closes(text, clause, mention) }
    and every group in effects.stopped_groups { plainly_stops(clause, group) }
    and every mention in effects.checked_in { plainly_checks_in(clause, mention) }
    and (is_tracked(clause) or effects == Effects {})
    and if vouches_for_nothing(effects) {
      takes_everyone(clause, effects.opened)
    } else {
      takes_everyone(clause, [])
    }
    and every at in 1..clause.size {
      if is_crew_return(clause, at) {
        effects.opened.is_empty() and has_everyone(effects.closed, clause[..at])
      }
    }
}

// The line has a Clause for each of those bounds.
spec fn is_line_right(text: Str, tokens: [Token], bounds: [(Size, Size)], line: [Clause]) -> Bool {
  line.size == bounds.size and every number, (start, end) in bounds {
    start < end <= tokens.size
      and line[number].tokens == tokens[start..end]
      and is_read_right(text, line[number].tokens, line[number].effects)
  }
}

spec fn vouches_before_requests(line: [Clause]) -> Bool {
  every number, clause in line {
    vouches_for_nothing(clause.effects)
      or every earlier in line[..number] { not has_request(earlier.tokens) }
  }
}

// Each of its returns, stops and check-ins is one of some clause's.
spec fn vouches_only_as(line: [Clause], effects: Effects) -> Bool {
  every mention in effects.closed {
    any clause in line { clause.effects.closed.has(mention) }
  }
    and every group in effects.stopped_groups {
      any clause in line { clause.effects.stopped_groups.has(group) }
    }
    and every mention in effects.checked_in {
      any clause in line { clause.effects.checked_in.has(mention) }
    }
}

spec fn opens_and_closes(whole: Effects, part: Effects) -> Bool {
  every mention in part.opened { mentions(whole.opened, mention.subject) }
    and every mention in part.closed { mentions(whole.closed, mention.subject) }
}

// It has the departures, starts, returns and stops by name of each clause that counts.
spec fn has_all_that_counts(line: [Clause], may_reassure: Bool, effects: Effects) -> Bool {
  every clause in line {
    if may_reassure or vouches_for_nothing(clause.effects) {
      opens_and_closes(effects, clause.effects)
    }
  }
}

proof fn each_has_its_clause(
  text: Str,
  tokens: [Token],
  bounds: [(Size, Size)],
  line: [Clause],
  effects: Effects,
) {
  require is_line_right(text, tokens, bounds, line), vouches_only_as(line, effects)
  require vouches_before_requests(line),
    every (start, end) in bounds { is_clause(tokens, start, end) }

  claim every mention in effects.closed { is_closed_by_clause(text, tokens, bounds, mention) }
  claim every group in effects.stopped_groups { is_stopped_by_clause(tokens, bounds, group) }
  claim every mention in effects.checked_in { is_checked_in_by_clause(tokens, bounds, mention) }
}

proof fn nobody_is_left_out(
  text: Str,
  tokens: [Token],
  bounds: [(Size, Size)],
  line: [Clause],
  may_reassure: Bool,
  effects: Effects,
) {
  require is_line_right(text, tokens, bounds, line),
    has_all_that_counts(line, may_reassure, effects)

  claim every (start, end) in bounds { takes_everyone(tokens[start..end], effects.opened) }
  claim if may_reassure and bounds is [(start, end)] {
    every at in 1..end - start {
      if is_crew_return(tokens[start..end], at) {
        has_everyone(effects.closed, tokens[start..end][..at])
      }
    }
  }
}
