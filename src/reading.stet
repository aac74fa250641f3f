// Works out what a line means, a clause at a time.
//
// A false "away" is a nuisance, but a false "back" leaves someone behind. So an away phrase takes
// everyone who is named near it, while a closing or an ok phrase counts only in a clause that says
// nothing else, and in a line that's wholly understood and leaves it in no doubt.
part reading_clauses, reading_doubt, reading_flags, reading_lemmas, reading_rules

import ./effects { Effects, Group, Kind, Mention, Subject, mentions }
import ./tokens { Meaning, Token, Vocabulary }
import ./words

// A personnel accountability report, which is a roll call.
const par = "par"

pub fn effects_of(text: Str, vocabulary: Vocabulary) -> Effects {
  spec marked = vocabulary.tokenize(text)
  spec clauses = clause_bounds(text, marked)

  claim if is_marked_as_note(text) { result == Effects {} }

  // Only a line that's just PAR calls the roll, and it does nothing else.
  claim result.calls_roll == (is_just_par(text) and not is_marked_as_note(text))
  claim if result.calls_roll { result == Effects { calls_roll: true } }

  // Nobody is back or checked in, and nothing has stopped, unless a whole clause says just that,
  // and no request comes before it.
  claim every mention in result.closed { is_closed_by_clause(text, marked, clauses, mention) }
  claim every group in result.stopped_groups { is_stopped_by_clause(marked, clauses, group) }
  claim every mention in result.checked_in { is_checked_in_by_clause(marked, clauses, mention) }

  // A line does any of that only if all of it was understood, and none of it is flagged.
  claim if not vouches_for_nothing(result) {
    result.unclear.is_empty() and every (start, end) in clauses { is_tracked(marked[start..end]) }
  }

  // It does none of that if it has a question or a hedge.
  claim if marked.any(token => token.word.key == "?") { vouches_for_nothing(result) }
  claim every (start, end) in clauses {
    if is_hedged(marked[start..end]) { vouches_for_nothing(result) }
  }

  // Nor does it if an away phrase may be about someone in another clause.
  claim every (start, end) in clauses {
    if is_departure_without_crew(marked[start..end]) { vouches_for_nothing(result) }
  }

  // An away phrase takes every known name in its clause, unless that's a return or a check-in.
  claim is_marked_as_note(text)
    or is_just_par(text)
    or every (start, end) in clauses { takes_everyone(marked[start..end], result.opened) }

  // A line that's only crew names and a back phrase does bring them all back.
  claim if not is_marked_as_note(text) and clauses is [(start, end)] {
    every at in 1..end - start {
      if is_crew_return(marked[start..end], at) {
        has_everyone(result.closed, marked[start..end][..at])
      }
    }
  }

  if is_note(text) { return Effects {} }
  if words.split(text) is [only] and only.key == par { return Effects { calls_roll: true } }

  tokens = vocabulary.tokenize(text)
  bounds = clause_bounds(text, tokens)
  line = read_clauses(text, tokens, bounds, vocabulary)
  untracked = line.flat_map(clause => flagged_parts(text, clause))
  is_understood = untracked.is_empty() and line.all(clause => not clause.effects.is_empty())
  may_reassure = is_understood and not is_in_doubt(line)

  var effects = merged(line, may_reassure)
  proof nobody_is_left_out(text, tokens, bounds, line, may_reassure, effects)
  if may_reassure {
    proof each_has_its_clause(text, tokens, bounds, line, effects)
  } else {
    effects.unclear = untracked + flagged_clauses(text, tokens, line, effects.opened)
  }

  effects
}

// What each of a line's flagged parts would do on a line of its own.
pub fn effects_of_flagged(effects: Effects, vocabulary: Vocabulary) -> List<Effects> {
  effects.unclear.map(part => effects_of(part, vocabulary))
}

// What the clauses do together. Their departures and starts always count.
fn merged(line: [Clause], may_reassure: Bool) -> Effects {
  claim result.unclear.is_empty() and not result.calls_roll
  claim may_reassure or vouches_for_nothing(result)
  claim vouches_only_as(line, result) and has_all_that_counts(line, may_reassure, result)

  var effects = Effects {}
  for clause in line {
    if may_reassure or not clause.effects.reassures() { effects.merge(clause.effects) }
  }

  effects
}

fn is_note(text: Str) -> Bool {
  claim result == is_marked_as_note(text)

  text == "#"
    or text.starts_with("#") and text.decode_char(1) is some((next, _)) and next.is_space()
}
