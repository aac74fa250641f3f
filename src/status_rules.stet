// The terms of the claims about who has been heard from, and about roll calls.
part of status

pub spec fn checks_in(entries: [Entry], index: Int, subject: Subject) -> Bool {
  0 <= index < entries.size and mentions(entries[index].current().effects.checked_in, subject)
}

spec fn calls_roll(entries: [Entry], index: Int) -> Bool {
  0 <= index < entries.size and entries[index].current().effects.calls_roll
}

// No line between that one and the limit checks them in or brings them back.
spec fn is_silent_after(entries: [Entry], line: Size, limit: Size?, subject: Subject) -> Bool {
  every later in 0..entries.size {
    not (happened_before(entries, line, later)
      and precedes(entries, later, limit)
      and (checks_in(entries, later, subject) or closes(entries, later, subject)))
  }
}

// They were last heard as the spell began, or at a check-in since then, and not after that.
spec fn is_heard_right(entries: [Entry], spell: Spell, limit: Size?) -> Bool {
  (line, subject) = (spell.heard.line, spell.mention.subject)
  precedes(entries, line, limit)
    and entries[line].current().at == spell.heard.at
    and (spell.heard.at == spell.since
      or spell.heard.at > spell.since and checks_in(entries, line, subject))
    and is_silent_after(entries, line, limit, subject)
}

// It's the last roll call before the limit. It waits for just those who were away at its time and
// have been silent since, and is complete if there are none.
spec fn is_roll_right(entries: [Entry], roll: RollCall, limit: Size?) -> Bool {
  calls_roll(entries, roll.line)
    and precedes(entries, roll.line, limit)
    and roll.at == entries[roll.line].current().at
    and (roll.completed is not none) == roll.waiting.is_empty()
    and every later in 0..entries.size {
      not (happened_before(entries, roll.line, later)
        and precedes(entries, later, limit)
        and calls_roll(entries, later))
    }
    and every subject: Subject {
      mentions(roll.waiting, subject)
        == (subject.kind is :person
          and is_open_at(entries, roll.line, subject)
          and is_silent_after(entries, roll.line, limit, subject))
    }
}

// None is missing before the first, and each lasts until the next.
spec fn has_rolls_at(entries: [Entry], limit: Size?, rolls: [RollCall]) -> Bool {
  first = if rolls.is_empty() { limit } else { some(rolls[0].line) }
  every line in 0..entries.size {
    not (calls_roll(entries, line) and precedes(entries, line, first))
  }
    and every next in 1..rolls.size { is_roll_right(entries, rolls[next - 1], rolls[next].line) }
    and (rolls.is_empty() or is_roll_right(entries, rolls[rolls.size - 1], limit))
}

pub spec fn Status.has_heard_right(self, entries: [Entry]) -> Bool {
  every _, spell in @open { is_heard_right(entries, spell, none) }
    and has_rolls_at(entries, none, @roll_calls)
}
