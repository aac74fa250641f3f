// Why replaying one more line keeps the status right.
part of status

// The lines before `next` are the one at `index` and those before it.
spec fn is_next(entries: [Entry], index: Size, next: Size?) -> Bool {
  index < entries.size and every line in 0..entries.size {
    precedes(entries, line, next) == (line == index or happened_before(entries, line, index))
  }
}

proof fn next_line(entries: [Entry], order: [Size], done: Int) {
  require is_event_order(entries, order), 0 <= done < order.size

  claim is_next(entries, order[done], order.get(done + 1))
}

proof fn step_keeps_open(
  entries: [Entry],
  index: Size,
  next: Size?,
  before: Map<Subject, Spell>,
  after: Map<Subject, Spell>,
) {
  require is_next(entries, index, next), has_open_at(entries, index, before)
  require is_applied(entries[index].current(), before, after)

  claim has_open_at(entries, next, after)

  prove every subject: Subject {
    every opening in 0..entries.size {
      lasts_until(entries, opening, next, subject)
        == if opening == index {
          opens(entries, index, subject)
        } else {
          lasts_until(entries, opening, index, subject) and not closes(entries, index, subject)
        }
    }
  }
}

proof fn step_keeps_heard(
  entries: [Entry],
  index: Size,
  next: Size?,
  before: Map<Subject, Spell>,
  after: Map<Subject, Spell>,
) {
  require is_next(entries, index, next), has_open_at(entries, index, before)
  require every _, spell in before { is_heard_right(entries, spell, index) }
  require is_applied(entries[index].current(), before, after)
  require is_heard_in(index, entries[index].current(), before, after)

  claim every _, spell in after { is_heard_right(entries, spell, next) }
}

proof fn step_keeps_rolls(
  entries: [Entry],
  index: Size,
  next: Size?,
  before: Status,
  after: [RollCall],
) {
  require is_next(entries, index, next), has_open_at(entries, index, before.open)
  require has_rolls_at(entries, index, before.roll_calls)
  require is_roll_taken(index, entries[index].current(), before, after)

  claim has_rolls_at(entries, next, after)
}
