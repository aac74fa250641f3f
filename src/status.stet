// Who is away and what is running, worked out by replaying the log in event order.
import ./effects { Kind, Mention, Subject, mentions }
import ./log { Entry, Log, Wording, happened_before, is_event_order }

// A period away from the boat, or of running. `mention` is the latest that opened it.
pub data Spell { mention: Mention, since: Moment }

pub data EndedSpell { spell: Spell, until: Moment }

pub data Status {
  open: Map<Subject, Spell> = Map(),
  ended: List<EndedSpell> = [],
  // By a line's index, what it closed that wasn't open at that time.
  unmatched: Map<Size, List<Mention>> = Map(),
}

spec fn opens(entries: [Entry], index: Int, subject: Subject) -> Bool {
  0 <= index < entries.size and mentions(entries[index].current().effects.opened, subject)
}

spec fn closes(entries: [Entry], index: Int, subject: Subject) -> Bool {
  0 <= index < entries.size and mentions(entries[index].current().effects.closed, subject)
}

// Some line opened it, and none that happened later closed it.
pub spec fn is_open(entries: [Entry], subject: Subject) -> Bool {
  any opening in 0..entries.size {
    opens(entries, opening, subject) and every later in 0..entries.size {
      not (happened_before(entries, opening, later) and closes(entries, later, subject))
    }
  }
}

pub fn Status.of(log: Log) -> Status {
  claim every subject: Subject { result.open.has(subject) == is_open(log.entries, subject) }

  var status = Status {}
  order = log.event_order()
  for done, index in order {
    invariant every subject: Subject {
      status.open.has(subject) == is_open_after(log.entries, order, done, subject)
    }

    status.apply(index, log.entries[index].current())
  }

  prove every subject: Subject {
    is_open_after(log.entries, order, order.size, subject) == is_open(log.entries, subject)
  } by {
    replay_finds_what_is_open(log.entries, order, subject)
  }

  status
}

// Whether it's open once the first `done` lines of `order` have been replayed.
spec fn is_open_after(entries: [Entry], order: [Size], done: Int, subject: Subject) -> Bool {
  decreases done

  if done <= 0 or done > order.size { return false }
  opens(entries, order[done - 1], subject)
    or is_open_after(entries, order, done - 1, subject)
      and not closes(entries, order[done - 1], subject)
}

proof fn replay_finds_last_opening(entries: [Entry], order: [Size], done: Int, subject: Subject) {
  require 0 <= done <= order.size
  decreases done

  claim is_open_after(entries, order, done, subject) == any i in 0..done {
    opens(entries, order[i], subject)
      and every j in i + 1..done { not closes(entries, order[j], subject) }
  }

  if done > 0 { replay_finds_last_opening(entries, order, done - 1, subject) }
}

proof fn replay_finds_what_is_open(entries: [Entry], order: [Size], subject: Subject) {
  require is_event_order(entries, order)

  claim is_open_after(entries, order, order.size, subject) == is_open(entries, subject)

  replay_finds_last_opening(entries, order, order.size, subject)
}

fn Status.apply(edit self, index: Size, wording: Wording) {
  claim every subject: Subject {
    @open.has(subject)
      == (mentions(wording.effects.opened, subject)
        or (old @open).has(subject) and not mentions(wording.effects.closed, subject))
  }

  for mention in wording.effects.closed {
    if @open.swap_remove(mention.subject) is some(spell) {
      @ended.push(EndedSpell { spell, until: wording.at })
    } else {
      @unmatched.get_or_insert(index, []).push(mention)
    }
  }

  // Someone who moves from the barge to the pier has been away since they boarded the barge.
  for mention in wording.effects.opened {
    since = @open.get(mention.subject)?.since else wording.at
    @open[mention.subject] = Spell { mention, since }
  }
}

// The longest comes first.
pub fn Status.open_spells(self, kind: Kind) -> List<Spell> {
  claim every subject, spell in @open { subject.kind != kind or result.has(spell) }
  claim result.size == @open.count((subject, _) => subject.kind == kind)

  var spells =
    @open.filter_map((subject, spell) => if subject.kind == kind { some(spell) } else { none })
  spells.sort_by(spell => (spell.since, spell.mention.subject.key[..]))
  spells
}
