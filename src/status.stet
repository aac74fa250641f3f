// Who is away, who has been heard from and what is running, worked out by replaying the log in
// event order.
part status_lemmas, status_rules

import ./effects { Effects, Kind, Mention, Subject, mentions }
import ./log { Entry, Log, Wording, happened_before, is_event_order }
import ./outcome { Outcome }
import ./roll_call { RollCall, is_answered_by }

// A line's index, and its time.
pub data Contact { line: Size, at: Moment }

// A period away from the boat, or of running. `mention` is the latest that opened it, and `heard`
// is its latest check-in, or else the line that began it.
pub data Spell { mention: Mention, since: Moment, heard: Contact }

pub data EndedSpell { spell: Spell, until: Moment }

// A time without word from someone, which a check-in or a return ended.
pub data EndedSilence { mention: Mention, since: Moment, until: Moment }

pub data Status {
  open: Map<Subject, Spell> = Map(),
  ended: List<EndedSpell> = [],
  // Those that a return ended can be told from `ended`.
  ended_by_check_in: List<EndedSilence> = [],
  // In event order. Only the last can still be answered.
  roll_calls: List<RollCall> = [],
  // By a line's index. A line that isn't here did just what it says.
  outcomes: Map<Size, Outcome> = Map(),
}

spec fn opens(entries: [Entry], index: Int, subject: Subject) -> Bool {
  0 <= index < entries.size and mentions(entries[index].current().effects.opened, subject)
}

spec fn closes(entries: [Entry], index: Int, subject: Subject) -> Bool {
  0 <= index < entries.size and entries[index].current().effects.closes(subject)
}

// Some line opened it, and none that happened later closed it.
pub spec fn is_open(entries: [Entry], subject: Subject) -> Bool {
  any opening in 0..entries.size {
    opens(entries, opening, subject) and every later in 0..entries.size {
      not (happened_before(entries, opening, later) and closes(entries, later, subject))
    }
  }
}

// A `limit` is the index of a line, or none for the end of the log.
spec fn precedes(entries: [Entry], index: Int, limit: Size?) -> Bool {
  if limit is some(line) {
    happened_before(entries, index, line)
  } else {
    0 <= index < entries.size
  }
}

// That line opened it, and none closed it between then and the limit.
spec fn lasts_until(entries: [Entry], opening: Int, limit: Size?, subject: Subject) -> Bool {
  opens(entries, opening, subject)
    and precedes(entries, opening, limit)
    and every later in 0..entries.size {
      not (happened_before(entries, opening, later)
        and precedes(entries, later, limit)
        and closes(entries, later, subject))
    }
}

// The spell dates from the earliest opening that lasts until the limit.
spec fn is_dated_right(entries: [Entry], spell: Spell, limit: Size?) -> Bool {
  any opening, entry in entries {
    lasts_until(entries, opening, limit, spell.mention.subject)
      and entry.current().at == spell.since
  }
    and every opening, entry in entries {
      if lasts_until(entries, opening, limit, spell.mention.subject) {
        spell.since <= entry.current().at
      }
    }
}

// It ended with a line that closed it, at that line's time.
spec fn is_ended_right(entries: [Entry], ended: EndedSpell) -> Bool {
  any closing in 0..entries.size { is_ended_by(entries, ended, closing) }
}

spec fn is_ended_by(entries: [Entry], ended: EndedSpell, closing: Size) -> Bool {
  closes(entries, closing, ended.spell.mention.subject)
    and ended.until == entries[closing].current().at
    and is_dated_right(entries, ended.spell, closing)
}

// Whatever that line closed that was open is among the ended spells.
spec fn has_ends_of(entries: [Entry], closing: Size, all: [EndedSpell]) -> Bool {
  every subject: Subject {
    if closes(entries, closing, subject) and is_open_at(entries, closing, subject) {
      any ended in all {
        ended.spell.mention.subject == subject and is_ended_by(entries, ended, closing)
      }
    }
  }
}

spec fn is_open_at(entries: [Entry], limit: Size?, subject: Subject) -> Bool {
  any opening in 0..entries.size { lasts_until(entries, opening, limit, subject) }
}

// These are just the spells that were open at the limit.
spec fn has_open_at(entries: [Entry], limit: Size?, open: Map<Subject, Spell>) -> Bool {
  every subject: Subject { open.has(subject) == is_open_at(entries, limit, subject) }
    and every subject, spell in open {
      spell.mention.subject == subject and is_dated_right(entries, spell, limit)
    }
}

// Each spell has the right times, and none is left out.
pub spec fn Status.is_timed_right(self, entries: [Entry]) -> Bool {
  has_open_at(entries, none, @open)
    and every ended in @ended { is_ended_right(entries, ended) }
    and every closing in 0..entries.size { has_ends_of(entries, closing, @ended) }
}

pub fn Status.of(log: Log) -> Status {
  claim every subject: Subject { result.open.has(subject) == is_open(log.entries, subject) }
  claim result.is_timed_right(log.entries)
  claim result.has_heard_right(log.entries)

  var status = Status {}
  order = log.event_order()
  for done, index in order {
    invariant has_open_at(log.entries, order.get(done), status.open)
    invariant every ended in status.ended { is_ended_right(log.entries, ended) }
    invariant every closing in order[..done] { has_ends_of(log.entries, closing, status.ended) }
    invariant every _, spell in status.open { is_heard_right(log.entries, spell, order.get(done)) }
    invariant has_rolls_at(log.entries, order.get(done), status.roll_calls)

    spec before = status
    status.apply(index, log.entries[index].current())
    proof next_line(log.entries, order, done)
    proof step_keeps_open(log.entries, index, order.get(done + 1), before.open, status.open)
    proof step_keeps_heard(log.entries, index, order.get(done + 1), before.open, status.open)
    proof step_keeps_rolls(log.entries, index, order.get(done + 1), before, status.roll_calls)
    prove every ended in before.ended { status.ended.has(ended) }
    prove every subject, spell in before.open {
      if closes(log.entries, index, subject) {
        status.ended.has(EndedSpell { spell, until: log.entries[index].current().at })
      }
    }

    prove has_ends_of(log.entries, index, status.ended)
  }

  status
}

// What's closed goes first, so a line that both closes and opens something starts a new spell.
spec fn is_applied(
  wording: Wording,
  before: Map<Subject, Spell>,
  after: Map<Subject, Spell>,
) -> Bool {
  every subject: Subject {
    stays = before.has(subject) and not wording.effects.closes(subject)
    after.has(subject) == (stays or mentions(wording.effects.opened, subject))
      and if after.get(subject) is some(spell) {
        spell.mention.subject == subject
          and spell.since == if stays { before[subject].since } else { wording.at }
      }
  }
}

// The spells that the line closes are added to those that had ended.
spec fn is_ended_in(wording: Wording, before: Status, after: [EndedSpell]) -> Bool {
  every ended: EndedSpell {
    subject = ended.spell.mention.subject
    after.has(ended)
      == (before.ended.has(ended)
        or wording.effects.closes(subject)
          and before.open.get(subject) == ended.spell
          and ended.until == wording.at)
  }
}

// A line is word from those whom it checks in, and from those whose spell it begins.
spec fn is_heard_in(
  index: Size,
  wording: Wording,
  before: Map<Subject, Spell>,
  after: Map<Subject, Spell>,
) -> Bool {
  every subject, spell in after {
    stays = before.has(subject) and not wording.effects.closes(subject)
    if stays and not mentions(wording.effects.checked_in, subject) {
      spell.heard == before[subject].heard
    } else {
      spell.heard == Contact { line: index, at: wording.at }
    }
  }
}

// A line either calls a new roll of those who are away, or may answer the last.
spec fn is_roll_taken(index: Size, wording: Wording, before: Status, after: [RollCall]) -> Bool {
  count = before.roll_calls.size
  if wording.effects.calls_roll {
    after.size == count + 1
      and every at in 0..count { after[at] == before.roll_calls[at] }
      and after[count].line == index
      and after[count].at == wording.at
      and (after[count].completed is not none) == after[count].waiting.is_empty()
      and every subject: Subject {
        mentions(after[count].waiting, subject)
          == (subject.kind is :person and before.open.has(subject))
      }
  } else {
    after.size == count
      and every at in 0..count - 1 { after[at] == before.roll_calls[at] }
      and (count == 0 or is_answered_by(wording, before.roll_calls[count - 1], after[count - 1]))
  }
}

fn Status.apply(edit self, index: Size, wording: Wording) {
  proved require every subject, spell in @open { spell.mention.subject == subject }

  claim is_applied(wording, old @open, @open)
  claim is_heard_in(index, wording, old @open, @open)
  claim is_roll_taken(index, wording, old self, @roll_calls)
  claim is_ended_in(wording, old self, @ended)

  @take_roll(index, wording)
  @close_and_open(index, wording)
  @check_in(index, wording)
}

fn Status.close_and_open(edit self, index: Size, wording: Wording) {
  proved require every subject, spell in @open { spell.mention.subject == subject }

  claim is_applied(wording, old @open, @open)
  claim is_ended_in(wording, old self, @ended)
  claim every subject, spell in @open {
    stays = (old @open).has(subject) and not wording.effects.closes(subject)
    spell.heard
      == if stays { (old @open)[subject].heard } else { Contact { line: index, at: wording.at } }
  }

  @close(index, wording)

  // Someone who moves from the barge to the pier has been away since they boarded the barge,
  // and the move isn't word from them.
  for mention in wording.effects.opened {
    since = @open.get(mention.subject)?.since else wording.at
    heard = @open.get(mention.subject)?.heard else Contact { line: index, at: wording.at }
    @open[mention.subject] = Spell { mention, since, heard }
  }
}

fn Status.close(edit self, index: Size, wording: Wording) {
  proved require every subject, spell in @open { spell.mention.subject == subject }

  claim is_ended_in(wording, old self, @ended)
  claim every subject: Subject {
    @open.get(subject)
      == if wording.effects.closes(subject) { none } else { (old @open).get(subject) }
  }

  if wording.effects.stopped_groups.is_empty() {
    return @end_spells(index, wording.effects.closed, wording.at)
  }

  stopped_by_all = @running_in_groups(wording.effects)
  @end_spells(index, wording.effects.spelled_out(stopped_by_all).closed, wording.at)
  @outcomes.get_or_insert(index, Outcome {}).stopped_by_all = stopped_by_all
}

fn Status.running_in_groups(self, effects: Effects) -> List<Mention> {
  proved require every subject, spell in @open { spell.mention.subject == subject }

  claim every subject: Subject {
    mentions(result, subject) == (@open.has(subject) and effects.groups_cover(subject))
  }

  @open_spells(:equipment)
    .map(spell => spell.mention)
    .filter(mention => effects.groups_cover(mention.subject))
}

fn Status.end_spells(edit self, index: Size, closed: [Mention], until: Moment) {
  proved require every subject, spell in @open { spell.mention.subject == subject }

  claim every subject: Subject {
    @open.get(subject) == if mentions(closed, subject) { none } else { (old @open).get(subject) }
  }

  claim every ended: EndedSpell {
    subject = ended.spell.mention.subject
    @ended.has(ended)
      == ((old @ended).has(ended)
        or mentions(closed, subject)
          and (old @open).get(subject) == ended.spell
          and ended.until == until)
  }

  for mention in closed {
    if @open.swap_remove(mention.subject) is some(spell) {
      @ended.push(EndedSpell { spell, until })
    } else {
      @outcomes.get_or_insert(index, Outcome {}).unmatched.push(mention)
    }
  }
}

// This comes after the rest of the line, so that "Ames ashore, Ames ok" finds Ames away. In "Ames
// ok, Ames back", the return has already been matched or noted.
fn Status.check_in(edit self, index: Size, wording: Wording) {
  // It puts nobody on a panel, and takes nobody off.
  claim every subject: Subject {
    @open.has(subject) == (old @open).has(subject)
      and if (old @open).get(subject) is some(spell) {
        is_named = mentions(wording.effects.checked_in, subject)
        heard = if is_named { Contact { line: index, at: wording.at } } else { spell.heard }
        @open[subject] == Spell { ..spell, heard }
      }
  }

  for mention in wording.effects.checked_in {
    if edit @open.get(mention.subject) is some(spell) {
      @ended_by_check_in.push(spell.silence_until(wording.at))
      spell.heard = Contact { line: index, at: wording.at }
    } else if not wording.effects.closed.any(closed => closed.subject == mention.subject) {
      @outcomes.get_or_insert(index, Outcome {}).unmatched.push(mention)
    }
  }
}

fn Status.take_roll(edit self, index: Size, wording: Wording) {
  proved require every subject, spell in @open { spell.mention.subject == subject }

  claim is_roll_taken(index, wording, old self, @roll_calls)

  if wording.effects.calls_roll {
    away = @open_spells(:person).map(spell => spell.mention)
    @roll_calls.push(RollCall(index, wording.at, away))
  } else if not @roll_calls.is_empty() {
    @roll_calls[@roll_calls.size - 1].hear(wording)
  }
}

pub fn Status.outcome(self, index: Size) -> Outcome { @outcomes.get(index) else Outcome {} }

pub fn Status.roll_call_under_way(self) -> read RollCall? {
  roll = try @roll_calls.last()
  if roll.waiting.is_empty() { none } else { roll }
}

fn Spell.silence_until(self, until: Moment) -> EndedSilence {
  EndedSilence { mention: @mention, since: @heard.at, until }
}

// The one that began first comes first.
pub fn Status.ended_silences(self) -> List<EndedSilence> {
  returns = @ended.filter(ended => ended.spell.mention.subject.kind is :person)
  silences = @ended_by_check_in + returns.map(ended => ended.spell.silence_until(ended.until))
  silences.sorted_by(silence => (silence.since, silence.mention.subject.key[..]))
}

// The longest comes first.
pub fn Status.open_spells(self, kind: Kind) -> List<Spell> {
  claim every subject, spell in @open { subject.kind != kind or result.has(spell) }
  claim every listed in result {
    any subject, spell in @open { subject.kind == kind and spell == listed }
  }

  claim result.size == @open.count((subject, _) => subject.kind == kind)

  var spells =
    @open.filter_map((subject, spell) => if subject.kind == kind { some(spell) } else { none })
  spells.sort_by(spell => (spell.since, spell.mention.subject.key[..]))
  spells
}
